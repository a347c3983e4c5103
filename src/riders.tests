import system { FakeDisk }
import ./archive
import ./days { Span }
import ./gtfs/tables { Files, Invalid }
import ./samples { Run, january, timetable_of, town, town_with }
import ./store { Export }

with Fs, Disk, FileInfo, FileControl = FakeDisk.new()

// The service days around a day of January, under one edition that covers January 4 alone.
fn around(day: Int) -> List<ServiceDay> {
  covers = Span { first: january(4), last: january(4) }
  editions.service_days(
    [editions.Edition { number: 1, published: january(1), covers }],
    january(day),
    0,
  )
}

fn board(files: Files, stop: Str, day: Int) -> List<Text> {
  departures(Map.of_pairs([(1, timetable_of(files))]), around(day), Sought { text: stop })
    .map(each => "{times.show(each.time)} {each.headsign}")
}

test "a loop departs twice, but not from its end or where nobody may board" {
  files = town("t,r1,all,", "t,8:00:00,,A,1,\nt,8:10:00,,B,2,1\nt,8:20:00,,A,3,\nt,8:30:00,,C,4,")
  expect board(files, "A", 4) == ["08:00 Cedar", "08:20 Cedar"]
  expect board(files, each("B", "C"), 4) == []
}

test "24:00 belongs to the next day, and a trip can run for days" {
  files =
    town("t,r1,all,Far", "t,23:59:59,,A,1,\nt,24:00:00,,A,2,\nt,99:00:00,,A,3,\nt,99:59:59,,C,4,")
  expect [4, 5, 6, 8].map(day => board(files, "A", day))
    == [["23:59:59 Far"], ["00:00 Far"], [], ["03:00 Far"]]
}

type Few = Int where 0 <= it <= 3
data Issue { runs: List<Run>, published: Few, delay: Few, length: Few }

// Editions begin from Thursday the 7th, so that they take in a weekend.
fn Issue.covers(self, day: Int) -> Bool { 7 + @delay <= day <= 7 + @delay + @length }

fn publish(issues: [Issue]) -> archive.Archive {
  for index, issue in issues {
    covers = Span { first: january(7 + issue.delay), last: january(7 + issue.delay + issue.length) }
    _ = store.import_export(
      "store",
      Export.of(town_with(issue.runs, index * 1000)),
      january(issue.published),
      covers,
      () => {},
    )
  }

  archive.open("store")
}

// The spec's rule, worked out from the runs: the minutes of a day at which they leave a stop.
fn model_departures(issues: [Issue], stop: u8, day: Int) -> List<Int> {
  var minutes = List<Int>()
  for service_day in [day - 1, day] {
    issue = issues.sorted_by(each => each.published).last_where(each => each.covers(service_day))
      else continue
    for run in issue.runs {
      if not run.is_daily and service_day is 9 | 10 { continue }
      at = run.way.stops.find(stop) else continue
      minute = run.minute_at(at) - (day - service_day) * 1440
      if at < run.way.stops.size - 1 and 0 <= minute < 1440 { minutes.push(minute) }
    }
  }

  minutes.sorted()
}

test "departures match a model, for editions that overlap" (a: Issue, b: Issue, c: Issue) {
  sealed = publish([a, b, c])
  timetables = store.timetables(sealed, sealed.editions().map(edition => edition.number))
  for day in 6..=15 {
    found = editions.service_days(sealed.editions(), january(day), 0)
    for stop in ["A", "B", "C", "D"] {
      expect departures(timetables, found, Sought { text: stop }).map(each => each.time / 60)
        == model_departures([a, b, c], stop[0], day)
    }
  }
}

fn shuttle(frequencies: Str) -> Files {
  var files = town("t,r1,all,Far", "t,5:00:00,,A,1,\nt,5:10:00,,B,2,\nt,5:20:00,,C,3,")
  files["frequencies.txt"] = concat(["trip_id,start_time,end_time,headway_secs\n", frequencies])
  files
}

test "a trip with a frequency runs at each interval, and not at its own times" {
  files =
    shuttle("t,23:00:00,24:30:00,1800\nt,7:00:00,7:00:01,9223372036854775807\nt,8:00:00,8:00:00,60")
  expect board(files, "B", 4) == ["07:10 Far", "08:10 Far", "23:10 Far", "23:40 Far"]
  expect board(files, "B", 5) == ["00:10 Far"]
}

test "a frequency that can't be run is refused" {
  rows = each(
    "u,7:00:00,8:00:00,60",
    "t,7:00:00,8:00:00,0",
    "t,8:00:00,7:00:00,60",
    "t,99:00:00,99:50:00,60",
  )
  expect Export.of(shuttle(rows)) fails Invalid { file: "frequencies.txt", .. }
}

test "an ID's letters have to be exact, though a name's needn't" {
  var files = town("t,r1,all,", "t,8:00:00,,I,1,\nt,8:10:00,,C,2,")
  files["stops.txt"].extend("I,Ivy,\n")
  expect board(files, "I", 4) == ["08:00 Cedar"]
  expect board(files, each("i", "İ", "ı"), 4) == []
}
