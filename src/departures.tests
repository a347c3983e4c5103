import system { FakeDisk }
import ./archive
import ./days { Span }
import ./gtfs/tables { Files, Invalid }
import ./samples { TownTrip, january, timetable_of, town, town_with }
import ./store { Export }

with Fs, Disk, FileInfo, FileControl = FakeDisk.new()

// The service days around a day of January, under one edition that covers January 4 alone.
fn around(day: Int) -> List<ServiceDay> {
  covers = Span { first: january(4), last: january(4) }
  editions.service_days(
    [editions.Edition { number: 1, published: january(1), covers }],
    january(day),
    0,
  )
}

fn leaving(files: Files, stop: Str, day: Int) -> List<Text> {
  board(Map.of_pairs([(1, timetable_of(files))]), around(day), Sought { text: stop })
    .map(each => "{times.show(each.time)} {each.headsign}")
}

test "a loop departs twice, but not from its end or where nobody may board" {
  files = town("t,r1,all,", "t,8:00:00,,A,1,\nt,8:10:00,,B,2,1\nt,8:20:00,,A,3,\nt,8:30:00,,C,4,")
  expect leaving(files, "A", 4) == ["08:00 Cedar", "08:20 Cedar"]
  expect leaving(files, each("B", "C"), 4) == []
}

test "24:00 belongs to the next day, and a trip can run for days" {
  files =
    town("t,r1,all,Far", "t,23:59:59,,A,1,\nt,24:00:00,,A,2,\nt,99:00:00,,A,3,\nt,99:59:59,,C,4,")
  expect [4, 5, 6, 8].map(day => leaving(files, "A", day))
    == [["23:59:59 Far"], ["00:00 Far"], [], ["03:00 Far"]]
}

type Few = Int where 0 <= it <= 3
data ShortEdition { trips: List<TownTrip>, published: Few, delay: Few, length: Few }

// Editions begin from Thursday the 7th, so that they take in a weekend.
fn ShortEdition.covers(self, day: Int) -> Bool { 7 + @delay <= day <= 7 + @delay + @length }

fn store_of(drawn: [ShortEdition]) -> archive.Archive {
  for index, edition in drawn {
    covers = Span {
      first: january(7 + edition.delay),
      last: january(7 + edition.delay + edition.length),
    }

    _ = store.import_export(
      "store",
      Export.of(town_with(edition.trips, index * 1000)),
      january(edition.published),
      covers,
      () => {},
    )
  }

  archive.open("store")
}

// The spec's rule, worked out from the trips: the minutes of a day at which they leave a stop.
fn model_departures(drawn: [ShortEdition], stop: u8, day: Int) -> List<Int> {
  var minutes = List<Int>()
  for service_day in [day - 1, day] {
    edition = drawn.sorted_by(each => each.published).last_where(each => each.covers(service_day))
      else continue
    for trip in edition.trips {
      if not trip.is_daily and service_day is 9 | 10 { continue }
      at = trip.way.stops.find(stop) else continue
      minute = trip.minute_at(at) - (day - service_day) * 1440
      if at < trip.way.stops.size - 1 and 0 <= minute < 1440 { minutes.push(minute) }
    }
  }

  minutes.sorted()
}

test "departures match a model, for editions that overlap" (
  a: ShortEdition,
  b: ShortEdition,
  c: ShortEdition,
) {
  sealed = store_of([a, b, c])
  timetables = store.timetables(sealed, sealed.editions().map(edition => edition.number))
  for day in 6..=15 {
    found = editions.service_days(sealed.editions(), january(day), 0)
    for stop in ["A", "B", "C", "D"] {
      expect board(timetables, found, Sought { text: stop }).map(each => each.time / 60)
        == model_departures([a, b, c], stop[0], day)
    }
  }
}

fn with_frequencies(frequencies: Str) -> Files {
  var files = town("t,r1,all,Far", "t,5:00:00,,A,1,\nt,5:10:00,,B,2,\nt,5:20:00,,C,3,")
  files["frequencies.txt"] = concat(["trip_id,start_time,end_time,headway_secs\n", frequencies])
  files
}

test "a trip with a frequency runs at each interval, and not at its own times" {
  files = with_frequencies(
    "t,23:00:00,24:30:00,1800\nt,7:00:00,7:00:01,9223372036854775807\nt,8:00:00,8:00:00,60"
  )
  expect leaving(files, "B", 4) == ["07:10 Far", "08:10 Far", "23:10 Far", "23:40 Far"]
  expect leaving(files, "B", 5) == ["00:10 Far"]
}

test "a frequency that can't be run is refused" {
  rows = each(
    "u,7:00:00,8:00:00,60",
    "t,7:00:00,8:00:00,0",
    "t,8:00:00,7:00:00,60",
    "t,99:00:00,99:50:00,60",
  )
  expect Export.of(with_frequencies(rows)) fails Invalid { file: "frequencies.txt", .. }
}

test "an ID's letters have to be exact, though a name's needn't" {
  var files = town("t,r1,all,", "t,8:00:00,,I,1,\nt,8:10:00,,C,2,")
  files["stops.txt"].extend("I,Ivy,\n")
  expect leaving(files, "I", 4) == ["08:00 Cedar"]
  expect leaving(files, each("i", "İ", "ı"), 4) == []
}
