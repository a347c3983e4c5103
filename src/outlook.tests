import ./days { Span }
import ./gtfs/tables { Files }
import ./samples { exceptions_of, january, timetable_of, town }

// One bus from Alder to Cedar, which runs on a service of the sample town.
fn one_bus(service: Str, leaves: Str) -> Files {
  town("t,r1,{service},", "t,{leaves}:00,,A,1,\nt,30:00:00,,C,2,")
}

// The prospects of a week of January. Each export covers from one day of January to another.
fn week_from(
  start: Int,
  exports: [(Files, Int, Int)],
  window: Window = times.whole_day,
  tolerance: Tolerance = 0,
) -> List<Prospect> {
  var all = List<Edition>(), timetables = Map<Int, Timetable>()
  for index, (files, first, last) in exports {
    covers = Span { first: january(first), last: january(last) }
    all.push(Edition { number: index + 1, published: january(1), covers })
    timetables[index + 1] = timetable_of(files)
  }

  (origin, destination) = (Sought { text: "A" }, Sought { text: "C" })
  question = Question { origin, destination, start: january(start), window, tolerance }
  prospects(all, timetables, question, january(start).through(january(start + 6)))
}

fn standings(week: [Prospect]) -> Text { week.map(day => day.standing.name).join(" ") }

test "a day is usual if it has the usual rides, and says so if there are none" {
  exports = [(one_bus("work", "8:00"), 4, 31)]
  expect standings(week_from(11, exports)) == "usual usual usual usual usual no_ride no_ride"
  expect week_from(11, exports, Window { first: 0, last: 3600 })
    .all(day => day.standing == :no_ride)
}

test "a coming holiday is a change, and a past one isn't usual" {
  var files = one_bus("all", "8:00")
  files["calendar_dates.txt"] = exceptions_of([4, 5, 12, 13].map(day => ("all", day, false)))
  expect standings(week_from(11, [(files, 4, 31)]))
    == "usual changed changed usual usual usual usual"
}

test "a change shows however many editions repeat it" {
  (early, late) = (one_bus("all", "8:00"), one_bus("all", "8:05"))
  week = week_from(11, [(early, 4, 31), (late, 13, 15), (late, 13, 15)])
  expect standings(week) == "usual usual changed changed changed usual usual"
  expect week[2].shown.shifted.map(shift => shift.now.leaves - shift.was.leaves) == [300]
}

test "a night trip brings its changes into a day that can't be compared" {
  week = week_from(11, [(one_bus("all", "24:10"), 4, 5), (one_bus("all", "24:20"), 11, 13)])
  expect standings(week[..4]) == "no_ride changed nothing_to_compare uncovered"
  expect week.map(day => day.shown.shifted.size) == [0, 1, 1, 0, 0, 0, 0]
}

test "a night trip from before the first day is compared too" {
  var files = one_bus("all", "24:10")
  files["calendar_dates.txt"] = exceptions_of([("all", 10, false)])
  expect standings(week_from(11, [(files, 4, 31)])[..2]) == "changed usual"
}

test "a day with only small shifts shows none, and isn't usual" {
  exports = [
    (one_bus("all", "8:00"), 4, 31),
    (one_bus("all", "8:02"), 12, 12),
    (one_bus("all", "8:03"), 13, 13),
  ]
  week = week_from(11, exports, tolerance: 2)
  expect standings(week[..4]) == "usual only_small_shifts changed usual"
  expect week.map(day => day.shown.shifted.size) == [0, 0, 1, 0, 0, 0, 0]
}

test "a night trip's small shift leaves a day that can't be compared as it stands" {
  exports = [(one_bus("all", "24:10"), 4, 6), (one_bus("all", "24:11"), 11, 14)]
  week = week_from(11, exports, tolerance: 1)
  expect standings(week[..5])
    == "no_ride only_small_shifts only_small_shifts nothing_to_compare uncovered"
  expect week.all(day => day.shown.is_empty())
}
