// How the tests in end_to_end/ run the program, and the stores that several of them begin with.
import server/scenarios { CommandResult, run_command, write_file }
import ./end_to_end/exports { first_week, outlasting_weeks, second_week }
import ./gtfs/tables { Files }
import ./samples { calendar_of, january }

// Runs a scene on a simulated machine that has the real main.
pub fn on_new_machine(scene: fn()) { scenarios.run(main, autostart: false, scene) }

// What a command that succeeds prints.
pub fn output_of(arguments: Str) -> Text {
  ran = run_command(arguments)
  expect (ran.exit_code, ran.stderr) == (0, "")
  ran.stdout
}

pub fn refused(message: Str) -> CommandResult {
  CommandResult { exit_code: 1, stderr: "timetable: {message}\n" }
}

pub fn write_export(folder: Str, files: Files) {
  for name, contents in files { write_file("{folder}/{name}", contents) }
}

// Imports an export that was published on a day of January, and returns what that prints.
pub fn publish(files: Files, published: Int) -> Text {
  write_export("export{published}", files)
  output_of("store import export{published} --published {january(published)}")
}

pub const import_first = "store import first --published 2027-01-01"
pub const import_second = "store import second --published 2027-01-06 --first-day 2027-01-11"

pub fn with_two_exports(scene: fn()) {
  on_new_machine(() => {
    write_export("first", first_week)
    write_export("second", second_week)
    scene()
  })
}

pub fn with_both_weeks(scene: fn()) {
  with_two_exports(() => {
    _ = output_of(import_first) + output_of(import_second)
    scene()
  })
}

// Three editions that each go on after their weekday buses have ended.
pub fn with_outlasting_weeks(scene: fn()) {
  on_new_machine(() => {
    weeks = outlasting_weeks()
    expect publish(weeks[0], 1) + publish(weeks[1], 7) + publish(weeks[2], 14) == """
      Sealed edition 1, covering 2027-01-04 to 2027-01-31.
      9 trips: 9 added, 0 removed, 0 shifted.
      Sealed edition 2, covering 2027-01-11 to 2027-01-31.
      7 trips: 0 added, 2 removed, 4 shifted.
      Sealed edition 3, covering 2027-01-18 to 2027-01-31.
      7 trips: 0 added, 0 removed, 0 shifted.

      """

    scene()
  })
}

// `seal` and the `ask_` functions need only a FakeDisk, which is quicker than a whole machine.
pub fn seal(files: Files, published: Int, first: Int, last: Int) {
  covers = Span { first: january(first), last: january(last) }
  _ = store.import_export("store", Export.of(files), january(published), covers, () => {})
}

// Seals a week of January, where week 0 begins on the 4th.
pub fn seal_week(take files: Files, week: Int, published: Int) {
  (first, last) = (4 + 7 * week, 10 + 7 * week)
  files["calendar.txt"] = calendar_of(first, last)
  seal(files, published, first, last)
}

pub fn ask_departures(sealed: Archive, stop: Str, day: Date) -> Text {
  show_departures(sealed, stop, day)
}

pub fn ask_changes(sealed: Archive, from: Str, to: Str, day: Date, since: Int? = none) -> Text {
  show_changes(sealed, from, to, day, Changes { since })
}

pub fn ask_outlook(
  sealed: Archive,
  from: Str,
  to: Str,
  day: Date,
  weeks: Int,
  weekdays: Weekdays,
) -> Text {
  show_outlook(sealed, from, to, day, Outlook { weeks, days: weekdays })
}

// How many more buses a report of changes has leaving at a minute of its day.
pub fn gained_at(printed: Str, minute: Int) -> Int {
  clock = times.show(minute * 60)
  printed.lines().sum(line => match line.words().list() {
    ["added", _, now, ..] if now == clock => 1
    ["removed", _, was, ..] if was == clock => -1
    ["shifted", _, was, _, _, now, ..] =>
      (if now == clock { 1 } else { 0 }) - (if was == clock { 1 } else { 0 })
    else => 0
  })
}
