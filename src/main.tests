// These tests run the real main on a simulated machine.
import random { Rng }
import server/scenarios { CommandResult, run_command, write_file }
import ./end_to_end/exports { export_of, first_week, holidays_on, outlasting_weeks, second_week }
import ./feeds { Feed }
import ./gtfs/tables { Files }
import ./model { Issue, Question }
import ./samples { calendar_of, january }

// Runs a scene on a simulated machine that has the real main.
pub fn on_new_machine(scene: fn()) { scenarios.run(main, autostart: false, scene) }

// What a command that succeeds prints.
pub fn output_of(arguments: Str) -> Text {
  ran = run_command(arguments)
  expect (ran.exit_code, ran.stderr) == (0, "")
  ran.stdout
}

pub fn refused(message: Str) -> CommandResult {
  CommandResult { exit_code: 1, stderr: "timetable: {message}\n" }
}

pub fn write_export(folder: Str, files: Files) {
  for name, contents in files { write_file("{folder}/{name}", contents) }
}

// Imports an export that was published on a day of January, and returns what that prints.
pub fn publish(files: Files, published: Int) -> Text {
  write_export("export{published}", files)
  output_of("store import export{published} --published {january(published)}")
}

pub const import_first = "store import first --published 2027-01-01"
pub const import_second = "store import second --published 2027-01-06 --first-day 2027-01-11"

pub fn with_two_exports(scene: fn()) {
  on_new_machine(() => {
    write_export("first", first_week)
    write_export("second", second_week)
    scene()
  })
}

pub fn with_both_weeks(scene: fn()) {
  with_two_exports(() => {
    _ = output_of(import_first) + output_of(import_second)
    scene()
  })
}

// Three editions that each go on after their weekday buses have ended.
pub fn with_outlasting_weeks(scene: fn()) {
  on_new_machine(() => {
    weeks = outlasting_weeks()
    expect publish(weeks[0], 1) + publish(weeks[1], 7) + publish(weeks[2], 14) == """
      Sealed edition 1, covering 2027-01-04 to 2027-01-31.
      9 trips: 9 added, 0 removed, 0 shifted.
      Sealed edition 2, covering 2027-01-11 to 2027-01-31.
      7 trips: 0 added, 2 removed, 4 shifted.
      Sealed edition 3, covering 2027-01-18 to 2027-01-31.
      7 trips: 0 added, 0 removed, 0 shifted.

      """

    scene()
  })
}

// `seal` and the `ask_` functions need only a FakeDisk, which is quicker than a whole machine.
pub fn seal(files: Files, published: Int, first: Int, last: Int) {
  covers = Span { first: january(first), last: january(last) }
  _ = store.import_export("store", Export.of(files), january(published), covers, () => {})
}

// Seals a week of January, where week 0 begins on the 4th.
pub fn seal_week(take files: Files, week: Int, published: Int) {
  (first, last) = (4 + 7 * week, 10 + 7 * week)
  files["calendar.txt"] = calendar_of(first, last)
  seal(files, published, first, last)
}

pub fn ask_departures(sealed: Archive, stop: Str, day: Date) -> Text {
  show_departures(sealed, stop, day)
}

pub fn ask_changes(sealed: Archive, from: Str, to: Str, day: Date, since: Int? = none) -> Text {
  show_changes(sealed, from, to, day, Changes { since })
}

pub fn ask_outlook(
  sealed: Archive,
  from: Str,
  to: Str,
  day: Date,
  weeks: Int,
  weekdays: Weekdays,
) -> Text {
  show_outlook(sealed, from, to, day, Outlook { weeks, days: weekdays })
}

// How many more buses a report of changes has leaving at a minute of its day.
pub fn gained_at(printed: Str, minute: Int) -> Int {
  clock = times.show(minute * 60)
  printed.lines().sum(line => match line.words().list() {
    ["added", _, now, ..] if now == clock => 1
    ["removed", _, was, ..] if was == clock => -1
    ["shifted", _, was, _, _, now, ..] =>
      (if now == clock { 1 } else { 0 }) - (if was == clock { 1 } else { 0 })
    else => 0
  })
}

// Imports four revisions of a feed, which may overlap, leave gaps and be published in any order.
// Each is published up to `delays` - 1 days late, so with more of them, more reach back.
fn import_drawn(edit rng: Rng, delays: Int = 3) -> List<Issue> {
  var feed = Feed.draw(edit rng), issues = List<Issue>()
  for number in 1..=4 {
    (published, first) = (number + rng.below(delays), 2 * number + rng.below(8))
    last = first + rng.below(14)
    write_export("export", feed.export(edit rng))
    dates = "--first-day {january(first)} --last-day {january(last)}"
    _ = output_of("store import export --published {january(published)} {dates}")
    issues.push(Issue { number, feed, published, first, last })
    feed.revise(edit rng)
  }

  issues
}

// A minute of the day around which drawn buses leave.
fn draw_minute(edit rng: Rng) -> Int {
  ([0, 8, 23][rng.below(3)] * 60 + 5 * rng.below(13) - rng.below(2)).floor_mod(1440)
}

// A journey on a day, perhaps within some hours, and the arguments that ask about it.
fn draw_journey(edit rng: Rng, day: Int) -> (Question, Text) {
  (origin, destination) = [("A", "C"), ("A", "Birch"), ("Birch", "C"), ("C", "A")][rng.below(4)]
  var question = Question { origin, destination, day, first: 0, last: 1439, since: none }
  var arguments = "{origin} {destination} {january(day)}"
  if rng.below(2) == 0 {
    (first, last) = (draw_minute(edit rng), draw_minute(edit rng))
    (question.first, question.last) = (first, first + (last - first).floor_mod(1440))
    arguments.add(" --between {model.clock(first)}-{model.clock(last)}")
  }

  (question, arguments)
}

// Returns a drawn question for `changes`, and the command that asks it.
fn draw_changes(edit rng: Rng, day: Int) -> (Question, Text) {
  (question, journey) = draw_journey(edit rng, day)
  if rng.below(3) > 0 { return (question, "store changes {journey}") }

  since = 1 + rng.below(4)
  (Question { ..question, since }, "store changes {journey} --since {since}")
}

fn outcome(answer: Text?, day: Int) -> CommandResult {
  stdout = answer else return refused("no edition covers {january(day)}")
  CommandResult { stdout }
}

test "both questions print exactly what a model does, on every day" (seed: u64) with scenarios {
  on_new_machine(() => {
    var rng = random.new(seed)
    issues = import_drawn(edit rng)
    for day in 1..=31 {
      (question, command) = draw_changes(edit rng, day)
      expect (command, run_command(command))
        == (command, outcome(model.changes(issues, question), day))
      expect run_command("store departures {question.origin} {january(day)}")
        == outcome(model.departures(issues, question.origin, day), day)
    }
  })
}

// A winter timetable, a revision that reaches back over it, and two days of roadworks.
fn with_winter(scene: fn()) {
  winter = export_of(
    [
      "4 wk A 08:00 C 08:20",
      "4 wk A 08:30 C 08:50",
      "4 wk A 09:00 C 09:20",
      "4 sun A 10:00 C 10:20",
      "N1 night A 24:10 C 24:30",
    ],
    [("wk", :weekdays, 4, 31), ("sun", :sundays, 4, 31), ("night", :sundays, 4, 31)],
    exceptions: holidays_on([4, 18], removed: ["wk"], added: "sun"),
    stops: [("A", "Alder"), ("C", "Cedar")],
  )
  revised = export_of(
    [
      "4 wk A 08:00 C 08:20",
      "4 peak A 08:30 C 08:50",
      "4 wk A 09:05 C 09:25",
      "4 sun A 10:00 C 10:20",
      "N1 night A 24:10 C 24:30",
      "N1 later A 24:20 C 24:40",
    ],
    [
      ("wk", :weekdays, 4, 31),
      ("peak", :weekdays, 4, 24),
      ("sun", :sundays, 4, 31),
      ("night", :sundays, 4, 24),
      ("later", :sundays, 25, 31),
    ],
    exceptions: holidays_on([4, 18], removed: ["wk", "peak"], added: "sun"),
    stops: [("A", "Alder Road"), ("C", "Cedar")],
  )
  roadworks = export_of(
    ["4 wk A 07:50 C 08:10", "4 wk A 08:30 C 08:50", "4 wk A 09:05 C 09:25"],
    [("wk", :weekdays, 13, 14)],
    stops: [("A", "Alder Road"), ("C", "Cedar")],
  )
  on_new_machine(() => {
    expect publish(winter, 1) + publish(revised, 8) + publish(roadworks, 9) == """
      Sealed edition 1, covering 2027-01-04 to 2027-01-31.
      5 trips: 5 added, 0 removed, 0 shifted.
      Sealed edition 2, covering 2027-01-04 to 2027-01-31.
      6 trips: 1 added, 0 removed, 1 shifted.
      Sealed edition 3, covering 2027-01-13 to 2027-01-14.
      3 trips: 0 added, 3 removed, 1 shifted.

      """

    scene()
  })
}

test "an outlook shows holidays, roadworks and changes within an edition" with scenarios {
  with_winter(() => {
    expect output_of("store outlook Alder Cedar 2027-01-11") == """
      Outlook from Alder to Cedar, 2027-01-11 to 2027-02-07

      Mon 2027-01-11 to Tue 2027-01-12, Fri 2027-01-15, Tue 2027-01-19 to Fri 2027-01-22
      Change   Route  Was             Now
      shifted  4      09:00 to 09:20  09:05 to 09:25

      Wed 2027-01-13 to Thu 2027-01-14
      Change   Route  Was             Now
      shifted  4      08:00 to 08:20  07:50 to 08:10
      shifted  4      09:00 to 09:20  09:05 to 09:25

      Mon 2027-01-18
      Change   Route  Was             Now
      removed  4      08:00 to 08:20
      removed  4      08:30 to 08:50
      removed  4      09:00 to 09:20
      added    4                      10:00 to 10:20

      Mon 2027-01-25 to Fri 2027-01-29
      Change   Route  Was             Now
      removed  4      08:30 to 08:50
      shifted  4      09:00 to 09:20  09:05 to 09:25

      Mon 2027-02-01
      Change   Route  Was             Now
      shifted  N1     00:10 to 00:30  00:20 to 00:40

      As usual: Sun 2027-01-17, Sun 2027-01-24, Sun 2027-01-31
      No direct ride, as usual: Sat 2027-01-16, Sat 2027-01-23, Sat 2027-01-30
      No edition covers: Mon 2027-02-01 to Sun 2027-02-07

      """
  })
}

test "an outlook keeps to the rider's days and hours" with scenarios {
  with_winter(() => {
    options = "--weeks 3 --days fri,mon,tue,wed,thu --between 08:00-08:15"
    expect output_of("store outlook 'Alder Road' Cedar 2027-01-11 {options}") == """
      Outlook from Alder Road to Cedar, 2027-01-11 to 2027-01-31

      Wed 2027-01-13 to Thu 2027-01-14
      Change   Route  Was             Now
      shifted  4      08:00 to 08:20  07:50 to 08:10

      Mon 2027-01-18
      Change   Route  Was             Now
      removed  4      08:00 to 08:20

      As usual: Mon 2027-01-11 to Tue 2027-01-12, Fri 2027-01-15, Tue 2027-01-19 to Fri 2027-01-29

      """
  })
}

test "an outlook shows an older edition resuming" with scenarios {
  with_winter(() => {
    expect output_of("store outlook Alder Cedar 2027-01-15 --weeks 1 --days tue,wed,thu") == """
      Outlook from Alder to Cedar, 2027-01-15 to 2027-01-21

      Wed 2027-01-20 to Thu 2027-01-21
      Change   Route  Was             Now
      shifted  4      07:50 to 08:10  08:00 to 08:20

      As usual: Tue 2027-01-19

      """
  })
}

test "an outlook says which days have nothing to compare with" with scenarios {
  with_winter(() => {
    expect output_of("store outlook Cedar Alder 2027-01-06 --weeks 1") == """
      Outlook from Cedar to Alder, 2027-01-06 to 2027-01-12

      No direct ride, as usual: Mon 2027-01-11 to Tue 2027-01-12
      Nothing to compare with: Wed 2027-01-06 to Sun 2027-01-10

      """
  })
}

test "an outlook needs a covered day, and stops that one of its editions has" with scenarios {
  with_winter(() => {
    // A night trip runs into February 1, and January 31 is a Sunday.
    for days in ["2027-02-02 --weeks 12", "2027-02-01", "2027-01-31 --days mon", "0000-01-01"] {
      expect run_command("store outlook Alder Cedar {days}")
        == refused("no edition covers the days asked about")
    }

    expect run_command("store outlook {each("Elm Cedar", "Alder Elm")} 2027-01-11")
      == refused("that day's timetable has no stop with the ID or name Elm")
  })
}

test "an outlook reaches the first and the last date, and no further" with scenarios {
  with_two_exports(() => {
    _ = output_of("{import_first} --first-day 0000-01-01 --last-day 9999-12-31")
    expect output_of("store outlook A C 0000-01-01 --weeks 1")
      .ends_with("\n\nNothing to compare with: Sat 0000-01-01 to Fri 0000-01-07\n")
    expect output_of("store outlook A C 9999-12-25 --weeks 1")
      .ends_with("\n\nNo direct ride, as usual: Sat 9999-12-25 to Fri 9999-12-31\n")
    expect run_command("store outlook A C 9999-12-26 --weeks 1")
      == refused("no edition covers the days after 9999-12-31, so ask about earlier ones")
  })
}

test "an outlook takes no other values" with scenarios {
  with_two_exports(() => {
    _ = output_of(import_first)
    for option in ["weeks=0", "weeks=13", "weeks=1.5", "days=", "days=mo", "between=8", "since=1"] {
      ran = run_command("store outlook A C 2027-01-11 --{option}")
      expect (ran.exit_code, ran.stdout) == (2, "")
    }
  })
}

const before_nudges = export_of(
  [
    "1 wk A 07:00 C 07:20",
    "1 wk A 07:30 C 07:50",
    "1 wk A 08:00 C 08:20",
    "1 wk A 08:30 C 08:50",
    "1 wk A 12:00 C 12:20",
    "1 wk A 17:00 C 17:20",
    "1 wk A 19:00 C 19:20",
    "1 wk C 22:00 A 22:20",
    "1 wk C 23:59 A 24:19",
    "1 sat A 10:00 C 10:20",
  ],
  [("wk", :weekdays, 4, 10), ("sat", :saturdays, 4, 10)],
)

const after_nudges = export_of(
  [
    "1 first A 07:02 C 07:22",
    "1 first A 07:30 C 07:50",
    "1 second A 06:59 C 07:19",
    "1 second A 07:31 C 07:49",
    "1 wk A 08:00 C 08:23",
    "1 wk A 12:30 C 12:50",
    "1 wk A 14:00 C 14:20",
    "1 wk A 17:02:01 C 17:22",
    "1 wk A 19:01 C 19:51",
    "1 wk C 21:55 A 22:20",
    "1 wk C 24:01 A 24:21",
    "1 sat A 10:00 C 10:20",
  ],
  [
    ("first", :weekdays, 11, 17),
    ("second", :weekdays, 18, 24),
    ("wk", :weekdays, 11, 24),
    ("sat", :saturdays, 11, 24),
  ],
)

// One week, and then two that each nudge a few buses, and change others by more.
fn with_nudges(scene: fn()) {
  on_new_machine(() => {
    expect publish(before_nudges, 1) + publish(after_nudges, 7) == """
      Sealed edition 1, covering 2027-01-04 to 2027-01-10.
      10 trips: 10 added, 0 removed, 0 shifted.
      Sealed edition 2, covering 2027-01-11 to 2027-01-24.
      12 trips: 3 added, 1 removed, 7 shifted.

      """

    scene()
  })
}

test "days share a block once their small shifts are left out" with scenarios {
  with_nudges(() => {
    expect output_of("store outlook Alder Cedar 2027-01-11 --weeks 3 --tolerance 2") == """
      Outlook from Alder to Cedar, 2027-01-11 to 2027-01-31

      Mon 2027-01-11 to Fri 2027-01-15, Mon 2027-01-18 to Fri 2027-01-22
      Change   Route  Was             Now
      shifted  1      08:00 to 08:20  08:00 to 08:23
      removed  1      08:30 to 08:50
      shifted  1      12:00 to 12:20  12:30 to 12:50
      added    1                      14:00 to 14:20
      shifted  1      17:00 to 17:20  17:02:01 to 17:22
      shifted  1      19:00 to 19:20  19:01 to 19:51

      As usual: Sat 2027-01-16, Sat 2027-01-23
      No direct ride, as usual: Sun 2027-01-17, Sun 2027-01-24
      No edition covers: Mon 2027-01-25 to Sun 2027-01-31

      """
  })
}

test "a small shift out of the rider's hours is left out, and isn't a removal" with scenarios {
  with_nudges(() => {
    expect output_of(
      "store outlook Alder Cedar 2027-01-11 --weeks 2 --days mon,wed --between 07:00-09:00 --tolerance 1"
    ) == """
      Outlook from Alder to Cedar, 2027-01-11 to 2027-01-24

      Mon 2027-01-11 to Wed 2027-01-13
      Change   Route  Was             Now
      shifted  1      07:00 to 07:20  07:02 to 07:22
      shifted  1      08:00 to 08:20  08:00 to 08:23
      removed  1      08:30 to 08:50

      Mon 2027-01-18 to Wed 2027-01-20
      Change   Route  Was             Now
      shifted  1      08:00 to 08:20  08:00 to 08:23
      removed  1      08:30 to 08:50

      """
  })
}

test "the largest tolerance still shows what's added, removed or much slower" with scenarios {
  with_nudges(() => {
    expect output_of("store outlook Alder Cedar 2027-01-11 --weeks 2 --days fri --tolerance 30")
      == """
        Outlook from Alder to Cedar, 2027-01-11 to 2027-01-24

        Fri 2027-01-15 to Fri 2027-01-22
        Change   Route  Was             Now
        removed  1      08:30 to 08:50
        added    1                      14:00 to 14:20
        shifted  1      19:00 to 19:20  19:01 to 19:51

        """
  })
}

test "a shift across midnight can be small" with scenarios {
  with_nudges(() => {
    expect output_of("store outlook Cedar Alder 2027-01-11 --weeks 1 --days tue --tolerance 2")
      == """
        Outlook from Cedar to Alder, 2027-01-11 to 2027-01-17

        Tue 2027-01-12
        Change   Route  Was             Now
        shifted  1      22:00 to 22:20  21:55 to 22:20

        """
  })
}

test "a tolerance of 0 is the same as none" with scenarios {
  with_nudges(() => {
    question = "store outlook Alder Cedar 2027-01-11 --weeks 2 --days mon --between 07:00-09:00"
    expect output_of(question + each("", " --tolerance 0")) == """
      Outlook from Alder to Cedar, 2027-01-11 to 2027-01-24

      Mon 2027-01-11
      Change   Route  Was             Now
      shifted  1      07:00 to 07:20  07:02 to 07:22
      shifted  1      08:00 to 08:20  08:00 to 08:23
      removed  1      08:30 to 08:50

      Mon 2027-01-18
      Change   Route  Was             Now
      shifted  1      07:00 to 07:20  06:59 to 07:19
      shifted  1      07:30 to 07:50  07:31 to 07:49
      shifted  1      08:00 to 08:20  08:00 to 08:23
      removed  1      08:30 to 08:50

      """
  })
}

test "a day with only small shifts has a line of its own" with scenarios {
  with_nudges(() => {
    // In the second week, the only ride in these hours moves out of them.
    expect output_of(
      "store outlook Alder Cedar 2027-01-11 --weeks 3 --between 07:00-07:10 --tolerance 1"
    ) == """
      Outlook from Alder to Cedar, 2027-01-11 to 2027-01-31

      Mon 2027-01-11 to Fri 2027-01-15
      Change   Route  Was             Now
      shifted  1      07:00 to 07:20  07:02 to 07:22

      Only small shifts: Mon 2027-01-18 to Fri 2027-01-22
      No direct ride, as usual: Sat 2027-01-16 to Sun 2027-01-17, Sat 2027-01-23 to Sun 2027-01-24
      No edition covers: Mon 2027-01-25 to Sun 2027-01-31

      """
  })
}

test "a tolerance is 0 to 30 whole minutes, and only an outlook takes one" with scenarios {
  with_nudges(() => {
    wrong =
      ["31", "-1", "1.5", "2m", "''", ""].map(value => "outlook A C 2027-01-11 --tolerance {value}")
    others = ["changes A C 2027-01-11", "departures A 2027-01-11", "editions"].map(
      command => "{command} --tolerance 2"
    )
    for command in wrong + others {
      ran = run_command("store {command}")
      expect (ran.exit_code, ran.stdout) == (2, "") and ran.stderr.contains("--tolerance")
    }
  })
}

// Returns the command that asks for a drawn outlook, and what the model says that it does.
fn draw_outlook(edit rng: Rng, issues: [Issue]) -> (Text, CommandResult) {
  (question, journey) = draw_journey(edit rng, 1 + rng.below(28))
  var command = "store outlook {journey}"
  var weeks = 4, weekdays = List.filled_by(7, day => day)
  if rng.below(4) > 0 {
    weeks = [1, 2, 12][rng.below(3)]
    command.add(" --weeks {weeks}")
  }

  if rng.below(2) == 0 {
    weekdays = List.filled_by(1 + rng.below(6), _ => rng.below(7))
    names = ["mon", "tue", "wed", "thu", "fri", "sat", "sun"]
    command.add(" --days {weekdays.map(day => names[day]).join(",")}")
  }

  // Drawn shifts are of about these sizes.
  var tolerance = 0
  if rng.below(2) == 0 {
    tolerance = [0, 1, 4, 5, 10, 29, 30][rng.below(7)]
    command.add(" --tolerance {tolerance}")
  }

  stdout = model.outlook(issues, question, weeks, weekdays, tolerance)
    else return (command, refused("no edition covers the days asked about"))
  (command, CommandResult { stdout })
}

test "an outlook prints exactly what a model does" (seed: u64) with scenarios {
  on_new_machine(() => {
    var rng = random.new(seed)
    issues = import_drawn(edit rng, delays: 12)
    for _ in 0..8 {
      (command, expected) = draw_outlook(edit rng, issues)
      expect (command, run_command(command)) == (command, expected)
    }
  })
}

test "republishing the latest edition under new IDs changes no outlook" (seed: u64) with scenarios {
  on_new_machine(() => {
    var rng = random.new(seed)
    issues = import_drawn(edit rng, delays: 12)
    commands = List.filled_by(6, _ => draw_outlook(edit rng, issues).0)
    answers = commands.map(command => run_command(command))

    latest = issues.max_by(issue => (issue.published, issue.number)) else panic("there are four")
    write_export("export", latest.feed.export(edit rng))
    dates = "--first-day {january(latest.first)} --last-day {january(latest.last)}"
    published = january(latest.published + rng.below(3) * rng.below(8))
    expect output_of("store import export --published {published} {dates}")
      .starts_with("Sealed edition 5,")
    expect commands.map(command => run_command(command)) == answers
  })
}
