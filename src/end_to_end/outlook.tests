// What `outlook` prints, and what it refuses.
import server/scenarios { run_command }
import /src/main { import_first, on_new_machine, output_of, publish, refused, with_two_exports }
import ./exports { export_of, holidays_on }

// A winter timetable, a revision that reaches back over it, and two days of roadworks.
fn with_winter(scene: fn()) {
  winter = export_of(
    [
      "4 wk A 08:00 C 08:20",
      "4 wk A 08:30 C 08:50",
      "4 wk A 09:00 C 09:20",
      "4 sun A 10:00 C 10:20",
      "N1 night A 24:10 C 24:30",
    ],
    [("wk", :weekdays, 4, 31), ("sun", :sundays, 4, 31), ("night", :sundays, 4, 31)],
    exceptions: holidays_on([4, 18], removed: ["wk"], added: "sun"),
    stops: [("A", "Alder"), ("C", "Cedar")],
  )
  revised = export_of(
    [
      "4 wk A 08:00 C 08:20",
      "4 peak A 08:30 C 08:50",
      "4 wk A 09:05 C 09:25",
      "4 sun A 10:00 C 10:20",
      "N1 night A 24:10 C 24:30",
      "N1 later A 24:20 C 24:40",
    ],
    [
      ("wk", :weekdays, 4, 31),
      ("peak", :weekdays, 4, 24),
      ("sun", :sundays, 4, 31),
      ("night", :sundays, 4, 24),
      ("later", :sundays, 25, 31),
    ],
    exceptions: holidays_on([4, 18], removed: ["wk", "peak"], added: "sun"),
    stops: [("A", "Alder Road"), ("C", "Cedar")],
  )
  roadworks = export_of(
    ["4 wk A 07:50 C 08:10", "4 wk A 08:30 C 08:50", "4 wk A 09:05 C 09:25"],
    [("wk", :weekdays, 13, 14)],
    stops: [("A", "Alder Road"), ("C", "Cedar")],
  )
  on_new_machine(() => {
    expect publish(winter, 1) + publish(revised, 8) + publish(roadworks, 9) == """
      Sealed edition 1, covering 2027-01-04 to 2027-01-31.
      5 trips: 5 added, 0 removed, 0 shifted.
      Sealed edition 2, covering 2027-01-04 to 2027-01-31.
      6 trips: 1 added, 0 removed, 1 shifted.
      Sealed edition 3, covering 2027-01-13 to 2027-01-14.
      3 trips: 0 added, 3 removed, 1 shifted.

      """

    scene()
  })
}

test "an outlook shows holidays, roadworks and changes within an edition" with scenarios {
  with_winter(() => {
    expect output_of("store outlook Alder Cedar 2027-01-11") == """
      Outlook from Alder to Cedar, 2027-01-11 to 2027-02-07

      Mon 2027-01-11 to Tue 2027-01-12, Fri 2027-01-15, Tue 2027-01-19 to Fri 2027-01-22
      Change   Route  Was             Now
      shifted  4      09:00 to 09:20  09:05 to 09:25

      Wed 2027-01-13 to Thu 2027-01-14
      Change   Route  Was             Now
      shifted  4      08:00 to 08:20  07:50 to 08:10
      shifted  4      09:00 to 09:20  09:05 to 09:25

      Mon 2027-01-18
      Change   Route  Was             Now
      removed  4      08:00 to 08:20
      removed  4      08:30 to 08:50
      removed  4      09:00 to 09:20
      added    4                      10:00 to 10:20

      Mon 2027-01-25 to Fri 2027-01-29
      Change   Route  Was             Now
      removed  4      08:30 to 08:50
      shifted  4      09:00 to 09:20  09:05 to 09:25

      Mon 2027-02-01
      Change   Route  Was             Now
      shifted  N1     00:10 to 00:30  00:20 to 00:40

      As usual: Sun 2027-01-17, Sun 2027-01-24, Sun 2027-01-31
      No direct ride, as usual: Sat 2027-01-16, Sat 2027-01-23, Sat 2027-01-30
      No edition covers: Mon 2027-02-01 to Sun 2027-02-07

      """
  })
}

test "an outlook keeps to the rider's days and hours" with scenarios {
  with_winter(() => {
    options = "--weeks 3 --days fri,mon,tue,wed,thu --between 08:00-08:15"
    expect output_of("store outlook 'Alder Road' Cedar 2027-01-11 {options}") == """
      Outlook from Alder Road to Cedar, 2027-01-11 to 2027-01-31

      Wed 2027-01-13 to Thu 2027-01-14
      Change   Route  Was             Now
      shifted  4      08:00 to 08:20  07:50 to 08:10

      Mon 2027-01-18
      Change   Route  Was             Now
      removed  4      08:00 to 08:20

      As usual: Mon 2027-01-11 to Tue 2027-01-12, Fri 2027-01-15, Tue 2027-01-19 to Fri 2027-01-29

      """
  })
}

test "an outlook shows an older edition resuming" with scenarios {
  with_winter(() => {
    expect output_of("store outlook Alder Cedar 2027-01-15 --weeks 1 --days tue,wed,thu") == """
      Outlook from Alder to Cedar, 2027-01-15 to 2027-01-21

      Wed 2027-01-20 to Thu 2027-01-21
      Change   Route  Was             Now
      shifted  4      07:50 to 08:10  08:00 to 08:20

      As usual: Tue 2027-01-19

      """
  })
}

test "an outlook says which days have nothing to compare with" with scenarios {
  with_winter(() => {
    expect output_of("store outlook Cedar Alder 2027-01-06 --weeks 1") == """
      Outlook from Cedar to Alder, 2027-01-06 to 2027-01-12

      No direct ride, as usual: Mon 2027-01-11 to Tue 2027-01-12
      Nothing to compare with: Wed 2027-01-06 to Sun 2027-01-10

      """
  })
}

test "an outlook needs a covered day, and stops that one of its editions has" with scenarios {
  with_winter(() => {
    // A night trip runs into February 1, and January 31 is a Sunday.
    for days in ["2027-02-02 --weeks 12", "2027-02-01", "2027-01-31 --days mon", "0000-01-01"] {
      expect run_command("store outlook Alder Cedar {days}")
        == refused("no edition covers the days asked about")
    }

    expect run_command("store outlook {each("Elm Cedar", "Alder Elm")} 2027-01-11")
      == refused("that day's timetable has no stop with the ID or name Elm")
  })
}

test "an outlook reaches the first and the last date, and no further" with scenarios {
  with_two_exports(() => {
    _ = output_of("{import_first} --first-day 0000-01-01 --last-day 9999-12-31")
    expect output_of("store outlook A C 0000-01-01 --weeks 1")
      .ends_with("\n\nNothing to compare with: Sat 0000-01-01 to Fri 0000-01-07\n")
    expect output_of("store outlook A C 9999-12-25 --weeks 1")
      .ends_with("\n\nNo direct ride, as usual: Sat 9999-12-25 to Fri 9999-12-31\n")
    expect run_command("store outlook A C 9999-12-26 --weeks 1")
      == refused("no edition covers the days after 9999-12-31, so ask about earlier ones")
  })
}

test "an outlook takes no other values" with scenarios {
  with_two_exports(() => {
    _ = output_of(import_first)
    for option in ["weeks=0", "weeks=13", "weeks=1.5", "days=", "days=mo", "between=8", "since=1"] {
      ran = run_command("store outlook A C 2027-01-11 --{option}")
      expect (ran.exit_code, ran.stdout) == (2, "")
    }
  })
}
