// The small shifts that `--tolerance` leaves out of an outlook.
import server/scenarios { run_command }
import /src/main { on_new_machine, output_of, publish }
import ./exports { export_of }

const before_nudges = export_of(
  [
    "1 wk A 07:00 C 07:20",
    "1 wk A 07:30 C 07:50",
    "1 wk A 08:00 C 08:20",
    "1 wk A 08:30 C 08:50",
    "1 wk A 12:00 C 12:20",
    "1 wk A 17:00 C 17:20",
    "1 wk A 19:00 C 19:20",
    "1 wk C 22:00 A 22:20",
    "1 wk C 23:59 A 24:19",
    "1 sat A 10:00 C 10:20",
  ],
  [("wk", :weekdays, 4, 10), ("sat", :saturdays, 4, 10)],
)

const after_nudges = export_of(
  [
    "1 first A 07:02 C 07:22",
    "1 first A 07:30 C 07:50",
    "1 second A 06:59 C 07:19",
    "1 second A 07:31 C 07:49",
    "1 wk A 08:00 C 08:23",
    "1 wk A 12:30 C 12:50",
    "1 wk A 14:00 C 14:20",
    "1 wk A 17:02:01 C 17:22",
    "1 wk A 19:01 C 19:51",
    "1 wk C 21:55 A 22:20",
    "1 wk C 24:01 A 24:21",
    "1 sat A 10:00 C 10:20",
  ],
  [
    ("first", :weekdays, 11, 17),
    ("second", :weekdays, 18, 24),
    ("wk", :weekdays, 11, 24),
    ("sat", :saturdays, 11, 24),
  ],
)

// One week, and then two that each nudge a few buses, and change others by more.
fn with_nudges(scene: fn()) {
  on_new_machine(() => {
    expect publish(before_nudges, 1) + publish(after_nudges, 7) == """
      Sealed edition 1, covering 2027-01-04 to 2027-01-10.
      10 trips: 10 added, 0 removed, 0 shifted.
      Sealed edition 2, covering 2027-01-11 to 2027-01-24.
      12 trips: 3 added, 1 removed, 7 shifted.

      """

    scene()
  })
}

test "days share a block once their small shifts are left out" with scenarios {
  with_nudges(() => {
    expect output_of("store outlook Alder Cedar 2027-01-11 --weeks 3 --tolerance 2") == """
      Outlook from Alder to Cedar, 2027-01-11 to 2027-01-31

      Mon 2027-01-11 to Fri 2027-01-15, Mon 2027-01-18 to Fri 2027-01-22
      Change   Route  Was             Now
      shifted  1      08:00 to 08:20  08:00 to 08:23
      removed  1      08:30 to 08:50
      shifted  1      12:00 to 12:20  12:30 to 12:50
      added    1                      14:00 to 14:20
      shifted  1      17:00 to 17:20  17:02:01 to 17:22
      shifted  1      19:00 to 19:20  19:01 to 19:51

      As usual: Sat 2027-01-16, Sat 2027-01-23
      No direct ride, as usual: Sun 2027-01-17, Sun 2027-01-24
      No edition covers: Mon 2027-01-25 to Sun 2027-01-31

      """
  })
}

test "a small shift out of the rider's hours is left out, and isn't a removal" with scenarios {
  with_nudges(() => {
    expect output_of(
      "store outlook Alder Cedar 2027-01-11 --weeks 2 --days mon,wed --between 07:00-09:00 --tolerance 1"
    ) == """
      Outlook from Alder to Cedar, 2027-01-11 to 2027-01-24

      Mon 2027-01-11 to Wed 2027-01-13
      Change   Route  Was             Now
      shifted  1      07:00 to 07:20  07:02 to 07:22
      shifted  1      08:00 to 08:20  08:00 to 08:23
      removed  1      08:30 to 08:50

      Mon 2027-01-18 to Wed 2027-01-20
      Change   Route  Was             Now
      shifted  1      08:00 to 08:20  08:00 to 08:23
      removed  1      08:30 to 08:50

      """
  })
}

test "the largest tolerance still shows what's added, removed or much slower" with scenarios {
  with_nudges(() => {
    expect output_of("store outlook Alder Cedar 2027-01-11 --weeks 2 --days fri --tolerance 30")
      == """
        Outlook from Alder to Cedar, 2027-01-11 to 2027-01-24

        Fri 2027-01-15 to Fri 2027-01-22
        Change   Route  Was             Now
        removed  1      08:30 to 08:50
        added    1                      14:00 to 14:20
        shifted  1      19:00 to 19:20  19:01 to 19:51

        """
  })
}

test "a shift across midnight can be small" with scenarios {
  with_nudges(() => {
    expect output_of("store outlook Cedar Alder 2027-01-11 --weeks 1 --days tue --tolerance 2")
      == """
        Outlook from Cedar to Alder, 2027-01-11 to 2027-01-17

        Tue 2027-01-12
        Change   Route  Was             Now
        shifted  1      22:00 to 22:20  21:55 to 22:20

        """
  })
}

test "a tolerance of 0 is the same as none" with scenarios {
  with_nudges(() => {
    question = "store outlook Alder Cedar 2027-01-11 --weeks 2 --days mon --between 07:00-09:00"
    expect output_of(question + each("", " --tolerance 0")) == """
      Outlook from Alder to Cedar, 2027-01-11 to 2027-01-24

      Mon 2027-01-11
      Change   Route  Was             Now
      shifted  1      07:00 to 07:20  07:02 to 07:22
      shifted  1      08:00 to 08:20  08:00 to 08:23
      removed  1      08:30 to 08:50

      Mon 2027-01-18
      Change   Route  Was             Now
      shifted  1      07:00 to 07:20  06:59 to 07:19
      shifted  1      07:30 to 07:50  07:31 to 07:49
      shifted  1      08:00 to 08:20  08:00 to 08:23
      removed  1      08:30 to 08:50

      """
  })
}

test "a day with only small shifts has a line of its own" with scenarios {
  with_nudges(() => {
    // In the second week, the only ride in these hours moves out of them.
    expect output_of(
      "store outlook Alder Cedar 2027-01-11 --weeks 3 --between 07:00-07:10 --tolerance 1"
    ) == """
      Outlook from Alder to Cedar, 2027-01-11 to 2027-01-31

      Mon 2027-01-11 to Fri 2027-01-15
      Change   Route  Was             Now
      shifted  1      07:00 to 07:20  07:02 to 07:22

      Only small shifts: Mon 2027-01-18 to Fri 2027-01-22
      No direct ride, as usual: Sat 2027-01-16 to Sun 2027-01-17, Sat 2027-01-23 to Sun 2027-01-24
      No edition covers: Mon 2027-01-25 to Sun 2027-01-31

      """
  })
}

test "a tolerance is 0 to 30 whole minutes, and only an outlook takes one" with scenarios {
  with_nudges(() => {
    wrong =
      ["31", "-1", "1.5", "2m", "''", ""].map(value => "outlook A C 2027-01-11 --tolerance {value}")
    others = ["changes A C 2027-01-11", "departures A 2027-01-11", "editions"].map(
      command => "{command} --tolerance 2"
    )
    for command in wrong + others {
      ran = run_command("store {command}")
      expect (ran.exit_code, ran.stdout) == (2, "") and ran.stderr.contains("--tolerance")
    }
  })
}
