// What `departures` prints.
import server/scenarios { run_command }
import /src/main { output_of, refused, with_both_weeks }

test "a new edition's first day begins with the old edition's night trip" with scenarios {
  with_both_weeks(() => {
    expect output_of("store departures birch 2027-01-11") == """
      Departures from birch on Monday 2027-01-11, edition 2
      Time   Route      To     From
      00:10  Night Owl  Alder  Birch 2  (Sunday's service, edition 1)
      08:14  1          Cedar  Birch 1
      09:11  1          Cedar  Birch 1
      17:11  1          Cedar  Birch 1

      """
  })
}

test "the last night's trips run on into a day that no edition covers" with scenarios {
  with_both_weeks(() => {
    expect output_of("store departures D 2027-02-01") == """
      Departures from D on Monday 2027-02-01, which no edition covers
      Time   Route      To     From
      00:25  Night Owl  Alder  Birch 2  (Sunday's service, edition 2)

      """
  })
}

test "a day without departures differs from an unknown day or stop" with scenarios {
  with_both_weeks(() => {
    expect output_of("store departures A 2027-01-09")
      == "Departures from A on Saturday 2027-01-09, edition 1\nNo departures.\n"
    for day in ["2027-01-03", "2027-02-02", "0000-01-01", "9999-12-31"] {
      expect run_command("store departures A {day}") == refused("no edition covers {day}")
    }

    expect run_command("store departures Elm 2027-01-09")
      == refused("that day's timetable has no stop with the ID or name Elm")
  })
}
