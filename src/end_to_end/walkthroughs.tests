// The owner's cases that take one store through several subjects.
import server/scenarios
import /src/gtfs/tables { Files }
import /src/main { on_new_machine, output_of, publish }
import ./exports { export_of, holidays_on, past_eight }

// Route 4's buses on a service, which leave Alder at these minutes past 08:00 and go by Birch.
fn route_4(service: Str, minutes: [Int]) -> List<Text> {
  minutes.map(
    at => "4 {service} A {past_eight(at)} B {past_eight(at + 10)} C {past_eight(at + 20)}"
  )
}

// One of two weeks that run a Sunday's bus on their holidays, and list each other's.
fn holiday_week(first: Int, minutes: [Int], birch: Str) -> Files {
  export_of(
    route_4("work", minutes) + route_4("sunday", [120]),
    [("work", :weekdays, first, first + 6), ("sunday", :sundays, first, first + 6)],
    exceptions: holidays_on([4, 7, 13, 14, 151], removed: ["work"], added: "sunday"),
    stops: [("A", "Alder"), ("B", birch), ("C", "Cedar")],
    first_id: 1000 * first,
  )
}

test "holidays, a cancelled bus and a renamed stop in one fortnight" with scenarios {
  on_new_machine(() => {
    expect publish(holiday_week(4, [0, 30, 60], "Birch"), 1) == """
      Sealed edition 1, covering 2027-01-04 to 2027-01-10.
      4 trips: 4 added, 0 removed, 0 shifted.

      """

    expect publish(holiday_week(11, [0, 60], "Birch Road"), 5) == """
      Sealed edition 2, covering 2027-01-11 to 2027-01-17.
      3 trips: 0 added, 1 removed, 0 shifted.

      """

    expect output_of("store departures Alder 2027-01-06") == """
      Departures from Alder on Wednesday 2027-01-06, edition 1
      Time   Route  To     From
      08:00  4      Cedar  Alder
      08:30  4      Cedar  Alder
      09:00  4      Cedar  Alder

      """

    expect output_of("store changes Alder Cedar 2027-01-11") == """
      Changes from Alder to Cedar on Monday 2027-01-11, edition 2
      Compared with edition 1 on 2027-01-04, as if it weren't a holiday
      Change   Route  Was             Now
      removed  4      08:30 to 08:50

      """

    expect output_of("store changes Alder Cedar 2027-01-13") == """
      Changes from Alder to Cedar on Wednesday 2027-01-13, edition 2
      Compared with edition 1 on 2027-01-06
      Change   Route  Was             Now
      removed  4      08:00 to 08:20
      removed  4      08:30 to 08:50
      removed  4      09:00 to 09:20
      added    4                      10:00 to 10:20

      """

    expect output_of("store changes Alder Cedar 2027-01-14") == """
      Changes from Alder to Cedar on Thursday 2027-01-14, edition 2
      Compared with edition 1 on 2027-01-07
      No changes.

      """

    expect output_of("store changes 'Birch Road' Cedar 2027-01-12") == """
      Changes from Birch Road to Cedar on Tuesday 2027-01-12, edition 2
      Compared with edition 1 on 2027-01-05
      Change   Route  Was             Now
      removed  4      08:40 to 08:50

      """

    expect output_of("store departures Birch 2027-01-15") == """
      Departures from Birch on Friday 2027-01-15, edition 2
      Time   Route  To     From
      08:10  4      Cedar  Birch Road
      09:10  4      Cedar  Birch Road

      """
  })
}

// A week whose Sunday's bus only runs on two of the year's holidays.
fn week_with_yearly_holidays(first: Int, minutes: [Int], alder: Str) -> Files {
  export_of(
    route_4("work", minutes) + route_4("sunday", [120]),
    [("work", :weekdays, first, first + 6), ("sunday", :no_days, 1, 365)],
    exceptions: holidays_on([1, 151], removed: [], added: "sunday"),
    stops: [("A", alder), ("B", "Birch"), ("C", "Cedar")],
    first_id: 1000 * first,
  )
}

// January 18 to 22, by calendar_dates.txt alone. The name Alder has gone to a new stop.
fn week_with_new_alder() -> Files {
  export_of(
    route_4("work", [0, 60]) + ["4 work N 12:00 C 12:10"],
    calendar: [],
    exceptions: [1, 18, 19, 20, 21, 22, 151].map(day => ("work", day, 18 <= day <= 22)),
    stops: [("A", "Alder Road"), ("B", "Birch"), ("C", "Cedar"), ("N", "Alder")],
    first_id: 18_000,
  )
}

test "a year's holidays, a late import and a name that moves in three weeks" with scenarios {
  on_new_machine(() => {
    sealed = [
      publish(week_with_yearly_holidays(4, [0, 30, 60], "Alder"), 1),
      publish(week_with_yearly_holidays(11, [0, 60], "Alder Road"), -1),  // Day -1 is December 30.
      publish(week_with_new_alder(), 5),
    ]
    expect sealed.join("") == """
      Sealed edition 1, covering 2027-01-04 to 2027-01-10.
      4 trips: 4 added, 0 removed, 0 shifted.
      Sealed edition 2, covering 2027-01-11 to 2027-01-17.
      3 trips: 0 added, 1 removed, 0 shifted.
      Sealed edition 3, covering 2027-01-18 to 2027-01-22.
      3 trips: 1 added, 1 removed, 0 shifted.

      """

    expect output_of("store departures Alder 2027-01-12") == """
      Departures from Alder on Tuesday 2027-01-12, edition 2
      Time   Route  To     From
      08:00  4      Cedar  Alder Road
      09:00  4      Cedar  Alder Road

      """

    expect output_of("store changes Alder Cedar 2027-01-12 --since 1") == """
      Changes from Alder to Cedar on Tuesday 2027-01-12, edition 2
      Compared with edition 1 on 2027-01-05
      Change   Route  Was             Now
      removed  4      08:30 to 08:50

      """

    expect output_of("store departures 'Alder Road' 2027-01-06") == """
      Departures from Alder Road on Wednesday 2027-01-06, edition 1
      Time   Route  To     From
      08:00  4      Cedar  Alder
      08:30  4      Cedar  Alder
      09:00  4      Cedar  Alder

      """
  })
}
