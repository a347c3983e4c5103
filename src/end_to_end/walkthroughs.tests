// The owner's cases that take one store through several subjects.
import server/scenarios
import /src/gtfs/tables { Files }
import /src/main { on_new_machine, output_of, publish, write_export }
import /src/samples { files_of }
import ./exports { export_of, holidays_on, past_eight }

// Route 4's buses on a service, which leave Alder at these minutes past 08:00 and go by Birch.
fn route_4(service: Str, minutes: [Int]) -> List<Text> {
  minutes.map(
    at => "4 {service} A {past_eight(at)} B {past_eight(at + 10)} C {past_eight(at + 20)}"
  )
}

// One of two weeks that run a Sunday's bus on their holidays, and list each other's.
fn holiday_week(first: Int, minutes: [Int], birch: Str) -> Files {
  export_of(
    route_4("work", minutes) + route_4("sunday", [120]),
    [("work", :weekdays, first, first + 6), ("sunday", :sundays, first, first + 6)],
    exceptions: holidays_on([4, 7, 13, 14, 151], removed: ["work"], added: "sunday"),
    stops: [("A", "Alder"), ("B", birch), ("C", "Cedar")],
    first_id: 1000 * first,
  )
}

test "holidays, a cancelled bus and a renamed stop in one fortnight" with scenarios {
  on_new_machine(() => {
    expect publish(holiday_week(4, [0, 30, 60], "Birch"), 1) == """
      Sealed edition 1, covering 2027-01-04 to 2027-01-10.
      4 trips: 4 added, 0 removed, 0 shifted.

      """

    expect publish(holiday_week(11, [0, 60], "Birch Road"), 5) == """
      Sealed edition 2, covering 2027-01-11 to 2027-01-17.
      3 trips: 0 added, 1 removed, 0 shifted.

      """

    expect output_of("store departures Alder 2027-01-06") == """
      Departures from Alder on Wednesday 2027-01-06, edition 1
      Time   Route  To     From
      08:00  4      Cedar  Alder
      08:30  4      Cedar  Alder
      09:00  4      Cedar  Alder

      """

    expect output_of("store changes Alder Cedar 2027-01-11") == """
      Changes from Alder to Cedar on Monday 2027-01-11, edition 2
      Compared with edition 1 on 2027-01-04, as if it weren't a holiday
      Change   Route  Was             Now
      removed  4      08:30 to 08:50

      """

    expect output_of("store changes Alder Cedar 2027-01-13") == """
      Changes from Alder to Cedar on Wednesday 2027-01-13, edition 2
      Compared with edition 1 on 2027-01-06
      Change   Route  Was             Now
      removed  4      08:00 to 08:20
      removed  4      08:30 to 08:50
      removed  4      09:00 to 09:20
      added    4                      10:00 to 10:20

      """

    expect output_of("store changes Alder Cedar 2027-01-14") == """
      Changes from Alder to Cedar on Thursday 2027-01-14, edition 2
      Compared with edition 1 on 2027-01-07
      No changes.

      """

    expect output_of("store changes 'Birch Road' Cedar 2027-01-12") == """
      Changes from Birch Road to Cedar on Tuesday 2027-01-12, edition 2
      Compared with edition 1 on 2027-01-05
      Change   Route  Was             Now
      removed  4      08:40 to 08:50

      """

    expect output_of("store departures Birch 2027-01-15") == """
      Departures from Birch on Friday 2027-01-15, edition 2
      Time   Route  To     From
      08:10  4      Cedar  Birch Road
      09:10  4      Cedar  Birch Road

      """
  })
}

// A week whose Sunday's bus only runs on two of the year's holidays.
fn week_with_yearly_holidays(first: Int, minutes: [Int], alder: Str) -> Files {
  export_of(
    route_4("work", minutes) + route_4("sunday", [120]),
    [("work", :weekdays, first, first + 6), ("sunday", :no_days, 1, 365)],
    exceptions: holidays_on([1, 151], removed: [], added: "sunday"),
    stops: [("A", alder), ("B", "Birch"), ("C", "Cedar")],
    first_id: 1000 * first,
  )
}

// January 18 to 22, by calendar_dates.txt alone. The name Alder has gone to a new stop.
fn week_with_new_alder() -> Files {
  export_of(
    route_4("work", [0, 60]) + ["4 work N 12:00 C 12:10"],
    calendar: [],
    exceptions: [1, 18, 19, 20, 21, 22, 151].map(day => ("work", day, 18 <= day <= 22)),
    stops: [("A", "Alder Road"), ("B", "Birch"), ("C", "Cedar"), ("N", "Alder")],
    first_id: 18_000,
  )
}

test "a year's holidays, a late import and a name that moves in three weeks" with scenarios {
  on_new_machine(() => {
    sealed = [
      publish(week_with_yearly_holidays(4, [0, 30, 60], "Alder"), 1),
      publish(week_with_yearly_holidays(11, [0, 60], "Alder Road"), -1),  // Day -1 is December 30.
      publish(week_with_new_alder(), 5),
    ]
    expect sealed.join("") == """
      Sealed edition 1, covering 2027-01-04 to 2027-01-10.
      4 trips: 4 added, 0 removed, 0 shifted.
      Sealed edition 2, covering 2027-01-11 to 2027-01-17.
      3 trips: 0 added, 1 removed, 0 shifted.
      Sealed edition 3, covering 2027-01-18 to 2027-01-22.
      3 trips: 1 added, 1 removed, 0 shifted.

      """

    expect output_of("store departures Alder 2027-01-12") == """
      Departures from Alder on Tuesday 2027-01-12, edition 2
      Time   Route  To     From
      08:00  4      Cedar  Alder Road
      09:00  4      Cedar  Alder Road

      """

    expect output_of("store changes Alder Cedar 2027-01-12 --since 1") == """
      Changes from Alder to Cedar on Tuesday 2027-01-12, edition 2
      Compared with edition 1 on 2027-01-05
      Change   Route  Was             Now
      removed  4      08:30 to 08:50

      """

    expect output_of("store departures 'Alder Road' 2027-01-06") == """
      Departures from Alder Road on Wednesday 2027-01-06, edition 1
      Time   Route  To     From
      08:00  4      Cedar  Alder
      08:30  4      Cedar  Alder
      09:00  4      Cedar  Alder

      """
  })
}

const with_platforms =
  "stop_id,stop_name,parent_station\nA,Alder,\nB,Birch,\nB1,Birch 1,B\nB2,Birch 2,B\nC,Cedar,\n"

const three_routes = "route_id,route_short_name,route_long_name\nr,4,Town Line\ns,,Shuttle\nn,N1,\n"

// Its stop times are out of order, and have blanks, quotes and both kinds of line ending.
const jan04 = files_of([
  ("stops.txt", with_platforms),
  ("routes.txt", three_routes),
  (
    "calendar.txt",
    """
      service_id,monday,tuesday,wednesday,thursday,friday,saturday,sunday,start_date,end_date
      wk,1,1,1,1,1,0,0,20270104,20270110
      daily,1,1,1,1,1,1,1,20270101,20271231

      """,
  ),
  ("calendar_dates.txt", "service_id,date,exception_type\ndaily,20270112,2\nfair,20270112,1\n"),
  ("feed_info.txt", "feed_start_date,feed_end_date\r\n20270104,20270117\r\n"),
  ("frequencies.txt", "trip_id,start_time,end_time,headway_secs\n4,12:00:00,13:00:00,1200\n"),
  (
    "trips.txt",
    """
      route_id,service_id,trip_id,trip_headsign
      r,wk,1,Town
      r,wk,2,Town
      r,wk,3,Town
      s,daily,4,
      n,daily,5,
      r,fair,6,Fair

      """,
  ),
  (
    "stop_times.txt",
    """
      trip_id,arrival_time,departure_time,stop_id,stop_sequence,pickup_type
      1,08:25:00,08:25:00,C,30,
      1,8:00:00,8:00:00,"A",10,\r
      1,,,B1,20,
      2,08:30:00,08:30:00,A,1,
      2,,,B1,2,
      2,08:55:00,08:55:00,C,3,
      3,09:00:00,09:00:00,A,1,
      3,09:10:00,09:10:00,B1,2,1
      3,09:25:00,09:25:00,C,3,
      4,00:00:00,00:00:00,B2,1,
      4,00:10:00,00:10:00,A,2,
      5,23:55:00,23:55:00,C,1,
      5,24:15:00,24:15:00,A,2,
      6,10:00:00,10:00:00,A,1,
      6,10:25:00,10:25:00,C,2,
      """,
  ),
])

// The 08:30 and the fair have gone, the shuttle is less frequent and the night bus is later.
const jan18 = files_of([
  ("stops.txt", with_platforms),
  ("routes.txt", three_routes),
  (
    "calendar.txt",
    """
      service_id,monday,tuesday,wednesday,thursday,friday,saturday,sunday,start_date,end_date
      wk,1,1,1,1,1,0,0,20270118,20270124
      daily,1,1,1,1,1,1,1,20270101,20271231

      """,
  ),
  ("frequencies.txt", "trip_id,start_time,end_time,headway_secs\n14,12:00:00,13:00:00,1800\n"),
  (
    "trips.txt",
    """
      route_id,service_id,trip_id,trip_headsign
      r,wk,11,Town
      r,wk,13,Town
      s,daily,14,
      n,daily,15,

      """,
  ),
  (
    "stop_times.txt",
    """
      trip_id,arrival_time,departure_time,stop_id,stop_sequence,pickup_type
      11,08:00:00,08:00:00,A,1,
      11,,,B1,2,
      11,08:25:00,08:25:00,C,3,
      13,09:00:00,09:00:00,A,1,
      13,09:10:00,09:10:00,B1,2,1
      13,09:25:00,09:25:00,C,3,
      14,00:00:00,00:00:00,B2,1,
      14,00:10:00,00:10:00,A,2,
      15,24:05:00,24:05:00,C,1,
      15,24:25:00,24:25:00,A,2,

      """,
  ),
])

test "an untidy export with frequencies, blank times and a night bus" with scenarios {
  on_new_machine(() => {
    write_export("jan04", jan04)
    write_export("jan18", jan18)
    expect output_of("store import jan04 --published 2027-01-01") == """
      Sealed edition 1, covering 2027-01-04 to 2027-01-17.
      6 trips: 6 added, 0 removed, 0 shifted.

      """

    expect output_of(
      "store import jan18 --published 2027-01-14 --first-day 2027-01-18 --last-day 2027-01-24"
    ) == """
      Sealed edition 2, covering 2027-01-18 to 2027-01-24.
      4 trips: 0 added, 2 removed, 1 shifted.

      """

    expect output_of("store rebuild 1 --out again") == ""
    expect output_of("store import again --published 2027-01-01")
      == "Already sealed as edition 1.\n"
    expect output_of("store editions") == """
      Edition  Published   From        To          Trips  Added  Removed  Shifted
            1  2027-01-01  2027-01-04  2027-01-17      6      6        0        0
            2  2027-01-14  2027-01-18  2027-01-24      4      0        2        1

      """

    expect output_of("store departures Birch 2027-01-19") == """
      Departures from Birch on Tuesday 2027-01-19, edition 2
      Time   Route    To     From
      08:12  4        Town   Birch 1
      12:00  Shuttle  Alder  Birch 2
      12:30  Shuttle  Alder  Birch 2

      """

    expect output_of("store changes Alder Cedar 2027-01-19") == """
      Changes from Alder to Cedar on Tuesday 2027-01-19, edition 2
      Compared with edition 1 on 2027-01-05
      Change   Route  Was             Now
      removed  4      08:30 to 08:55

      """

    expect output_of("store changes C A 2027-01-21 --between 23:00-01:00") == """
      Changes from C to A on Thursday 2027-01-21, edition 2
      Compared with edition 1 on 2027-01-14
      Change   Route  Was               Now
      shifted  N1     23:55 to 00:15+1  00:05+1 to 00:25+1

      """
  })
}
