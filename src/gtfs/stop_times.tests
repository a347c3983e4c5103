import /src/samples { town }
import /src/times

fn load_town(trips: Str, rows: Str) -> StopTimes {
  files = town(trips, rows)
  load(files, listing.load(files))
}

const one_trip = "t,r1,work,\n"

test "rows are put in order, and times count from the first departure" {
  found = load_town("t,r1,work,\nidle,r2,all,\n", "t,24:10:00,,B,20,1\nt,23:58:00,23:59:00,A,3,\n")
  stops: List<Stop> = [
    Stop { id: "A", can_board: true, can_alight: true },
    Stop { id: "B", can_board: false, can_alight: true },
  ]

  expect found.trips[0].pattern.value == Pattern { stops, weekdays: 0b1_1111 }
  expect found.trips[0].start == times.day - 60
  expect found.trips[0].offsets.value
    == [Offset { arrives: -60, departs: 0 }, Offset { arrives: 660, departs: 660 }]
  expect found.trips[1].pattern.stops.is_empty()
  expect found.lines[0] == [3, 2]
}

test "blank times are spread evenly, and never estimated late" {
  found =
    load_town(one_trip, "t,8:00:00,8:00:00,A,1,\nt,,,B,2,\nt,,,C,3,\nt,8:10:00,8:10:00,D,4,\n")
  expect found.trips[0].offsets.value.map(offset => offset.departs / 60) == [0, 3, 6, 10]
}

fn refusal(trips: Str, rows: Str) -> Text {
  _ = load_town(trips, rows) catch e { return "{e}" }
  "accepted"
}

test "a trip has to be unique, and have a route and a service" {
  expect refusal(one_trip + one_trip, "")
    == `trips.txt, line 3: trip_id is "t", but has to be unique`
  expect refusal("t,r9,work,", "")
    == `trips.txt, line 2: route_id is "r9", but has to be in routes.txt`
  expect refusal("t,r1,x,", "")
    == `trips.txt, line 2: service_id is "x", but has to be in a calendar`
}

table Mistake  | rows: Str                           | reason: Str {
  trip         | "u,8:00:00,,A,1,"                   | `2: trip_id is "u", but has to be in trips.txt`
  stop         | "t,8:00:00,,Z,1,"                   | `2: stop_id is "Z", but has to be in stops.txt`
  time         | "t,8:00,,A,1,"                      | `2: arrival_time is "8:00", but has to be a time, as HH:MM:SS`
  sequence     | "t,8:00:00,,A,-1,"                  | `2: stop_sequence is "-1", but has to be a whole number`
  pickup       | "t,8:00:00,,A,1,4"                  | `2: pickup_type is "4", but has to be from 0 to 3`
  repeat       | "t,8:00:00,,A,1,\nt,8:01:00,,B,1,"  | "3: the trip has this stop_sequence twice"
  no_start     | "t,,,A,1,\nt,8:01:00,,B,2,"         | "2: a trip's first and last stops need times"
  no_end       | "t,8:00:00,,A,1,\nt,,,B,2,"         | "3: a trip's first and last stops need times"
  wraps        | "t,23:50:00,,A,1,\nt,0:10:00,,B,2," | "3: the trip goes back in time"
  leaves_early | "t,8:01:00,8:00:00,A,1,"            | "2: the trip goes back in time"
}

test "a mistake in a row is reported with its line" (mistake: Mistake) {
  expect refusal(one_trip, mistake.rows).starts_with("stop_times.txt, line {mistake.reason}")
}
