// Builds the exports that the tests in this folder import. Days count from the start of January.
import /src/gtfs/tables { Files }
import /src/samples { calendar_header, exceptions_of, gtfs_date, town }
import /src/times

pub table Days | flags: Str {
  weekdays     | "1,1,1,1,1,0,0"
  saturdays    | "0,0,0,0,0,1,0"
  sundays      | "0,0,0,0,0,0,1"
  daily        | "1,1,1,1,1,1,1"
  no_days      | "0,0,0,0,0,0,0"
}

// Each of `buses` is a route's name, a service, and then each stop with its time, as in
// "4 work A 08:00 C 08:20:30". Their trip IDs count up from `first_id`.
//
// Each row of `calendar` is a service, its days of the week, and its first and last day. Each of
// `exceptions` is a service, a day and whether it runs then. A file with no rows is left out.
//
// `stops` has IDs and names, to use in place of the sample town's.
pub fn export_of(
  buses: [Text],
  calendar: [(Str, Days, Int, Int)],
  exceptions: [(Str, Int, Bool)] = [],
  stops: [(Str, Str)] = [],
  first_id: Int = 0,
) -> Files {
  var routes = Set<Text>(), trips = "", calls = ""
  for index, bus in buses {
    (id, words) = (first_id + index, bus.words().list())
    (route, service) = (words[0], words[1])
    routes.add("r{route},{route}\n")
    trips.add("{id},r{route},{service},\n")
    for at in 2..words.size by 2 {
      (stop, clock) = (words[at], words[at + 1])
      time = if clock.count(":") == 1 { "{clock}:00" } else { "{clock}" }
      calls.add("{id},{time},{time},{stop},{at},\n")
    }
  }

  var files = town(trips, calls)
  files["routes.txt"] = concat(["route_id,route_short_name\n", routes.keys().join("")])

  weekly = calendar.map(
    ((
      service,
      days,
      first,
      last,
    )) => "{service},{days.flags},{gtfs_date(first)},{gtfs_date(last)}\n"
  )
  files["calendar.txt"] = concat([calendar_header, weekly.join("")])
  if calendar.is_empty() { files.swap_remove("calendar.txt") }
  if not exceptions.is_empty() { files["calendar_dates.txt"] = exceptions_of(exceptions) }
  if not stops.is_empty() {
    places = stops.map(((id, name)) => "{id},{name}\n")
    files["stops.txt"] = concat(["stop_id,stop_name\n", places.join("")])
  }

  files
}

// The exceptions for days on which one service runs in place of others.
pub fn holidays_on(days: [Int], removed: [Str], added: Str) -> List<(Str, Int, Bool)> {
  var rows = List<(Str, Int, Bool)>()
  for day in days {
    for service in removed { rows.push((service, day, false)) }
    rows.push((added, day, true))
  }

  rows
}

// A time that's some minutes past 08:00.
pub fn past_eight(minutes: Int) -> Text { times.show((8 * 60 + minutes) * 60) }

// Weekday buses from Alder to Cedar, which leave at these minutes past 08:00. The calendar runs
// between two days, and the trip IDs depend on the first.
pub fn weekday_buses(first: Int, last: Int, minutes: [Int] = [0, 30, 60]) -> Files {
  export_of(
    minutes.map(minute => "1 work A {past_eight(minute)} C {past_eight(minute + 20)}"),
    [("work", :weekdays, first, last), ("all", :daily, first, last)],
    first_id: 100 * first,
  )
}
