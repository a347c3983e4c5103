// Builds the exports that the tests in this folder import. Days count from the start of January.
import /src/gtfs/tables { Files }
import /src/samples {
  Exception, TownTrip, calendar_header, calendar_of, exceptions_from, exceptions_of, gtfs_date,
  town, town_with,
}
import /src/times

pub table Days | flags: Str {
  weekdays     | "1,1,1,1,1,0,0"
  saturdays    | "0,0,0,0,0,1,0"
  sundays      | "0,0,0,0,0,0,1"
  daily        | "1,1,1,1,1,1,1"
  no_days      | "0,0,0,0,0,0,0"
}

// Each of `buses` is a route's name, a service, and then each stop with its time, as in
// "4 work A 08:00 C 08:20:30". Their trip IDs count up from `first_id`.
//
// Each row of `calendar` is a service, its days of the week, and its first and last day. Each of
// `exceptions` is a service, a day and whether it runs then. A file with no rows is left out.
//
// `stops` has IDs and names, to use in place of the sample town's.
pub fn export_of(
  buses: [Text],
  calendar: [(Str, Days, Int, Int)],
  exceptions: [(Str, Int, Bool)] = [],
  stops: [(Str, Str)] = [],
  first_id: Int = 0,
) -> Files {
  var routes = Set<Text>(), trips = "", calls = ""
  for index, bus in buses {
    (id, words) = (first_id + index, bus.words().list())
    (route, service) = (words[0], words[1])
    routes.add("r{route},{route}\n")
    trips.add("{id},r{route},{service},\n")
    for at in 2..words.size by 2 {
      (stop, clock) = (words[at], words[at + 1])
      time = if clock.count(":") == 1 { "{clock}:00" } else { "{clock}" }
      calls.add("{id},{time},{time},{stop},{at},\n")
    }
  }

  var files = town(trips, calls)
  files["routes.txt"] = concat(["route_id,route_short_name\n", routes.keys().join("")])

  weekly = calendar.map(
    ((
      service,
      days,
      first,
      last,
    )) => "{service},{days.flags},{gtfs_date(first)},{gtfs_date(last)}\n"
  )
  files["calendar.txt"] = concat([calendar_header, weekly.join("")])
  if calendar.is_empty() { files.swap_remove("calendar.txt") }
  if not exceptions.is_empty() { files["calendar_dates.txt"] = exceptions_of(exceptions) }
  if not stops.is_empty() {
    places = stops.map(((id, name)) => "{id},{name}\n")
    files["stops.txt"] = concat(["stop_id,stop_name\n", places.join("")])
  }

  files
}

// The exceptions for days on which one service runs in place of others.
pub fn holidays_on(days: [Int], removed: [Str], added: Str) -> List<(Str, Int, Bool)> {
  var rows = List<(Str, Int, Bool)>()
  for day in days {
    for service in removed { rows.push((service, day, false)) }
    rows.push((added, day, true))
  }

  rows
}

// A time that's some minutes past 08:00.
pub fn past_eight(minutes: Int) -> Text { times.show((8 * 60 + minutes) * 60) }

// Weekday buses from Alder to Cedar, which leave at these minutes past 08:00. The calendar runs
// between two days, and the trip IDs depend on the first.
pub fn weekday_buses(first: Int, last: Int, minutes: [Int] = [0, 30, 60]) -> Files {
  export_of(
    minutes.map(minute => "1 work A {past_eight(minute)} C {past_eight(minute + 20)}"),
    [("work", :weekdays, first, last), ("all", :daily, first, last)],
    first_id: 100 * first,
  )
}

// The table of departures from Alder, for `weekday_buses` at their default times.
pub const three_departures = """
  Time   Route  To     From
  08:00  1      Cedar  Alder
  08:30  1      Cedar  Alder
  09:00  1      Cedar  Alder

  """

pub const first_week = town(
  "1,r1,work,Cedar\n2,r1,work,Cedar\n3,r1,work,Cedar\n4,r2,all,Alder\n",
  """
    1,08:00:00,08:00:00,A,1,
    1,08:10:00,08:11:00,B,2,
    1,08:20:00,08:20:00,C,3,
    2,09:00:00,09:00:00,A,1,
    2,09:10:00,09:11:00,B,2,
    2,09:20:00,09:20:00,C,3,
    3,12:00:00,12:00:00,A,1,
    3,12:10:00,12:11:00,B,2,
    3,12:20:00,12:20:00,C,3,
    4,23:50:00,23:50:00,C,1,
    4,24:10:00,24:10:00,D,2,
    4,24:20:00,24:20:00,A,3,
    """,
)

// The 08:00 and the night trip have shifted, the 12:00 has gone and there's a new one at 17:00.
pub const second_week = town(
  "14,r2,all,Alder\n11,r1,work,Cedar\n12,r1,work,Cedar\n13,r1,work,Cedar\n",
  """
    11,08:03:00,08:03:00,A,1,
    11,08:13:00,08:14:00,B,2,
    11,08:23:00,08:23:00,C,3,
    12,09:00:00,09:00:00,A,1,
    12,09:10:00,09:11:00,B,2,
    12,09:20:00,09:20:00,C,3,
    13,17:00:00,17:00:00,A,1,
    13,17:10:00,17:11:00,B,2,
    13,17:20:00,17:20:00,C,3,
    14,24:05:00,24:05:00,C,1,
    14,24:25:00,24:25:00,D,2,
    14,24:35:00,24:35:00,A,3,
    """,
)

// An export of these trips between two days of January. If its exceptions mention the service
// "extra", that has a trip from Alder at 24:10.
pub data Week { trips: List<TownTrip>, exceptions: List<Exception> }

pub fn Week.export(self, first: Int, last: Int) -> Files {
  var files = town_with(@trips, first * 1000)
  files["calendar.txt"] = calendar_of(first, last)
  files["calendar_dates.txt"] = exceptions_from(@exceptions)
  if @exceptions.any(row => row.service == :extra) {
    files["trips.txt"].extend("x,r1,extra,\n")
    files["stop_times.txt"].extend("x,24:10:00,,A,1,\nx,24:20:00,,C,2,\n")
  }

  files
}

// Gives a stop of the sample town another name.
pub fn rename_stop(edit files: Files, was: Str, now: Str) {
  expect files["stops.txt"].contains(",{was},")
  files["stops.txt"] = files["stops.txt"].replace(",{was},", ",{now},")
}

// A week's export. The service "wk" runs on its weekdays, and "long" runs daily to January 31.
fn outlasting_week(first: Int, buses: [Text]) -> Files {
  export_of(
    buses,
    [("wk", :weekdays, first, first + 6), ("long", :daily, first, 31)],
    stops: [("A", "Alder"), ("B", "Birch"), ("C", "Cedar"), ("T", "TAKSİM"), ("K", "KADIKÖY")],
    first_id: 100 * first,
  )
}

// The second week cancels two buses and shifts four, and the third only repeats it.
pub fn outlasting_weeks() -> List<Files> {
  before: List<Text> = [
    "1 wk A 08:00 C 08:20",
    "1 wk A 08:30 C 08:50",
    "1 wk A 09:00 C 09:20",
    "2 long B 24:07 C 24:19",
    "2 long T 12:00 K 12:25",
    "2 long C 08:00 A 08:10",
    "2 long C 08:00 A 08:30",
    "2 long C 17:00 A 17:10",
    "2 long C 17:00 A 17:30",
  ]
  after: List<Text> = [
    "1 wk A 08:00 C 08:20",
    "1 wk A 09:00 C 09:20",
    "2 long B 24:22 C 24:34",
    "2 long T 12:00 K 12:25",
    "2 long C 08:01 A 08:11",
    "2 long C 08:01 A 08:31",
    "2 long C 17:01 A 17:13",
  ]
  [outlasting_week(4, before), outlasting_week(11, after), outlasting_week(18, after)]
}
