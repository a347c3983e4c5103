// Helpers for the tests.
import time { Date }
import ./gtfs/listing
import ./gtfs/stop_times
import ./gtfs/tables { Files }
import ./timetable { Timetable }

// A day counted from the start of 2027. Day 4 is a Monday.
pub fn january(day: Int) -> Date {
  Date { year: 2027, month: 1, day: 1 }.plus_days(day - 1) else panic("the day is in range")
}

pub fn files_of(texts: [(Str, Str)]) -> Files {
  var files: Files = Map()
  for (name, text) in texts { files[name] = copy text.bytes }
  files
}

pub const calendar_header =
  "service_id,monday,tuesday,wednesday,thursday,friday,saturday,sunday,start_date,end_date\n"

pub fn gtfs_date(day: Int) -> Text { "{january(day)}".replace("-", "") }

// A calendar.txt in which "work" runs on weekdays and "all" on every day, between two days of
// January.
pub fn calendar_of(first: Int, last: Int) -> List<u8> {
  dates = "{gtfs_date(first)},{gtfs_date(last)}"
  concat([calendar_header, "work,1,1,1,1,1,0,0,{dates}\nall,1,1,1,1,1,1,1,{dates}\n"])
}

// A calendar_dates.txt. Each row is a service, a day of January and whether it runs then.
pub fn exceptions_of(rows: [(Str, Int, Bool)]) -> List<u8> {
  var text = "service_id,date,exception_type\n"
  for (service, day, runs) in rows {
    text.add("{service},{gtfs_date(day)},{if runs { 1 } else { 2 }}\n")
  }

  text.into_bytes()
}

// A generated row of calendar_dates.txt.
pub type ServiceId = work | all | extra
pub type Day = Int where 1 <= it <= 21
pub data Exception { service: ServiceId, day: Day, runs: Bool }

// The first row for each service and day, since an export can't both add and remove one.
pub fn consistent(rows: [Exception]) -> List<Exception> {
  var firsts = Map<(ServiceId, Day), Exception>()
  for row in rows { _ = firsts.get_or_insert((row.service, row.day), row) }
  firsts.values()
}

pub fn exceptions_from(rows: [Exception]) -> List<u8> {
  exceptions_of(consistent(rows).map(row => (row.service.name, Int(row.day), row.runs)))
}

pub const stop_times_header =
  "trip_id,arrival_time,departure_time,stop_id,stop_sequence,pickup_type\n"

// An export with these rows in trips.txt and stop_times.txt. It covers January 4 to 31.
pub fn town(trips: Str, rows: Str) -> Files {
  files_of([
    (
      "calendar.txt",
      "{calendar_header}work,1,1,1,1,1,0,0,20270104,20270131\nall,1,1,1,1,1,1,1,20270104,20270131\n",
    ),
    ("routes.txt", "route_id,route_short_name,route_long_name\nr1,1,Harbor Line\nr2,,Night Owl\n"),
    ("stop_times.txt", "{stop_times_header}{rows}"),
    (
      "stops.txt",
      "stop_id,stop_name,parent_station\nA,Alder,\nB,Birch 1,S\nC,Cedar,\nD,Birch 2,S\nS,Birch,\n",
    ),
    ("trips.txt", "trip_id,route_id,service_id,trip_headsign\n{trips}"),
  ])
}

// A generated trip. There are few of them, so that two are often the same or near each other.
pub type Slot = Int where 0 <= it <= 5

pub table Way | stops: Str {
  out         | "ABC"
  back        | "CDA"
  express     | "AC"
}

pub data TownTrip { way: Way, is_daily: Bool, is_late: Bool, slot: Slot }

// Late trips start from 23:20 to 25:00, and each stop is ten minutes from the last.
pub fn TownTrip.minute_at(self, stop: Int) -> Int {
  (if @is_late { 23 * 60 + 20 } else { 0 }) + @slot * 20 + stop * 10
}

// An export of these trips, with trip IDs that count up from `first_id`.
pub fn town_with(trips: [TownTrip], first_id: Int) -> Files {
  var labels = "", rows = ""
  for index, trip in trips {
    id = first_id + index
    labels.add("{id},r1,{if trip.is_daily { "all" } else { "work" }},{trip.way.name}\n")
    for at, stop in trip.way.stops.bytes {
      time = "{trip.minute_at(at) / 60}:{(trip.minute_at(at) % 60).zero_pad(2)}:00"
      rows.add("{id},{time},{time},{Char(stop)},{at},\n")
    }
  }

  town(labels, rows)
}

pub fn timetable_of(files: Files) -> Timetable {
  listed = listing.load(files)
  Timetable { trips: stop_times.load(files, listed).trips, listing: listed }
}
