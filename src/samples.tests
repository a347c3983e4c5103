// Helpers for the tests.
import time { Date }
import ./gtfs/tables { Files }

// A day counted from the start of 2027. Day 4 is a Monday.
pub fn january(day: Int) -> Date {
  Date { year: 2027, month: 1, day: 1 }.plus_days(day - 1) else panic("the day is in range")
}

pub fn files_of(texts: [(Str, Str)]) -> Files {
  var files: Files = Map()
  for (name, text) in texts { files[name] = copy text.bytes }
  files
}

pub const calendar_header =
  "service_id,monday,tuesday,wednesday,thursday,friday,saturday,sunday,start_date,end_date\n"

pub const stop_times_header =
  "trip_id,arrival_time,departure_time,stop_id,stop_sequence,pickup_type\n"

// An export with these rows in trips.txt and stop_times.txt. It covers January 4 to 31.
pub fn town(trips: Str, stop_times: Str) -> Files {
  files_of([
    (
      "calendar.txt",
      "{calendar_header}work,1,1,1,1,1,0,0,20270104,20270131\nall,1,1,1,1,1,1,1,20270104,20270131\n",
    ),
    ("routes.txt", "route_id,route_short_name,route_long_name\nr1,1,Harbor Line\nr2,,Night Owl\n"),
    ("stop_times.txt", "{stop_times_header}{stop_times}"),
    (
      "stops.txt",
      "stop_id,stop_name,parent_station\nA,Alder,\nB,Birch 1,S\nC,Cedar,\nD,Birch 2,S\nS,Birch,\n",
    ),
    ("trips.txt", "trip_id,route_id,service_id,trip_headsign\n{trips}"),
  ])
}
