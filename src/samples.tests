// Helpers for the tests.
import time { Date }
import ./gtfs/tables { Files }

// A day counted from the start of 2027. Day 4 is a Monday.
pub fn january(day: Int) -> Date {
  Date { year: 2027, month: 1, day: 1 }.plus_days(day - 1) else panic("the day is in range")
}

pub fn files_of(texts: [(Str, Str)]) -> Files {
  var files: Files = Map()
  for (name, text) in texts { files[name] = copy text.bytes }
  files
}

pub const calendar_header =
  "service_id,monday,tuesday,wednesday,thursday,friday,saturday,sunday,start_date,end_date\n"
