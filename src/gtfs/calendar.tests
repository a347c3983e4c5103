import /src/samples {
  Day, Exception, calendar_header, consistent, exceptions_from, files_of, gtfs_date, january,
}

fn calendars(weekly: Str, dates: Str) -> Files {
  files_of([
    ("calendar.txt", "{calendar_header}{weekly}"),
    ("calendar_dates.txt", "service_id,date,exception_type\n{dates}"),
  ])
}

const weekdays = "work,1,1,1,1,1,0,0,20270104,20270112\n"

test "a service runs on its weekdays, apart from its exceptions" {
  service = load(calendars(weekdays, "work,20270106,2\nwork,20270116,1\n"))["work"]
  running = january(1).through(january(31)).filter(day => service.runs_on(day))
  expect running.map(date => Int(date.day)) == [4, 5, 7, 8, 11, 12, 16]
  expect service.weekdays() == 0b001_1111
}

test "a service that's only a list of dates has those dates' weekdays" {
  files = calendars(
    each("", "fair,0,0,0,0,0,0,0,20270101,20270131\n"),
    "fair,20270110,1\nfair,20270111,2\n",
  )
  expect load(files)["fair"].weekdays() == 0b100_0000
}

test "feed_info.txt has the last word on the days that are covered" {
  var files = calendars(weekdays, "work,20270116,1\n")
  expect bounds(files) == Bounds { first: january(4), last: january(12) }
  files["feed_info.txt"] = copy "feed_start_date,feed_end_date\n20270105,\n".bytes
  expect bounds(files) == Bounds { first: january(5), last: january(12) }
  files["feed_info.txt"] = copy "feed_start_date,feed_end_date\n,20270116\n".bytes
  expect bounds(files) == Bounds { first: january(4), last: january(16) }
  expect bounds(Map()) == Bounds { first: none, last: none }
}

// A generated row of calendar.txt. It runs on `weekdays`, where 0 is Monday, between its `ends`.
type Weekday = Int where 0 <= it <= 6
data Row { weekdays: List<Weekday>, ends: (Day, Day) }

fn drawn_calendars(rows: [Row], exceptions: [Exception]) -> Files {
  var weekly = ""
  for index, row in rows {
    flags = List.filled_by(7, day => if row.weekdays.any(each => each == day) { "1" } else { "0" })
    (a, b) = row.ends
    weekly.add("s{index},{flags.join(",")},{gtfs_date(min(a, b))},{gtfs_date(max(a, b))}\n")
  }

  var files = calendars(weekly, "")
  files["calendar_dates.txt"] = exceptions_from(exceptions)
  files
}

test "an export covers the dates of its rows that have weekdays, or else those that it adds" (
  rows: List<Row>,
  exceptions: List<Exception>,
) {
  running = rows.filter(row => not row.weekdays.is_empty())
  dates = if running.is_empty() {
    consistent(exceptions).filter(row => row.runs).map(row => january(row.day))
  } else {
    running.map(row => january(row.ends.0)) + running.map(row => january(row.ends.1))
  }

  expect bounds(drawn_calendars(rows, exceptions))
    == Bounds { first: dates.min(), last: dates.max() }
}

fn refusal(weekly: Str, dates: Str) -> Text {
  _ = load(calendars(weekly, dates)) catch e { return "{e}" }
  "accepted"
}

test "a mistake is reported with its file and line" {
  expect refusal(weekdays + weekdays, "")
    == `calendar.txt, line 3: service_id is "work", but has to be unique`
  expect refusal("a,2,1,1,1,1,0,0,20270104,20270112", "")
    == `calendar.txt, line 2: monday is "2", but has to be 0 or 1`
  expect refusal("a,1,1,1,1,1,0,0,20270104,20270103", "")
    == "calendar.txt, line 2: end_date is before start_date"
  expect refusal("", "a,20270230,1")
    == `calendar_dates.txt, line 2: date is "20270230", but has to be a date, as YYYYMMDD`
  expect refusal("", "a,20270104,1\na,20270104,2")
    == "calendar_dates.txt, line 3: the date is both added and removed"
  expect refusal("", ",20270104,1") == "calendar_dates.txt, line 2: service_id is missing"
  expect refusal("", "a,1").starts_with("calendar_dates.txt, line 2: ")
}
