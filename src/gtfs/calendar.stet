// The days on which each service runs, from calendar.txt and calendar_dates.txt.
import time { Date }
import /src/days { Span }
import ./tables { Files }

const weekday_columns = [
  "monday", "tuesday", "wednesday", "thursday", "friday", "saturday", "sunday",
]

// Bit 0 of `weekdays` is Monday.
data Weekly { weekdays: u8, span: Span }

// An exception says whether the service runs on its date, whatever `weekly` says.
pub type Service { weekly: Weekly? = none, exceptions: Map<Date, Bool> = Map() }

pub spec fn Service.is_added_on(self, day: Date) -> Bool { @exceptions.get(day) == true }
pub spec fn Service.is_removed_on(self, day: Date) -> Bool { @exceptions.get(day) == false }

fn weekday_bit(day: Date) -> u8 { u8(1) << (day.weekday() - 1) }

pub fn Service.runs_on(self, day: Date) -> Bool {
  claim result == (@is_added_on(day) or (@runs_weekly_on(day) and not @is_removed_on(day)))

  @exceptions.get(day) else @runs_weekly_on(day)
}

// Whether calendar.txt alone runs it.
pub fn Service.runs_weekly_on(self, day: Date) -> Bool {
  claim result
    == (@weekly is some(row)
      and row.span.first <= day <= row.span.last
      and (row.weekdays >> (day.weekday() - 1)) % 2 == 1)

  @weekly is some(weekly) and weekly.span.has(day) and weekly.weekdays & weekday_bit(day) != 0
}

// The last date on which calendar.txt alone runs it, of those on the same day of the week as
// `like`.
pub fn Service.last_weekly_day(self, like: Date) -> Date? {
  claim if result is some(found) { @runs_weekly_on(found) and found.weekday() == like.weekday() }

  claim every date: Date {
    if @runs_weekly_on(date) and date.weekday() == like.weekday() {
      result is some(found) and date <= found
    }
  }

  last = try days.weekday_up_to((try @weekly).span.last, like)
  if @runs_weekly_on(last) { last } else { none }
}

// Its days of the week in calendar.txt, or else those of its added dates. Trips are matched by
// these and not by their dates, which move on with every export.
pub fn Service.weekdays(self) -> u8 {
  if @weekly is some(weekly) and weekly.weekdays != 0 { return weekly.weekdays }

  var weekdays: u8 = 0
  for day, runs in @exceptions {
    if runs { weekdays |= weekday_bit(day) }
  }

  weekdays
}

fn Service.added_dates(self) -> List<Date> {
  @exceptions.filter_map((day, runs) => if runs { day } else { none })
}

// Returns the services by their IDs.
pub fn load(files: Files) -> Map<Text, Service> {
  var services = load_weekly(files)
  var rows = tables.open_optional(files, "calendar_dates.txt")
  (id, date, kind) = (rows.column("service_id"), rows.column("date"), rows.column("exception_type"))
  while rows.next() {
    runs = match rows.required(kind) {
      "1" => true
      "2" => false
      else => fail rows.misread(kind, "1 or 2")
    }

    edit service = services.get_or_insert(rows.required(id), Service {})
    if service.exceptions.get_or_insert(rows.date(date), runs) != runs {
      fail rows.invalid("the date is both added and removed")
    }
  }

  services
}

fn load_weekly(files: Files) -> Map<Text, Service> {
  var services = Map<Text, Service>()
  var rows = tables.open_optional(files, "calendar.txt")
  (id, start, end) = (rows.column("service_id"), rows.column("start_date"), rows.column("end_date"))
  while rows.next() {
    var weekdays: u8 = 0
    for bit, name in weekday_columns {
      column = rows.column(name)
      match rows.required(column) {
        "1" => weekdays |= u8(1) << bit
        "0" => {}
        else => fail rows.misread(column, "0 or 1")
      }
    }

    (first, last) = (rows.date(start), rows.date(end))
    if last < first { fail rows.invalid("end_date is before start_date") }
    if services.has(rows.required(id)) { fail rows.misread(id, "unique") }
    services[rows.required(id)] = Service {
      weekly: Weekly { weekdays, span: Span { first, last } },
    }
  }

  services
}

// The first and last days that an export speaks for. They're none if it doesn't say.
pub data Bounds { first: Date?, last: Date? }

// Takes each bound from feed_info.txt, or else from the rows of calendar.txt that run on some day
// of the week. Added dates only count if there's no such row, since they may be holidays far
// outside the timetable.
pub fn bounds(files: Files) -> Bounds {
  services = load(files)
  var dates = List<Date>()
  for _, service in services {
    if service.weekly is some(weekly) and weekly.weekdays != 0 {
      dates.extend([weekly.span.first, weekly.span.last])
    }
  }

  if dates.is_empty() {
    for _, service in services { dates.append(service.added_dates()) }
  }

  var found = Bounds { first: dates.min(), last: dates.max() }
  var rows = tables.open_optional(files, "feed_info.txt")
  (start, end) = (rows.column("feed_start_date"), rows.column("feed_end_date"))
  if rows.next() {
    if not rows.cell(start).is_empty() { found.first = rows.date(start) }
    if not rows.cell(end).is_empty() { found.last = rows.date(end) }
  }

  found
}
