// Runs of days, and days of the week.
import time { Date }

// Both ends are included.
pub data Span { first: Date, last: Date } where first <= last

pub fn Span.has(self, day: Date) -> Bool { @first <= day <= @last }

// Whether `date` is `day` itself, or the same day of an earlier week.
pub spec fn is_like(date: Date, day: Date) -> Bool {
  date <= day and date.weekday() == day.weekday()
}

// The last date up to and including `end` that's on the same day of the week as `like`.
pub fn weekday_up_to(end: Date, like: Date) -> Date? {
  claim if result is some(found) { found <= end and found.weekday() == like.weekday() }
  claim every date: Date {
    if date <= end and date.weekday() == like.weekday() { result is some(found) and date <= found }
  }

  end.plus_days(-(end.weekday() - like.weekday()).floor_mod(7))
}

// The span's last day that's `day` itself or a whole number of weeks before it.
pub fn Span.last_day_like(self, day: Date) -> Date? {
  claim if result is some(found) { @first <= found <= @last and is_like(found, day) }
  claim every date: Date {
    if @first <= date <= @last and is_like(date, day) { result is some(found) and date <= found }
  }

  candidate = try weekday_up_to(min(@last, day), like: day)
  if @has(candidate) { candidate } else { none }
}

type Weekday = mon | tue | wed | thu | fri | sat | sun

// Some days of the week. Monday is 1.
pub data Weekdays { numbers: List<Int> }

pub const whole_week = Weekdays { numbers: [1, 2, 3, 4, 5, 6, 7] }

pub fn Weekdays.has(self, day: Date) -> Bool { @numbers.has(day.weekday()) }

pub Weekdays is Shown, FromText {
  misfit = "must be days of the week, as in mon,tue,wed,thu,fri,sat,sun"

  fn text(self) -> Text {
    @numbers.map(number => Weekday.all[number - 1].name).join(",")
  }

  fn read(text: Str) -> Weekdays? {
    var numbers = List<Int>()
    for name in text.split(',') { numbers.push(Int(try Weekday.from_name(name)) + 1) }
    Weekdays { numbers }
  }
}

expect Weekdays.read("mon,tue,wed,thu,fri,sat,sun") == whole_week
expect Weekdays.read("sun,tue") == Weekdays { numbers: [7, 2] }
expect Weekdays.read(each("", "mon,", ",mon", "Mon", "monday", "mon, tue", "mon-fri", "1")) is none
