// Runs of days.
import time { Date }

// Both ends are included.
pub data Span { first: Date, last: Date } where first <= last

pub fn Span.has(self, day: Date) -> Bool { @first <= day <= @last }

// Whether `date` is `day` itself, or the same day of an earlier week.
pub spec fn is_like(date: Date, day: Date) -> Bool {
  date <= day and date.weekday() == day.weekday()
}

// The span's last day that's `day` itself or a whole number of weeks before it.
pub fn Span.last_day_like(self, day: Date) -> Date? {
  claim if result is some(found) { @first <= found <= @last and is_like(found, day) }
  claim every date: Date {
    if @first <= date <= @last and is_like(date, day) { result is some(found) and date <= found }
  }

  weeks = max(time.days_between(@last, day), 0).ceil_div(7)
  candidate = try day.plus_days(-7 * weeks)
  if @has(candidate) { candidate } else { none }
}
