// Runs of days.
import time { Date }

// Both ends are included.
pub data Span { first: Date, last: Date } where first <= last

pub fn Span.has(self, day: Date) -> Bool { @first <= day <= @last }

// The span's last day that's `day` itself or a whole number of weeks before it.
pub fn Span.last_day_like(self, day: Date) -> Date? {
  weeks = max(time.days_between(@last, day), 0).ceil_div(7)
  candidate = try day.plus_days(-7 * weeks)
  if @has(candidate) { candidate } else { none }
}
