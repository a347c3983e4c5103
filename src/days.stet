// Runs of days.
import time { Date }

// Both ends are included.
pub data Span { first: Date, last: Date } where first <= last

pub fn Span.has(self, day: Date) -> Bool { @first <= day <= @last }
