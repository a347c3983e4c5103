// A trip as riders know it: where it stops, on which days and when. It has no ID.
import ./difference { Difference }
import ./nearest { Interval }

pub data Stop { id: Text, can_board: Bool, can_alight: Bool }

// Trips have to share a pattern to be matched. Bit 0 of `weekdays` is Monday.
pub data Pattern { stops: List<Stop>, weekdays: u8 }

// When a trip is at one of its stops, in seconds after its start.
pub data Offset { arrives: Int, departs: Int }

// `start` is the first departure, in seconds into the service day. A city has far fewer patterns
// and running times than trips, so trips share them.
pub data Trip { pattern: Frozen<Pattern>, start: Int, offsets: Frozen<List<Offset>> }

// From its first departure to its last arrival. A trip with no stops takes no time.
fn Trip.interval(self) -> Interval {
  Interval { start: @start, length: @offsets.value.last()?.arrives else 0 }
}

pub fn compare(before: [Trip], after: [Trip]) -> Difference<Trip> {
  difference.between(before, after, trip => trip.pattern, trip => trip.interval())
}
