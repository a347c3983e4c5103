// The shifts that a rider would rather not be told of.
import /src/difference { Difference, Shift }
import /src/journeys { Ride }

// In minutes.
pub type Tolerance = Int where 0 <= it <= 30

// Whether two rides leave within the tolerance of each other, and arrive within it too.
pub spec fn are_close(one: Ride, other: Ride, tolerance: Tolerance) -> Bool {
  -60 * tolerance <= one.leaves - other.leaves <= 60 * tolerance
    and -60 * tolerance <= one.arrives - other.arrives <= 60 * tolerance
}

// Whether `shown` is all of `changes` but their small shifts.
pub spec fn is_rest_of(
  shown: Difference<Ride>,
  changes: Difference<Ride>,
  tolerance: Tolerance,
) -> Bool {
  shown.added == changes.added
    and shown.removed == changes.removed
    and shown.shifted
      == changes.shifted.filter(shift => not are_close(shift.was, shift.now, tolerance))
}

pub fn leave_out(changes: Difference<Ride>, tolerance: Tolerance) -> Difference<Ride> {
  claim is_rest_of(result, changes, tolerance)

  Difference {
    ..changes,
    shifted: changes.shifted.filter(shift => seconds_moved(shift) > tolerance * 60),
  }
}

// How far its departure or its arrival moves, whichever is further.
fn seconds_moved(shift: Shift<Ride>) -> Int {
  Shift { was, now } = shift
  max((now.leaves - was.leaves).abs(), (now.arrives - was.arrives).abs())
}
