// The saved forms of an edition's difference and positions.
import bytes { Bytes }
import ./difference { Difference }
import ./trips { Offset, Pattern, Trip }

// Each pattern and each list of running times is saved once, and trips refer to it by position.
data PackedTrip { pattern: Size, start: Int, offsets: Size }

data PackedDifference {
  patterns: List<Frozen<Pattern>>,
  offsets: List<Frozen<List<Offset>>>,
  trips: Difference<PackedTrip>,
}

PackedDifference is Bytes { is_saved = true }

pub fn pack_difference(changes: Difference<Trip>) -> List<u8> {
  claim if unpack_difference(result) returns found { found == changes }

  bytes.encode(packed(changes))
}

pub fn unpack_difference(saved: [u8]) -> Difference<Trip>? {
  unpacked(try bytes.try_decode<PackedDifference>(saved))
}

fn packed(changes: Difference<Trip>) -> PackedDifference {
  claim if unpacked(result) returns found { found == changes }

  all = changes.added
    + changes.removed
    + changes.shifted.flat_map(shift => [shift.was, shift.now].list())
  patterns = numbered(all.map(trip => trip.pattern))
  offsets = numbered(all.map(trip => trip.offsets))
  PackedDifference {
    patterns: patterns.keys(),
    offsets: offsets.keys(),
    trips: changes.map(trip => PackedTrip {
      pattern: patterns[trip.pattern],
      start: trip.start,
      offsets: offsets[trip.offsets],
    }),
  }
}

// Gives each distinct value its position among the keys.
fn numbered<T: Key + Copy + Owned>(values: [T]) -> Map<T, Size> {
  claim every value, at in result { result.keys().get(at) == value }

  var positions = Map<T, Size>()
  for value in values {
    next = positions.size
    _ = positions.get_or_insert(value, next)
  }

  positions
}

fn unpacked(saved: PackedDifference) -> Difference<Trip> {
  saved.trips.map(trip => Trip {
    pattern: saved.patterns[trip.pattern],
    start: trip.start,
    offsets: saved.offsets[trip.offsets],
  })
}

// Exports tend to keep their trips in order, so most steps from one position to the next are 1.
data PackedPositions { steps: List<Int> }

PackedPositions is Bytes { is_saved = true }

pub fn pack_positions(positions: [Int]) -> List<u8> {
  claim unpack_positions(result) is some(found) and found == positions

  steps = List.filled_by(
    positions.size,
    at => positions[at] - if at == 0 { 0 } else { positions[at - 1] },
  )
  prove every at in 0..steps.size { steps[..at + 1].sum() == positions[at] }
  bytes.encode(PackedPositions { steps })
}

pub fn unpack_positions(saved: [u8]) -> List<Int>? {
  running_totals((try bytes.try_decode<PackedPositions>(saved)).steps)
}

fn running_totals(steps: [Int]) -> List<Int> {
  claim result.size == steps.size and every at, total in result { total == steps[..at + 1].sum() }

  var totals = List<Int>(), total = 0
  for step in steps {
    total += step
    totals.push(total)
  }

  totals
}
