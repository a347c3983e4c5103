// The saved forms of an edition's difference and positions.
import bytes { Bytes }
import ./difference { Difference }
import ./trips { Offset, Pattern, Trip }

// Each pattern and each list of running times is saved once, and trips refer to it by position.
data PackedTrip { pattern: Size, start: Int, offsets: Size }

data PackedDifference {
  patterns: List<Frozen<Pattern>>,
  offsets: List<Frozen<List<Offset>>>,
  trips: Difference<PackedTrip>,
}

PackedDifference is Bytes { is_saved = true }

pub fn pack_difference(changes: Difference<Trip>) -> List<u8> {
  var patterns = Map<Frozen<Pattern>, Size>(), offsets = Map<Frozen<List<Offset>>, Size>()
  packed = changes.map(trip => PackedTrip {
    pattern: position_in(edit patterns, trip.pattern),
    start: trip.start,
    offsets: position_in(edit offsets, trip.offsets),
  })

  bytes.encode(PackedDifference {
    patterns: patterns.keys(),
    offsets: offsets.keys(),
    trips: packed,
  })
}

fn position_in<T: Key + Copy + Owned>(edit positions: Map<T, Size>, value: T) -> Size {
  next = positions.size
  positions.get_or_insert(value, next)
}

pub fn unpack_difference(saved: [u8]) -> Difference<Trip>? {
  packed = try bytes.try_decode<PackedDifference>(saved)
  packed.trips.map(trip => Trip {
    pattern: packed.patterns[trip.pattern],
    start: trip.start,
    offsets: packed.offsets[trip.offsets],
  })
}

// Exports tend to keep their trips in order, so most steps from one position to the next are 1.
data PackedPositions { steps: List<Int> }

PackedPositions is Bytes { is_saved = true }

pub fn pack_positions(positions: [Int]) -> List<u8> {
  steps = List.filled_by(
    positions.size,
    at => positions[at] - if at == 0 { 0 } else { positions[at - 1] },
  )
  bytes.encode(PackedPositions { steps })
}

pub fn unpack_positions(saved: [u8]) -> List<Int>? {
  var positions = (try bytes.try_decode<PackedPositions>(saved)).steps
  for at in 1..positions.size { positions[at] += positions[at - 1] }
  positions
}
