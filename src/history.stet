// The trips of a series of editions, each saved as a step from the one before.
import ./archive { Counts }
import ./bag { Bag }
import ./packing
import ./trips { Trip }

// What an edition saves of its trips: what changed, and which trip each row of trips.txt stands
// for.
pub data Step { difference: List<u8>, positions: List<u8> }

// The trips after the first `count` steps, or none if a step can't be taken.
pub spec fn replayed(steps: [Step], count: Int) -> Bag<Trip>? {
  if count <= 0 { return no_trips() }
  advanced(try replayed(steps, count - 1), (try steps.get(count - 1)).difference)
}

pub fn no_trips() -> Bag<Trip> { Bag.of<Trip>([]) }

// Applies a step's difference.
pub fn advanced(take current: Bag<Trip>, difference: [u8]) -> Bag<Trip>? {
  if (try packing.unpack_difference(difference)).apply_to(edit current) { current } else { none }
}

// Lists an edition's trips by its step's positions.
pub fn in_order(current: Bag<Trip>, positions: [u8]) -> List<Trip>? {
  all = current.distinct_items()
  (try packing.unpack_positions(positions)).map(position => all[position])
}

// The step from the `current` trips to `wanted`.
pub fn step_to(take current: Bag<Trip>, wanted: [Trip]) -> (Step, Counts) {
  claim if advanced(old current, result.0.difference) returns some(next)
      and in_order(next, result.0.positions) returns some(found) {
    found == wanted
  }

  changes = trips.compare(current.items(), wanted)
  if not changes.apply_to(edit current) { panic("a difference applies to what it was taken from") }

  step = Step {
    difference: packing.pack_difference(changes),
    positions: packing.pack_positions(positions_in(current.distinct_items(), wanted)),
  }

  counts = Counts {
    trips: wanted.size,
    added: changes.added.size,
    removed: changes.removed.size,
    shifted: changes.shifted.size,
  }

  (step, counts)
}

fn positions_in(all: [Trip], wanted: [Trip]) -> List<Int> {
  claim result.size == wanted.size and every at, trip in wanted { all.get(result[at]) == trip }

  var positions = Map<Trip, Int>()
  for position, trip in all {
    invariant every each, at in positions { all.get(at) == each }

    positions[trip] = position
  }

  wanted.map(trip => positions[trip])
}
