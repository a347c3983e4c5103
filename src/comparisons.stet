// Service days beside those that they're compared with. Each can run into seven days, so an outlook
// works it out once, and then gets from it what `journeys.changes_on` would work out for each day.
import time { Date }
import ./bag
import ./difference { Difference }
import ./editions { ServiceDay }
import ./journeys { Passage, Ride }
import ./times { Window }
import ./timetable { Sought, Timetable }

// Times count from the service day's own midnight. `differing` has the departure of each ride that
// the two lists don't have equally often.
pub data Comparison { was: List<Passage>, now: List<Passage>, differing: List<Int> }

pub fn compare(
  timetables: Map<Int, Timetable>,
  earlier: ServiceDay,
  day: ServiceDay,
  origin: Sought,
  destination: Sought,
) -> Comparison {
  was = journeys.rides(timetables, [ServiceDay { ..earlier, offset: 0 }], origin, destination)
  now = journeys.rides(timetables, [ServiceDay { ..day, offset: 0 }], origin, destination)
  Comparison.of(was, now)
}

fn Comparison.of(take was: List<Passage>, take now: List<Passage>) -> Comparison {
  (before, after) = (was.map(each => each.ride), now.map(each => each.ride))
  unequal = bag.without(before, after) + bag.without(after, before)
  Comparison { was, now, differing: unequal.map(ride => ride.leaves) }
}

// The changes that these service days make within the window. `compared` has each of them, by date.
pub fn changes(
  compared: Map<Date, Comparison>,
  days: [ServiceDay],
  window: Window,
) -> Difference<Ride> {
  // Rides that leave at any other time would only cancel out, so matching can do without them.
  var differing = Set<Int>()
  for day in days {
    differing.extend(compared[day.date].differing.map(time => time + day.offset * times.day))
  }

  var before = List<Passage>(), after = List<Passage>()
  for day in days {
    before.append(leaving_at(differing, compared[day.date].was, day.offset))
    after.append(leaving_at(differing, compared[day.date].now, day.offset))
  }

  journeys.changes(journeys.in_order(before), journeys.in_order(after), window)
}

// Moves passages `offset` days later, and keeps those that then leave at one of the `wanted` times.
fn leaving_at(wanted: Set<Int>, passages: [Passage], offset: Int) -> List<Passage> {
  seconds = offset * times.day
  var found = List<Passage>()
  for Passage { ride, via } in passages {
    if not wanted.has(ride.leaves + seconds) { continue }
    moved = Ride { ..ride, leaves: ride.leaves + seconds, arrives: ride.arrives + seconds }
    found.push(Passage { ride: moved, via })
  }

  found
}

// Whether one of these service days has a ride that leaves within the window.
pub fn has_ride(compared: Map<Date, Comparison>, days: [ServiceDay], window: Window) -> Bool {
  days.any(day => {
    compared[day.date].now.any(each => window.has(each.ride.leaves + day.offset * times.day))
  })
}
