// A service day's rides, beside those of its usual service. They can run into seven days, so an
// outlook finds them once, and then works out each day's changes from them.
import /src/bag { copies_in }
import /src/difference { Difference }
import /src/editions { ServiceDay }
import /src/journeys { Passage, Ride, copies_among }
import /src/times { Window }

// Times count from the service day's own midnight.
pub type DayRides {
  pub readonly was: List<Passage>,
  pub readonly now: List<Passage>,
  differing: List<Int>,
}
  // `differing` has the departure of each ride that the two don't have equally often.
  claim every ride: Ride {
    copies_among(@was, ride) == copies_among(@now, ride) or @differing.has(ride.leaves)
  }

pub fn DayRides.of(take was: List<Passage>, take now: List<Passage>) -> DayRides {
  claim result.was == old was and result.now == old now

  (before, after) = (was.map(each => each.ride), now.map(each => each.ride))
  unequal = bag.without(before, after) + bag.without(after, before)
  DayRides { was, now, differing: unequal.map(ride => ride.leaves) }
}

// A ride as it's timed from the midnight `offset` days later, if those times fit in an Int.
pub spec fn retimed(ride: Ride, offset: Int) -> Ride? {
  (leaves, arrives) = (ride.leaves - offset * 86_400, ride.arrives - offset * 86_400)
  if min(leaves, arrives) < Int.min_value() or max(leaves, arrives) > Int.max_value() {
    return none
  }

  Ride { route: ride.route, leaves, arrives }
}

// How many more times a service day has a ride than the one that it's compared with.
pub spec fn gained(by_day: Map<ServiceDay, DayRides>, day: ServiceDay, ride: Ride) -> Int {
  rides = by_day.get(day.unplaced()) else return 0
  own = retimed(ride, day.offset) else return 0
  copies_among(rides.now, own) - copies_among(rides.was, own)
}

// The changes that these service days make within the window. `by_day` has each, unplaced.
pub fn changes(
  by_day: Map<ServiceDay, DayRides>,
  days: [ServiceDay],
  window: Window,
) -> Difference<Ride> {
  claim every ride: Ride {
    journeys.tells_of(result, window, ride, days.sum(day => gained(by_day, day, ride)))
  }

  claim journeys.touches(result, window) and journeys.has_near_shifts(result)

  // Rides that leave at any other time would only cancel out, so matching can do without them.
  differing = differing_times(by_day, days)
  var before = List<Passage>(), after = List<Passage>()
  for done, day in days {
    invariant every ride: Ride {
      copies_among(after, ride) - copies_among(before, ride)
        == days[..done].sum(each => gained(by_day, each, ride))
    }

    rides = by_day[day.unplaced()]
    before.append(leaving_at(differing, rides.was, day.offset))
    after.append(leaving_at(differing, rides.now, day.offset))
  }

  journeys.changes(journeys.in_order(before), journeys.in_order(after), window)
}

fn differing_times(by_day: Map<ServiceDay, DayRides>, days: [ServiceDay]) -> Set<Int> {
  claim every day in days {
    every ride: Ride { gained(by_day, day, ride) == 0 or result.has(ride.leaves) }
  }

  var found = Set<Int>()
  for done, day in days {
    invariant every each in days[..done] {
      every ride: Ride { gained(by_day, each, ride) == 0 or found.has(ride.leaves) }
    }

    found.extend(by_day[day.unplaced()].differing.map(time => time + day.offset * times.day))
  }

  found
}

// Moves passages `offset` days later, and keeps those that then leave at one of the `wanted` times.
fn leaving_at(wanted: Set<Int>, passages: [Passage], offset: Int) -> List<Passage> {
  claim every ride: Ride {
    copies_among(result, ride)
      == if wanted.has(ride.leaves) and retimed(ride, offset) is some(own) {
        copies_among(passages, own)
      } else {
        0
      }
  }

  seconds = offset * times.day
  var found = List<Passage>()
  for done, Passage { ride, via } in passages {
    invariant every each: Ride {
      copies_among(found, each)
        == if wanted.has(each.leaves) and retimed(each, offset) is some(own) {
          copies_among(passages[..done], own)
        } else {
          0
        }
    }

    if not wanted.has(ride.leaves + seconds) { continue }
    moved = Ride { ..ride, leaves: ride.leaves + seconds, arrives: ride.arrives + seconds }
    found.push(Passage { ride: moved, via })
  }

  found
}

// Whether one of these service days has a ride that leaves within the window.
pub fn has_ride(by_day: Map<ServiceDay, DayRides>, days: [ServiceDay], window: Window) -> Bool {
  days.any(day => {
    by_day[day.unplaced()].now.any(each => window.has(each.ride.leaves + day.offset * times.day))
  })
}
