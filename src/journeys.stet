// Finds the rides on a journey, and matches the old with the new, for `changes` and `outlook`.
// Times are in seconds from the midnight that begins the day asked about.
part renumbering

import ./bag { copies_in }
import ./difference { Difference, copies_gained, copies_lost }
import ./editions { ServiceDay }
import ./nearest { Interval }
import ./stops { Sought }
import ./times { Window }
import ./timetable { Timetable }
import ./trips { Offset, Trip }

// A window can reach into the next day, and a ride can be shifted into it from the day after that.
pub const days_after = 2

// One way to make the journey without changing vehicles. It holds nothing that an export numbers.
pub data Ride { route: Text, leaves: Int, arrives: Int }

fn Ride.interval(self) -> Interval { Interval { start: @leaves, length: @arrives - @leaves } }

// A ride with the IDs of the stops on its way. They tell an express from a local when rides are
// matched, but other stops at the same times are no change to the journey.
pub data Passage { ride: Ride, via: List<Text> }

pub spec fn copies_among(passages: [Passage], ride: Ride) -> Int {
  passages.count(each => each.ride == ride)
}

// How many times a service day offers a ride from `origin` to `destination`.
pub spec fn offered(
  timetables: Map<Int, Timetable>,
  day: ServiceDay,
  origin: Sought,
  destination: Sought,
  ride: Ride,
) -> Int {
  source = timetables.get(day.edition) else return 0
  origins = origin.ids_among(source.listing.places)
  destinations = destination.ids_among(source.listing.places)
  source.runs_on(day).sum(run => times_given(source, day, run, origins, destinations, ride))
}

// How many times a run gives a ride. One that loops may leave the origin more than once.
pub spec fn times_given(
  source: Timetable,
  day: ServiceDay,
  run: timetable.Run,
  origins: Set<Text>,
  destinations: Set<Text>,
  ride: Ride,
) -> Int {
  trip = source.trips.get(run.trip) else return 0
  if source.listing.labels.get(run.trip)?.route != ride.route { return 0 }
  start = day.offset * 86_400 + run.start
  range_list(0, trip.pattern.stops.size)
    .count(at => boards_at(trip, start, at, origins, destinations, ride))
}

// Whether a rider who boards at position `at`, and gets off as soon as they can, has a ride's
// times.
pub spec fn boards_at(
  trip: Trip,
  start: Int,
  at: Int,
  origins: Set<Text>,
  destinations: Set<Text>,
  ride: Ride,
) -> Bool {
  stop = trip.pattern.stops.get(at) else return false
  on = trip.offsets.value.get(at) else return false
  off = first_arrival(trip, at + 1, destinations) else return false
  stop.can_board
    and origins.has(stop.id)
    and ride.leaves == start + on.departs
    and ride.arrives == start + off.arrives
}

// When a trip first lets riders off at one of `destinations`, from position `at` on.
pub spec fn first_arrival(trip: Trip, at: Int, destinations: Set<Text>) -> Offset? {
  decreases trip.pattern.stops.size - at

  stop = try trip.pattern.stops.get(at)
  if stop.can_alight and destinations.has(stop.id) { return trip.offsets.value.get(at) }
  first_arrival(trip, at + 1, destinations)
}

// The rides on these service days. `timetables` is by edition.
pub fn rides(
  timetables: Map<Int, Timetable>,
  days: [ServiceDay],
  origin: Sought,
  destination: Sought,
) -> List<Passage> {
  claim every ride: Ride {
    copies_among(result, ride)
      == days.sum(day => offered(timetables, day, origin, destination, ride))
  }

  var found = List<Passage>()
  for day in days { found.append(rides_on(timetables, day, origin, destination)) }
  in_order(found)
}

// The order settles ties in matching, so it mustn't be the export's.
pub fn in_order(take passages: List<Passage>) -> List<Passage> {
  passages.sort_by(each => (each.ride.leaves, each.ride.arrives, each.ride.route[..]))
  passages
}

fn rides_on(
  timetables: Map<Int, Timetable>,
  day: ServiceDay,
  origin: Sought,
  destination: Sought,
) -> List<Passage> {
  claim every ride: Ride {
    copies_among(result, ride) == offered(timetables, day, origin, destination, ride)
  }

  source = timetables[day.edition]
  origins = origin.ids_among(source.listing.places)
  destinations = destination.ids_among(source.listing.places)
  runs = source.runs_on(day)
  var found = List<Passage>()
  for done, run in runs {
    invariant every ride: Ride {
      copies_among(found, ride)
        == runs[..done].sum(each => times_given(source, day, each, origins, destinations, ride))
    }

    found.append(rides_of(source, day, run, origins, destinations))
  }

  found
}

fn rides_of(
  source: Timetable,
  day: ServiceDay,
  run: timetable.Run,
  origins: Set<Text>,
  destinations: Set<Text>,
) -> List<Passage> {
  claim every ride: Ride {
    copies_among(result, ride) == times_given(source, day, run, origins, destinations, ride)
  }

  (trip, route) = (source.trips[run.trip], source.listing.labels[run.trip].route)
  start = day.offset * times.day + run.start
  var found = List<Passage>()

  // Going backward, this is the position of the next arrival at the destination.
  var arrival: Size? = none
  for at, stop in reverse trip.pattern.stops {
    invariant first_arrival(trip, at, destinations)
      == if arrival is some(end) { trip.offsets.value.get(end) } else { none }
    invariant every ride: Ride {
      so_far = range_list(at, trip.pattern.stops.size)
        .count(later => boards_at(trip, start, later, origins, destinations, ride))
      copies_among(found, ride) == if ride.route == route { so_far } else { 0 }
    }

    if arrival is some(end) and stop.can_board and origins.has(stop.id) {
      (on, off) = (trip.offsets.value[at], trip.offsets.value[end])
      found.push(Passage {
        ride: Ride { route, leaves: start + on.departs, arrives: start + off.arrives },
        via: trip.pattern.stops[at + 1..end]
          .filter(each => each.can_board or each.can_alight)
          .map(each => each.id),
      })
    }

    if stop.can_alight and destinations.has(stop.id) { arrival = at }
  }

  found
}

// Whether `found` tells of a ride that now runs `more` times than it did, or fewer if that's
// negative. Outside the window it may say less, but it never says more.
pub spec fn tells_of(found: Difference<Ride>, window: Window, ride: Ride, more: Int) -> Bool {
  (lost, gained) = (copies_lost(found, ride), copies_gained(found, ride))
  if window.first <= ride.leaves <= window.last {
    lost == max(-more, 0) and gained == max(more, 0)
  } else {
    lost <= max(-more, 0) and gained <= max(more, 0)
  }
}

// Whether each change has a departure, old or new, within the window.
pub spec fn touches(found: Difference<Ride>, window: Window) -> Bool {
  (every ride in found.added + found.removed { window.first <= ride.leaves <= window.last })
    and every shift in found.shifted {
      window.first <= shift.was.leaves <= window.last
        or window.first <= shift.now.leaves <= window.last
    }
}

// Whether each shift stays on its route, and is of half an hour at most.
pub spec fn has_near_shifts(found: Difference<Ride>) -> Bool {
  every shift in found.shifted {
    shift.was.route == shift.now.route and -1800 <= shift.now.leaves - shift.was.leaves <= 1800
  }
}

// The changes to rides that leave, or used to leave, within the window. Rides are matched before
// the window is applied, so one that crosses its edge is still a shift.
pub fn changes(before: [Passage], after: [Passage], window: Window) -> Difference<Ride> {
  // There's no false alarm.
  claim if every ride: Ride { copies_among(before, ride) == copies_among(after, ride) } {
    result.is_empty()
  }

  // Each ride in the window is reported as lost or gained exactly as often as it was.
  claim every ride: Ride {
    tells_of(result, window, ride, copies_among(after, ride) - copies_among(before, ride))
  }

  claim touches(result, window) and has_near_shifts(result)

  within(compare(before, after), window)
}

// Matches a route's rides that have the same stops on their way, and then the rest of them.
fn compare(before: [Passage], after: [Passage]) -> Difference<Ride> {
  claim every ride: Ride {
    more = copies_among(after, ride) - copies_among(before, ride)
    copies_lost(result, ride) == max(-more, 0) and copies_gained(result, ride) == max(more, 0)
  }

  claim has_near_shifts(result)

  // Equal rides count as going one way. Sorting keeps the export's order from choosing which.
  via = Map.of((before + after).sorted_by(each => each.via[..]), each => (each.ride, each.via))
  alike = difference.between(
    before.map(each => each.ride),
    after.map(each => each.ride),
    ride => (ride.route, via.get(ride)),
    ride => ride.interval(),
  )
  rest = difference.between(alike.removed, alike.added, ride => ride.route, ride => ride.interval())
  Difference { ..rest, shifted: alike.shifted + rest.shifted }
}

fn within(all: Difference<Ride>, window: Window) -> Difference<Ride> {
  claim every ride: Ride {
    (kept, whole) = (copies_lost(result, ride), copies_lost(all, ride))
    if window.has(ride.leaves) { kept == whole } else { kept <= whole }
  }

  claim every ride: Ride {
    (kept, whole) = (copies_gained(result, ride), copies_gained(all, ride))
    if window.has(ride.leaves) { kept == whole } else { kept <= whole }
  }

  Difference {
    added: all.added.filter(ride => window.has(ride.leaves)),
    removed: all.removed.filter(ride => window.has(ride.leaves)),
    shifted: all.shifted.filter(
      shift => window.has(shift.was.leaves) or window.has(shift.now.leaves)
    ),
  }
}
