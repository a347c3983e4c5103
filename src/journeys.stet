// The changes to a rider's journey. Times are in seconds from the midnight that begins their day.
part renumbering

import time { Date }
import ./bag { copies_in }
import ./difference { Difference, copies_gained, copies_lost }
import ./editions { Edition, ServiceDay }
import ./expiry
import ./stops { Sought }
import ./times { Window }
import ./timetable { Timetable }
import ./trips { Offset, Trip }

// A window can reach into the next day, and a ride can be shifted into it from the day after that.
pub const days_after = 2

// One way to make the journey without changing vehicles. It holds nothing that an export numbers.
pub data Ride { route: Text, leaves: Int, arrives: Int }

fn Ride.length(self) -> Int { @arrives - @leaves }

// A ride with the IDs of the stops on its way. They tell an express from a local when rides are
// matched, but other stops at the same times are no change to the journey.
pub data Passage { ride: Ride, via: List<Text> }

pub spec fn copies_among(passages: [Passage], ride: Ride) -> Int {
  passages.count(each => each.ride == ride)
}

// What `day` is compared with, given the `earlier` service day that a rider expected. If only the
// earlier one's journey has run out, it's the last such weekday on which that edition ran it.
pub fn baseline(
  all: [Edition],
  timetables: Map<Int, Timetable>,
  day: ServiceDay,
  earlier: ServiceDay,
  origin: Sought,
  destination: Sought,
) -> ServiceDay {
  claim result == holiday_aside(timetables, day, ServiceDay { ..earlier, date: result.date })

  // It goes back exactly when the journey has run out there, but not in the day's own edition, and
  // only to a date that's covered.
  claim every last: Date {
    was = holiday_aside(timetables, day, earlier)
    goes_back = expiry.has_run_out(timetables[earlier.edition], was, origin, destination, last)
      and all[earlier.edition - 1].covers.has(last)
      and every end: Date {
        not expiry.has_run_out(timetables[day.edition], day, origin, destination, end)
      }

    (result.date == last and last != earlier.date) == goes_back
  }

  // This comes first, or a holiday's extra bus would hide that the regular ones had run out.
  expected = holiday_aside(timetables, day, earlier)
  if expiry.ran_out_after(timetables[earlier.edition], expected, origin, destination) is some(last)
      and all[earlier.edition - 1].covers.has(last)
      and expiry.ran_out_after(timetables[day.edition], day, origin, destination) is none {
    return holiday_aside(timetables, day, ServiceDay { ..earlier, date: last })
  }

  expected
}

// A holiday on another date says nothing of an ordinary day, so it's set aside.
fn holiday_aside(
  timetables: Map<Int, Timetable>,
  day: ServiceDay,
  earlier: ServiceDay,
) -> ServiceDay {
  require timetables.has(day.edition), timetables.has(earlier.edition)
  claim result == ServiceDay { ..earlier, weekly_only: result.weekly_only }

  // A holiday, or a date that's compared with itself, is compared with what really ran.
  claim if earlier.date == day.date or timetables[day.edition].is_holiday(day.date) {
    not result.weekly_only
  } else {
    result.weekly_only == timetables[earlier.edition].is_holiday(earlier.date)
  }

  weekly_only = earlier.date != day.date
    and timetables[earlier.edition].is_holiday(earlier.date)
    and not timetables[day.edition].is_holiday(day.date)
  ServiceDay { ..earlier, weekly_only }
}

// How many times a service day offers a ride from `origin` to `destination`.
pub spec fn offered(
  timetables: Map<Int, Timetable>,
  day: ServiceDay,
  origin: Sought,
  destination: Sought,
  ride: Ride,
) -> Int {
  source = timetables.get(day.edition) else return 0
  origins = origin.ids_among(source.listing.places)
  destinations = destination.ids_among(source.listing.places)
  source.runs_on(day).sum(run => times_given(source, day, run, origins, destinations, ride))
}

// How many times a run gives a ride. One that loops may leave the origin more than once.
pub spec fn times_given(
  source: Timetable,
  day: ServiceDay,
  run: timetable.Run,
  origins: Set<Text>,
  destinations: Set<Text>,
  ride: Ride,
) -> Int {
  trip = source.trips.get(run.trip) else return 0
  if source.listing.labels.get(run.trip)?.route != ride.route { return 0 }
  start = day.offset * 86_400 + run.start
  range_list(0, trip.pattern.stops.size)
    .count(at => boards_at(trip, start, at, origins, destinations, ride))
}

// Whether a rider who boards at position `at`, and gets off as soon as they can, has a ride's
// times.
pub spec fn boards_at(
  trip: Trip,
  start: Int,
  at: Int,
  origins: Set<Text>,
  destinations: Set<Text>,
  ride: Ride,
) -> Bool {
  stop = trip.pattern.stops.get(at) else return false
  on = trip.offsets.value.get(at) else return false
  off = first_arrival(trip, at + 1, destinations) else return false
  stop.can_board
    and origins.has(stop.id)
    and ride.leaves == start + on.departs
    and ride.arrives == start + off.arrives
}

// When a trip first lets riders off at one of `destinations`, from position `at` on.
pub spec fn first_arrival(trip: Trip, at: Int, destinations: Set<Text>) -> Offset? {
  decreases trip.pattern.stops.size - at

  stop = try trip.pattern.stops.get(at)
  if stop.can_alight and destinations.has(stop.id) { return trip.offsets.value.get(at) }
  first_arrival(trip, at + 1, destinations)
}

// The rides on these service days. `timetables` is by edition.
pub fn rides(
  timetables: Map<Int, Timetable>,
  days: [ServiceDay],
  origin: Sought,
  destination: Sought,
) -> List<Passage> {
  claim every ride: Ride {
    copies_among(result, ride)
      == days.sum(day => offered(timetables, day, origin, destination, ride))
  }

  var found = List<Passage>()
  for day in days { found.append(rides_on(timetables, day, origin, destination)) }
  in_order(found)
}

// The order settles ties in matching, so it mustn't be the export's.
pub fn in_order(take passages: List<Passage>) -> List<Passage> {
  passages.sort_by(each => (each.ride.leaves, each.ride.arrives, each.ride.route[..]))
  passages
}

fn rides_on(
  timetables: Map<Int, Timetable>,
  day: ServiceDay,
  origin: Sought,
  destination: Sought,
) -> List<Passage> {
  claim every ride: Ride {
    copies_among(result, ride) == offered(timetables, day, origin, destination, ride)
  }

  source = timetables[day.edition]
  origins = origin.ids_among(source.listing.places)
  destinations = destination.ids_among(source.listing.places)
  runs = source.runs_on(day)
  var found = List<Passage>()
  for done, run in runs {
    invariant every ride: Ride {
      copies_among(found, ride)
        == runs[..done].sum(each => times_given(source, day, each, origins, destinations, ride))
    }

    found.append(rides_of(source, day, run, origins, destinations))
  }

  found
}

fn rides_of(
  source: Timetable,
  day: ServiceDay,
  run: timetable.Run,
  origins: Set<Text>,
  destinations: Set<Text>,
) -> List<Passage> {
  claim every ride: Ride {
    copies_among(result, ride) == times_given(source, day, run, origins, destinations, ride)
  }

  (trip, route) = (source.trips[run.trip], source.listing.labels[run.trip].route)
  start = day.offset * times.day + run.start
  var found = List<Passage>()

  // Going backward, this is the position of the next arrival at the destination.
  var arrival: Size? = none
  for at, stop in reverse trip.pattern.stops {
    invariant first_arrival(trip, at, destinations)
      == if arrival is some(end) { trip.offsets.value.get(end) } else { none }
    invariant every ride: Ride {
      so_far = range_list(at, trip.pattern.stops.size)
        .count(later => boards_at(trip, start, later, origins, destinations, ride))
      copies_among(found, ride) == if ride.route == route { so_far } else { 0 }
    }

    if arrival is some(end) and stop.can_board and origins.has(stop.id) {
      (on, off) = (trip.offsets.value[at], trip.offsets.value[end])
      found.push(Passage {
        ride: Ride { route, leaves: start + on.departs, arrives: start + off.arrives },
        via: trip.pattern.stops[at + 1..end]
          .filter(each => each.can_board or each.can_alight)
          .map(each => each.id),
      })
    }

    if stop.can_alight and destinations.has(stop.id) { arrival = at }
  }

  found
}

// What a service day is compared with. One with nothing to be compared with stands for itself.
pub fn compared_with(
  all: [Edition],
  timetables: Map<Int, Timetable>,
  day: ServiceDay,
  last_seen: Int?,
  origin: Sought,
  destination: Sought,
) -> ServiceDay {
  claim match editions.expected(all, day, last_seen) {
    some(earlier) => result == baseline(all, timetables, day, earlier, origin, destination)
    none => result == ServiceDay { ..day, weekly_only: false }
  }

  earlier = editions.expected(all, day, last_seen)
    else return ServiceDay { ..day, weekly_only: false }
  baseline(all, timetables, day, earlier, origin, destination)
}

// Whether `found` tells of a ride that now runs `more` times than it did, or fewer if that's
// negative. Outside the window it may say less, but it never says more.
pub spec fn tells_of(found: Difference<Ride>, window: Window, ride: Ride, more: Int) -> Bool {
  (lost, gained) = (copies_lost(found, ride), copies_gained(found, ride))
  if window.first <= ride.leaves <= window.last {
    lost == max(-more, 0) and gained == max(more, 0)
  } else {
    lost <= max(-more, 0) and gained <= max(more, 0)
  }
}

// Whether each change has a departure, old or new, within the window.
pub spec fn touches(found: Difference<Ride>, window: Window) -> Bool {
  (every ride in found.added + found.removed { window.first <= ride.leaves <= window.last })
    and every shift in found.shifted {
      window.first <= shift.was.leaves <= window.last
        or window.first <= shift.now.leaves <= window.last
    }
}

// Whether each shift stays on its route, and is of half an hour at most.
pub spec fn has_near_shifts(found: Difference<Ride>) -> Bool {
  every shift in found.shifted {
    shift.was.route == shift.now.route and -1800 <= shift.now.leaves - shift.was.leaves <= 1800
  }
}

// The changes to rides that leave, or used to leave, within the window. Rides are matched before
// the window is applied, so one that crosses its edge is still a shift.
pub fn changes(before: [Passage], after: [Passage], window: Window) -> Difference<Ride> {
  // There's no false alarm.
  claim if every ride: Ride { copies_among(before, ride) == copies_among(after, ride) } {
    result.is_empty()
  }

  // Each ride in the window is reported as lost or gained exactly as often as it was.
  claim every ride: Ride {
    tells_of(result, window, ride, copies_among(after, ride) - copies_among(before, ride))
  }

  claim touches(result, window) and has_near_shifts(result)

  within(compare(before, after), window)
}

// Matches a route's rides that have the same stops on their way, and then the rest of them.
fn compare(before: [Passage], after: [Passage]) -> Difference<Ride> {
  claim every ride: Ride {
    more = copies_among(after, ride) - copies_among(before, ride)
    copies_lost(result, ride) == max(-more, 0) and copies_gained(result, ride) == max(more, 0)
  }

  claim has_near_shifts(result)

  // Equal rides count as going one way. Sorting keeps the export's order from choosing which.
  via = Map.of((before + after).sorted_by(each => each.via[..]), each => (each.ride, each.via))
  alike = difference.between(
    before.map(each => each.ride),
    after.map(each => each.ride),
    ride => (ride.route, via.get(ride)),
    ride => ride.leaves,
    ride => ride.length(),
  )
  rest = difference.between(
    alike.removed,
    alike.added,
    ride => ride.route,
    ride => ride.leaves,
    ride => ride.length(),
  )
  Difference { ..rest, shifted: alike.shifted + rest.shifted }
}

fn within(all: Difference<Ride>, window: Window) -> Difference<Ride> {
  claim every ride: Ride {
    (kept, whole) = (copies_lost(result, ride), copies_lost(all, ride))
    if window.has(ride.leaves) { kept == whole } else { kept <= whole }
  }

  claim every ride: Ride {
    (kept, whole) = (copies_gained(result, ride), copies_gained(all, ride))
    if window.has(ride.leaves) { kept == whole } else { kept <= whole }
  }

  Difference {
    added: all.added.filter(ride => window.has(ride.leaves)),
    removed: all.removed.filter(ride => window.has(ride.leaves)),
    shifted: all.shifted.filter(
      shift => window.has(shift.was.leaves) or window.has(shift.now.leaves)
    ),
  }
}

// A service day, and what it's compared with.
pub data Compared { day: ServiceDay, baseline: ServiceDay }

pub fn Compared.editions(self) -> (Int, Int) { (@day.edition, @baseline.edition) }

// Whether it lost or gained a ride.
pub spec fn Compared.alters(
  self,
  timetables: Map<Int, Timetable>,
  origin: Sought,
  destination: Sought,
  ride: Ride,
) -> Bool {
  offered(timetables, @baseline, origin, destination, ride)
    != offered(timetables, @day, origin, destination, ride)
}

// The service days around `day`, in order, for a rider who has seen the editions up to `last_seen`.
pub fn compared_days(
  all: [Edition],
  timetables: Map<Int, Timetable>,
  origin: Sought,
  destination: Sought,
  day: Date,
  last_seen: Int?,
) -> List<Compared> {
  claim result.map(each => each.day) == editions.service_days(all, day, 2)
  claim every each in result {
    each.baseline == compared_with(all, timetables, each.day, last_seen, origin, destination)
  }

  editions.service_days(all, day, days_after).map(each => Compared {
    day: each,
    baseline: compared_with(all, timetables, each, last_seen, origin, destination),
  })
}

// The changes that these service days make to a journey.
pub fn changes_on(
  timetables: Map<Int, Timetable>,
  days: [Compared],
  origin: Sought,
  destination: Sought,
  window: Window,
) -> Difference<Ride> {
  // It has every change that the timetables make to the journey, and no other.
  claim every ride: Ride {
    runs = days.sum(each => offered(timetables, each.day, origin, destination, ride))
    ran = days.sum(each => offered(timetables, each.baseline, origin, destination, ride))
    tells_of(result, window, ride, runs - ran)
  }

  // So a ride is only shown if one of the service days itself lost or gained it.
  claim every ride: Ride {
    if copies_lost(result, ride) + copies_gained(result, ride) > 0 {
      any each in days { each.alters(timetables, origin, destination, ride) }
    }
  }

  // And it's empty if each service day offers the rides of the one that it's compared with.
  claim if every ride: Ride {
    every each in days { not each.alters(timetables, origin, destination, ride) }
  } {
    result.is_empty()
  }

  claim touches(result, window) and has_near_shifts(result)

  (was, now) = (days.map(each => each.baseline), days.map(each => each.day))
  prove every ride: Ride {
    if every at in 0..now.size {
      offered(timetables, was[at], origin, destination, ride)
        == offered(timetables, now[at], origin, destination, ride)
    } {
      was.sum(each => offered(timetables, each, origin, destination, ride))
        == now.sum(each => offered(timetables, each, origin, destination, ride))
    }
  }

  changes(
    rides(timetables, was, origin, destination),
    rides(timetables, now, origin, destination),
    window,
  )
}
