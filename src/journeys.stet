// The changes to a rider's journey. Times are in seconds from the midnight that begins their day.
import ./bag { copies_in }
import ./difference { Difference, copies_gained, copies_lost }
import ./editions { ServiceDay }
import ./times { Window }
import ./timetable { Sought, Timetable }

// A window can reach into the next day, and a ride can be shifted into it from the day after that.
pub const days_after = 2

// One way to make the journey without changing vehicles. It holds nothing that an export numbers.
pub data Ride { route: Text, leaves: Int, arrives: Int }

// What `day` is compared with, given the `earlier` service day that a rider expected. A holiday on
// another date says nothing of an ordinary day, so it's set aside.
pub fn baseline(
  timetables: Map<Int, Timetable>,
  day: ServiceDay,
  earlier: ServiceDay,
) -> ServiceDay {
  require timetables.has(day.edition), timetables.has(earlier.edition)
  claim result == ServiceDay { ..earlier, as_usual: result.as_usual }

  // A holiday, or a date that's compared with itself, is compared with what really ran.
  claim if earlier.date == day.date or timetables[day.edition].is_holiday(day.date) {
    not result.as_usual
  } else {
    result.as_usual == timetables[earlier.edition].is_holiday(earlier.date)
  }

  as_usual = earlier.date != day.date
    and timetables[earlier.edition].is_holiday(earlier.date)
    and not timetables[day.edition].is_holiday(day.date)
  ServiceDay { ..earlier, as_usual }
}

// The rides on these service days. `timetables` is by edition.
pub fn rides(
  timetables: Map<Int, Timetable>,
  days: [ServiceDay],
  origin: Sought,
  destination: Sought,
) -> List<Ride> {
  var found = days.flat_map(day => rides_of(timetables[day.edition], day, origin, destination))

  // The order settles ties in matching, so it mustn't be the export's.
  found.sort_by(ride => (ride.leaves, ride.arrives, ride.route[..]))
  found
}

fn rides_of(source: Timetable, day: ServiceDay, origin: Sought, destination: Sought) -> List<Ride> {
  (origins, destinations) = (source.stops_called(origin), source.stops_called(destination))
  var found = List<Ride>()
  for run in source.runs_on(day) {
    trip = source.trips[run.trip]
    start = day.offset * times.day + run.start

    // Going backward, this is the next arrival at the destination.
    var arrival: Int? = none
    for at, stop in reverse trip.pattern.stops {
      offset = trip.offsets.value[at]
      if arrival is some(arrives) and stop.can_board and origins.has(stop.id) {
        route = source.listing.labels[run.trip].route
        found.push(Ride { route, leaves: start + offset.departs, arrives })
      }

      if stop.can_alight and destinations.has(stop.id) { arrival = start + offset.arrives }
    }
  }

  found
}

// The changes to rides that leave, or used to leave, within the window. Rides are matched before
// the window is applied, so one that crosses its edge is still a shift.
pub fn changes(before: [Ride], after: [Ride], window: Window) -> Difference<Ride> {
  // There's no false alarm.
  claim if every ride: Ride { copies_in(before, ride) == copies_in(after, ride) } {
    result.is_empty()
  }

  // Each ride in the window is reported as lost or gained exactly as often as it was.
  claim every ride: Ride {
    if window.first <= ride.leaves <= window.last {
      copies_lost(result, ride) == max(copies_in(before, ride) - copies_in(after, ride), 0)
        and copies_gained(result, ride) == max(copies_in(after, ride) - copies_in(before, ride), 0)
    }
  }

  all = difference.between(before, after, ride => ride.route, ride => ride.leaves)
  Difference {
    added: all.added.filter(ride => window.has(ride.leaves)),
    removed: all.removed.filter(ride => window.has(ride.leaves)),
    shifted: all.shifted.filter(
      shift => window.has(shift.was.leaves) or window.has(shift.now.leaves)
    ),
  }
}
