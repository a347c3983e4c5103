// The answer to `changes`: how a journey on one day differs from what the rider had before.
import time { Date }
import ./bag { Bag }
import ./changes/baselines
import ./difference { Difference, copies_gained, copies_lost }
import ./editions { Edition, ServiceDay }
import ./journeys { Ride, offered }
import ./stops { Sought }
import ./times { Window }
import ./timetable { Timetable }

// A service day, and what it's compared with.
pub data Compared { day: ServiceDay, baseline: ServiceDay }

pub fn Compared.editions(self) -> (Int, Int) { (@day.edition, @baseline.edition) }

// Whether it lost or gained a ride.
pub spec fn Compared.alters(
  self,
  timetables: Map<Int, Timetable>,
  origin: Sought,
  destination: Sought,
  ride: Ride,
) -> Bool {
  offered(timetables, @baseline, origin, destination, ride)
    != offered(timetables, @day, origin, destination, ride)
}

// The service days around `day`, in order, for a rider who has seen the editions up to `last_seen`.
pub fn compared_days(
  all: [Edition],
  timetables: Map<Int, Timetable>,
  origin: Sought,
  destination: Sought,
  day: Date,
  last_seen: Int?,
) -> List<Compared> {
  claim result.map(each => each.day) == editions.service_days(all, day, 2)
  claim every each in result {
    each.baseline
      == baselines.compared_with(all, timetables, each.day, last_seen, origin, destination)
  }

  editions.service_days(all, day, journeys.days_after).map(each => Compared {
    day: each,
    baseline: baselines.compared_with(all, timetables, each, last_seen, origin, destination),
  })
}

// The changes that these service days make to a journey.
pub fn changes_on(
  timetables: Map<Int, Timetable>,
  days: [Compared],
  origin: Sought,
  destination: Sought,
  window: Window,
) -> Difference<Ride> {
  // It has every change that the timetables make to the journey, and no other.
  claim every ride: Ride {
    runs = days.sum(each => offered(timetables, each.day, origin, destination, ride))
    ran = days.sum(each => offered(timetables, each.baseline, origin, destination, ride))
    journeys.tells_of(result, window, ride, runs - ran)
  }

  // So a ride is only shown if one of the service days itself lost or gained it.
  claim every ride: Ride {
    if copies_lost(result, ride) + copies_gained(result, ride) > 0 {
      any each in days { each.alters(timetables, origin, destination, ride) }
    }
  }

  // And it's empty if each service day offers the rides of the one that it's compared with.
  claim if every ride: Ride {
    every each in days { not each.alters(timetables, origin, destination, ride) }
  } {
    result.is_empty()
  }

  claim journeys.touches(result, window) and journeys.has_near_shifts(result)

  (was, now) = (days.map(each => each.baseline), days.map(each => each.day))
  prove every ride: Ride {
    if every at in 0..now.size {
      offered(timetables, was[at], origin, destination, ride)
        == offered(timetables, now[at], origin, destination, ride)
    } {
      was.sum(each => offered(timetables, each, origin, destination, ride))
        == now.sum(each => offered(timetables, each, origin, destination, ride))
    }
  }

  journeys.changes(
    journeys.rides(timetables, was, origin, destination),
    journeys.rides(timetables, now, origin, destination),
    window,
  )
}

// The service days that themselves lost or gained a ride that's shown, apart from any with the
// editions of `named`.
pub fn others_behind(
  shown: Difference<Ride>,
  days: [Compared],
  named: Compared?,
  timetables: Map<Int, Timetable>,
  origin: Sought,
  destination: Sought,
) -> List<Compared> {
  claim every each: Compared {
    is_unnamed = days.has(each)
      and (named?.day.edition != each.day.edition
        or named?.baseline.edition != each.baseline.edition)
    result.has(each)
      == (is_unnamed and any ride: Ride {
        copies_lost(shown, ride) + copies_gained(shown, ride) > 0
          and each.alters(timetables, origin, destination, ride)
      })
  }

  if shown.is_empty() { return [] }

  rides = rides_in(shown)
  days.filter(
    each => named?.editions() != each.editions()
      and alters_any(each, rides, timetables, origin, destination)
  )
}

fn rides_in(shown: Difference<Ride>) -> List<Ride> {
  claim every ride: Ride {
    result.has(ride) == (copies_lost(shown, ride) + copies_gained(shown, ride) > 0)
  }

  shown.removed
    + shown.added
    + shown.shifted.map(shift => shift.was)
    + shown.shifted.map(shift => shift.now)
}

fn alters_any(
  compared: Compared,
  rides: [Ride],
  timetables: Map<Int, Timetable>,
  origin: Sought,
  destination: Sought,
) -> Bool {
  claim result == any ride in rides { compared.alters(timetables, origin, destination, ride) }

  was = Bag.of(
    journeys.rides(timetables, [compared.baseline], origin, destination).map(each => each.ride)
  )
  now = Bag.of(
    journeys.rides(timetables, [compared.day], origin, destination).map(each => each.ride)
  )
  rides.any(ride => was.count(ride) != now.count(ride))
}
