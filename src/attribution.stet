// Which editions the changes to a journey come from.
import ./bag { Bag }
import ./difference { Difference, copies_gained, copies_lost }
import ./journeys { Compared, Ride }
import ./stops { Sought }
import ./timetable { Timetable }

// The service days that themselves lost or gained a ride that's shown, apart from any with the
// editions of `named`.
pub fn others_behind(
  shown: Difference<Ride>,
  days: [Compared],
  named: Compared?,
  timetables: Map<Int, Timetable>,
  origin: Sought,
  destination: Sought,
) -> List<Compared> {
  claim every each: Compared {
    is_unnamed = days.has(each)
      and (named?.day.edition != each.day.edition
        or named?.baseline.edition != each.baseline.edition)
    result.has(each)
      == (is_unnamed and any ride: Ride {
        copies_lost(shown, ride) + copies_gained(shown, ride) > 0
          and each.alters(timetables, origin, destination, ride)
      })
  }

  if shown.is_empty() { return [] }

  rides = rides_in(shown)
  days.filter(
    each => named?.editions() != each.editions()
      and alters_any(each, rides, timetables, origin, destination)
  )
}

fn rides_in(shown: Difference<Ride>) -> List<Ride> {
  claim every ride: Ride {
    result.has(ride) == (copies_lost(shown, ride) + copies_gained(shown, ride) > 0)
  }

  shown.removed
    + shown.added
    + shown.shifted.map(shift => shift.was)
    + shown.shifted.map(shift => shift.now)
}

fn alters_any(
  compared: Compared,
  rides: [Ride],
  timetables: Map<Int, Timetable>,
  origin: Sought,
  destination: Sought,
) -> Bool {
  claim result == any ride in rides { compared.alters(timetables, origin, destination, ride) }

  was = Bag.of(
    journeys.rides(timetables, [compared.baseline], origin, destination).map(each => each.ride)
  )
  now = Bag.of(
    journeys.rides(timetables, [compared.day], origin, destination).map(each => each.ride)
  )
  rides.any(ride => was.count(ride) != now.count(ride))
}
