// Which editions the changes to a journey come from.
import ./bag { Bag }
import ./difference { Difference }
import ./journeys { Compared, Ride }
import ./timetable { Sought, Timetable }

// The service days that themselves lost or gained a ride that's shown, apart from any with the
// editions of `named`.
pub fn others_behind(
  shown: Difference<Ride>,
  days: [Compared],
  named: Compared?,
  timetables: Map<Int, Timetable>,
  origin: Sought,
  destination: Sought,
) -> List<Compared> {
  if shown.is_empty() { return [] }

  rides = shown.removed
    + shown.added
    + shown.shifted.map(shift => shift.was)
    + shown.shifted.map(shift => shift.now)
  days.filter(
    each => named?.editions() != each.editions()
      and alters_any(each, rides, timetables, origin, destination)
  )
}

fn alters_any(
  compared: Compared,
  rides: [Ride],
  timetables: Map<Int, Timetable>,
  origin: Sought,
  destination: Sought,
) -> Bool {
  was = Bag.of(
    journeys.rides(timetables, [compared.baseline], origin, destination).map(each => each.ride)
  )
  now = Bag.of(
    journeys.rides(timetables, [compared.day], origin, destination).map(each => each.ride)
  )
  rides.any(ride => was.count(ride) != now.count(ride))
}
