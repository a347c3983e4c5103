// Which editions the changes to a journey come from.
import ./bag { Bag }
import ./difference { Difference }
import ./editions { Edition, ServiceDay }
import ./journeys { Ride }
import ./timetable { Sought, Timetable }

// A service day, and what it's compared with.
pub data Compared { day: ServiceDay, baseline: ServiceDay }

pub fn Compared.editions(self) -> (Int, Int) { (@day.edition, @baseline.edition) }

// Those of these service days that have something to be compared with.
pub fn compared_days(
  all: [Edition],
  timetables: Map<Int, Timetable>,
  days: [ServiceDay],
  last_seen: Int?,
  origin: Sought,
  destination: Sought,
) -> List<Compared> {
  days.filter(day => editions.expected(all, day, last_seen) is not none).map(day => Compared {
    day,
    baseline: journeys.compared_with(all, timetables, day, last_seen, origin, destination),
  })
}

// Those that themselves lost or gained a ride that's shown, apart from any with the editions of
// `named`.
pub fn others_behind(
  shown: Difference<Ride>,
  days: [Compared],
  named: Compared?,
  timetables: Map<Int, Timetable>,
  origin: Sought,
  destination: Sought,
) -> List<Compared> {
  if shown.is_empty() { return [] }

  rides = shown.removed
    + shown.added
    + shown.shifted.map(shift => shift.was)
    + shown.shifted.map(shift => shift.now)
  days.filter(
    each => named?.editions() != each.editions()
      and each.alters_any(rides, timetables, origin, destination)
  )
}

fn Compared.alters_any(
  self,
  rides: [Ride],
  timetables: Map<Int, Timetable>,
  origin: Sought,
  destination: Sought,
) -> Bool {
  was = Bag.of(journeys.rides(timetables, [@baseline], origin, destination).map(each => each.ride))
  now = Bag.of(journeys.rides(timetables, [@day], origin, destination).map(each => each.ride))
  rides.any(ride => was.count(ride) != now.count(ride))
}
