import ./gtfs/stop_times
import ./samples { TownTrip, january, timetable_of, town, town_with }

// The minutes at which one trip with these rows leaves A and reaches B.
fn minutes(rows: Str) -> List<(Int, Int)> {
  var files = town("t,r1,all,", "")
  files[stop_times.file] = concat([
    "trip_id,arrival_time,departure_time,stop_id,stop_sequence,pickup_type,drop_off_type\n",
    rows,
  ])
  timetables = Map.of_pairs([(1, timetable_of(files))])
  rides(
    timetables,
    [ServiceDay { edition: 1, date: january(4), offset: 0 }],
    Sought { text: "A" },
    Sought { text: "B" },
  ).map(each => (each.ride.leaves / 60, each.ride.arrives / 60))
}

test "a ride goes the right way, from a departure to the next arrival" {
  expect minutes("t,0:01:00,,B,1,,\nt,0:02:00,,A,2,,") == []
  expect minutes(
    "t,0:01:00,0:02:00,A,1,,\nt,0:03:00,0:04:00,B,2,,\nt,0:05:00,,A,3,,\nt,0:06:00,,B,4,,"
  ) == [(2, 3), (5, 6)]
}

test "a rider has to be let on and off" {
  expect minutes("t,0:01:00,,A,1,1,\nt,0:02:00,,B,2,,") == []
  expect minutes("t,0:01:00,,A,1,,\nt,0:02:00,,B,2,,1\nt,0:03:00,,B,3,,") == [(1, 3)]
}

const usual = Ride { route: "1", leaves: 600, arrives: 900 }

fn nonstop(ride: Ride) -> List<Passage> { [Passage { ride, via: [] }] }

test "a later arrival is a shift, but another route is another ride" {
  slower = Ride { ..usual, arrives: 960 }
  expect changes(nonstop(usual), nonstop(slower), times.whole_day).shifted
    == [difference.Shift { was: usual, now: slower }]
  other = Ride { ..usual, route: "2" }
  expect changes(nonstop(usual), nonstop(other), times.whole_day)
    == Difference { added: [other], removed: [usual], shifted: [] }
}

test "a new stop on the way is no change, or a shift if the times change too" {
  via: List<Text> = ["B"]
  expect changes(nonstop(usual), [Passage { ride: usual, via }], times.whole_day).is_empty()
  slower = Ride { ..usual, arrives: 960 }
  expect changes(nonstop(usual), [Passage { ride: slower, via }], times.whole_day).shifted
    == [difference.Shift { was: usual, now: slower }]
}

test "a shift is reported if either end is in the window" {
  later = Ride { ..usual, leaves: 660 }
  windows = [(0, 599), (0, 600), (601, 659), (660, 700), (661, 700)]
  expect windows.map(
    ((first, last)) => changes(nonstop(usual), nonstop(later), Window { first, last }).shifted.size
  ) == [0, 1, 0, 1, 0]
}

// Friday the 8th, Saturday and Sunday, as seen from Saturday.
fn weekend(edition: Int) -> List<ServiceDay> {
  [-1, 0, 1].map(offset => ServiceDay { edition, date: january(9 + offset), offset })
}

// How many of these trips leave A for C at a minute of Saturday.
fn model_count(trips: [TownTrip], minute: Int) -> Int {
  trips.count(
    trip => trip.way != :back
      and (trip.minute_at(0) == minute + 1440 or (trip.is_daily and trip.minute_at(0) == minute))
  )
}

test "a day's changes add up to what a model says" (before: List<TownTrip>, after: List<TownTrip>) {
  timetables =
    Map.of_pairs([(1, timetable_of(town_with(before, 1))), (2, timetable_of(town_with(after, 1)))])
  (origin, destination) = (Sought { text: "A" }, Sought { text: "C" })
  found = changes(
    rides(timetables, weekend(1), origin, destination),
    rides(timetables, weekend(2), origin, destination),
    times.whole_day,
  )
  lost = found.removed + found.shifted.map(shift => shift.was)
  gained = found.added + found.shifted.map(shift => shift.now)
  for minute in 0..1440 by 20 {
    expect gained.count(ride => ride.leaves == minute * 60)
        - lost.count(ride => ride.leaves == minute * 60)
      == model_count(after, minute) - model_count(before, minute)
  }
}

type Move = Int where -1800 <= it <= 1800

test "rides that leave together and move together are each shifted by just that much" (
  lengths: List<u8>,
  move: Move,
  has_new_stop: Bool,
) {
  before = lengths.map(length => Ride { ..usual, arrives: usual.leaves + length })
  shifts = before.map(was => difference.Shift {
    was,
    now: Ride { ..was, leaves: was.leaves + move, arrives: was.arrives + move },
  })

  via: List<Text> = if has_new_stop { ["B"] } else { [] }
  found = changes(
    in_order(before.flat_map(nonstop)),
    in_order(shifts.map(shift => Passage { ride: shift.now, via })),
    times.whole_day,
  )
  expect found.added.is_empty() and found.removed.is_empty()
  expect found.shifted.sorted_by(shift => shift.was.arrives)
    == shifts.filter(shift => shift.was != shift.now).sorted_by(shift => shift.was.arrives)
}
