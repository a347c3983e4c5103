// The proof that renumbering trips never reports a change to a rider.
part of journeys

// Whether it has each of its own positions once.
pub spec fn is_shuffle(moved: [Size]) -> Bool {
  every at, to in moved { to < moved.size and moved.find(to) == at and moved.has(at) }
}

// Whether two service days run the same trips, where the one at position `at` is now at
// `moved[at]`. It says nothing of trip, route or service IDs.
pub spec fn is_renumbering(
  before: Timetable,
  was: ServiceDay,
  after: Timetable,
  now: ServiceDay,
  moved: [Size],
) -> Bool {
  was.offset == now.offset
    and identical(before.listing.places, after.listing.places)
    and before.listing.labels.size == moved.size
    and after.listing.labels.size == moved.size
    and is_shuffle(moved)
    and every at, to in moved {
      to < moved.size
        and before.trips.get(at) == after.trips.get(to)
        and before.listing.labels[at].route == after.listing.labels[to].route
        and is_permutation(before.listing.labels[at].headways, after.listing.labels[to].headways)
        and before.is_running(was, at) == after.is_running(now, to)
    }
}

pub spec fn is_only_renumbered(
  timetables: Map<Int, Timetable>,
  was: ServiceDay,
  now: ServiceDay,
  moved: [Size],
) -> Bool {
  timetables.get(was.edition) is some(before)
    and timetables.get(now.edition) is some(after)
    and is_renumbering(before, was, after, now, moved)
}

proof fn vehicles_are_moved(
  before: Timetable,
  was: ServiceDay,
  after: Timetable,
  now: ServiceDay,
  moved: [Size],
  run: timetable.Run,
) {
  require is_renumbering(before, was, after, now, moved), run.trip < moved.size
  claim before.vehicles(was, run) == after.vehicles(now, moved_run(run, moved))

  (old_rows, new_rows) =
    (before.listing.labels[run.trip].headways, after.listing.labels[moved[run.trip]].headways)
  prove is_permutation(old_rows, new_rows)
}

proof fn runs_are_moved(
  before: Timetable,
  was: ServiceDay,
  ran: [timetable.Run],
  after: Timetable,
  now: ServiceDay,
  runs: [timetable.Run],
  moved: [Size],
) {
  require is_renumbering(before, was, after, now, moved)
  require every run: timetable.Run { copies_in(ran, run) == before.vehicles(was, run) }
  require every run: timetable.Run { copies_in(runs, run) == after.vehicles(now, run) }
  claim every run in ran { run.trip < moved.size }
  claim is_permutation(runs, ran.map(run => moved_run(run, moved)))

  prove every run: timetable.Run {
    if run.trip < moved.size {
      copies_in(ran, run) == copies_in(runs, moved_run(run, moved))
    }
  } by {
    vehicles_are_moved(before, was, after, now, moved, run)
  }

  images = ran.map(run => moved_run(run, moved))
  prove every run in runs + images { runs.count_of(run) == images.count_of(run) } by {
    copies_are_moved(ran, runs, moved, run)
  }
}

proof fn copies_are_moved(
  ran: [timetable.Run],
  runs: [timetable.Run],
  moved: [Size],
  run: timetable.Run,
) {
  require is_shuffle(moved), run.trip < moved.size
  require every each in ran { each.trip < moved.size }
  require every each: timetable.Run {
    if each.trip < moved.size {
      copies_in(ran, each) == copies_in(runs, moved_run(each, moved))
    }
  }

  claim runs.count_of(run) == ran.map(each => moved_run(each, moved)).count_of(run)

  if moved.find(run.trip) is some(at) {
    first = timetable.Run { trip: at, start: run.start }
    prove moved_run(first, moved) == run
  }
}

spec fn moved_run(run: timetable.Run, moved: [Size]) -> timetable.Run {
  timetable.Run { ..run, trip: moved.get(run.trip) else run.trip }
}

// With the third claim on `changes.changes_on`, this says that a rider is told of no change.
pub proof fn renumbering_changes_no_ride(
  timetables: Map<Int, Timetable>,
  was: ServiceDay,
  now: ServiceDay,
  moved: [Size],
  origin: Sought,
  destination: Sought,
  ride: Ride,
) {
  require is_only_renumbered(timetables, was, now, moved)
  require timetables[was.edition].runs_on(was) returns _,
    timetables[now.edition].runs_on(now) returns _
  require origin.ids_among(timetables[now.edition].listing.places) returns _
  require destination.ids_among(timetables[now.edition].listing.places) returns _
  claim offered(timetables, was, origin, destination, ride)
    == offered(timetables, now, origin, destination, ride)

  (before, after) = (timetables[was.edition], timetables[now.edition])
  (ran, runs) = (before.runs_on(was), after.runs_on(now))
  runs_are_moved(before, was, ran, after, now, runs, moved)
  origins = origin.ids_among(after.listing.places)
  destinations = destination.ids_among(after.listing.places)
  permutation_sum(
    runs,
    ran.map(run => moved_run(run, moved)),
    run => times_given(after, now, run, origins, destinations, ride),
  )
  sum_same(
    ran,
    run => times_given(before, was, run, origins, destinations, ride),
    run => times_given(after, now, moved_run(run, moved), origins, destinations, ride),
  )
}
