// What leaves a stop. Times are in seconds from the midnight that begins the day asked about.
import time { Date }
import ./bag { copies_in }
import ./editions { Edition, ServiceDay }
import ./stops { Sought }
import ./times
import ./timetable { Timetable }

pub data Departure { time: Int, route: Text, headsign: Text, stop: Text, service_day: ServiceDay }

// How many times the timetable of its own service day has a departure from this stop.
pub spec fn scheduled(timetables: Map<Int, Timetable>, stop: Sought, departure: Departure) -> Int {
  source = timetables.get(departure.service_day.edition) else return 0
  wanted = stop.ids_among(source.listing.places)
  source.runs_on(departure.service_day).sum(run => times_made(source, run, wanted, departure))
}

// How many times a run makes a departure. One that loops may leave a stop more than once.
pub spec fn times_made(
  source: Timetable,
  run: timetable.Run,
  wanted: Set<Text>,
  departure: Departure,
) -> Int {
  range_list(0, source.stop_count(run) - 1)
    .count(at => departs_at(source, run, at, wanted, departure))
}

// Whether a run makes this departure from its stop at position `at`, which is one of `wanted`.
pub spec fn departs_at(
  source: Timetable,
  run: timetable.Run,
  at: Int,
  wanted: Set<Text>,
  departure: Departure,
) -> Bool {
  trip = source.trips.get(run.trip) else return false
  label = source.listing.labels.get(run.trip) else return false
  stop = trip.pattern.stops.get(at) else return false
  end = trip.pattern.stops.last() else return false
  offset = trip.offsets.value.get(at) else return false
  places = source.listing.places
  stop.can_board
    and wanted.has(stop.id)
    and departure.time == departure.service_day.offset * 86_400 + run.start + offset.departs
    and departure.route == label.route
    and places.get(stop.id)?.name == departure.stop
    and if label.headsign == "" {
      places.get(end.id)?.name == departure.headsign
    } else {
      label.headsign == departure.headsign
    }
}

// Whether `shown` has each departure that falls on `day`, as often as the edition that governs its
// own service day has it, and no other. An import refuses a time past 99:59:59.
pub spec fn is_board(
  shown: [Departure],
  all: [Edition],
  timetables: Map<Int, Timetable>,
  stop: Sought,
  day: Date,
) -> Bool {
  every each: Departure {
    time_in_export = each.time - each.service_day.offset * 86_400
    if not (editions.is_in_force(each.service_day, all, day) and 0 <= each.time < 86_400) {
      copies_in(shown, each) == 0
    } else if shown.has(each) or 0 <= time_in_export < 100 * 3600 {
      copies_in(shown, each) == scheduled(timetables, stop, each)
    }
  }
}

// What a rider can board from midnight to midnight, in order. `timetables` is by edition.
pub fn board(timetables: Map<Int, Timetable>, days: [ServiceDay], stop: Sought) -> List<Departure> {
  proved require every day in days { copies_in(days, day) == 1 }

  // A departure is shown as often as it's scheduled if it leaves today, and otherwise not at all.
  claim every each: Departure {
    is_due = days.has(each.service_day) and 0 <= each.time < 86_400
    copies_in(result, each) == if is_due { scheduled(timetables, stop, each) } else { 0 }
  }

  claim every at in 1..result.size { result[at - 1].time <= result[at].time }

  var found = List<Departure>()
  for done, day in days {
    invariant every each: Departure {
      copies_in(found, each)
        == if days[..done].has(each.service_day) { scheduled(timetables, stop, each) } else { 0 }
    }

    found.append(departures_on(timetables, day, stop))
  }

  found.retain(departure => 0 <= departure.time < times.day)

  // Ties are broken by what's shown, so that the export's order makes no difference.
  found.sort_by(each => (each.time, each.route[..], each.headsign[..], each.stop[..]))
  found
}

fn departures_on(
  timetables: Map<Int, Timetable>,
  day: ServiceDay,
  stop: Sought,
) -> List<Departure> {
  claim every each: Departure {
    copies_in(result, each)
      == if each.service_day == day { scheduled(timetables, stop, each) } else { 0 }
  }

  source = timetables[day.edition]
  (runs, wanted) = (source.runs_on(day), stop.ids_among(source.listing.places))
  var found = List<Departure>()
  for done, run in runs {
    invariant every each: Departure {
      so_far = runs[..done].sum(earlier => times_made(source, earlier, wanted, each))
      copies_in(found, each) == if each.service_day == day { so_far } else { 0 }
    }

    found.append(departures_of(source, day, run, wanted))
  }

  found
}

fn departures_of(
  source: Timetable,
  day: ServiceDay,
  run: timetable.Run,
  wanted: Set<Text>,
) -> List<Departure> {
  claim every each: Departure {
    copies_in(result, each)
      == if each.service_day == day { times_made(source, run, wanted, each) } else { 0 }
  }

  (trip, label) = (source.trips[run.trip], source.listing.labels[run.trip])
  (stops, places) = (trip.pattern.stops, source.listing.places)
  var found = List<Departure>()

  // Nothing departs from the last stop.
  for at in 0..stops.size - 1 {
    invariant every each: Departure {
      so_far = range_list(0, at).count(earlier => departs_at(source, run, earlier, wanted, each))
      copies_in(found, each) == if each.service_day == day { so_far } else { 0 }
    }

    if not (stops[at].can_board and wanted.has(stops[at].id)) { continue }
    found.push(Departure {
      time: day.offset * times.day + run.start + trip.offsets.value[at].departs,
      route: label.route,
      headsign: if label.headsign.is_empty() {
        places[stops[stops.size - 1].id].name
      } else {
        label.headsign
      },
      stop: places[stops[at].id].name,
      service_day: day,
    })
  }

  found
}
