// One edition's timetable, as it's put together for riders' questions.
import time { Date }
import ./bag { copies_in }
import ./editions { ServiceDay }
import ./gtfs/listing { Headway, Listing }
import ./trips { Trip }

// `trips` has a trip for each of the listing's labels.
pub data Timetable { listing: Listing, trips: List<Trip> }

// Whether calendar_dates.txt removes a service that calendar.txt runs on this date.
pub fn Timetable.is_holiday(self, date: Date) -> Bool {
  claim result == any _, service in @listing.services {
    service.runs_weekly_on(date) and service.is_removed_on(date)
  }

  @listing.services.any((_, service) => service.runs_weekly_on(date) and not service.runs_on(date))
}

// A vehicle that sets out on the trip at position `trip`, `start` seconds into the service day.
pub data Run { trip: Size, start: Int }

pub spec fn Timetable.stop_count(self, run: Run) -> Int {
  if @trips.get(run.trip) is some(trip) { trip.pattern.stops.size } else { 0 }
}

// Whether the service of the trip at `position` runs on a service day.
pub spec fn Timetable.is_running(self, day: ServiceDay, position: Int) -> Bool {
  label = @listing.labels.get(position) else return false
  service = @listing.services.get(label.service) else return false
  if day.weekly_only { service.runs_weekly_on(day.date) } else { service.runs_on(day.date) }
}

// How many vehicles make a run on a service day. A trip whose service runs sets out at every
// interval of its frequencies, or else once, at its own time.
pub spec fn Timetable.vehicles(self, day: ServiceDay, run: Run) -> Int {
  label = @listing.labels.get(run.trip) else return 0
  if not @is_running(day, run.trip) { return 0 }
  if label.headways.is_empty() { return Int(@trips.get(run.trip)?.start == run.start) }
  label.headways.count(headway => sets_out_at(headway, run.start))
}

pub spec fn sets_out_at(headway: Headway, time: Int) -> Bool {
  headway.first <= time <= headway.last
    and headway.interval > 0
    and (time - headway.first) % headway.interval == 0
}

pub fn Timetable.runs_on(self, day: ServiceDay) -> List<Run> {
  claim every run: Run { copies_in(result, run) == @vehicles(day, run) }

  var runs = List<Run>()
  for position, label in @listing.labels {
    invariant every run: Run {
      copies_in(runs, run) == if run.trip < position { @vehicles(day, run) } else { 0 }
    }

    service = @listing.services[label.service]
    is_running = if day.weekly_only {
      service.runs_weekly_on(day.date)
    } else {
      service.runs_on(day.date)
    }

    if not is_running { continue }
    if label.headways.is_empty() {
      runs.push(Run { trip: position, start: @trips[position].start })
    } else {
      runs.append(frequent_runs(position, label.headways))
    }
  }

  runs
}

fn frequent_runs(trip: Size, headways: [Headway]) -> List<Run> {
  claim every run: Run {
    copies_in(result, run)
      == if run.trip == trip {
        headways.count(headway => sets_out_at(headway, run.start))
      } else {
        0
      }
  }

  var runs = List<Run>()
  for headway in headways { runs.append(runs_at_intervals(trip, headway)) }
  runs
}

fn runs_at_intervals(trip: Size, headway: Headway) -> List<Run> {
  claim every run: Run {
    copies_in(result, run) == Int(run.trip == trip and sets_out_at(headway, run.start))
  }

  var runs = List<Run>()
  for start in headway.first..=headway.last by headway.interval {
    invariant (start - headway.first) % headway.interval == 0
    invariant every run: Run {
      copies_in(runs, run)
        == Int(run.trip == trip and run.start < start and sets_out_at(headway, run.start))
    }

    runs.push(Run { trip, start })
  }

  runs
}
