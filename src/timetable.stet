// One edition's timetable, as it's put together for riders' questions.
import time { Date }
import ./editions { ServiceDay }
import ./gtfs/listing { Listing }
import ./trips { Trip }

// `trips` has a trip for each of the listing's labels.
pub data Timetable { listing: Listing, trips: List<Trip> }

// A stop as a rider gave it, by ID or by name. An edition that has no such stop uses `known_ids`,
// which bear the name in another edition.
pub data Sought { text: Text, known_ids: Set<Text> = Set() }

// The IDs of the stop with this ID, or else of those with this name, or else those of its known IDs
// that this edition has. A station stands for its stops.
pub fn Timetable.stops_called(self, stop: Sought) -> Set<Text> {
  var ids = Set<Text>()
  if @listing.places.has(stop.text) {
    ids.add(stop.text)
  } else {
    ids = listing.ids_named(@listing.places, stop.text)
  }

  if ids.is_empty() {
    ids.extend(stop.known_ids.keys().filter(id => @listing.places.has(id)))
  }

  ids.extend(@listing.places.filter_map((id, place) => if ids.has(place.station) {
    id
  } else {
    none
  }))

  ids
}

// Whether calendar_dates.txt removes a service that calendar.txt runs on this date.
pub fn Timetable.is_holiday(self, date: Date) -> Bool {
  claim result == any _, service in @listing.services {
    service.usually_runs_on(date) and service.is_removed_on(date)
  }

  @listing.services.any((_, service) => service.usually_runs_on(date) and not service.runs_on(date))
}

// A vehicle that sets out on the trip at position `trip`, `start` seconds into the service day.
pub data Run { trip: Size, start: Int }

pub fn Timetable.runs_on(self, day: ServiceDay) -> List<Run> {
  var runs = List<Run>()
  for position, label in @listing.labels {
    service = @listing.services[label.service]
    is_running = if day.as_usual {
      service.usually_runs_on(day.date)
    } else {
      service.runs_on(day.date)
    }

    if not is_running { continue }
    if label.headways.is_empty() {
      runs.push(Run { trip: position, start: @trips[position].start })
    }

    for headway in label.headways {
      for start in headway.first..=headway.last by headway.interval {
        runs.push(Run { trip: position, start })
      }
    }
  }

  runs
}
