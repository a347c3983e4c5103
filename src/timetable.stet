// One edition's timetable, as it's put together for riders' questions.
import time { Date }
import unicode
import ./editions { ServiceDay }
import ./gtfs/listing { Listing }
import ./trips { Trip }

// `trips` has a trip for each of the listing's labels.
pub data Timetable { listing: Listing, trips: List<Trip> }

// The IDs of the stop with this ID, or else of those with this name. A station stands for its
// stops.
pub fn Timetable.stops_called(self, name: Str) -> Set<Text> {
  var ids = Set<Text>()
  if @listing.places.has(name) {
    ids.add(name)
  } else {
    key = unicode.name_key(name)
    for id, place in @listing.places {
      if unicode.name_key(place.name) == key { ids.add(id) }
    }
  }

  ids.extend(@listing.places.filter_map((id, place) => if ids.has(place.station) {
    id
  } else {
    none
  }))

  ids
}

// Whether calendar_dates.txt removes a service that calendar.txt runs on this date.
pub fn Timetable.is_holiday(self, date: Date) -> Bool {
  @listing.services.any((_, service) => service.usually_runs_on(date) and not service.runs_on(date))
}

// A vehicle that sets out on the trip at position `trip`, `start` seconds into the service day.
pub data Run { trip: Size, start: Int }

pub fn Timetable.runs_on(self, day: ServiceDay) -> List<Run> {
  var runs = List<Run>()
  for position, label in @listing.labels {
    service = @listing.services[label.service]
    is_running = if day.as_usual {
      service.usually_runs_on(day.date)
    } else {
      service.runs_on(day.date)
    }

    if not is_running { continue }
    if label.headways.is_empty() {
      runs.push(Run { trip: position, start: @trips[position].start })
    }

    for headway in label.headways {
      for start in headway.first..=headway.last by headway.interval {
        runs.push(Run { trip: position, start })
      }
    }
  }

  runs
}
