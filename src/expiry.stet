// Whether a rider's journey has run out in an edition whose dates go on.
import time { Date }
import ./editions { ServiceDay }
import ./timetable { Sought, Timetable }
import ./trips { Trip }

// If the journey has run out on a service day, the last such weekday on which calendar.txt ran it.
pub fn ran_out_after(
  source: Timetable,
  day: ServiceDay,
  origin: Sought,
  destination: Sought,
) -> Date? {
  // Usually no row has ended, and then no trip need be searched.
  services = source.listing.services
  if not services.any((_, each) => each.last_usual_day(day.date) is some(end) and end < day.date) {
    return none
  }

  (origins, destinations) = (source.stops_called(origin), source.stops_called(destination))
  var latest: Date? = none
  for position, label in source.listing.labels {
    if not makes_journey(source.trips[position], origins, destinations) { continue }
    service = services[label.service]
    if not day.as_usual and service.runs_on(day.date) { return none }

    last = service.last_usual_day(day.date) else continue
    if day.date <= last { return none }
    latest = max(latest else last, last)
  }

  latest
}

fn makes_journey(trip: Trip, origins: Set<Text>, destinations: Set<Text>) -> Bool {
  stops = trip.pattern.stops
  on = stops.find_where(stop => stop.can_board and origins.has(stop.id)) else return false
  stops[on + 1..].any(stop => stop.can_alight and destinations.has(stop.id))
}
