// Whether a rider's journey has run out in an edition whose dates go on.
import time { Date }
import /src/editions { ServiceDay }
import /src/stops { Sought }
import /src/timetable { Timetable }
import /src/trips { Trip }

// Whether a trip lets riders on at one of `origins`, and later off at one of `destinations`.
pub spec fn connects(trip: Trip, origins: Set<Text>, destinations: Set<Text>) -> Bool {
  any on, first in trip.pattern.stops {
    first.can_board and origins.has(first.id) and any off, second in trip.pattern.stops {
      on < off and second.can_alight and destinations.has(second.id)
    }
  }
}

pub spec fn has_ride(
  source: Timetable,
  day: ServiceDay,
  origins: Set<Text>,
  destinations: Set<Text>,
) -> Bool {
  any position, trip in source.trips {
    source.is_running(day, position) and connects(trip, origins, destinations)
  }
}

// Whether a service day has no ride, and calendar.txt runs one on its weekday on the earlier date
// `last`, but never again.
pub spec fn has_run_out(
  source: Timetable,
  day: ServiceDay,
  origin: Sought,
  destination: Sought,
  last: Date,
) -> Bool {
  origins = origin.ids_among(source.listing.places)
  destinations = destination.ids_among(source.listing.places)
  not has_ride(source, day, origins, destinations)
    and last < day.date
    and last.weekday() == day.date.weekday()
    and has_ride(source, ServiceDay { ..day, date: last, weekly_only: true }, origins, destinations)
    and every date: Date {
      if last < date and date.weekday() == day.date.weekday() {
        not has_ride(source, ServiceDay { ..day, date, weekly_only: true }, origins, destinations)
      }
    }
}

// If the journey has run out on a service day, the last such weekday on which calendar.txt ran it.
pub fn ran_out_after(
  source: Timetable,
  day: ServiceDay,
  origin: Sought,
  destination: Sought,
) -> Date? {
  claim if result is some(last) { has_run_out(source, day, origin, destination, last) }
  claim every last: Date {
    if has_run_out(source, day, origin, destination, last) { result == last }
  }

  // Usually no row has ended, and then no trip need be searched.
  services = source.listing.services
  if not services.any((_, each) => each.last_weekly_day(day.date) is some(end) and end < day.date) {
    return none
  }

  origins = origin.ids_among(source.listing.places)
  destinations = destination.ids_among(source.listing.places)
  var latest: Date? = none
  for position, label in source.listing.labels {
    invariant if latest is some(found) {
      found < day.date
        and found.weekday() == day.date.weekday()
        and has_ride(
          source,
          ServiceDay { ..day, date: found, weekly_only: true },
          origins,
          destinations,
        )
    }

    invariant every done in 0..position {
      if source.trips.get(done) is some(trip) and connects(trip, origins, destinations) {
        not source.is_running(day, done) and every date: Date {
          if date.weekday() == day.date.weekday()
              and source.is_running(ServiceDay { ..day, date, weekly_only: true }, done) {
            latest is some(found) and date <= found
          }
        }
      }
    }

    if not makes_journey(source.trips[position], origins, destinations) { continue }
    service = services[label.service]
    if not day.weekly_only and service.runs_on(day.date) { return none }

    last = service.last_weekly_day(day.date) else continue
    if day.date <= last { return none }
    latest = max(latest else last, last)
  }

  latest
}

fn makes_journey(trip: Trip, origins: Set<Text>, destinations: Set<Text>) -> Bool {
  claim result == connects(trip, origins, destinations)

  stops = trip.pattern.stops
  on = stops.find_where(stop => stop.can_board and origins.has(stop.id)) else return false
  stops[on + 1..].any(stop => stop.can_alight and destinations.has(stop.id))
}
