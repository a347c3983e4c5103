// Answers riders' questions. Times are in seconds from the midnight that begins the day asked
// about.
import ./editions { ServiceDay }
import ./times
import ./timetable { Sought, Timetable }

pub data Departure { time: Int, route: Text, headsign: Text, stop: Text, service_day: ServiceDay }

// What a rider can board from midnight to midnight, in order. `timetables` is by edition.
pub fn departures(
  timetables: Map<Int, Timetable>,
  days: [ServiceDay],
  stop: Sought,
) -> List<Departure> {
  var found = days.flat_map(day => departures_of(timetables[day.edition], day, stop))
  found.retain(departure => 0 <= departure.time < times.day)

  // Ties are broken by what's shown, so that the export's order makes no difference.
  found.sort_by(each => (each.time, each.route[..], each.headsign[..], each.stop[..]))
  found
}

fn departures_of(source: Timetable, day: ServiceDay, stop: Sought) -> List<Departure> {
  wanted = source.stops_called(stop)
  places = source.listing.places
  var found = List<Departure>()
  for run in source.runs_on(day) {
    (trip, label) = (source.trips[run.trip], source.listing.labels[run.trip])
    stops = trip.pattern.stops

    // Nothing departs from the last stop.
    for at in 0..stops.size - 1 {
      if not (stops[at].can_board and wanted.has(stops[at].id)) { continue }
      found.push(Departure {
        time: day.offset * times.day + run.start + trip.offsets.value[at].departs,
        route: label.route,
        headsign: if label.headsign.is_empty() {
          places[stops[stops.size - 1].id].name
        } else {
          label.headsign
        },
        stop: places[stops[at].id].name,
        service_day: day,
      })
    }
  }

  found
}
