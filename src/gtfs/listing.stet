// All that an export says of its stops and trips, apart from the trips' stop times.
//
// Sealed editions are read through this module too, so it mustn't come to refuse what it once took.
import ./calendar { Service }
import ./tables { Files }

// `station` is the ID of the station that the stop belongs to, or blank.
pub data Place { name: Text, station: Text }

// A row of frequencies.txt: the trip sets out at `first`, and every `interval` seconds up to
// `last`.
pub data Headway { first: Int, last: Int, interval: Int }

// A row of trips.txt. `route` is the name that riders see, and `service` is a key of `services`.
pub data Label {
  id: Text,
  route: Text,
  headsign: Text,
  service: Text,
  headways: List<Headway> = [],
}

pub data Listing {
  places: Map<Text, Place>,
  services: Map<Text, Service>,
  labels: List<Label>,
  label_numbers: Map<Text, Size>,  // Each trip ID's position in `labels`.
}

pub const stops_file = "stops.txt"

// The files that `load` reads.
pub const file_names = [
  "calendar.txt",
  "calendar_dates.txt",
  "frequencies.txt",
  "routes.txt",
  stops_file,
  "trips.txt",
]

pub fn load(files: Files) -> Listing {
  var listing = Listing {
    places: load_places(files),
    services: calendar.load(files),
    labels: [],
    label_numbers: Map(),
  }

  routes = load_route_names(files)
  var rows = tables.open(files, "trips.txt")
  (id, headsign) = (rows.column("trip_id"), rows.column("trip_headsign"))
  (route, service) = (rows.column("route_id"), rows.column("service_id"))
  while rows.next() {
    label = Label {
      id: rows.required(id),
      route: routes.get(rows.required(route)) else fail rows.misread(route, "in routes.txt"),
      headsign: rows.cell(headsign),
      service: rows.required(service),
    }

    if not listing.services.has(label.service) { fail rows.misread(service, "in a calendar") }
    if listing.label_numbers.has(label.id) { fail rows.misread(id, "unique") }
    listing.label_numbers[label.id] = listing.labels.size
    listing.labels.push(label)
  }

  add_headways(edit listing, files)
  listing
}

fn add_headways(edit listing: Listing, files: Files) {
  var rows = tables.open_optional(files, "frequencies.txt")
  (id, seconds) = (rows.column("trip_id"), rows.column("headway_secs"))
  (start, end) = (rows.column("start_time"), rows.column("end_time"))
  while rows.next() {
    number = listing.label_numbers.get(rows.required(id)) else fail rows.misread(id, "in trips.txt")
    (first, until, interval) = (rows.time(start), rows.time(end), rows.number(seconds))
    if interval == 0 { fail rows.misread(seconds, "above 0") }
    if until < first { fail rows.invalid("end_time is before start_time") }

    // Nothing sets out at end_time itself, unless that's also start_time.
    last = first + max(until - first - 1, 0) / interval * interval
    listing.labels[number].headways.push(Headway { first, last, interval })
  }
}

pub fn load_places(files: Files) -> Map<Text, Place> {
  var places = Map<Text, Place>()
  var rows = tables.open(files, stops_file)
  (id, name, station) =
    (rows.column("stop_id"), rows.column("stop_name"), rows.column("parent_station"))
  while rows.next() {
    if places.has(rows.required(id)) { fail rows.misread(id, "unique") }
    places[rows.required(id)] = Place { name: rows.cell(name), station: rows.cell(station) }
  }

  places
}

fn load_route_names(files: Files) -> Map<Text, Text> {
  var names = Map<Text, Text>()
  var rows = tables.open(files, "routes.txt")
  id = rows.column("route_id")
  (short, long) = (rows.column("route_short_name"), rows.column("route_long_name"))
  while rows.next() {
    if names.has(rows.required(id)) { fail rows.misread(id, "unique") }
    names[rows.required(id)] = if not rows.cell(short).is_empty() {
      rows.cell(short)
    } else if not rows.cell(long).is_empty() {
      rows.cell(long)
    } else {
      rows.cell(id)
    }
  }

  names
}
