// What a rider's stop means. In each edition, it's the stop with that ID, or else those with that
// name, or else those that bear the name in another edition, so that a renamed stop is followed.
import time { Date }
import unicode
import ./archive { Archive, Digest }
import ./editions { Edition }
import ./gtfs/listing { Place }
import ./store
import ./timetable { Timetable }

// A stop as a rider gave it, by ID or by name. `known_ids` bear that name in another edition.
pub data Sought { text: Text, known_ids: Set<Text> = Set() }

// The IDs that it means among one edition's places. A station stands for its stops.
pub fn Sought.ids_among(self, places: Map<Text, Place>) -> Set<Text> {
  var ids = Set<Text>()
  if places.has(@text) { ids.add(@text) } else { ids = ids_named(places, @text) }
  if ids.is_empty() { ids.extend(@known_ids.keys().filter(id => places.has(id))) }

  ids.extend(places.filter_map((id, place) => if ids.has(place.station) { id } else { none }))
  ids
}

// None of the editions that a question uses has the rider's stop.
pub data NoStop { name: Text }

pub NoStop is Shown {
  fn text(self) -> LogLine {
    "that day's timetable has no stop with the ID or name {@name}"
  }
}

// Finds a stop for a question about `day`. `used` has the question's timetables, by edition.
pub fn find(sealed: Archive, used: Map<Int, Timetable>, text: Str, day: Date) -> Sought {
  follow(sealed, used, text, day, dates_from: number => number)
}

// Republishing an edition mustn't change an outlook, so a copy's stops date from its original.
pub fn find_for_outlook(
  sealed: Archive,
  used: Map<Int, Timetable>,
  text: Str,
  day: Date,
) -> Sought {
  follow(sealed, used, text, day, dates_from: number => original_of(sealed, number))
}

// `dates_from` gives the number of the import since which riders have had an edition's stops.
fn follow(
  sealed: Archive,
  used: Map<Int, Timetable>,
  text: Str,
  day: Date,
  dates_from: fn(Int) -> Int,
) -> Sought {
  require not used.is_empty()

  var stop = Sought { text }
  having = used.keys().filter(number => stop.is_in(used[number]))
  if having.size == used.size { return stop }

  first_known = having.map(dates_from).min() else sealed.size()
  stop.known_ids = first_bearers(sealed, naming_order(sealed.editions(), day, first_known), text)
  if not used.any((_, each) => stop.is_in(each)) { fail NoStop { name: text } }
  stop
}

fn Sought.is_in(self, source: Timetable) -> Bool {
  not @ids_among(source.listing.places).is_empty()
}

// The order in which editions are asked what a name means on `day`: those that have started, from
// the latest published, and then the rest, from the first imported. The rest end at import
// `first_known`, since when the question has had an answer. A later one could otherwise change that
// answer before it starts, by using the stop's ID as another stop's name.
fn naming_order(all: [Edition], day: Date, first_known: Int) -> List<Edition> {
  var started = all.filter(edition => edition.covers.first <= day)
  started.sort_with((a, b) => b.is_before(a))
  started + all[..first_known].filter(edition => day < edition.covers.first)
}

// The first edition that has this one's dates and stops.txt, which this one may only republish.
fn original_of(sealed: Archive, number: Int) -> Int {
  for earlier in 1..number {
    if sealed.header(earlier).edition.covers == sealed.header(number).edition.covers
        and store.stops_digest(sealed, earlier) == store.stops_digest(sealed, number) {
      return earlier
    }
  }

  number
}

// The IDs of the stops that bear a name in the first of `sources` that has it, if any does.
fn first_bearers(sealed: Archive, sources: [Edition], name: Str) -> Set<Text> {
  var searched = Set<Digest>()
  for edition in sources {
    // Editions tend to share their stops, and a name that's mistyped is looked for in all of them.
    digest = store.stops_digest(sealed, edition.number)
    if searched.has(digest) { continue }
    searched.add(digest)

    ids = ids_named(store.places_of(sealed, edition.number), name)
    if not ids.is_empty() { return ids }
  }

  Set()
}

// The IDs of the places that bear this name.
fn ids_named(places: Map<Text, Place>, name: Str) -> Set<Text> {
  key = name_key(name)
  var ids = Set<Text>()
  for id, place in places {
    if name_key(place.name) == key { ids.add(id) }
  }

  ids
}

// Unicode's key, but with I, i, İ and ı as one letter. It makes İ an i with a separate dot, and
// accents are set apart so that ı can take the same ones as i.
fn name_key(name: Str) -> Text {
  key = unicode.name_key(name)
  if key.is_ascii() { return key }
  unicode.nfd(key).replace("ı", "i").replace("i\u{307}", "i")
}
