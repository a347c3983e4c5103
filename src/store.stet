// Turns exports into editions, and editions back into timetables and exports.
import io
import sha256
import time { Date }
import ./archive { Archive, Damaged, Digest, Header }
import ./bag { Bag }
import ./days { Span }
import ./editions { Edition }
import ./gtfs/headers
import ./gtfs/listing
import ./gtfs/stencil
import ./gtfs/stop_times
import ./gtfs/tables { Files }
import ./history { Step }
import ./timetable { Timetable }
import ./trips { Trip }

// An export that has been read and found valid.
pub type Export { files: Files, timetable: Timetable, stencil: List<u8> }

pub fn Export.of(take files: Files) -> Export {
  listed = listing.load(files)
  found = stop_times.load(files, listed)
  headers.check_all(files)
  Export {
    stencil: stencil.cut(files, listed.labels, found),
    timetable: Timetable { listing: listed, trips: found.trips },
    files,
  }
}

pub spec fn Export.has_stops_for_every_trip(self) -> Bool {
  every trip in @timetable.trips { trip.pattern.stops.size > 0 }
}

// The ID of the first trip in trips.txt that has no row in stop_times.txt.
pub fn Export.first_empty_trip(self) -> Text? {
  claim (result is none) == @has_stops_for_every_trip()

  position = try @timetable.trips.find_where(trip => trip.pattern.stops.is_empty())
  @timetable.listing.labels[position].id
}

pub data Imported { header: Header, is_new: Bool }

// Seals an export as the store's next edition, unless that would only repeat an import. If
// `before_saving` fails, nothing is sealed.
pub fn import_export<E>(
  folder: Path,
  export: Export,
  published: Date,
  covers: Span,
  before_saving: fn() fails E,
) -> Imported {
  // An edition is only saved once its own bytes have given the export back.
  claim before Archive.save(saved) {
    last rebuild_from(saved, saved.size(), _) returned rebuilt and rebuilt == export.files
  }

  // They have to give riders the export's timetable too. A rebuild doesn't show that, since it
  // takes boarding rules from the stencil, and needs no estimated times, calendars or frequencies.
  claim before Archive.save(saved) {
    last timetable_of(saved, saved.size()) returned shown and shown == export.timetable
  }

  // The rules about days rely on an edition having the next number, and the dates that were given.
  claim before Archive.save(saved) {
    saved.editions().last() == Edition { number: saved.size(), published, covers }
  }

  // Nobody is told that an export is sealed, even by an earlier import, unless the edition that
  // they're given has just been rebuilt to it.
  claim if succeeds {
    last rebuild_from(checked, number, _) returned rebuilt
      and rebuilt == export.files
      and checked.header(number) == result.header
  }

  io.make_folders(folder)
  _lock = io.lock("{folder}/")
  var store = archive.open(folder)
  export_digest = digest_of(export.files)

  // Only the day's last edition counts, so that a correction can be undone by importing again.
  if store.editions().last_where(edition => edition.published == published) is some(last) {
    header = store.header(last.number)
    if last.covers == covers and header.export_digest == export_digest {
      check_edition(store, last.number, export)
      io.sync(folder)  // The import that saved it may have been killed before it synced.
      return Imported { header, is_new: false }
    }
  }

  previous = replay(store, history.no_trips(), 0, store.size())
  (step, counts) = history.step_to(previous, export.timetable.trips)
  var draft = store.draft(), files = Map<Text, archive.Part>()
  for name, contents in export.files {
    files[name] = draft.add(if name == stop_times.file { export.stencil[..] } else { contents[..] })
  }

  header = Header {
    edition: Edition { number: draft.number, published, covers },
    counts,
    export_digest,
    difference: draft.add(step.difference),
    positions: draft.add(step.positions),
    files,
  }

  store.stage(header, draft)
  check_edition(store, store.size(), export)
  before_saving()
  store.save()
  Imported { header, is_new: true }
}

fn check_edition(store: Archive, number: Int, export: Export) {
  found = timetable_of(store, number)
  if found != export.timetable { panic("an edition has its export's timetable") }
  if rebuild_from(store, number, found) != export.files {
    panic("an edition rebuilds to its export")
  }
}

fn digest_of(files: Files) -> Digest {
  var hash = sha256.Sha256.new()
  for name in files.keys().sorted() {
    hash.add("{name}/{files[name].size}/")
    hash.add(files[name])
  }

  hash.digest()
}

// Whether each read so far, of one of the first editions' steps, gave what `steps` has for it.
spec fn reads_gave(store: Archive, steps: [Step]) -> Bool {
  steps.size <= store.size()
    and every Archive.read(_, part) returned contents {
      every at, step in steps {
        (part != store.header(at + 1).difference or contents == step.difference)
          and (part != store.header(at + 1).positions or contents == step.positions)
      }
    }
}

// Turns the trips of edition `reached` into those of edition `last`, by applying each difference
// between them. Edition 0 has no trips.
fn replay(store: Archive, take current: Bag<Trip>, reached: Int, last: Int) -> Bag<Trip> {
  require 0 <= reached <= last
  claim every steps: List<Step> {
    if succeeds
        and last <= steps.size
        and reads_gave(store, steps)
        and identical(history.replayed(steps, reached), some(old current)) {
      identical(history.replayed(steps, last), some(result))
    }
  }

  for number in reached + 1..last + 1 {
    // It has to be identical, since the saved positions rely on the order within the bag.
    invariant every steps: List<Step> {
      if last <= steps.size
          and reads_gave(store, steps)
          and identical(history.replayed(steps, reached), some(old current)) {
        identical(history.replayed(steps, number - 1), some(current))
      }
    }

    difference = store.read(store.header(number).difference)
    current = history.advanced(current, difference) else fail unreadable(number)
  }

  current
}

fn unreadable(number: Int) -> Damaged {
  Damaged { edition: number, reason: "has trips that can't be read" }
}

// Returns the timetables of these editions, by number. It replays the differences once for them
// all.
pub fn timetables(store: Archive, numbers: [Int]) -> Map<Int, Timetable> {
  require every number in numbers { number >= 1 }
  claim if succeeds {
    every number in numbers { result.has(number) }
  }

  // Each has the trips that were imported, in their order, if the files give back the steps that
  // were saved up to then. Later editions make no difference.
  claim every steps: List<Step> {
    every imported: List<Trip> {
      if succeeds
          and result.get(steps.size) is some(kept)
          and reads_gave(store, steps)
          and history.replayed(steps, steps.size - 1) is some(earlier)
          and history.step_to(earlier, imported) returns made
          and steps.last() == made.0 {
        kept.trips == imported
      }
    }
  }

  var found = Map<Int, Timetable>(), current = history.no_trips(), reached = 0
  for number in 1..(numbers.max() else 0) + 1 {
    invariant every each in numbers {
      if each < number { found.has(each) }
    }

    invariant every steps: List<Step> {
      if reached <= steps.size and reads_gave(store, steps) {
        identical(history.replayed(steps, reached), some(current))
      }
    }

    invariant every steps: List<Step> {
      every imported: List<Trip> {
        if found.get(steps.size) is some(kept)
            and reads_gave(store, steps)
            and history.replayed(steps, steps.size - 1) is some(earlier)
            and history.step_to(earlier, imported) returns made
            and steps.last() == made.0 {
          kept.trips == imported
        }
      }
    }

    if not numbers.has(number) { continue }
    current = replay(store, current, reached, number)
    reached = number

    positions = store.read(store.header(number).positions)
    listed = history.in_order(current, positions) else fail unreadable(number)
    found[number] = Timetable { listing: listing_of(store, number), trips: listed }
  }

  found
}

fn timetable_of(store: Archive, number: Int) -> Timetable {
  var found = timetables(store, [number])
  found.swap_remove(number) else panic("it was asked for")
}

fn listing_of(store: Archive, number: Int) -> listing.Listing {
  var files: Files = Map()
  for name, part in store.header(number).files {
    if listing.file_names.has(name) { files[name] = store.read(part) }
  }

  listing.load(files)
}

// An edition's stops, without the cost of reading its trips.
pub fn places_of(store: Archive, number: Int) -> Map<Text, listing.Place> {
  var files: Files = Map()
  files[listing.stops_file] = store.read(store.header(number).files[listing.stops_file])
  listing.load_places(files)
}

// Editions have the same one if they have the same stops.txt.
pub fn stops_digest(store: Archive, number: Int) -> Digest {
  store.header(number).files[listing.stops_file].digest
}

// Returns the export that an edition was imported from.
pub fn rebuild(store: Archive, number: Int) -> Files {
  rebuild_from(store, number, timetable_of(store, number))
}

fn rebuild_from(store: Archive, number: Int, found: Timetable) -> Files {
  claim if succeeds { digest_of(result) == store.header(number).export_digest }

  header = store.header(number)
  var files: Files = Map()
  for name, part in header.files { files[name] = store.read(part) }

  files[stop_times.file] = stencil.fill(files[stop_times.file], found.listing.labels, found.trips)
  if digest_of(files) != header.export_digest {
    fail Damaged { edition: number, reason: "doesn't rebuild to its export" }
  }

  files
}
