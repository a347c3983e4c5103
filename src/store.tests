import random
import system { FakeDisk }
import ./feeds { Feed }
import ./samples { TownTrip, exceptions_of, january, town_with }

with Fs, Disk, FileInfo, FileControl = FakeDisk.new()

fn add(files: Files) -> Imported {
  covers = Span { first: january(4), last: january(31) }
  import_export("store", Export.of(files), january(1), covers, () => {})
}

test "every edition is rebuilt exactly, whatever came after it" (
  a: List<TownTrip>,
  b: List<TownTrip>,
  c: List<TownTrip>,
) {
  exports = [town_with(a, 1), town_with(b, 100), town_with(a + c, 2), town_with(c + b, 1)]
  numbers = exports.map(files => add(files).header.edition.number)
  store = archive.open("store")
  for index, files in exports { expect rebuild(store, numbers[index]) == files }
}

test "every edition gives riders its export's timetable, whatever came after it" (seed: u64) {
  var rng = random.new(seed), feed = Feed.draw(edit rng), exports = List<Files>()
  for _ in 0..4 {
    exports.push(feed.export(edit rng))
    feed.revise(edit rng)
  }

  // Going back to the first export brings back trips that were removed.
  exports.push(exports[0])
  for files in exports { _ = add(files) }

  store = archive.open("store")
  found = timetables(store, [5, 1, 4, 2, 3, 1])
  for index, files in exports {
    expect found[index + 1] == samples.timetable_of(files)
    expect rebuild(store, index + 1) == files
  }
}

test "renumbering and reordering trips seals no change" (trips: List<TownTrip>) {
  _ = add(town_with(trips, 1))
  expect add(town_with(trips.reversed(), 500)).header.counts
    == archive.Counts { trips: trips.size, added: 0, removed: 0, shifted: 0 }
}

const early = TownTrip { way: :out, is_daily: true, is_late: false, slot: 0 }

test "renumbering stores nothing again but trips.txt" {
  _ = add(town_with([early], 1))
  header = add(town_with([early], 2)).header
  expect header.files.filter_map((name, part) => if part.owner == 2 { name } else { none })
    == ["trips.txt"]
}

test "a repeated import seals nothing, unless it undoes a correction" {
  imports = [1, 1, 2, 1].map(id => add(town_with([early], id)))
  expect imports.map(each => (each.header.edition.number, each.is_new))
    == [(1, true), (1, false), (2, true), (3, true)]
}

test "files that the store knows nothing about come back too" {
  var files = town_with([early], 1)
  files["logo.png"] = [0x89, 0xFF, 0, 0xF8]
  files["empty"] = []
  _ = add(files)
  expect rebuild(archive.open("store"), 1) == files
}

// An export with a row in every file that a timetable is read from.
fn with_every_file() -> Files {
  var files = town_with([early], 1)
  files["calendar_dates.txt"] = exceptions_of([("all", 5, false)])
  files["frequencies.txt"] =
    copy "trip_id,start_time,end_time,headway_secs\n1,7:00:00,8:00:00,600".bytes
  expect listing.file_names.all(name => files.has(name))
  files
}

fn is_accepted(take files: Files) -> Bool {
  _ = Export.of(files) catch _ { return false }
  true
}

test "a file needs the same columns, whether or not it has rows" {
  var with_rows = with_every_file(), without_rows: Files = Map()
  for name, contents in with_rows { without_rows[name] = contents.cut('\n').0 }
  expect is_accepted(with_rows) and is_accepted(without_rows)

  file = each(with_rows.keys())
  column = each(without_rows[file].utf8_lossy().split(',').map(name => "{name}"))
  with_rows[file] = with_rows[file].replace(column, "other")
  without_rows[file] = without_rows[file].replace(column, "other")
  expect is_accepted(without_rows) == is_accepted(with_rows)
}

test "an empty file is refused exactly when a missing one is" {
  var files = with_every_file()
  file = each(files.keys())
  files[file] = copy each("", "\r\n", "\u{feff}").bytes
  if_empty = is_accepted(files)
  files.swap_remove(file)
  expect if_empty == is_accepted(files)
}

const scraps = ["", "\"", "\"\"", ",", "\n", "\r\n", " ", "0", "1", "A", ":", "é", "\u{feff}"]

test "a garbled export is refused, or else comes back exactly" (seed: u64) {
  var rng = random.new(seed)
  for _ in 0..20 {
    var files = with_every_file()
    name = files.keys()[rng.below(files.size)]
    good = copy files[name]
    at = rng.below(good.size + 1)
    end = min(at + [0, 1, 8, good.size][rng.below(4)], good.size)
    files[name] = concat([good[..at], scraps[rng.below(scraps.size)], good[end..]])
    if not is_accepted(files) { continue }

    number = add(files).header.edition.number
    expect rebuild(archive.open("store"), number) == files
  }
}
