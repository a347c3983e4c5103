import random
import system { FakeDisk }
import ./feeds { Feed }
import ./samples { Run, january, town_with }

with Fs, Disk, FileInfo, FileControl = FakeDisk.new()

fn add(files: Files) -> Imported {
  import_export("store", Export.of(files), january(1), Span {
    first: january(4),
    last: january(31),
  })
}

test "every edition is rebuilt exactly, whatever came after it" (
  a: List<Run>,
  b: List<Run>,
  c: List<Run>,
) {
  exports = [town_with(a, 1), town_with(b, 100), town_with(a + c, 2), town_with(c + b, 1)]
  numbers = exports.map(files => add(files).header.edition.number)
  store = archive.open("store")
  for index, files in exports { expect rebuild(store, numbers[index]) == files }
}

test "every edition gives riders its export's timetable, whatever came after it" (seed: u64) {
  var rng = random.new(seed), feed = Feed.draw(edit rng), exports = List<Files>()
  for _ in 0..4 {
    exports.push(feed.export(edit rng))
    feed.revise(edit rng)
  }

  // Going back to the first export brings back trips that were removed.
  exports.push(exports[0])
  for files in exports { _ = add(files) }

  store = archive.open("store")
  found = timetables(store, [5, 1, 4, 2, 3, 1])
  for index, files in exports {
    expect found[index + 1] == samples.timetable_of(files)
    expect rebuild(store, index + 1) == files
  }
}

test "renumbering and reordering trips seals no change" (runs: List<Run>) {
  _ = add(town_with(runs, 1))
  expect add(town_with(runs.reversed(), 500)).header.counts
    == archive.Counts { trips: runs.size, added: 0, removed: 0, shifted: 0 }
}

const early = Run { way: :out, is_daily: true, is_late: false, slot: 0 }

test "renumbering stores nothing again but trips.txt" {
  _ = add(town_with([early], 1))
  header = add(town_with([early], 2)).header
  expect header.files.filter_map((name, part) => if part.owner == 2 { name } else { none })
    == ["trips.txt"]
}

test "a repeated import seals nothing, unless it undoes a correction" {
  imports = [1, 1, 2, 1].map(id => add(town_with([early], id)))
  expect imports.map(each => (each.header.edition.number, each.is_new))
    == [(1, true), (1, false), (2, true), (3, true)]
}

test "files that the store knows nothing about come back too" {
  var files = town_with([early], 1)
  files["logo.png"] = [0x89, 0xFF, 0, 0xF8]
  files["empty"] = []
  _ = add(files)
  expect rebuild(archive.open("store"), 1) == files
}
