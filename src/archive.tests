import system { FakeDisk }
import ./days { Span }
import ./samples { january }

with Fs, Disk, FileInfo, FileControl = FakeDisk.new()

// Seals an edition whose parts all hold `text`.
fn add_edition(folder: Path, text: Str) -> Part {
  io.make_folders(folder)
  var archive = open(folder)
  var draft = archive.draft()
  part = draft.add(text)
  covers = Span { first: january(4), last: january(10) }
  header = Header {
    edition: Edition { number: draft.number, published: january(1), covers },
    counts: Counts { trips: 0, added: 0, removed: 0, shifted: 0 },
    export_digest: part.digest,
    difference: part,
    positions: part,
    files: Map(),
  }

  archive.stage(header, draft)
  expect archive.read(part) == text.bytes
  archive.save()
  part
}

// The text of the store's last edition, or why it can't be read.
fn last_text() -> Text {
  {
    archive = open("store")
    archive.read(archive.header(archive.size()).difference).utf8_lossy()
  } catch e {
    "{e}"
  }
}

test "contents that were stored before are shared" {
  parts = ["one", "", "one"].map(text => add_edition("store", text))
  expect parts.map(part => part.owner) == [1, 2, 1]
  expect last_text() == "one"
}

test "no flipped bit or cut goes unnoticed, unless it changes nothing" {
  _ = add_edition("store", "a timetable, a timetable, a timetable")
  (good, text) = (copy Fs.files["store/000001.edition"], last_text())
  for at in 0..good.size {
    Fs.files["store/000001.edition"] = copy good[..at]
    expect last_text() == "the store is damaged: 000001.edition is cut short"
    for bit in 0..8 {
      Fs.files["store/000001.edition"] = good
      Fs.files["store/000001.edition"][at] ^= u8(1) << bit
      expect last_text() == text or last_text().starts_with("the store is damaged: 000001.edition")
    }
  }
}

test "an edition that's missing, or from another store, is noticed" {
  for text in ["one", "two"] { _ = add_edition("store", text) }
  io.remove("store/000001.edition")
  expect last_text() == "the store is damaged: 000001.edition is missing"

  _ = add_edition("other", "uno")
  io.copy_file("other/000001.edition", "store/000001.edition")
  expect last_text() == "the store is damaged: 000002.edition doesn't follow the edition before it"
}
