// The store's files: one for each edition, which is written once and never changed.
//
// A file has `magic`, the header's size, the header, its SHA-256 and then compressed parts.
// Contents that an earlier edition already holds aren't written again: the header points to them.
import bytes { Bytes }
import io
import sha256
import system
import ./editions { Edition }
import ./entropy
import ./repeats

const magic = "timetable edition, format 1\n"
const header_at = magic.size + 4
const digest_size = 32

pub type Digest = [u8; digest_size]

// Where some contents are kept. `at` counts from the first part in the file of edition `owner`.
// The contents' `size` shrinks to `steps_size` by `repeats`, and then to `stored_size` by
// `entropy`.
pub data Part {
  owner: Int,
  at: Size,
  stored_size: Size,
  steps_size: Size,
  size: Size,
  digest: Digest,
}

pub data Counts { trips: Size, added: Size, removed: Size, shifted: Size }

pub data Header {
  edition: Edition,
  counts: Counts,
  export_digest: Digest,
  difference: Part,        // From the trips of the edition that was imported before.
  positions: Part,         // Which trip each row of trips.txt stands for.
  files: Map<Text, Part>,  // The export's files, with a stencil in place of stop_times.txt.
}

// The last header's digest ties each file to those before it, so one from another store is noticed.
data Chained { header: Header, previous: Digest? }

Chained is Bytes { is_saved = true }

data Sealed { header: Header, digest: Digest, parts_at: Int }

pub data Damaged { edition: Int, reason: Text }

pub Damaged is Shown {
  fn text(self) -> LogLine {
    system.unquoted_line("the store is damaged: {file_name(@edition)} {@reason}")
  }
}

// `unsaved` is the last edition's file, from `stage` until `save`.
pub type Archive { folder: Path, sealed: List<Sealed> = [], unsaved: List<u8>? = none }

fn file_name(number: Int) -> Text { "{number.zero_pad(6)}.edition" }

fn number_in(name: Str) -> Int? { try name.strip_suffix(".edition")?.parse_digits(10) }

// Reads the headers. It needs no lock, since a file only ever appears whole, after those before it.
pub fn open(folder: Path) -> Archive {
  var archive = Archive { folder }
  last = io.list_names(folder).filter_map(name => number_in(name)).max() else 0
  for number in 1..=last { archive.sealed.push(archive.read_header(number)) }
  archive
}

pub fn Archive.size(self) -> Size { @sealed.size }

pub fn Archive.header(self, number: Int) -> read Header { @sealed[number - 1].header }

pub fn Archive.headers(self) -> List<Header> { @sealed.map(each => each.header) }

pub fn Archive.editions(self) -> List<Edition> { @sealed.map(each => each.header.edition) }

fn Archive.read_header(self, number: Int) -> Sealed {
  start = @read_bytes(number, 0, header_at)
  if not start.starts_with(magic) { fail Damaged { edition: number, reason: "isn't an edition" } }

  size = Int(start.be32(magic.size) else panic("the size follows the magic"))
  encoded = @read_bytes(number, header_at, size)
  digest = sha256.sha256(encoded)
  if @read_bytes(number, header_at + size, digest_size) != digest[..] {
    fail Damaged { edition: number, reason: "fails its checksum" }
  }

  chained = bytes.try_decode<Chained>(encoded)
    else fail Damaged { edition: number, reason: "has a header that can't be read" }
  if chained.previous != @sealed.last()?.digest {
    fail Damaged { edition: number, reason: "doesn't follow the edition before it" }
  }

  Sealed { header: chained.header, digest, parts_at: header_at + size + digest_size }
}

pub fn Archive.read(self, part: Part) -> List<u8> {
  claim if succeeds { sha256.sha256(result) == part.digest }

  stored = @read_bytes(part.owner, @sealed[part.owner - 1].parts_at + part.at, part.stored_size)
  damaged = Damaged { edition: part.owner, reason: "fails its checksum" }
  steps = entropy.decode(stored, part.steps_size) else fail damaged
  contents = repeats.decode(steps, part.size) else fail damaged
  if sha256.sha256(contents) != part.digest { fail damaged }
  contents
}

fn Archive.read_bytes(self, number: Int, at: Int, size: Int) -> List<u8> {
  if number == @size() and @unsaved is some(file) { return copy file[at..at + size] }

  file = io.open("{@folder}/{file_name(number)}") catch io.Error { reason: :missing, .. } {
    fail Damaged { edition: number, reason: "is missing" }
  }

  cut_short = Damaged { edition: number, reason: "is cut short" }
  if at + size > file.size() { fail cut_short }
  file.read_exact(at, size) else fail cut_short
}

// The parts of the next edition.
pub type Draft { pub readonly number: Int, known: Map<Digest, Part>, parts: List<u8> = [] }

pub fn Archive.draft(self) -> Draft {
  var known = Map<Digest, Part>()
  for Sealed { header, .. } in @sealed {
    for part in header.files.values() + [header.difference, header.positions] {
      known[part.digest] = part
    }
  }

  Draft { number: @size() + 1, known }
}

pub fn Draft.add(edit self, contents: [u8]) -> Part {
  digest = sha256.sha256(contents)
  if @known.get(digest) is some(part) { return part }

  steps = repeats.encode(contents)
  stored = entropy.encode(steps)
  part = Part {
    owner: @number,
    at: @parts.size,
    stored_size: stored.size,
    steps_size: steps.size,
    size: contents.size,
    digest,
  }

  @parts.extend(stored)
  part
}

// Adds an edition in memory, where it can be read back and checked before it's saved.
pub fn Archive.stage(edit self, header: Header, draft: Draft) {
  require @unsaved is none

  encoded = bytes.encode(Chained { header, previous: @sealed.last()?.digest })
  digest = sha256.sha256(encoded)
  start = concat([magic, u32(encoded.size).be_bytes(), encoded, digest])
  @sealed.push(Sealed { header, digest, parts_at: start.size })
  @unsaved = start + draft.parts
}

pub fn Archive.save(edit self) {
  file = @unsaved else panic("an edition has been staged")
  io.save_new("{@folder}/{file_name(@size())}", file)
  @unsaved = none
}
