import /src/samples { town }

// Checks that the file comes back exactly, and returns its stencil.
fn round_trip(labels: Str, text: Text) -> List<u8> {
  var files = town(labels, "")
  files[stop_times.file] = copy text.bytes
  listed = listing.load(files)
  found = stop_times.load(files, listed)
  stencil = cut(files, listed.labels, found)
  expect fill(stencil, listed.labels, found.trips) == text.bytes
  stencil
}

const header = "stop_sequence,note,trip_id,stop_id,arrival_time,departure_time"

test "a stencil has no IDs or times" {
  expect round_trip("1,r1,work,", "{header}\n1,,1,A,8:00:00,8:00:00\n2,,1,B,8:05:00,8:06:00\n")
    == round_trip("77,r1,work,", "{header}\n1,,77,C,9:00:00,9:01:00\n2,,77,A,24:05:00,24:06:00\n")
}

table Wrapping | edge: Str {
  bare         | ""
  quoted       | "\""
  spaced       | " "
}

table Ending | text: Str {
  lf         | "\n"
  crlf       | "\r\n"
  blank_line | "\n\n"
}

table Note  | text: Str {
  blank     | ""
  accent    | "é"
  comma     | `"A,1,""B"""`
  two_lines | "\"x\n1,A\""
}

data Spelling { order: u8, wrapping: Wrapping, ending: Ending, note: Note, pads_hour: Bool }

test "any spelling and order of rows comes back" (
  spellings: List<Spelling>,
  has_bom: Bool,
  ends_line: Bool,
) {
  var rows = List<(u8, Text)>()
  for at, spelling in spellings {
    edge = spelling.wrapping.edge
    time = times.spell(8 * 3600 + at * 30).pad_start(if spelling.pads_hour { 8 } else { 0 }, '0')
    cells = "{edge}{at % 2 + 1}{edge},{edge}A{edge},{edge}{time}{edge},{time}"
    rows.push((spelling.order, "{spelling.ending.text}{at},{spelling.note.text},{cells}"))
  }

  body = rows.sorted_by(row => row.0).map(row => row.1).join("")
  (start, end) = (if has_bom { "\u{feff}" } else { "" }, if ends_line { "\n" } else { "" })
  _ = round_trip("idle,r1,all,\n1,r1,work,\n2,r1,work,", "{start}{header}{body}{end}")
}
