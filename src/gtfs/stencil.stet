// A stencil is stop_times.txt with holes where its trip IDs, stop IDs and times were. It keeps what
// the trips don't: the other columns, the quotes, the line endings and the order of the rows.
// What's left is so repetitive that it compresses to almost nothing, and renumbering doesn't change
// it.
import leb128
import /src/times
import /src/trips { Trip }
import ./listing { Label }
import ./stop_times { StopTimes }
import ./tables { Files }

// Every mark is a byte that UTF-8 never has. Each row begins with one of these two.
const next_row: u8 = 0xF8  // The row is for the stop that follows the last row's.
const jump: u8 = 0xF9      // The row is for the trip and the stop whose positions come next.

table Hole  | mark: u8 | column: Str {
  trip_id   | 0xFA     | "trip_id"
  stop_id   | 0xFB     | "stop_id"
  arrival   | 0xFC     | "arrival_time"
  departure | 0xFD     | "departure_time"
}

// One stop of one trip, by their positions.
data Call { trip: Int, stop: Int }

const before_first = Call { trip: 0, stop: -1 }

fn Call.next(self, trips: [Trip]) -> Call {
  if @stop + 1 < trips[@trip].pattern.stops.size {
    Call { trip: @trip, stop: @stop + 1 }
  } else {
    Call { trip: @trip + 1, stop: 0 }
  }
}

fn Hole.filling(self, call: Call, labels: [Label], trips: [Trip]) -> Text {
  trip = trips[call.trip]
  match self {
    :trip_id => labels[call.trip].id
    :stop_id => trip.pattern.stops[call.stop].id
    :arrival => times.spell(trip.start + trip.offsets.value[call.stop].arrives)
    :departure => times.spell(trip.start + trip.offsets.value[call.stop].departs)
  }
}

// `labels` and `found` are what was read from `files`.
pub fn cut(files: Files, labels: [Label], found: StopTimes) -> List<u8> {
  header = tables.open(files, stop_times.file)
  holes = Map.of_pairs(
    Hole.all.filter_map(hole => header.column(hole.column).position.map(at => (at, hole)))
  )
  text = files[stop_times.file]

  var calls = List<Call?>.filled(text.count(byte => byte == '\n') + 1, none)
  for trip, lines in found.lines {
    for stop, line in lines { calls[line - 1] = Call { trip, stop } }
  }

  var stencil = List<u8>(), last = before_first
  for index, line in text.split('\n') {
    if index > 0 { stencil.push('\n') }
    call = calls[index] else {
      stencil.extend(line)
      continue
    }

    if call == last.next(found.trips) {
      stencil.push(next_row)
    } else {
      stencil.push(jump)
      leb128.put(edit stencil, u64(call.trip))
      leb128.put(edit stencil, u64(call.stop))
    }

    // A comma in quotes throws the columns off. That costs only space, since a hole is made just
    // where its filling is found.
    for position, cell in line.split(',') {
      if position > 0 { stencil.push(',') }
      if holes.get(position) is some(hole) {
        add_with_hole(edit stencil, cell, hole, hole.filling(call, labels, found.trips))
      } else {
        stencil.extend(cell)
      }
    }

    last = call
  }

  stencil
}

fn add_with_hole(edit stencil: List<u8>, cell: [u8], hole: Hole, filling: [u8]) {
  (before, after) = cell.cut_bytes(filling)
  stencil.extend(before)
  if after is some(rest) {
    stencil.push(hole.mark)
    stencil.extend(rest)
  }
}

// Returns the file that `stencil` was cut from, given the same labels and trips.
pub fn fill(stencil: [u8], labels: [Label], trips: [Trip]) -> List<u8> {
  var text = List<u8>(), call = before_first, at = 0
  while at < stencil.size {
    byte = stencil[at]
    at += 1
    if byte < next_row {
      text.push(byte)
    } else if byte == next_row {
      call = call.next(trips)
    } else if byte == jump {
      trip = read_position(stencil, edit at)
      call = Call { trip, stop: read_position(stencil, edit at) }
    } else {
      hole = Hole.all.first_where(each => each.mark == byte) else panic("`cut` makes no other mark")
      text.extend(hole.filling(call, labels, trips))
    }
  }

  text
}

fn read_position(stencil: [u8], edit at: Int) -> Int {
  Int(leb128.read(stencil, edit at) else panic("`cut` writes two positions after a jump"))
}
