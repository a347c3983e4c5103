// Turns the rows of stop_times.txt, which may come in any order, into trips.
import /src/pool { Pool }
import /src/times
import /src/trips { Offset, Pattern, Stop, Trip }
import ./listing { Listing }
import ./tables { Column, Files, Invalid, Table }

pub const file = "stop_times.txt"

// `trips` has a trip for each of the listing's labels, and `lines` has the line of the file that
// gave each of that trip's stops.
pub data StopTimes { trips: List<Trip>, lines: List<List<Size>> }

data Visit { arrives: Int, departs: Int }

// `visit` is none if the row leaves its times blank.
data Row { line: Size, sequence: Int, stop: Frozen<Stop>, visit: Visit? }

pub fn load(files: Files, listed: Listing) -> StopTimes {
  var found = StopTimes { trips: [], lines: [] }
  var patterns = Pool<Pattern>.new(), running_times = Pool<List<Offset>>.new()
  var rows_by_trip = load_rows(files, listed)
  for number, label in listed.labels {
    var rows = replace(edit rows_by_trip[number], [])
    rows.sort_by_int(row => row.sequence)
    visits = visits_of(rows)
    start = visits.first()?.departs else 0
    offsets =
      visits.map(visit => Offset { arrives: visit.arrives - start, departs: visit.departs - start })
    duration = offsets.last()?.departs else 0
    if label.headways.any(headway => headway.last + duration > times.latest) {
      fail Invalid {
        file: "frequencies.txt",
        line: none,
        reason: "trip {label.id} runs past 99:59:59",
      }
    }

    pattern = Pattern {
      stops: rows.map(row => row.stop.value),
      weekdays: listed.services[label.service].weekdays(),
    }

    found.trips.push(Trip {
      pattern: patterns.share(pattern),
      start,
      offsets: running_times.share(offsets),
    })

    found.lines.push(rows.map(row => row.line))
  }

  found
}

fn load_rows(files: Files, listed: Listing) -> List<List<Row>> {
  var rows_by_trip = List.filled(listed.labels.size, List<Row>()), stops = Pool<Stop>.new()
  var rows = tables.open(files, file)
  (trip_id, stop_id, sequence) =
    (rows.column("trip_id"), rows.column("stop_id"), rows.column("stop_sequence"))
  (arrival, departure) = (rows.column("arrival_time"), rows.column("departure_time"))
  (pickup, drop_off) = (rows.column("pickup_type"), rows.column("drop_off_type"))
  while rows.next() {
    number = listed.label_numbers.get(rows.required(trip_id))
      else fail rows.misread(trip_id, "in trips.txt")
    if not listed.places.has(rows.required(stop_id)) { fail rows.misread(stop_id, "in stops.txt") }
    stop = Stop {
      id: rows.cell(stop_id),
      can_board: is_allowed(rows, pickup),
      can_alight: is_allowed(rows, drop_off),
    }

    rows_by_trip[number].push(Row {
      line: rows.line(),
      sequence: rows.number(sequence),
      stop: stops.share(stop),
      visit: visit_in(rows, arrival, departure),
    })
  }

  rows_by_trip
}

// 2 and 3 mean that the rider has to ask first.
fn is_allowed(rows: Table, column: Column) -> Bool {
  match rows.cell(column) {
    "" | "0" | "2" | "3" => true
    "1" => false
    else => fail rows.misread(column, "from 0 to 3")
  }
}

fn visit_in(rows: Table, arrival: Column, departure: Column) -> Visit? {
  arrives: Int? = if rows.cell(arrival).is_empty() { none } else { rows.time(arrival) }
  departs: Int? = if rows.cell(departure).is_empty() { none } else { rows.time(departure) }
  Visit { arrives: try (arrives else departs), departs: try (departs else arrives) }
}

// Checks one trip's rows, which are in order, and estimates the times that they leave blank.
fn visits_of(rows: [Row]) -> List<Visit> {
  var visits = List<Visit>()
  for at, row in rows {
    if at > 0 and rows[at - 1].sequence == row.sequence {
      fail invalid(row, "the trip has this stop_sequence twice")
    }

    visit = row.visit else {
      if at == 0 or at == rows.size - 1 {
        fail invalid(row, "a trip's first and last stops need times")
      }

      continue
    }

    left_at = visits.last()?.departs else 0
    if not left_at <= visit.arrives <= visit.departs {
      fail invalid(row, "the trip goes back in time (after midnight, hours go on from 24)")
    }

    legs = at - visits.size + 1
    for leg in 1..legs {
      estimate = left_at + (visit.arrives - left_at) * leg / legs / 60 * 60
      visits.push(Visit { arrives: estimate, departs: estimate })
    }

    visits.push(visit)
  }

  visits
}

fn invalid(row: Row, reason: Str) -> Invalid { Invalid { file, line: row.line, reason } }
