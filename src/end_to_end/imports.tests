// Importing, listing and rebuilding exports, and refusing those that are broken.
import server/scenarios { CommandResult, read_file_bytes, run_command, write_file }
import /src/main { import_first, import_second, output_of, refused, with_two_exports }
import /src/samples { calendar_header, exceptions_of }
import ./exports { first_week, second_week }

test "exports are imported, listed and rebuilt" with scenarios {
  with_two_exports(() => {
    expect output_of(import_first)
      == "Sealed edition 1, covering 2027-01-04 to 2027-01-31.\n4 trips: 4 added, 0 removed, 0 shifted.\n"
    expect output_of(import_second)
      == "Sealed edition 2, covering 2027-01-11 to 2027-01-31.\n4 trips: 1 added, 1 removed, 2 shifted.\n"
    expect output_of(import_first) == "Already sealed as edition 1.\n"
    expect output_of("store editions") == """
      Edition  Published   From        To          Trips  Added  Removed  Shifted
            1  2027-01-01  2027-01-04  2027-01-31      4      4        0        0
            2  2027-01-06  2027-01-11  2027-01-31      4      1        1        2

      """

    expect output_of("store rebuild 1 --out one") + output_of("store rebuild 2 --out two") == ""
    for name, contents in first_week { expect read_file_bytes("one/{name}") == contents }
    for name, contents in second_week { expect read_file_bytes("two/{name}") == contents }
  })
}

test "what can't be imported or rebuilt is refused, and changes nothing" with scenarios {
  with_two_exports(() => {
    _ = output_of(import_first)
    listed = output_of("store editions")
    expect run_command("{import_second} --last-day 2027-01-10")
      == refused("the edition would end on 2027-01-10, before it starts on 2027-01-11")
    write_file("second/stops.txt", "stop_id\nA\n")
    expect run_command(import_second)
      == refused(`stop_times.txt, line 3: stop_id is "B", but has to be in stops.txt`)
    write_file("second/inner/file", "")
    expect run_command(import_second) == refused(`"second/inner": it's a folder`)
    expect run_command("store import second").exit_code == 2
    expect output_of("store editions") == listed

    expect run_command("store rebuild 2 --out two") == refused("there's no edition 2")
    expect run_command("store rebuild 1 --out second") == refused(`"second": it already exists`)
    expect run_command("nowhere editions") == refused(`"nowhere": no such file or folder`)
  })
}

test "a failed download of stop_times.txt doesn't cancel every bus" with scenarios {
  with_two_exports(() => {
    write_file("first/stop_times.txt", each("", "<html>502 Bad Gateway</html>"))
    expect run_command(import_first) == refused("stop_times.txt: the file has no trip_id column")
  })
}

fn refused_for_empty_trip(id: Int) -> CommandResult {
  refused("trip {id} has no row in stop_times.txt: if the file is whole, give --allow-empty-trips")
}

test "a download that's cut at a line's end doesn't cancel the remaining trips" with scenarios {
  with_two_exports(() => {
    header_and_first_trip = first_week["stop_times.txt"].utf8_lossy().lines()[..4].join("\n")
    write_file("first/stop_times.txt", "{header_and_first_trip}\n")
    expect run_command(import_first) == refused_for_empty_trip(2)
    expect read_file_bytes("store/000001.edition") is none
    expect output_of("{import_first} --allow-empty-trips")
      == "Sealed edition 1, covering 2027-01-04 to 2027-01-31.\n4 trips: 4 added, 0 removed, 0 shifted.\n"
  })
}

type StopPosition = Int where 0 <= it <= 2

test "whichever stop times are lost, a trip with none is only sealed if that's allowed" (
  rows_kept: [Set<StopPosition>; 4],
) with scenarios {
  // These are in the order of trips.txt, and stop_times.txt has three rows for each, from 11 up.
  ids = [14, 11, 12, 13]
  lines = second_week["stop_times.txt"].utf8_lossy().lines().map(line => "{line}\n")
  var text = copy lines[0]
  for index, id in ids {
    for at in rows_kept[index] { text.add(lines[1 + 3 * (id - 11) + at]) }
  }

  with_two_exports(() => {
    _ = output_of(import_first)
    write_file("second/stop_times.txt", text)
    var ran = run_command(import_second)
    if rows_kept.find_where(rows => rows.is_empty()) is some(index) {
      expect ran == refused_for_empty_trip(ids[index])
      expect read_file_bytes("store/000002.edition") is none
      ran = run_command("{import_second} --allow-empty-trips")
      expect run_command(import_second) == refused_for_empty_trip(ids[index])
    }

    // Once it's sealed, it answers and rebuilds with no option.
    expect ran.exit_code == 0 and ran.stdout.starts_with("Sealed edition 2,")
    expect output_of("store departures A 2027-01-12").contains("08:03")
      == (rows_kept[1].has(0) and rows_kept[1].size > 1)
    _ = output_of("store changes A C 2027-01-12") + output_of("store rebuild 2 --out two")
    expect read_file_bytes("two/stop_times.txt") == copy text.bytes
  })
}

test "an export is refused if a rebuild couldn't write one of its files" with scenarios {
  with_two_exports(() => {
    name = each(".partial-tree-of-feed", ".Partial-Tree-Of-")
    write_file("first/{name}", "")
    expect run_command(import_first)
      == refused("{name}: the name is reserved, so the file couldn't be rebuilt")
  })
}

test "an import never writes into its export" with scenarios {
  with_two_exports(() => {
    expect run_command(
      "{each("first", "./first/", "first/store")} import first --published 2027-01-01"
    ) == refused("the store has to be outside the export's folder")

    // The export is as it was, and may itself be inside the store.
    _ = output_of(". import first --published 2027-01-01")
    expect output_of(". import first --published 2027-01-01") == "Already sealed as edition 1.\n"
    expect read_file_bytes("first/000001.edition") is none
  })
}

test "an export that runs nothing has no dates but those that it's given" with scenarios {
  with_two_exports(() => {
    write_file("first/calendar.txt", "{calendar_header}work,0,0,0,0,0,0,0,20270101,20271231\n")
    write_file("first/calendar_dates.txt", exceptions_of([("all", 1, false)]))
    expect run_command(import_first)
      == refused("the export has no dates, so give --first-day and --last-day")
    expect output_of("{import_first} --first-day 2027-01-04 --last-day 2027-01-10")
      .starts_with("Sealed edition 1, covering 2027-01-04 to 2027-01-10.\n")
  })
}
