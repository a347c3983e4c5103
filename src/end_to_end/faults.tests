// A store that meets crashes, commands at the same time, and damage.
import system { FakeDisk }
import server/scenarios {
  CommandResult, check_all_or_nothing, check_concurrent, read_file_bytes, run_command, write_file,
}
import /src/archive
import /src/main {
  ask_departures, import_first, import_second, output_of, refused, seal_week, with_both_weeks,
  with_two_exports,
}
import /src/samples { january }
import ./exports { rename_stop, three_departures, weekday_buses }

test "whatever fails, an import leaves all of its edition or none" with scenarios {
  with_two_exports(() => {
    _ = output_of(import_first)
    check_all_or_nothing(import_second, reads: ["store editions"])
  })
}

table Concurrent | arguments: Str {
  same           | import_second
  other          | "store import first --published 2027-01-07"
  list           | "store editions"
}

test "two commands at once act as if one ran after the other" (other: Concurrent) with scenarios {
  with_two_exports(() => {
    _ = output_of(import_first)
    check_concurrent(import_second, other.arguments)
    check_concurrent(other.arguments, import_second)
  })
}

test "a damaged store gives the right answer or says that it's damaged" (
  position: u16,
  is_first: Bool,
) with scenarios {
  with_both_weeks(() => {
    questions = ["store editions", "store departures B 2027-01-11", "store changes A C 2027-01-11"]
    answers = questions.map(question => output_of(question))

    name = if is_first { "000001.edition" } else { "000002.edition" }
    var file = read_file_bytes("store/{name}") else panic("both editions were sealed")
    at = Int(position) * 101 % file.size  // Generated numbers tend to be small.
    file[at] ^= 1
    write_file("store/{name}", file)

    for index, question in questions {
      ran = run_command(question)
      if ran != CommandResult { stdout: answers[index] } {
        expect (ran.exit_code, ran.stdout) == (1, "")
        expect ran.stderr.starts_with("timetable: the store is damaged: {name}")
      }
    }
  })
}

test "an edition that's cut short isn't called already sealed" with scenarios {
  with_two_exports(() => {
    _ = output_of(import_first)
    file = read_file_bytes("store/000001.edition") else panic("the edition was sealed")
    write_file("store/000001.edition", file[..file.size - 1])
    expect run_command(import_first) == refused("the store is damaged: 000001.edition is cut short")
  })
}

test "a store that's cut short while a name is followed says that it's damaged"
    with Fs, Disk, FileInfo, FileControl = FakeDisk.new() {
  var second = weekday_buses(11, 17)
  rename_stop(edit second, "Alder", "Alder Road")
  seal_week(weekday_buses(4, 10), 0, 1)
  seal_week(second, 1, 5)
  sealed = archive.open("store")
  Fs.files["store/000002.edition"].clear()

  // Only a name that the day's own edition lacks needs the other one.
  expect ask_departures(sealed, "Alder", january(6)).ends_with(three_departures)
  expect ask_departures(sealed, "Alder Road", january(6)) fails archive.Damaged { edition: 2, .. }
}
