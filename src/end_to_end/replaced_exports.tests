// Exports that change while they are being imported.
import file_details
import io
import sim
import tasks
import server/scenarios { read_file_bytes, run_command, write_file }
import /src/archive
import /src/gtfs/tables { Files }
import /src/main { on_new_machine, output_of, refused, write_export }
import /src/store
import ./exports { three_departures, weekday_buses }

const import_feed = "store import feed --published 2027-01-01"

const changed_export = "the export changed while it was read, so import it again once it's whole"

// An import has fewer file operations than this.
const operation_count = 200

test "an export that's replaced during its import isn't sealed as a mix" with scenarios {
  on_new_machine(() => {
    write_export("feed", weekday_buses(4, 10))
    write_export("next", weekday_buses(11, 17, [45]))
    (ran, _) = sim.pause_at_file_operation(
      each(1..=operation_count),
      1m,
      () => run_command(import_feed),
      _ => {
        io.rename("feed", "old")
        io.rename("next", "feed")
      },
    )

    if ran.stdout.contains("covering 2027-01-04") {
      expect output_of("store departures Alder 2027-01-05").ends_with(three_departures)
    } else if ran != refused(changed_export) {
      expect output_of("store departures Alder 2027-01-12")
        .ends_with("From\n08:45  1      Cedar  Alder\n")
    }
  })
}

type Upset = moved | relinked | recreated | rewritten | added | removed

// Changes the export that the link "feed" leads to, and returns what it then is.
fn upset_export(how: Upset, was: Files) -> Files {
  // Its files have the same sizes, so those don't show that they've changed.
  var now = weekday_buses(5, 11, [1, 31, 61])
  now["agency.txt"] = copy "new".bytes
  expect now.all((name, contents) => contents.size == was[name].size)
  match how {
    :moved => io.rename("export", "old")
    :relinked => {
      io.make_folders("next")
      file_details.make_symlink("next", "link")
      io.rename("link", "feed")
    }
    :recreated => io.remove_tree("export")
    :rewritten => {}
    :added => {
      now = was
      now["shapes.txt"] = []
    }
    :removed => {
      now = was
      now.swap_remove("agency.txt")
      io.remove("export/agency.txt")
    }
  }

  io.make_folders("export")
  for name, contents in now {
    path: Path = "feed/{name}"
    had = io.stat(path)
    if had is not none and was[name] == contents { continue }
    io.open_to_write(path).write_at(0, contents)
    if had is some(stat) { file_details.set_times(path, stat.modified, stat.modified) }
  }

  now
}

test "however and whenever an export changes, it's sealed whole or refused" with scenarios {
  on_new_machine(() => {
    var was = weekday_buses(4, 10)
    was["agency.txt"] = copy "old".bytes
    write_export("export", was)
    file_details.make_symlink("export", "feed")

    (how, operation) = (each(Upset.all), each(1..=operation_count))
    (ran, now) = sim.pause_at_file_operation(
      operation,
      1m,
      () => run_command(import_feed),
      _ => upset_export(how, was),
    )
    if operation == operation_count { expect now is none and ran.exit_code == 0 }

    if ran.exit_code == 0 {
      sealed = store.rebuild(archive.open("store"), 1)
      expect sealed == was or sealed == now
    } else {
      expect ran == refused(changed_export) and read_file_bytes("store/000001.edition") is none
    }
  })
}

test "a half-replaced export is refused if the rest comes before its edition is being saved"
    with scenarios {
  on_new_machine(() => {
    next = weekday_buses(11, 17, [45])
    write_export("feed", weekday_buses(4, 10))
    write_file("feed/calendar.txt", next["calendar.txt"])

    // The import reads all of the export, and then waits for the store.
    io.make_folders("store")
    var lock: io.Lock? = io.lock("store/")
    (_, ran) = tasks.all(
      () => {
        _ = tasks.sleep(1s)
        write_export("feed", next)
        _ = lock.take()
      },
      () => run_command(import_feed),
    )
    expect ran == refused(changed_export) and read_file_bytes("store/000001.edition") is none
  })
}
