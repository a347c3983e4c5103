// The command line. README.md describes each command.
import cli
import io
import time { Date }
import ./archive { Archive }
import ./changes
import ./days { Span, Weekdays }
import ./departures
import ./editions { ServiceDay }
import ./gtfs/calendar
import ./gtfs/folders
import ./outlook
import ./outlook/small_shifts { Tolerance }
import ./report
import ./stops
import ./store { Export }
import ./times { Window }
import ./timetable { Timetable }

// None of these calls can change or remove a file that's already there. `folders.save` is let off
// whole, so a test checks that of it.
claim never uses files except [
  files.read,
  io.make_folders,
  io.lock,
  io.sync,
  io.save_new,
  folders.save,
]

claim never uses io.save_new except [store.import_export]

// A trip with no stop times is never sealed, unless the command line allows it.
claim before store.import_export(_, export, _, _, _) {
  export.has_stops_for_every_trip() or any cli.read<Options>(_, _, _, _, _) returned options {
    options.command is :import(_, settings) and settings.allow_empty_trips
  }
}

// Keeps the editions of a GTFS timetable, and tells riders what runs and what changed.
data Options {
  store: cli.File,  // the folder that holds the editions
  command: Command,
}

type Command =
  | import(folder: cli.File, Import)  // seal an unzipped GTFS export as the next edition
  | editions  // list the editions
  | rebuild(edition: Int, Rebuild)  // write out the export that an edition came from
  | departures(stop: Text, day: Date)  // print what leaves a stop on a day
  | changes(origin: Text, destination: Text, day: Date, Changes)  // print what changed on a journey
  | outlook(origin: Text, destination: Text, day: Date, Outlook)  // print how coming days differ

data Import {
  published: Date,          // the day on which the export was published
  first_day: Date?,         // the first day that it covers, in place of the export's own
  last_day: Date?,          // the last day that it covers, in place of the export's own
  allow_empty_trips: Bool,  // accept trips that have no row in stop_times.txt
}

data Rebuild {
  out: cli.File,  // the folder to create
}

data Changes {
  between: Window = times.whole_day,  // when you usually leave
  since: Int?,                        // the last edition that you saw
}

data Outlook {
  weeks: WeekCount = 4,               // how many weeks to ask about
  days: Weekdays = days.whole_week,   // the days of the week on which you ride
  between: Window = times.whole_day,  // when you usually leave
  tolerance: Tolerance = 0,           // leave out shifts of up to N minutes
}

type WeekCount = Int where 1 <= it <= 12

Options is cli.Cli { store as "STORE", command as "COMMAND" }

Import is cli.Cli {
  published as "--published DATE", first_day as "--first-day DATE", last_day as "--last-day DATE"
}

Rebuild is cli.Cli { out as "--out FOLDER" }

Changes is cli.Cli {
  between as "--between HH:MM-HH:MM", since as "--since EDITION"
}

Outlook is cli.Cli {
  weeks as "--weeks N",
  days as "--days mon,tue,...",
  between as "--between HH:MM-HH:MM",
  tolerance as "--tolerance N"
}

pub type Refusal =
  | no_edition(Int)
  | store_in_export
  | empty_trip(Text)
  | no_dates
  | backward(first: Date, last: Date)
  | not_covered(Date)
  | none_covered
  | past_last_date

pub Refusal is Shown {
  fn text(self) -> LogLine {
    match self {
      :no_edition(number) => "there's no edition {number}"
      :store_in_export => "the store has to be outside the export's folder"
      :empty_trip(id) =>
        "trip {id} has no row in stop_times.txt: if the file is whole, give --allow-empty-trips"
      :no_dates => "the export has no dates, so give --first-day and --last-day"
      :backward(first, last) => "the edition would end on {last}, before it starts on {first}"
      :not_covered(day) => "no edition covers {day}"
      :none_covered => "no edition covers the days asked about"
      :past_last_date => "no edition covers the days after 9999-12-31, so ask about earlier ones"
    }
  }
}

fn import_folder(store_folder: Path, folder: Path, options: Import) -> Text {
  if io.is_within(store_folder, folder) { fail Refusal.store_in_export }

  source = folders.Source.open(folder)
  files = source.load()
  bounds = calendar.bounds(files)
  export = Export.of(files)
  if not options.allow_empty_trips and export.first_empty_trip() is some(id) {
    fail Refusal.empty_trip(id)
  }

  first = options.first_day else bounds.first else fail Refusal.no_dates
  last = options.last_day else bounds.last else fail Refusal.no_dates
  if last < first { fail Refusal.backward(first, last) }

  covers = Span { first, last }

  // A slow replacement may have paused while the files were read, and gone on since.
  imported = store.import_export(
    store_folder,
    export,
    options.published,
    covers,
    before_saving: () => source.check_unchanged(),
  )
  report.imported(imported)
}

fn known_edition(sealed: Archive, number: Int) -> Int {
  if not 1 <= number <= sealed.size() { fail Refusal.no_edition(number) }
  number
}

fn timetables_for(sealed: Archive, days: [ServiceDay]) -> Map<Int, Timetable> {
  store.timetables(sealed, days.map(day => day.edition))
}

fn show_departures(sealed: Archive, stop: Str, day: Date) -> Text {
  // Each departure is shown once, on the day that it leaves, under its own service day's edition.
  claim if succeeds {
    last store.timetables returned loaded
      and last stops.find(text: stop) returned sought
      and last report.departures(_, date, number, shown) returned text
      and result == text
      and date == day
      and number == editions.governing(sealed.editions(), day)?.number
      and departures.is_board(shown, sealed.editions(), loaded, sought, day)
  }

  claim if fails Refusal.not_covered(_) { editions.governing(sealed.editions(), day) is none }

  days = editions.service_days(sealed.editions(), day, 0)
  if days.is_empty() { fail Refusal.not_covered(day) }

  timetables = timetables_for(sealed, days)
  found = departures.board(timetables, days, stops.find(sealed, timetables, stop, day))
  edition = editions.governing(sealed.editions(), day)
  if edition is none and found.is_empty() { fail Refusal.not_covered(day) }
  report.departures(stop, day, edition?.number, found)
}

fn show_changes(
  sealed: Archive,
  origin: Str,
  destination: Str,
  day: Date,
  options: Changes,
) -> Text {
  // What's printed is the report on the answer to the rider's question.
  claim if succeeds {
    last store.timetables returned loaded
      and last stops.find(text: destination) returned to
      and last report.changes(_, date, told) returned text
      and result == text
      and date == day
      and last changes.answer(listed, used, asked) returned worked_out
      and told == worked_out
      and listed == sealed.editions()
      and identical(used, loaded)
      and asked.destination == to
      and asked.day == day
      and asked.window == options.between
      and asked.last_seen == options.since
      and any stops.find(_, _, name, _) returned from { name == origin and asked.origin == from }
  }

  claim if fails Refusal.not_covered(_) { editions.governing(sealed.editions(), day) is none }

  last_seen = options.since.map(number => known_edition(sealed, number))
  all = sealed.editions()
  days = changes.service_days(all, day, last_seen)
  if days.is_empty() { fail Refusal.not_covered(day) }

  timetables = timetables_for(sealed, days)
  question = changes.Question {
    origin: stops.find(sealed, timetables, origin, day),
    destination: stops.find(sealed, timetables, destination, day),
    day,
    window: options.between,
    last_seen,
  }

  answer = changes.answer(all, timetables, question)
  if answer.own is none and answer.shown.is_empty() { fail Refusal.not_covered(day) }
  report.changes("Changes from {origin} to {destination}", day, answer)
}

fn show_outlook(
  sealed: Archive,
  origin: Str,
  destination: Str,
  day: Date,
  options: Outlook,
) -> Text {
  // What's printed is the report on each day of those weeks that the rider asked about.
  claim if succeeds {
    last store.timetables returned loaded
      and last stops.find_for_outlook(text: destination) returned to
      and last report.outlook(_, _, told) returned text
      and result == text
      and last outlook.prospects(listed, used, asked, chosen) returned worked_out
      and told == worked_out
      and listed == sealed.editions()
      and identical(used, loaded)
      and asked.destination == to
      and asked.start == day
      and asked.window == options.between
      and asked.tolerance == options.tolerance
      and (any stops.find_for_outlook(_, _, name, _) returned from {
        name == origin and asked.origin == from
      })
      and every date: Date {
        chosen.has(date)
          == (0 <= time.days_between(day, date) < 7 * options.weeks
            and options.days.numbers.has(date.weekday()))
      }
  }

  // It only says that no edition covers them if that's so.
  claim if fails Refusal.none_covered {
    every date: Date {
      if 0 <= time.days_between(day, date) < 7 * options.weeks and options.days.has(date) {
        editions.governing(sealed.editions(), date) is none
      }
    }
  }

  last = day.plus_days(7 * options.weeks - 1) else fail Refusal.past_last_date
  dates = day.through(last).filter(date => options.days.has(date))
  all = sealed.editions()
  if dates.all(date => editions.governing(all, date) is none) { fail Refusal.none_covered }

  timetables = timetables_for(sealed, outlook.service_days(all, dates, day))
  question = outlook.Question {
    origin: stops.find_for_outlook(sealed, timetables, origin, day),
    destination: stops.find_for_outlook(sealed, timetables, destination, day),
    start: day,
    window: options.between,
    tolerance: options.tolerance,
  }

  found = outlook.prospects(all, timetables, question, dates)
  report.outlook("Outlook from {origin} to {destination}", Span { first: day, last }, found)
}

// Returns what to print.
fn run(options: Options) -> Text {
  store_folder = options.store.path()
  match options.command {
    :import(folder, settings) => import_folder(store_folder, folder.path(), settings)
    :editions => report.edition_list(archive.open(store_folder).headers())
    :rebuild(number, settings) => {
      sealed = archive.open(store_folder)
      folders.save(settings.out.path(), store.rebuild(sealed, known_edition(sealed, number)))
      ""
    }
    :departures(stop, day) => show_departures(archive.open(store_folder), stop, day)
    :changes(origin, destination, day, settings) =>
      show_changes(archive.open(store_folder), origin, destination, day, settings)
    :outlook(origin, destination, day, settings) =>
      show_outlook(archive.open(store_folder), origin, destination, day, settings)
  }
}

fn main() -> u8 {
  options = cli.read<Options>("timetable") catch e { return cli.report(e) }
  output = run(options) catch e { return io.report(1, "timetable: {e}") }
  io.with_stdout(add => add(output)) catch e {
    return io.report(1, "timetable: output was lost: {e}")
  }

  0
}
