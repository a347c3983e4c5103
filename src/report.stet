// What the commands print.
import printf
import time { Date }
import unicode
import ./archive { Header }
import ./difference { Difference }
import ./editions { ServiceDay }
import ./journeys { Ride }
import ./riders { Departure }
import ./store { Imported }
import ./times

pub fn imported(result: Imported) -> Text {
  Header { edition, counts, .. } = result.header
  if not result.is_new { return "Already sealed as edition {edition.number}.\n" }

  """
    Sealed edition {edition.number}, covering {edition.covers.first} to {edition.covers.last}.
    {counts.trips.with_noun("trip", "trips")}: {counts.added} added, {counts.removed} removed, {counts.shifted} shifted.

    """
}

pub fn edition_list(headers: [Header]) -> Text {
  var rows: List<List<Text>> = [
    ["Edition", "Published", "From", "To", "Trips", "Added", "Removed", "Shifted"],
  ]
  for Header { edition, counts, .. } in headers {
    dates = [edition.published, edition.covers.first, edition.covers.last]
    numbers = [counts.trips, counts.added, counts.removed, counts.shifted]
    rows.push(
      ["{edition.number}"] + dates.map(date => "{date}") + numbers.map(number => "{number}")
    )
  }

  unicode.format_table(rows, [:right, :left, :left, :left, :right, :right, :right, :right])
}

const weekday_names = ["Monday", "Tuesday", "Wednesday", "Thursday", "Friday", "Saturday", "Sunday"]

fn weekday_of(day: Date) -> Str { weekday_names[day.weekday() - 1] }

fn heading(subject: Str, day: Date, edition: Int?) -> Text {
  source = if edition is some(number) { "edition {number}" } else { "which no edition covers" }
  "{printf.replace_control_chars(subject)} on {weekday_of(day)} {day}, {source}"
}

pub fn departures(stop: Str, day: Date, edition: Int?, found: [Departure]) -> Text {
  title = heading("Departures from {stop}", day, edition)
  if found.is_empty() { return "{title}\nNo departures.\n" }

  var rows: List<List<Text>> = [["Time", "Route", "To", "From"]]
  for departure in found {
    var row: List<Text> = [
      times.show(departure.time),
      departure.route,
      departure.headsign,
      departure.stop,
    ]
    service = departure.service_day
    if service.date != day {
      row.push("({weekday_of(service.date)}'s service, edition {service.edition})")
    }

    rows.push(row)
  }

  "{title}\n{unicode.format_table(rows, [])}"
}

// `baseline` is what the day's own service was compared with.
pub fn changes(
  subject: Str,
  day: Date,
  edition: Int?,
  baseline: ServiceDay?,
  found: Difference<Ride>,
) -> Text {
  var text = "{heading(subject, day, edition)}\n"
  if baseline is some(earlier) {
    text.add("Compared with edition {earlier.edition}")
    if earlier.date != day { text.add(" on {earlier.date}") }
    if earlier.as_usual { text.add(", as if it weren't a holiday") }
    text.add("\n")
  } else if edition is not none {
    text.add("No earlier edition has a {weekday_of(day)} to compare with.\n")
  }

  if not found.is_empty() {
    text.add(change_table(found))
  } else if baseline is not none {
    text.add("No changes.\n")
  }

  text
}

fn change_table(found: Difference<Ride>) -> Text {
  var rows = List<(Int, List<Text>)>()
  for ride in found.removed {
    rows.push((ride.leaves, ["removed", ride.route, span_of(ride)]))
  }

  for ride in found.added {
    rows.push((ride.leaves, ["added", ride.route, "", span_of(ride)]))
  }

  for shift in found.shifted {
    rows.push(
      (shift.was.leaves, ["shifted", shift.was.route, span_of(shift.was), span_of(shift.now)])
    )
  }

  header: List<Text> = ["Change", "Route", "Was", "Now"]
  unicode.format_table([header] + rows.sorted().map(row => row.1), [])
}

fn span_of(ride: Ride) -> Text { "{times.show(ride.leaves)} to {times.show(ride.arrives)}" }
