// What the commands print.
import printf
import time { Date }
import unicode
import ./archive { Header }
import ./riders { Departure }
import ./store { Imported }
import ./times

pub fn imported(result: Imported) -> Text {
  Header { edition, counts, .. } = result.header
  if not result.is_new { return "Already sealed as edition {edition.number}.\n" }

  """
    Sealed edition {edition.number}, covering {edition.covers.first} to {edition.covers.last}.
    {counts.trips.with_noun("trip", "trips")}: {counts.added} added, {counts.removed} removed, {counts.shifted} shifted.

    """
}

pub fn edition_list(headers: [Header]) -> Text {
  var rows: List<List<Text>> = [
    ["Edition", "Published", "From", "To", "Trips", "Added", "Removed", "Shifted"],
  ]
  for Header { edition, counts, .. } in headers {
    dates = [edition.published, edition.covers.first, edition.covers.last]
    numbers = [counts.trips, counts.added, counts.removed, counts.shifted]
    rows.push(
      ["{edition.number}"] + dates.map(date => "{date}") + numbers.map(number => "{number}")
    )
  }

  unicode.format_table(rows, [:right, :left, :left, :left, :right, :right, :right, :right])
}

const weekday_names = ["Monday", "Tuesday", "Wednesday", "Thursday", "Friday", "Saturday", "Sunday"]

fn weekday_of(day: Date) -> Str { weekday_names[day.weekday() - 1] }

fn heading(subject: Str, day: Date, edition: Int?) -> Text {
  source = if edition is some(number) { "edition {number}" } else { "which no edition covers" }
  "{printf.replace_control_chars(subject)} on {weekday_of(day)} {day}, {source}"
}

pub fn departures(stop: Str, day: Date, edition: Int?, found: [Departure]) -> Text {
  title = heading("Departures from {stop}", day, edition)
  if found.is_empty() { return "{title}\nNo departures.\n" }

  var rows: List<List<Text>> = [["Time", "Route", "To", "From"]]
  for departure in found {
    var row: List<Text> = [
      times.show(departure.time),
      departure.route,
      departure.headsign,
      departure.stop,
    ]
    service = departure.service_day
    if service.date != day {
      row.push("({weekday_of(service.date)}'s service, edition {service.edition})")
    }

    rows.push(row)
  }

  "{title}\n{unicode.format_table(rows, [])}"
}
