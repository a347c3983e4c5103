// What the commands print.
import printf
import time { Date }
import unicode
import ./archive { Header }
import ./changes { Answer }
import ./days { Span }
import ./departures { Departure }
import ./difference { Difference }
import ./editions { ServiceDay }
import ./journeys { Ride }
import ./outlook { Prospect, Standing }
import ./store { Imported }
import ./times

pub fn imported(result: Imported) -> Text {
  Header { edition, counts, .. } = result.header
  if not result.is_new { return "Already sealed as edition {edition.number}.\n" }

  """
    Sealed edition {edition.number}, covering {edition.covers.first} to {edition.covers.last}.
    {counts.trips.with_noun("trip", "trips")}: {counts.added} added, {counts.removed} removed, {counts.shifted} shifted.

    """
}

pub fn edition_list(headers: [Header]) -> Text {
  var rows: List<List<Text>> = [
    ["Edition", "Published", "From", "To", "Trips", "Added", "Removed", "Shifted"],
  ]
  for Header { edition, counts, .. } in headers {
    dates = [edition.published, edition.covers.first, edition.covers.last]
    numbers = [counts.trips, counts.added, counts.removed, counts.shifted]
    rows.push(
      ["{edition.number}"] + dates.map(date => "{date}") + numbers.map(number => "{number}")
    )
  }

  unicode.format_table(rows, [:right, :left, :left, :left, :right, :right, :right, :right])
}

const weekday_names = ["Monday", "Tuesday", "Wednesday", "Thursday", "Friday", "Saturday", "Sunday"]

fn weekday_of(day: Date) -> Str { weekday_names[day.weekday() - 1] }

fn heading(subject: Str, day: Date, edition: Int?) -> Text {
  source = if edition is some(number) { "edition {number}" } else { "which no edition covers" }
  "{printf.replace_control_chars(subject)} on {weekday_of(day)} {day}, {source}"
}

pub fn departures(stop: Str, day: Date, edition: Int?, found: [Departure]) -> Text {
  claim if found.is_empty() {
    result.ends_with("No departures.\n")
  } else {
    result.ends_with(departure_table(day, found))
  }

  title = heading("Departures from {stop}", day, edition)
  if found.is_empty() { return "{title}\nNo departures.\n" }
  "{title}\n{departure_table(day, found)}"
}

fn departure_table(day: Date, found: [Departure]) -> Text {
  // Below its header, it has a row for each departure, in order.
  claim last unicode.format_table(cells, _) returned text
    and result == text
    and cells.size == 1 + found.size
    and every at, each in found { shows(cells[at + 1], times.show(each.time), each) }

  var rows: List<List<Text>> = [["Time", "Route", "To", "From"]]
  for done, departure in found {
    invariant every at in 0..done { shows(rows[at + 1], times.show(found[at].time), found[at]) }

    var row: List<Text> = [
      times.show(departure.time),
      departure.route,
      departure.headsign,
      departure.stop,
    ]
    service = departure.service_day
    if service.date != day {
      row.push("({weekday_of(service.date)}'s service, edition {service.edition})")
    }

    rows.push(row)
  }

  unicode.format_table(rows, [])
}

spec fn shows(row: [Text], clock: Str, each: Departure) -> Bool {
  row.size >= 4
    and row[0] == clock
    and row[1] == each.route
    and row[2] == each.headsign
    and row[3] == each.stop
}

pub fn changes(subject: Str, day: Date, answer: Answer) -> Text {
  claim if not answer.shown.is_empty() { result.ends_with(change_table(answer.shown)) }
  claim if answer.shown.is_empty() and answer.own?.baseline is not none {
    result.ends_with("No changes.\n")
  }

  Answer { own, others, shown } = answer
  var text = "{heading(subject, day, own?.day.edition)}\n"
  if own?.baseline is some(baseline) {
    text.add("Compared with {baseline_name(baseline, day)}\n")
  } else if own is not none {
    text.add("No earlier edition has a {weekday_of(day)} to compare with.\n")
  }

  for other in others {
    text.add("{weekday_of(other.day.date)}'s service is from edition {other.day.edition}, ")
    text.add("compared with {baseline_name(other.was(), other.day.date)}\n")
  }

  if not shown.is_empty() {
    text.add(change_table(shown))
  } else if own?.baseline is not none {
    text.add("No changes.\n")
  }

  text
}

fn baseline_name(baseline: ServiceDay, day: Date) -> Text {
  var text = "edition {baseline.edition}"
  if baseline.date != day { text.add(" on {baseline.date}") }
  if baseline.weekly_only { text.add(", as if it weren't a holiday") }
  text
}

// The lines that end an outlook. A changed day is in a block instead.
const outlook_lines: List<(Standing, Text)> = [
  (:only_small_shifts, "Only small shifts"),
  (:usual, "As usual"),
  (:no_ride, "No direct ride, as usual"),
  (:nothing_to_compare, "Nothing to compare with"),
  (:uncovered, "No edition covers"),
]

// `days` are those of the `weeks` that were asked about, in order.
pub fn outlook(subject: Str, weeks: Span, days: [Prospect]) -> Text {
  var text = "{printf.replace_control_chars(subject)}, {weeks.first} to {weeks.last}\n"
  positions = List.filled_by(days.size, at => at)
  changed = positions.filter(at => not days[at].shown.is_empty())
  for printed, block in changed.group_by(at => change_table(days[at].shown)) {
    text.add("\n{date_list(days, block)}\n{printed}")
  }

  var lines = ""
  for (standing, label) in outlook_lines {
    listed = positions.filter(at => days[at].standing == standing)
    if not listed.is_empty() { lines.add("{label}: {date_list(days, listed)}\n") }
  }

  if not lines.is_empty() { text.add("\n{lines}") }
  text
}

// The dates at these rising positions. Neighbors in `days` make a run, whatever lies between them.
fn date_list(days: [Prospect], positions: [Int]) -> Text {
  var text = ""
  for index, at in positions {
    date = "{weekday_of(days[at].date)[..3]} {days[at].date}"
    if positions.get(index - 1) != at - 1 {
      text.add(if index == 0 { date } else { ", {date}" })
    } else if positions.get(index + 1) != at + 1 {
      text.add(" to {date}")
    }
  }

  text
}

fn change_table(found: Difference<Ride>) -> Text {
  // Below its header, it has a row for each change, and no other.
  claim last unicode.format_table(cells, _) returned text
    and result == text
    and cells.size > 0
    and is_permutation(cells[1..], change_rows(found).map(row => row.1))

  header: List<Text> = ["Change", "Route", "Was", "Now"]
  unicode.format_table([header] + change_rows(found).sorted().map(row => row.1), [])
}

fn change_rows(found: Difference<Ride>) -> List<(Int, List<Text>)> {
  claim result.size == found.removed.size + found.added.size + found.shifted.size
  claim every at, ride in found.removed { result[at].1 == ["removed", ride.route, span_of(ride)] }
  claim every at, ride in found.added {
    result[found.removed.size + at].1 == ["added", ride.route, "", span_of(ride)]
  }

  claim every at, shift in found.shifted {
    result[found.removed.size + found.added.size + at].1
      == ["shifted", shift.was.route, span_of(shift.was), span_of(shift.now)]
  }

  found.removed.map(ride => row_at(ride, ["removed", ride.route, span_of(ride)]))
    + found.added.map(ride => row_at(ride, ["added", ride.route, "", span_of(ride)]))
    + found.shifted.map(shift => row_at(shift.was, [
      "shifted",
      shift.was.route,
      span_of(shift.was),
      span_of(shift.now),
    ]))
}

// Rows are in the order of their rides' departures.
fn row_at(ride: Ride, take cells: List<Text>) -> (Int, List<Text>) { (ride.leaves, cells) }

fn span_of(ride: Ride) -> Text { "{times.show(ride.leaves)} to {times.show(ride.arrives)}" }
