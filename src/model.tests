// A slow, plain version of riders' questions, from SPEC.md, README.md and NOTES.md. It works on the
// drawn feeds themselves, and shares no code with the program.
import unicode
import ./feeds { Bus, Calendar, Feed, route_names }
import ./samples { january }

// An import. `number` is the edition's.
pub data Issue { number: Int, feed: Feed, published: Int, first: Int, last: Int }

fn Issue.rank(self) -> (Int, Int) { (@published, @number) }

fn governor(issues: [Issue], day: Int) -> Issue? {
  issues.filter(issue => issue.first <= day <= issue.last).max_by(issue => issue.rank())
}

// Monday is 0.
fn weekday(day: Int) -> Int { (day - 4).floor_mod(7) }

fn weekday_name(day: Int) -> Str {
  ["Monday", "Tuesday", "Wednesday", "Thursday", "Friday", "Saturday", "Sunday"][weekday(day)]
}

fn runs_weekly(calendar: Calendar, day: Int) -> Bool {
  calendar.weekly is some(row) and row.first <= day <= row.last and row.weekdays[weekday(day)]
}

fn Issue.is_holiday(self, day: Int) -> Bool {
  @feed.calendars.any(each => runs_weekly(each, day) and each.exceptions.get(day) == false)
}

// Each bus that sets out on a service day, and the minute at which it does.
fn Issue.buses_on(self, day: Int, weekly_only: Bool) -> List<(Bus, Int)> {
  var found = List<(Bus, Int)>()
  for bus in @feed.buses {
    calendar = @feed.calendars[bus.calendar]
    exception = if weekly_only { none } else { calendar.exceptions.get(day) }
    if not (exception else runs_weekly(calendar, day)) { continue }
    if bus.frequencies.is_empty() { found.push((bus, bus.start)) }
    for row in bus.frequencies {
      found.push((bus, row.from))
      for start in row.from + row.interval..row.until by row.interval { found.push((bus, start)) }
    }
  }

  found
}

fn is_meant(id: Str, asked: Str) -> Bool { id == asked or (asked == "Birch" and id is "B" | "D") }

table stop_name(id: Str) -> Str {
  "A"  => "Alder"
  "B"  => "Birch 1"
  "C"  => "Cedar"
  else => "Birch 2"
}

pub fn clock(minute: Int) -> Text {
  mark = ["-1", "", "+1", "+2"][minute.floor_div(1440) + 1]
  "{(minute.floor_mod(1440) / 60).zero_pad(2)}:{minute.floor_mod(60).zero_pad(2)}{mark}"
}

fn heading(issues: [Issue], day: Int) -> Text {
  source = if governor(issues, day) is some(own) {
    "edition {own.number}"
  } else {
    "which no edition covers"
  }

  "on {weekday_name(day)} {january(day)}, {source}\n"
}

// What `departures` prints, or none if it refuses the day.
pub fn departures(issues: [Issue], stop: Str, day: Int) -> Text? {
  var rows = List<List<Text>>()
  for service_day in day - 7..=day + 1 {
    issue = governor(issues, service_day) else continue
    for (bus, start) in issue.buses_on(service_day, false) {
      end = bus.calls.size - 1
      for call in bus.calls[..end].filter(call => call.can_board and is_meant(call.stop, stop)) {
        minute = (service_day - day) * 1440 + start + call.departs
        if not 0 <= minute < 1440 { continue }
        sign: Text = if bus.headsign == "" { stop_name(bus.calls[end].stop) } else { bus.headsign }
        var row: List<Text> = [clock(minute), route_names[bus.route], sign, stop_name(call.stop)]
        if service_day != day {
          row.push("({weekday_name(service_day)}'s service, edition {issue.number})")
        }

        rows.push(row)
      }
    }
  }

  if rows.is_empty() and governor(issues, day) is none { return none }
  title = "Departures from {stop} {heading(issues, day)}"
  if rows.is_empty() { return "{title}No departures.\n" }
  rows.sort_by(row => copy row[..4])
  rows.insert(0, ["Time", "Route", "To", "From"])
  title + unicode.format_table(rows, [])
}

// A rider who leaves between two minutes, both included. `last` may be on the next day.
pub data Question { origin: Text, destination: Text, day: Int, first: Int, last: Int, since: Int? }

// `via` has each stop on the way that lets riders on or off.
data Ride { leaves: Int, arrives: Int, route: Text, via: List<Text> }

// A service day in one edition.
data Source { issue: Issue, day: Int, weekly_only: Bool = false }

// Its rides, if its day begins at the minute `midnight`.
fn Source.rides(self, question: Question, midnight: Int) -> List<Ride> {
  var found = List<Ride>()
  for (bus, start) in @issue.buses_on(@day, @weekly_only) {
    for at, on in bus.calls {
      if not (on.can_board and is_meant(on.stop, question.origin)) { continue }
      later = bus.calls[at + 1..]
      off = later.find_where(call => call.can_alight and is_meant(call.stop, question.destination))
        else continue
      found.push(Ride {
        leaves: midnight + start + on.departs,
        arrives: midnight + start + later[off].arrives,
        route: route_names[bus.route],
        via: later[..off].filter(call => call.can_board or call.can_alight).map(call => call.stop),
      })
    }
  }

  found
}

// If the journey has run out, the last such weekday on which calendar.txt ran it.
fn Source.ran_out_after(self, question: Question) -> Int? {
  if not @rides(question, 0).is_empty() { return none }
  last = try List
    .filled_by(21, week => @day + 7 * (week - 10))
    .last_where(
      day => not Source { issue: @issue, day, weekly_only: true }.rides(question, 0).is_empty()
    )
  if last < @day { last } else { none }
}

// One of its dates, as `own` is compared with it.
fn Issue.beside(self, own: Source, day: Int) -> Source {
  weekly_only = day < own.day and @is_holiday(day) and not own.issue.is_holiday(own.day)
  Source { issue: self, day, weekly_only }
}

// Goes back a week at a time, until an edition that the rider has seen covers the day.
fn compared_with(issues: [Issue], day: Int, question: Question) -> Source? {
  own = Source { issue: try governor(issues, day), day }
  seen = issues.filter(issue => match question.since {
    some(number) =>
      issue.number == number or (issue.rank() < issues[number - 1].rank() and issue.number < number)
    none => issue.rank() < own.issue.rank()
  })

  for weeks in 0..10 {
    issue = governor(seen, day - 7 * weeks) else continue
    earlier = issue.beside(own, day - 7 * weeks)
    last = earlier.ran_out_after(question) else return earlier
    goes_back = issue.first <= last <= issue.last and own.ran_out_after(question) is none
    return if goes_back { issue.beside(own, last) } else { earlier }
  }

  none
}

// Lower is matched first: rides that are the same, then those with the same stops, then the
// nearest, and then the earliest. Where rides leave together, it's those whose lengths differ
// least, and then the shortest.
fn distance(was: Ride, now: Ride) -> List<Int> {
  (first, second) = if was.leaves <= now.leaves { (was, now) } else { (now, was) }
  kind = if was == now { 0 } else if was.via == now.via { 1 } else { 2 }
  (took, takes) = (was.arrives - was.leaves, now.arrives - now.leaves)
  [kind, second.leaves - first.leaves, first.leaves, (takes - took).abs(), min(took, takes)]
}

// Removes the best match from both lists, and returns it.
fn take_match(edit before: List<Ride>, edit after: List<Ride>) -> (Ride, Ride)? {
  var pairs = List<(Int, Int)>()
  for i, was in before {
    for j, now in after {
      if was.route == now.route and (was.leaves - now.leaves).abs() <= 30 { pairs.push((i, j)) }
    }
  }

  best = try pairs.min_by(((i, j)) => distance(before[i], after[j]))
  (before.remove(best.0), after.remove(best.1))
}

// Rides that are the same all count as having the stops that sort last among them.
fn Ride.going_one_way(self, all: [Ride]) -> Ride {
  same = all.filter(other => other == Ride { ..self, via: other.via })
  same.max_by(other => other.via) else panic("it's one of them")
}

fn Ride.span(self) -> Text { "{clock(@leaves)} to {clock(@arrives)}" }

// A row of a table of changes, with the rides that it shows.
data Row { rides: List<Ride>, cells: List<Text> }

// `source_for` gives what a service day is compared with.
fn change_rows(
  issues: [Issue],
  question: Question,
  source_for: fn(Int) -> Source?,
  tolerance: Int = 0,
) -> List<Row> {
  var before = List<Ride>(), after = List<Ride>()
  for day in question.day - 7..=question.day + 3 {
    issue = governor(issues, day) else continue
    earlier = source_for(day) else continue
    before.append(earlier.rides(question, (day - question.day) * 1440))
    after.append(Source { issue, day }.rides(question, (day - question.day) * 1440))
  }

  all = before + after
  before = before.map(ride => ride.going_one_way(all))
  after = after.map(ride => ride.going_one_way(all))

  var rows = List<Row>()
  while take_match(edit before, edit after) is some((was, now)) {
    is_small =
      [now.leaves - was.leaves, now.arrives - was.arrives].all(move => move.abs() <= tolerance)
    if not is_small and (question.wants(was) or question.wants(now)) {
      rows.push(Row { rides: [was, now], cells: ["shifted", was.route, was.span(), now.span()] })
    }
  }

  for ride in before.filter(each => question.wants(each)) {
    rows.push(Row { rides: [ride], cells: ["removed", ride.route, ride.span()] })
  }

  for ride in after.filter(each => question.wants(each)) {
    rows.push(Row { rides: [ride], cells: ["added", ride.route, "", ride.span()] })
  }

  rows.sorted_by(row => (row.rides[0].leaves, row.cells[..]))
}

fn Question.wants(self, ride: Ride) -> Bool { @first <= ride.leaves <= @last }

// How it's named, when `day` is compared with it.
fn Source.name(self, day: Int) -> Text {
  date = if @day < day { " on {january(@day)}" } else { "" }
  "edition {@issue.number}{date}{if @weekly_only { ", as if it weren't a holiday" } else { "" }}"
}

fn copies_of(ride: Ride, rides: [Ride]) -> Int {
  rides.count(each => each == Ride { ..ride, via: each.via })
}

// A line for each other service day that lost or gained a ride that's shown, unless the heading
// names both of its editions.
fn other_days(issues: [Issue], question: Question, shown: [Ride]) -> Text {
  named = (
    governor(issues, question.day)?.number,
    compared_with(issues, question.day, question)?.issue.number,
  )
  var text = ""
  for day in question.day - 7..=question.day + 3 {
    issue = governor(issues, day) else continue
    earlier = compared_with(issues, day, question) else continue
    if named == (some(issue.number), some(earlier.issue.number)) { continue }

    midnight = (day - question.day) * 1440
    (was, now) =
      (earlier.rides(question, midnight), Source { issue, day }.rides(question, midnight))
    if shown.all(ride => copies_of(ride, was) == copies_of(ride, now)) { continue }
    text.add("{weekday_name(day)}'s service is from edition {issue.number}, ")
    text.add("compared with {earlier.name(day)}\n")
  }

  text
}

// What `changes` prints, or none if it refuses the day.
pub fn changes(issues: [Issue], question: Question) -> Text? {
  Question { origin, destination, day, .. } = question
  var text = "Changes from {origin} to {destination} {heading(issues, day)}"
  rows = change_rows(issues, question, service_day => compared_with(issues, service_day, question))
  if compared_with(issues, day, question) is some(earlier) {
    text.add("Compared with {earlier.name(day)}\n")
    if rows.is_empty() { text.add("No changes.\n") }
  } else if governor(issues, day) is not none {
    text.add("No earlier edition has a {weekday_name(day)} to compare with.\n")
  } else if rows.is_empty() {
    return none
  }

  if rows.is_empty() { return text }
  text.add(other_days(issues, question, rows.flat_map(row => row.rides)))
  header: List<Text> = ["Change", "Route", "Was", "Now"]
  text + unicode.format_table([header] + rows.map(row => row.cells), [])
}

// Goes back a day at a time from `start`, to a covered one that falls on the same weekday as `day`.
fn usual(issues: [Issue], day: Int, start: Int) -> Source? {
  for earlier in reverse 0..start {
    if weekday(earlier) != weekday(day) { continue }
    covering =
      issues.filter(each => each.first <= earlier <= each.last).sorted_by(each => each.rank())
    issue =
      covering.last_where(each => each.published < earlier) else covering.first() else continue
    return Source { issue, day: earlier, weekly_only: issue.is_holiday(earlier) }
  }

  none
}

fn has_ride(issues: [Issue], question: Question) -> Bool {
  for day in question.day - 7..=question.day + 3 {
    issue = governor(issues, day) else continue
    rides = Source { issue, day }.rides(question, (day - question.day) * 1440)
    if rides.any(ride => question.wants(ride)) { return true }
  }

  false
}

fn date_list(chosen: [Int], asked: [Int]) -> Text {
  var runs: List<List<Text>> = [[]]
  for day in asked {
    if chosen.has(day) {
      runs[runs.size - 1].push("{weekday_name(day)[..3]} {january(day)}")
    } else {
      runs.push([])
    }
  }

  runs.retain(run => not run.is_empty())
  runs.map(run => if run.size == 1 { run[0] } else { "{run[0]} to {run[run.size - 1]}" }).join(", ")
}

// What `outlook` prints, or none if it refuses the days. Among `weekdays`, Monday is 0.
pub fn outlook(
  issues: [Issue],
  question: Question,
  weeks: Int,
  weekdays: [Int],
  tolerance: Int,
) -> Text? {
  Question { origin, destination, day: start, .. } = question
  asked = List.filled_by(7 * weeks, at => start + at).filter(day => weekdays.has(weekday(day)))
  var blocks = Map<List<List<Text>>, List<Int>>()
  var nudged = List<Int>(), same = List<Int>(), rideless = List<Int>()
  var new = List<Int>(), uncovered = List<Int>()
  for day in asked {
    daily = Question { ..question, day }
    rows = change_rows(issues, daily, service_day => usual(issues, service_day, start))
    left = change_rows(issues, daily, service_day => usual(issues, service_day, start), tolerance)
    if not left.is_empty() {
      blocks.get_or_insert(left.map(row => row.cells), []).push(day)
    }

    if governor(issues, day) is none {
      uncovered.push(day)
    } else if usual(issues, day, start) is none {
      new.push(day)
    } else if rows.is_empty() {
      if has_ride(issues, daily) { same.push(day) } else { rideless.push(day) }
    } else if left.is_empty() {
      nudged.push(day)
    }
  }

  if uncovered == asked { return none }
  dates = "{january(start)} to {january(start + 7 * weeks - 1)}"
  var paragraphs: List<Text> = ["Outlook from {origin} to {destination}, {dates}\n"]
  header: List<Text> = ["Change", "Route", "Was", "Now"]
  for rows, days in blocks {
    paragraphs.push("{date_list(days, asked)}\n{unicode.format_table([header] + rows, [])}")
  }

  labels = [
    "Only small shifts",
    "As usual",
    "No direct ride, as usual",
    "Nothing to compare with",
    "No edition covers",
  ]
  var lines = ""
  for index, days in [nudged, same, rideless, new, uncovered] {
    if not days.is_empty() { lines.add("{labels[index]}: {date_list(days, asked)}\n") }
  }

  if lines != "" { paragraphs.push(lines) }
  paragraphs.join("\n")
}
