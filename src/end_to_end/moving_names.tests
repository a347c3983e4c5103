// Drawn weeks in which stops' names come, go, move and clash with an ID.
import io
import random
import system { FakeDisk }
import /src/archive
import /src/days { Weekdays }
import /src/gtfs/tables { Files }
import /src/main { Refusal, ask_changes, ask_departures, ask_outlook, gained_at, seal_week }
import /src/samples { january, town }
import /src/stops { NoStop }

// A week's stops, which may be missing. A bus leaves the stop "elm" for C at 08:00, and one leaves
// "B" at 10:00. The station "S" holds B. One of the names is also an ID.
type Name = elm | oak | ash
type EarlyDay = Int where 1 <= it <= 3
data Stops { elm: Name?, b: Name?, station: Name?, published: EarlyDay, imported: EarlyDay }

fn Stops.places(self) -> List<(Text, Name)> {
  var places = List<(Text, Name)>()
  if @elm is some(name) { places.push(("elm", name)) }
  if @b is some(name) { places.push(("B", name)) }
  if @station is some(name) { places.push(("S", name)) }
  places
}

fn hour_from(id: Str) -> Str {
  if id == "B" { "10" } else { "08" }
}

fn Stops.export(self) -> Files {
  var stops = "stop_id,stop_name,parent_station\nC,Cedar,\n", trips = "", rows = ""
  for (id, name) in @places() {
    stops.add(
      "{id},{name.name.upper_ascii()},{if id == "B" and @station is not none { "S" } else { "" }}\n"
    )
    if id == "S" { continue }
    trips.add("{id},r1,work,\n")
    rows.add("{id},{hour_from(id)}:00:00,,{id},1,\n{id},{hour_from(id)}:20:00,,C,2,\n")
  }

  var files = town(trips, rows)
  files["stops.txt"] = stops.into_bytes()
  files
}

fn Stops.bearing(self, wanted: Name) -> List<Text> {
  @places().filter(((_, name)) => name == wanted).map(((id, _)) => id)
}

// The positions of consecutive weeks, in the order of their imports.
fn import_order(weeks: [Stops]) -> List<Int> {
  List.filled_by(weeks.size, index => index).sorted_by(index => weeks[index].imported)
}

fn seal_weeks(weeks: [Stops]) {
  for index in import_order(weeks) {
    seal_week(weeks[index].export(), index, weeks[index].published)
  }
}

// A model of the week that says what a name means where it's missing. A question uses one or more
// weeks, and is about the last of them.
fn source_of(weeks: [Stops], name: Name, used: [Int]) -> Int? {
  order = import_order(weeks)
  having = order.filter(index => not weeks[index].bearing(name).is_empty())
  started = having.filter(index => index <= used[used.size - 1])
  if not started.is_empty() {
    return started.sorted_by(index => weeks[index].published).last()
  }

  first = try having.first()
  earlier = order[..try order.find(first)]
  was_an_id =
    name == :elm and earlier.any(index => used.has(index) and weeks[index].elm is not none)
  if was_an_id { none } else { first }
}

// A model of the places that a name means in one of these weeks.
fn meant_by(weeks: [Stops], week: Stops, name: Name, used: [Int]) -> List<(Text, Name)> {
  ids: List<Text> = if name == :elm and week.elm is not none {
    ["elm"]
  } else if not week.bearing(name).is_empty() {
    week.bearing(name)
  } else {
    weeks[source_of(weeks, name, used) else return []].bearing(name)
  }

  week.places()
    .filter(((id, _)) => ids.has(id) or (id == "B" and week.station is not none and ids.has("S")))
}

fn check_stops_against_model(weeks: [Stops]) {
  seal_weeks(weeks)
  sealed = archive.open("store")
  for name in Name.all {
    for index, week in weeks {
      // Friday's service days are all in its own week.
      friday = january(8 + 7 * index)
      places = meant_by(weeks, week, name, [index])
      if places.is_empty() {
        expect ask_departures(sealed, name.name, friday) fails NoStop { .. }
        continue
      }

      leaving = places.filter(((id, _)) => id != "S")
      expect ask_departures(sealed, name.name, friday)
          .lines()[2..]
          .map(line => line.words().list().join(" "))
        == leaving.map(((id, own)) => "{hour_from(id)}:00 1 Cedar {own.name.upper_ascii()}")

      // A week is only compared with the one before if that was published first.
      before = weeks.get(index - 1) else continue
      if (week.published, week.imported) < (before.published, before.imported) { continue }
      was = meant_by(weeks, before, name, [index - 1, index])
      now = meant_by(weeks, week, name, [index - 1, index])
      printed = ask_changes(sealed, name.name, "Cedar", friday)
      for (stop, minute) in [("elm", 8 * 60), ("B", 10 * 60)] {
        expect gained_at(printed, minute)
          == now.count(((id, _)) => id == stop) - was.count(((id, _)) => id == stop)
      }
    }
  }
}

test "stops are found as a model says, as their names come, go and move" (weeks: [Stops; 3])
    with Fs, Disk, FileInfo, FileControl = FakeDisk.new() {
  check_stops_against_model(weeks)
}

// Generated weeks lack too many stops for a name to move often, so these come from a seed.
fn draw_weeks(seed: u64) -> List<Stops> {
  var rng = random.new(seed)
  List.filled_by(3, _ => Stops {
    elm: Name.all.get(rng.below(4)),
    b: Name.all.get(rng.below(4)),
    station: Name.all.get(rng.below(4)),
    published: 1 + rng.below(3),
    imported: 1 + rng.below(3),
  })
}

test "stops are found as a model says, when most weeks have them" (seed: u64)
    with Fs, Disk, FileInfo, FileControl = FakeDisk.new() {
  check_stops_against_model(draw_weeks(seed))
}

// What both questions say of each name, on Mondays and Fridays before week `until`. A Monday's
// answers use the week before too. Those that are refused are left out.
fn answers_before(until: Int) -> Map<Text, Text> {
  sealed = archive.open("store")
  var answers = Map<Text, Text>()
  for day in [4, 8, 11, 15][..2 * until] {
    for name in Name.all {
      {
        answers["departures {name} {day}"] = ask_departures(sealed, name.name, january(day))
      } catch Refusal(_) | NoStop(_) {}

      {
        answers["changes {name} {day}"] = ask_changes(sealed, name.name, "Cedar", january(day))
      } catch Refusal(_) | NoStop(_) {}
    }
  }

  answers
}

fn check_earlier_answers_stay(weeks: [Stops]) {
  io.make_folders("store")
  for index in import_order(weeks) {
    before = answers_before(index)
    seal_week(weeks[index].export(), index, weeks[index].published)
    after = answers_before(index)
    for question, answer in before { expect after.get(question) == answer }
  }
}

test "an import changes no answer for a day before it starts, whatever it calls the stops" (
  seed: u64,
) with Fs, Disk, FileInfo, FileControl = FakeDisk.new() {
  check_earlier_answers_stay(draw_weeks(seed))
}

test "a future edition doesn't take over a stop's ID by using it as a name"
    with Fs, Disk, FileInfo, FileControl = FakeDisk.new() {
  without_id = Stops { elm: none, b: :oak, station: none, published: 1, imported: 1 }
  (with_id, future) = (Stops { ..without_id, elm: :ash }, Stops { ..without_id, b: :elm })
  check_earlier_answers_stay(each([with_id, without_id, future], [without_id, with_id, future]))
}

const fridays = Weekdays { numbers: [5] }

// The outlook on Fridays from the second week on. A Friday's service days are all in its own week.
fn friday_outlook(name: Name, weeks: Int) -> Text? {
  sealed = archive.open("store")
  ask_outlook(sealed, name.name, "Cedar", january(11), weeks, fridays) catch NoStop(_) {
    return none
  }
}

test "an outlook's stops mean what they do on its first day" (seed: u64)
    with Fs, Disk, FileInfo, FileControl = FakeDisk.new() {
  weeks = draw_weeks(seed)
  seal_weeks(weeks)
  for name in Name.all {
    // It uses all three weeks, and is about the second.
    meant = weeks.map(week => meant_by(weeks, week, name, [0, 2, 1]).map(((id, _)) => id))
    answer = friday_outlook(name, 2)
    expect (answer is none) == meant.all(ids => ids.is_empty())

    paragraphs = (answer else continue).split_text("\n\n").list()
    for index in 1..3 {
      own = paragraphs.first_where(each => each.contains("Fri {january(8 + 7 * index)}"))
        else panic("each day is accounted for")
      for (stop, minute) in [("elm", 8 * 60), ("B", 10 * 60)] {
        expect gained_at(own, minute)
          == meant[index].count(id => id == stop) - meant[0].count(id => id == stop)
      }
    }
  }
}

fn check_republishing(weeks: [Stops], count: Int) {
  seal_weeks(weeks)
  answers = Name.all.map(name => friday_outlook(name, count))

  latest = import_order(weeks).sorted_by(index => weeks[index].published)[weeks.size - 1]
  seal_week(weeks[latest].export(), latest, 9)
  expect Name.all.map(name => friday_outlook(name, count)) == answers
}

test "republishing doesn't let a future edition turn a stop's ID into a name"
    with Fs, Disk, FileInfo, FileControl = FakeDisk.new() {
  without_id = Stops { elm: none, b: :oak, station: none, published: 1, imported: 1 }
  with_id = Stops { ..without_id, elm: :ash, published: 2 }
  check_republishing([without_id, with_id, Stops { ..without_id, b: :elm }], each(1, 2))
}

test "republishing changes no outlook, whatever the editions call the stops" (seed: u64)
    with Fs, Disk, FileInfo, FileControl = FakeDisk.new() {
  check_republishing(draw_weeks(seed), each(1, 2))
}
