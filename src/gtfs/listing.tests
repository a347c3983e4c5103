import random
import /src/samples { town }

// Why the sample town is refused, if one of its files has these contents.
fn refusal(name: Str, contents: [u8]) -> Text {
  var files = town("t,r1,work,", "")
  files[name] = contents
  _ = load(files) catch e { return "{e}" }
  "accepted"
}

test "a repeated stop or route ID is refused" {
  expect refusal("stops.txt", "stop_id\nA\nA")
    == `stops.txt, line 3: stop_id is "A", but has to be unique`
  expect refusal("routes.txt", "route_id\nr1\nr1")
    == `routes.txt, line 3: route_id is "r1", but has to be unique`
}

test "a list of holidays that can't be read is refused, and not skipped" {
  (file, header) = ("calendar_dates.txt", "service_id,date,exception_type")
  expect refusal(file, [0xFF]) == "{file}: the file isn't UTF-8"
  expect refusal(file, "\"{header}").starts_with("{file}, line 1: ")
  expect refusal(file, "{header}\nwork,20270104,3").ends_with("but has to be 1 or 2")
  expect refusal(file, "{header}\nwork,270104,2").ends_with("but has to be a date, as YYYYMMDD")
}

test "an export needs its stops, routes and trips" {
  name = each("stops.txt", "routes.txt", "trips.txt")
  var files = town("", "")
  files.swap_remove(name)
  expect load(files) fails tables.Invalid { reason: "the file is missing", .. }
}

test "a route goes by its short name, or else its long one, or else its ID" {
  var files = town("a,r1,work,\nb,r2,work,\nc,r3,work,", "")
  files["routes.txt"].extend("r3,,\n")
  expect load(files).labels.map(label => label.route) == ["1", "Night Owl", "r3"]
}

// Each has the ways to write one letter: in either case, and with any accent apart from it.
table Letter   | spellings: Str {
  i            | "i I ı İ I\u{307} i\u{307}"
  i_circumflex | "î Î i\u{302} I\u{302} ı\u{302} İ\u{302}"
  o            | "o O"
  o_umlaut     | "ö Ö o\u{308} O\u{308}"
  z            | "z Z"
  z_dot        | "ż Ż z\u{307} Z\u{307}"
  sigma        | "σ ς Σ"
}

fn spelled(letters: [Letter], edit rng: random.Rng) -> Text {
  var text = ""
  for letter in letters {
    ways = letter.spellings.words().list()
    text.add(ways[rng.below(ways.size)])
  }

  text
}

test "a name is found by the same letters, however they're written, and by no others" (
  start: List<Letter>,
  seed: u64,
) {
  var rng = random.new(seed), places = Map<Text, Place>()
  for last in Letter.all {
    places[last.name] = Place { name: spelled(start + [last], edit rng), station: "" }
  }

  for last in Letter.all {
    expect ids_named(places, spelled(start + [last], edit rng)).keys() == ["{last.name}"]
  }
}
