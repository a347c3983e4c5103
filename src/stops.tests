import random

// Each has the ways to write one letter: in either case, and with any accent apart from it.
table Letter   | spellings: Str {
  i            | "i I ı İ I\u{307} i\u{307}"
  i_circumflex | "î Î i\u{302} I\u{302} ı\u{302} İ\u{302}"
  o            | "o O"
  o_umlaut     | "ö Ö o\u{308} O\u{308}"
  z            | "z Z"
  z_dot        | "ż Ż z\u{307} Z\u{307}"
  sigma        | "σ ς Σ"
}

fn spelled(letters: [Letter], edit rng: random.Rng) -> Text {
  var text = ""
  for letter in letters {
    ways = letter.spellings.words().list()
    text.add(ways[rng.below(ways.size)])
  }

  text
}

test "a name is found by the same letters, however they're written, and by no others" (
  start: List<Letter>,
  seed: u64,
) {
  var rng = random.new(seed), places = Map<Text, Place>()
  for last in Letter.all {
    places[last.name] = Place { name: spelled(start + [last], edit rng), station: "" }
  }

  for last in Letter.all {
    expect ids_named(places, spelled(start + [last], edit rng)).keys() == ["{last.name}"]
  }
}
