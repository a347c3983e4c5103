type Line = red | blue
data Train { line: Line, minute: u8 }

fn compare(before: [Train], after: [Train]) -> Difference<Train> {
  between(
    before,
    after,
    train => train.line,
    train => Interval { start: Int(train.minute) * 60, length: 600 },
  )
}

fn red(minute: u8) -> Train { Train { line: :red, minute } }

test "what didn't move is left out, even if it's nearest to something that did" {
  expect compare([red(0), red(10)], [red(10), red(11)])
    == Difference { added: [], removed: [], shifted: [Shift { was: red(0), now: red(11) }] }
}

test "a shift is of half an hour at most" {
  expect compare([red(0)], [red(30)]).shifted.size == 1
  expect compare([red(0)], [red(31)])
    == Difference { added: [red(31)], removed: [red(0)], shifted: [] }
}

test "one of two copies can be removed" {
  expect compare([red(5), red(5)], [red(5)])
    == Difference { added: [], removed: [red(5)], shifted: [] }
}

test "a difference doesn't apply to what lacks its removals" {
  var trains = Bag.of([red(1)])
  expect not compare([red(2)], []).apply_to(edit trains)
}

test "shifts stay in their series, and none is missed" (before: List<Train>, after: List<Train>) {
  found = compare(before, after)
  for shift in found.shifted { expect is_near(shift.was, shift.now) }
  for was in found.removed { expect not found.added.any(now => is_near(was, now)) }

  var trains = Bag.of(before)
  expect found.apply_to(edit trains)
  for train in before + after {
    expect trains.count(train) == after.count(each => each == train)
  }
}

fn is_near(a: Train, b: Train) -> Bool {
  a.line == b.line and (Int(a.minute) - b.minute).abs() <= 30
}
