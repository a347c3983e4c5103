test "a time goes to its nearest, in lists that aren't sorted" {
  expect pairs([30, 10], [12, 90, 29], 5)
    == [Pair { before: 0, after: 2 }, Pair { before: 1, after: 0 }]
}

test "a tie goes to the earlier time" {
  expect pairs([10], [15, 5], 5) == [Pair { before: 0, after: 1 }]
}

type Minute = Int where 0 <= it <= 40

test "no two times are nearer to each other than to their partners" (
  before: List<Minute>,
  after: List<Minute>,
) {
  // An unpaired time counts as just too far from a partner.
  var gaps_before = List.filled(before.size, 11), gaps_after = List.filled(after.size, 11)
  for pair in pairs(before.map(time => Int(time)), after.map(time => Int(time)), 10) {
    gap = (before[pair.before] - after[pair.after]).abs()
    expect gap <= 10 and gaps_before[pair.before] == 11 and gaps_after[pair.after] == 11
    gaps_before[pair.before] = gap
    gaps_after[pair.after] = gap
  }

  for i, a in before {
    for j, b in after { expect (a - b).abs() >= min(gaps_before[i], gaps_after[j]) }
  }
}

// The lengths that are paired, of intervals that are each given as a start and a length.
fn paired_lengths(before: [(Int, Int)], after: [(Int, Int)]) -> List<(Int, Int)> {
  was = before.map(((start, length)) => Interval { start, length })
  now = after.map(((start, length)) => Interval { start, length })
  interval_pairs(was, now, 5).map(pair => (was[pair.before].length, now[pair.after].length))
}

test "of intervals that start together, the closest lengths go first, and then the shortest" {
  expect paired_lengths([(0, 10), (0, 20)], [(1, 19), (1, 90)]) == [(20, 19), (10, 90)]
  expect paired_lengths([(0, 30), (0, 10)], [(each(-1, 0, 1), 20)]) == [(10, 20)]
  expect paired_lengths([(0, 20)], [(1, 30), (1, 10)]) == [(20, 10)]
}

test "lengths don't outweigh a nearer start, or an earlier one that's as near" {
  expect paired_lengths([(0, 10)], [(2, 10), (each(1, -2), 30)]) == [(10, 30)]
  expect paired_lengths([(0, 10), (0, 30)], [(1, 12), (2, 10)]) == [(10, 12), (30, 10)]
}
