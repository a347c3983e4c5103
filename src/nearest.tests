test "a time goes to its nearest, in lists that aren't sorted" {
  expect pairs([30, 10], [12, 90, 29], 5)
    == [Pair { before: 0, after: 2 }, Pair { before: 1, after: 0 }]
}

test "a tie goes to the earlier time" {
  expect pairs([10], [15, 5], 5) == [Pair { before: 0, after: 1 }]
}

type Minute = Int where 0 <= it <= 40

test "no two times are nearer to each other than to their partners" (
  before: List<Minute>,
  after: List<Minute>,
) {
  // An unpaired time counts as just too far from a partner.
  var gaps_before = List.filled(before.size, 11), gaps_after = List.filled(after.size, 11)
  for pair in pairs(before.map(time => Int(time)), after.map(time => Int(time)), 10) {
    gap = (before[pair.before] - after[pair.after]).abs()
    expect gap <= 10 and gaps_before[pair.before] == 11 and gaps_after[pair.after] == 11
    gaps_before[pair.before] = gap
    gaps_after[pair.after] = gap
  }

  for i, a in before {
    for j, b in after { expect (a - b).abs() >= min(gaps_before[i], gaps_after[j]) }
  }
}
