import random { Rng }

fn time_pairs(before: [Int], after: [Int], max_gap: Int) -> List<Pair> {
  was = before.map(start => Interval { start, length: 0 })
  now = after.map(start => Interval { start, length: 0 })
  pairs(was, now, max_gap)
}

test "a time goes to its nearest, in lists that aren't sorted" {
  expect time_pairs([30, 10], [12, 90, 29], 5)
    == [Pair { before: 0, after: 2 }, Pair { before: 1, after: 0 }]
}

test "a tie goes to the earlier time" {
  expect time_pairs([10], [15, 5], 5) == [Pair { before: 0, after: 1 }]
}

type Minute = Int where 0 <= it <= 40

test "no two times are nearer to each other than to their partners" (
  before: List<Minute>,
  after: List<Minute>,
) {
  // An unpaired time counts as just too far from a partner.
  var gaps_before = List.filled(before.size, 11), gaps_after = List.filled(after.size, 11)
  for pair in time_pairs(before.map(time => Int(time)), after.map(time => Int(time)), 10) {
    gap = (before[pair.before] - after[pair.after]).abs()
    expect gap <= 10 and gaps_before[pair.before] == 11 and gaps_after[pair.after] == 11
    gaps_before[pair.before] = gap
    gaps_after[pair.after] = gap
  }

  for i, a in before {
    for j, b in after { expect (a - b).abs() >= min(gaps_before[i], gaps_after[j]) }
  }
}

// The lengths that are paired, of intervals that are each given as a start and a length.
fn paired_lengths(before: [(Int, Int)], after: [(Int, Int)]) -> List<(Int, Int)> {
  was = before.map(((start, length)) => Interval { start, length })
  now = after.map(((start, length)) => Interval { start, length })
  pairs(was, now, 5).map(pair => (was[pair.before].length, now[pair.after].length))
}

test "of intervals that start together, the closest lengths go first, and then the shortest" {
  expect paired_lengths([(0, 10), (0, 20)], [(1, 19), (1, 90)]) == [(20, 19), (10, 90)]
  expect paired_lengths([(0, 30), (0, 10)], [(each(-1, 0, 1), 20)]) == [(10, 20)]
  expect paired_lengths([(0, 20)], [(1, 30), (1, 10)]) == [(20, 10)]
}

test "lengths don't outweigh a nearer start, or an earlier one that's as near" {
  expect paired_lengths([(0, 10)], [(2, 10), (each(1, -2), 30)]) == [(10, 30)]
  expect paired_lengths([(0, 10), (0, 30)], [(1, 12), (2, 10)]) == [(10, 12), (30, 10)]
}

// A slow model, which looks through all the pairs that are left for the best one.
fn model_pairs(
  take before: List<Interval>,
  take after: List<Interval>,
) -> List<(Interval, Interval)> {
  var found = List<(Interval, Interval)>()
  loop {
    var ranked = List<(List<Int>, Int, Int)>()
    for i, a in before {
      for j, b in after {
        (gap, stretch) = ((a.start - b.start).abs(), (a.length - b.length).abs())
        rank: List<Int> = [gap, min(a.start, b.start), stretch, min(a.length, b.length)]
        if gap <= 5 { ranked.push((rank, i, j)) }
      }
    }

    best = ranked.min() else return found
    found.push((before.remove(best.1), after.remove(best.2)))
  }
}

// They may all start together, or be spread thinly, so that a large group meets many small ones.
fn draw_intervals(edit rng: Rng) -> List<Interval> {
  (first, starts) = (rng.below(6), [1, 2, 12][rng.below(3)])
  (shortest, lengths) = (rng.below(20), [2, 8, 40][rng.below(3)])
  List.filled_by(rng.below(25), _ => Interval {
    start: first + rng.below(starts),
    length: shortest + rng.below(lengths),
  })
}

test "intervals are paired as a model says" (seed: u64) {
  var rng = random.new(seed)
  for _ in 0..10 {
    (before, after) = (draw_intervals(edit rng), draw_intervals(edit rng))
    expect pairs(before, after, 5).map(pair => (before[pair.before], after[pair.after]))
      == model_pairs(before, after)
  }
}
