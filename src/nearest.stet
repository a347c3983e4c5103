// Pairs the times in one list with the nearest times in another.
import ./bag

// A position in each list.
pub data Pair { before: Size, after: Size }

type Side = before | after
data Point { time: Int, side: Side, index: Size }

// Two points from different sides, with no unpaired point between them.
data Gap { width: Int, left: Size, right: Size }

fn is_narrower(a: Gap, b: Gap) -> Bool { (a.width, a.left) < (b.width, b.left) }

pub spec fn is_within(pair: Pair, before: [Int], after: [Int], max_gap: Int) -> Bool {
  before.get(pair.before) is some(a)
    and after.get(pair.after) is some(b)
    and -max_gap <= a - b <= max_gap
}

spec fn is_from(point: Point, before: [Int], after: [Int]) -> Bool {
  (if point.side == :before { before } else { after }).get(point.index) == point.time
}

spec fn lies_between(gap: Gap, points: [Point]) -> Bool {
  points.get(gap.left) is some(a)
    and points.get(gap.right) is some(b)
    and a.side != b.side
    and gap.width == b.time - a.time
    and gap.left < gap.right
}

// Pairs the two nearest times, then the nearest of the rest, and so on while they're at most
// `max_gap` apart. Of equally near pairs, the earlier goes first.
//
// The nearest pair are always neighbors in time, so this keeps the unpaired points in a linked list
// and considers only the gaps between neighbors.
pub fn pairs(before: [Int], after: [Int], max_gap: Int) -> List<Pair> {
  claim every pair in result { is_within(pair, before, after, max_gap) }

  var points = List<Point>()
  for index, time in before { points.push(Point { time, side: :before, index }) }
  for index, time in after { points.push(Point { time, side: :after, index }) }
  prove every point in points { is_from(point, before, after) }
  points.sort_by_int(point => point.time)

  var previous = List.filled_by(points.size, at => at - 1)
  var next = List.filled_by(points.size, at => at + 1)
  var is_paired = List.filled(points.size, false)
  var gaps = Heap<Gap>()
  for at in 1..points.size { consider(edit gaps, points, at - 1, at) }

  var found = List<Pair>()
  while gaps.pop(is_narrower) is some(gap) and gap.width <= max_gap {
    invariant every each in gaps.items() { lies_between(each, points) }

    if is_paired[gap.left] or is_paired[gap.right] { continue }
    is_paired[gap.left] = true
    is_paired[gap.right] = true
    found.push(pair_of(points[gap.left], points[gap.right]))

    (left, right) = (previous[gap.left], next[gap.right])
    if left >= 0 { next[left] = right }
    if right < points.size { previous[right] = left }
    if left >= 0 and right < points.size { consider(edit gaps, points, left, right) }
  }

  found
}

fn consider(edit gaps: Heap<Gap>, points: [Point], left: Size, right: Size) {
  require left < right
  claim every gap in gaps.items() { (old gaps).items().has(gap) or lies_between(gap, points) }

  if points[left].side == points[right].side { return }
  gaps.push(Gap { width: points[right].time - points[left].time, left, right }, is_narrower)
}

fn pair_of(a: Point, b: Point) -> Pair {
  match a.side {
    :before => Pair { before: a.index, after: b.index }
    :after => Pair { before: b.index, after: a.index }
  }
}

pub data Interval { start: Int, length: Int }

// Pairs the same starts as `pairs` does, in the same order. Where intervals that start together
// leave a choice, it pairs their lengths by that rule too.
pub fn interval_pairs(before: [Interval], after: [Interval], max_gap: Int) -> List<Pair> {
  claim every pair in result {
    is_within(pair, before.map(each => each.start), after.map(each => each.start), max_gap)
  }

  var unpaired_before = positions_by_start(before), unpaired_after = positions_by_start(after)
  var found = List<Pair>()
  for near in pairs(before.map(each => each.start), after.map(each => each.start), max_gap) {
    invariant is_by_start(unpaired_before, before) and is_by_start(unpaired_after, after)

    edit was = unpaired_before[before[near.before].start]
    edit now = unpaired_after[after[near.after].start]

    // The first pair with these two starts settled all of them.
    if was.is_empty() or now.is_empty() { continue }

    closest = pairs(
      was.map(at => before[at].length),
      now.map(at => after[at].length),
      Int.max_value(),
    ).map(pair => Pair { before: was[pair.before], after: now[pair.after] })
    was = bag.without(was, closest.map(pair => pair.before))
    now = bag.without(now, closest.map(pair => pair.after))
    found.append(closest)
  }

  found
}

spec fn is_by_start(groups: Map<Int, List<Size>>, intervals: [Interval]) -> Bool {
  every start, positions in groups {
    every at in positions { intervals.get(at)?.start == start }
  }
}

fn positions_by_start(intervals: [Interval]) -> Map<Int, List<Size>> {
  claim is_by_start(result, intervals)

  positions: List<Size> = List.filled_by(intervals.size, at => at)
  positions.group_by(at => intervals[at].start)
}
