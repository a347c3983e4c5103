// Pairs the intervals in one list with the nearest in another, by their starts and then by their
// lengths.

pub data Interval { start: Int, length: Int }

// A position in each list.
pub data Pair { before: Size, after: Size }

// Pairs the two intervals whose starts are nearest, then the nearest of the rest, and so on while
// they're at most `max_gap` apart. Of equally near pairs, the earlier goes first. Where intervals
// that start together leave a choice, their lengths are paired by the same rule.
pub fn pairs(before: [Interval], after: [Interval], max_gap: Int) -> List<Pair> {
  claim every pair in result {
    before.get(pair.before) is some(a)
      and after.get(pair.after) is some(b)
      and -max_gap <= a.start - b.start <= max_gap
  }

  var was = by_start(before), now = by_start(after), found = List<Pair>()
  old_starts = was.map(group => Pile { value: group.start, size: group.members.size })
  new_starts = now.map(group => Pile { value: group.start, size: group.members.size })
  for near in meetings(old_starts, new_starts, max_gap) {
    invariant every at, group in was {
      group.is_of(before) and old_starts.get(at)?.value == group.start
    }

    invariant every at, group in now {
      group.is_of(after) and new_starts.get(at)?.value == group.start
    }

    found.append(take_by_length(edit was[near.before].members, edit now[near.after].members))
  }

  found
}

// The unpaired intervals that start together, shortest first.
data Group { start: Int, members: List<Member> }

// The interval at position `index` in its list.
data Member { index: Size, length: Int }

spec fn Group.is_of(self, intervals: [Interval]) -> Bool {
  every member in @members { intervals.get(member.index)?.start == @start }
}

fn by_start(intervals: [Interval]) -> List<Group> {
  claim every group in result { group.is_of(intervals) }

  var order: List<Size> = List.filled_by(intervals.size, at => at)
  order.sort_by(at => (intervals[at].start, intervals[at].length))

  var groups = List<Group>()
  for index in order {
    Interval { start, length } = intervals[index]
    if groups.last()?.start == start {
      groups[groups.size - 1].members.push(Member { index, length })
    } else {
      groups.push(Group { start, members: [Member { index, length }] })
    }
  }

  groups
}

// Takes pairs out of two groups, the closest in length first, until one of them is empty.
fn take_by_length(edit was: List<Member>, edit now: List<Member>) -> List<Pair> {
  claim every member in was { (old was).has(member) }
  claim every member in now { (old now).has(member) }
  claim every pair in result {
    (any member in old was { member.index == pair.before })
      and any member in old now { member.index == pair.after }
  }

  // Usually there's no choice to make.
  if was.size == 1 and now.size == 1 {
    return [Pair { before: was.remove(0).index, after: now.remove(0).index }]
  }

  (in_was, in_now) = (contenders(was, now), contenders(now, was))
  closest = meetings(
    in_was.map(at => Pile { value: was[at].length, size: 1 }),
    in_now.map(at => Pile { value: now[at].length, size: 1 }),
    Int.max_value(),
  ).map(pair => Pair { before: in_was[pair.before], after: in_now[pair.after] })

  found = closest.map(pair => Pair { before: was[pair.before].index, after: now[pair.after].index })
  was = without(was, closest.map(pair => pair.before))
  now = without(now, closest.map(pair => pair.after))
  found
}

// The positions in `group` that could be paired with one of `others`. A large group can meet
// thousands of small ones, so it mustn't be searched whole each time.
//
// Each of `others` would take the nearest member on one side of it that's still free. So it marks
// one on each side, and passes over those that the rest have marked on that side.
fn contenders(group: [Member], others: [Member]) -> List<Size> {
  if group.size <= 2 * others.size { return List.filled_by(group.size, at => at) }

  splits = others.map(other => group.partition_point(member => member.length < other.length))
  var marked = Set<Size>(), above = -1, below: Int = group.size
  for split in splits {
    above = max(split, above + 1)
    if above < group.size { marked.add(above) }
  }

  for split in reverse splits {
    below = min(split, below) - 1
    if below >= 0 { marked.add(below) }
  }

  marked.keys()
}

fn without(group: [Member], positions: [Size]) -> List<Member> {
  claim every member in result { group.has(member) }

  var rest = List<Member>(), from = 0
  rest.reserve(group.size - positions.size)
  for at in positions.sorted() {
    rest.extend(group[from..at])
    from = at + 1
  }

  rest.extend(group[from..])
  rest
}

// Some things that have the same start, or the same length.
data Pile { value: Int, size: Size }

type Side = before | after
data Point { value: Int, size: Size, side: Side, index: Size }

// Two points from different sides, with nothing unpaired between them.
data Gap { width: Int, left: Size, right: Size }

fn is_narrower(a: Gap, b: Gap) -> Bool { (a.width, a.left) < (b.width, b.left) }

spec fn is_from(point: Point, before: [Pile], after: [Pile]) -> Bool {
  (if point.side == :before { before } else { after }).get(point.index)?.value == point.value
}

spec fn lies_between(gap: Gap, points: [Point]) -> Bool {
  points.get(gap.left) is some(a)
    and points.get(gap.right) is some(b)
    and a.side != b.side
    and gap.width == b.value - a.value
    and gap.left < gap.right
}

// The piles that meet, in order: the two nearest, then the nearest of the rest, and so on while
// they're at most `max_gap` apart. Of equally near ones, the lower go first. A meeting uses up the
// smaller pile, and as much of the larger.
//
// The nearest are always neighbors, so this keeps the piles that are left in a linked list, and
// considers only the gaps between neighbors.
fn meetings(before: [Pile], after: [Pile], max_gap: Int) -> List<Pair> {
  claim every pair in result {
    before.get(pair.before) is some(a)
      and after.get(pair.after) is some(b)
      and -max_gap <= a.value - b.value <= max_gap
  }

  var points = List<Point>()
  for index, Pile { value, size } in before {
    points.push(Point { value, size, side: :before, index })
  }

  for index, Pile { value, size } in after {
    points.push(Point { value, size, side: :after, index })
  }

  prove every point in points { is_from(point, before, after) }
  points.sort_by_int(point => point.value)

  var previous = List.filled_by(points.size, at => at - 1)
  var next = List.filled_by(points.size, at => at + 1)
  var unpaired = points.map(point => point.size)
  var gaps = Heap<Gap>()
  for at in 1..points.size { consider(edit gaps, points, at - 1, at) }

  var found = List<Pair>()
  while gaps.pop(is_narrower) is some(gap) and gap.width <= max_gap {
    invariant every each in gaps.items() { lies_between(each, points) }

    used = min(unpaired[gap.left], unpaired[gap.right])
    if used == 0 { continue }
    unpaired[gap.left] -= used
    unpaired[gap.right] -= used
    found.push(pair_of(points[gap.left], points[gap.right]))

    left = if unpaired[gap.left] > 0 { gap.left } else { previous[gap.left] }
    right = if unpaired[gap.right] > 0 { gap.right } else { next[gap.right] }
    if left >= 0 { next[left] = right }
    if right < points.size { previous[right] = left }
    if left >= 0 and right < points.size { consider(edit gaps, points, left, right) }
  }

  found
}

fn consider(edit gaps: Heap<Gap>, points: [Point], left: Size, right: Size) {
  require left < right
  claim every gap in gaps.items() { (old gaps).items().has(gap) or lies_between(gap, points) }

  if points[left].side == points[right].side { return }
  gaps.push(Gap { width: points[right].value - points[left].value, left, right }, is_narrower)
}

fn pair_of(a: Point, b: Point) -> Pair {
  match a.side {
    :before => Pair { before: a.index, after: b.index }
    :after => Pair { before: b.index, after: a.index }
  }
}
