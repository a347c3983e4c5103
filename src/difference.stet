// What turns one collection of trips, or of a rider's rides, into another. Neither has IDs or an
// order, so renumbering them can't make a difference.
import ./bag { Bag, copies_in }
import ./nearest { Interval }

// In seconds. Something that moves further than this was removed, and another was added.
pub const max_shift = 30 * 60

pub data Shift<T> { was: T, now: T }
pub data Difference<T> { added: List<T>, removed: List<T>, shifted: List<Shift<T>> }

pub fn Difference.is_empty(self) -> Bool {
  @added.is_empty() and @removed.is_empty() and @shifted.is_empty()
}

pub fn Difference.map<T, U>(self, convert: fn(T) -> U) -> Difference<U> {
  Difference {
    added: @added.map(convert),
    removed: @removed.map(convert),
    shifted: @shifted.map(shift => Shift { was: convert(shift.was), now: convert(shift.now) }),
  }
}

// How many copies of `item` a difference takes away, and how many it brings.
pub spec fn copies_lost<T: Equal>(difference: Difference<T>, item: T) -> Int {
  copies_in(difference.removed, item) + difference.shifted.count(shift => shift.was == item)
}

pub spec fn copies_gained<T: Equal>(difference: Difference<T>, item: T) -> Int {
  copies_in(difference.added, item) + difference.shifted.count(shift => shift.now == item)
}

// Leaves out what's in both lists, and matches the rest by the nearest `interval` in a `series`.
pub fn between<T: Key + Copy + Owned, K: Key + Copy + Owned>(
  before: [T],
  after: [T],
  series: pure fn(T) -> K,
  interval: pure fn(T) -> Interval,
) -> Difference<T> {
  // It has all that changed, and nothing else.
  claim every item: T {
    copies_lost(result, item) == max(copies_in(before, item) - copies_in(after, item), 0)
  }

  claim every item: T {
    copies_gained(result, item) == max(copies_in(after, item) - copies_in(before, item), 0)
  }

  // It's empty exactly when the lists are the same but for their order.
  claim result.is_empty() == every item: T { copies_in(before, item) == copies_in(after, item) }

  // A shift stays in its series, and is of half an hour at most.
  claim every shift in result.shifted {
    series(shift.was) == series(shift.now)
      and -1800 <= interval(shift.now).start - interval(shift.was).start <= 1800
  }

  gone = bag.without(before, after)
  fresh = bag.without(after, before)
  shifted = nearest_shifts(gone, fresh, series, interval)
  added = unmatched(fresh, shifted.map(shift => shift.now))
  removed = unmatched(gone, shifted.map(shift => shift.was))

  // If there's any change, the first one shows an item on which the lists differ.
  prove if added.size > 0 { copies_in(after, added[0]) > copies_in(before, added[0]) }
  prove if removed.size > 0 { copies_in(before, removed[0]) > copies_in(after, removed[0]) }
  prove if shifted.size > 0 {
    copies_in(before, shifted[0].was) > copies_in(after, shifted[0].was)
  }

  Difference { added, removed, shifted }
}

fn nearest_shifts<T: Copy + Owned, K: Key + Copy + Owned>(
  gone: [T],
  fresh: [T],
  series: pure fn(T) -> K,
  interval: pure fn(T) -> Interval,
) -> List<Shift<T>> {
  claim every shift in result {
    series(shift.was) == series(shift.now)
      and -max_shift <= interval(shift.now).start - interval(shift.was).start <= max_shift
  }

  fresh_by_series = fresh.group_by(series)
  var shifts = List<Shift<T>>()
  for key, was in gone.group_by(series) {
    now = fresh_by_series.get(key) else continue
    for pair in nearest.pairs(was.map(interval), now.map(interval), max_shift) {
      shifts.push(Shift { was: was[pair.before], now: now[pair.after] })
    }
  }

  shifts
}

fn unmatched<T: Key + Copy + Owned>(items: [T], matched: [T]) -> List<T> {
  claim every item: T {
    copies_in(result, item) == copies_in(items, item) - copies_in(matched, item)
  }

  if not bag.without(matched, items).is_empty() { panic("nothing is matched twice") }
  bag.without(items, matched)
}

// Returns false, with `items` partly changed, if the difference takes away something that they
// lack.
pub fn Difference.apply_to<T: Key + Copy + Owned>(self, edit items: Bag<T>) -> Bool {
  claim result == every item: T { copies_lost(self, item) <= (old items).count(item) }
  claim if result {
    every item: T {
      items.count(item)
        == (old items).count(item) - copies_lost(self, item) + copies_gained(self, item)
    }
  }

  missing = items.remove_all(@removed + @shifted.map(shift => shift.was))
  items.add_all(@added + @shifted.map(shift => shift.now))
  prove if missing.size > 0 {
    copies_lost(self, missing[0]) > (old items).count(missing[0])
  }

  missing.is_empty()
}

// Applying the difference between two lists to the first gives the second. This is here for its
// claim, and nothing calls it.
pub fn leads_to_after<T: Key + Copy + Owned, K: Key + Copy + Owned>(
  before: [T],
  after: [T],
  series: pure fn(T) -> K,
  interval: pure fn(T) -> Interval,
) -> ProofOnly<Bool> {
  claim result

  var items = Bag.of(before)
  fits = between(before, after, series, interval).apply_to(edit items)
  proof_only(fits and every item: T { items.count(item) == copies_in(after, item) })
}
