// A collection that may hold several copies of an item, as a timetable may of a trip.

pub type Bag<T: Key + Copy + Owned> { copies: Map<T, Int> }
  claim every _, count in @copies { count > 0 }

pub spec fn copies_in<T: Exact>(items: [T], item: T) -> Int { items.count(each => each == item) }

pub fn Bag.of<T: Key + Copy + Owned>(items: [T]) -> Bag<T> {
  claim every item: T { result.count(item) == copies_in(items, item) }

  var bag = Bag<T> { copies: Map() }
  bag.add_all(items)
  bag
}

pub fn Bag.count(self, item: T) -> Int { @copies.get(item) else 0 }

// One of each item. The same additions and removals always give the same order, which sealed
// editions rely on.
pub fn Bag.distinct_items(self) -> List<T> { @copies.keys() }

pub fn Bag.items(self) -> List<T> {
  claim every item: T { copies_in(result, item) == @count(item) }

  var all = List<T>()
  for item, count in @copies {
    invariant every other: T {
      copies_in(all, other) == if _rest.has(other) { 0 } else { @count(other) }
    }

    all.append(List.filled(count, item))
  }

  all
}

pub fn Bag.add(edit self, item: T) {
  claim every other: T {
    @count(other) == (old self).count(other) + Int(other == item)
  }

  @copies.get_or_insert(item, 0) += 1
}

pub fn Bag.add_all(edit self, items: [T]) {
  claim every other: T {
    @count(other) == (old self).count(other) + copies_in(items, other)
  }

  for item in items { @add(item) }
}

// Removes one copy, and returns false if there was none.
pub fn Bag.remove(edit self, item: T) -> Bool {
  claim result == ((old self).count(item) > 0)
  claim every other: T {
    @count(other) == (old self).count(other) - Int(result and other == item)
  }

  edit count = @copies.get(item) else return false
  if count > 1 { count -= 1 } else { @copies.swap_remove(item) }
  true
}

// Removes one copy for each of `items`, and returns those for which there was none left.
pub fn Bag.remove_all(edit self, items: [T]) -> List<T> {
  claim every other: T {
    @count(other) == max((old self).count(other) - copies_in(items, other), 0)
  }

  claim every other: T {
    copies_in(result, other) == max(copies_in(items, other) - (old self).count(other), 0)
  }

  var missing = List<T>()
  for item in items {
    if not @remove(item) { missing.push(item) }
  }

  missing
}

// Returns `items` in their order, less one copy for each of `others`.
pub fn without<T: Key + Copy + Owned>(items: [T], others: [T]) -> List<T> {
  claim every item: T {
    copies_in(result, item) == max(copies_in(items, item) - copies_in(others, item), 0)
  }

  var bag = Bag.of(others)
  bag.remove_all(items)
}

expect without([1, 2, 2, 3, 2], [2, 4, 1]) == [2, 3, 2]
