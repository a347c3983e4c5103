import ./samples { january }

pub fn edition(number: Int, published: Int, first: Int, last: Int) -> Edition {
  Edition {
    number,
    published: january(published),
    covers: Span { first: january(first), last: january(last) },
  }
}

// The number of the edition that governs each of January's first days, or 0.
fn governors(editions: [Edition]) -> List<Int> {
  january(1).through(january(8)).map(day => governing(editions, day)?.number else 0)
}

test "a short edition interrupts a long one, and leaves the days around it" {
  expect governors([edition(1, 1, 2, 7), edition(2, 2, 4, 5)]) == [0, 1, 1, 2, 2, 1, 1, 0]
}

test "the latest published wins, and not the latest to start or to be imported" {
  expect governors([edition(1, 1, 5, 8), edition(2, 2, 1, 6)]) == [2, 2, 2, 2, 2, 2, 1, 1]
  expect governors([edition(1, 2, 3, 6), edition(2, 1, 1, 8)]) == [2, 2, 1, 1, 1, 1, 2, 2]
}

test "a correction on the same day wins, in a list of any order" {
  editions = [edition(1, 1, 1, 8), edition(2, 1, 1, 4)]
  expect governors(editions) == [2, 2, 2, 2, 1, 1, 1, 1]
  expect governors(editions.reversed()) == governors(editions)
}

expect governing([], january(1)) is none

// The edition and the day of January that were last ridden on `day`'s weekday, before `start`.
fn last_rode(editions: [Edition], day: Int, start: Int) -> (Int, Int)? {
  service = ServiceDay { edition: 1, date: january(day), offset: 0 }
  found = try last_ridden(editions, service, january(start))
  (found.edition, Int(found.date.day))
}

test "a weekday was last ridden on its latest covered date before the start" {
  editions = [edition(1, 1, 4, 12), edition(2, 2, 18, 31)]
  expect last_rode(editions, 25, start: 18) == (1, 11)
  expect last_rode(editions, 25, start: 19) == (2, 18)
  expect last_rode(editions, 17, start: 18) == (1, 10)
  expect last_rode(editions, 4, start: 19) == (2, 18)
  expect last_rode(editions, 13, start: 6) is none
}

test "an export that reaches back doesn't alter what was ridden" {
  editions = [edition(1, 1, 4, 31), edition(2, 5, 4, 31), edition(3, 5, 4, 31)]
  expect [11, 12, 13].map(day => last_rode(editions, day, start: 11)?.0 else 0) == [1, 1, 3]
}

test "a date that no edition was published in time for goes by the earliest" {
  editions = [edition(1, 9, 4, 31), edition(2, 8, 4, 31), edition(3, 8, 4, 31), edition(4, 1, 5, 6)]
  expect last_rode(editions, 11, start: 11) == (2, 4)
}
