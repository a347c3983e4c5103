import /src/editions { edition }
import /src/samples { january }

// The edition and the day of January that a day is compared with.
fn expected_on(all: [Edition], day: Int, last_seen: Int? = none) -> (Int, Int)? {
  found = try expected(all, try editions.service_days(all, january(day), 0).last(), last_seen)
  (found.edition, Int(found.date.day))
}

test "a day is compared with what governed it before, or with the last such weekday" {
  all = [edition(1, 1, 4, 12), edition(2, 2, 11, 31)]
  expect expected_on(all, 12) == (1, 12)
  expect expected_on(all, 13) == (1, 6)
  expect expected_on(all, 26) == (1, 12)
  expect expected_on(all, 5) is none
  expect expected_on([edition(1, 1, 4, 8), edition(2, 2, 9, 31)], 9) is none
}

test "a rider who missed an edition can look further back" {
  all = [edition(1, 2, 4, 31), edition(2, 3, 4, 31), edition(3, 1, 4, 31)]
  expect expected_on(all, 20) == (1, 20)
  expect expected_on(all, 20, last_seen: 3) == (3, 20)
  expect expected_on(all, 20, last_seen: 2) == (2, 20)
}
