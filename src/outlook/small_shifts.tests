const usual = Ride { route: "1", leaves: 8 * 3600, arrives: 9 * 3600 }

// Whether a shift is left out, if it moves the departure and the arrival by these seconds.
fn is_left_out(leaves: Int, arrives: Int, tolerance: Tolerance) -> Bool {
  now = Ride { ..usual, leaves: usual.leaves + leaves, arrives: usual.arrives + arrives }
  changes = Difference<Ride> { added: [], removed: [], shifted: [Shift { was: usual, now }] }
  leave_out(changes, tolerance).is_empty()
}

test "a shift is small if both of its ends are within the tolerance, to the second" {
  expect is_left_out(each(-120, 1, 120), each(-120, 0, 120), 2)
  expect not is_left_out(each(-121, 121), each(-120, 0, 120), 2)
  expect not is_left_out(each(-120, 0, 120), each(-121, 121), 2)
}

test "a tolerance of 0 leaves nothing out" {
  second = each(-1, 1)
  expect not is_left_out(second, 0, 0) and not is_left_out(0, second, 0)
}

test "added and removed rides stay, however close they are" {
  changes = Difference<Ride> {
    added: [Ride { ..usual, route: "2" }],
    removed: [usual],
    shifted: [],
  }

  expect leave_out(changes, 30) == changes
}
