test "bytes come back, however they repeat" (pieces: List<(List<u8>, u8)>) {
  var plain = List<u8>()
  for (piece, copies) in pieces + pieces {
    for _ in 0..copies % 20 { plain.extend(piece) }
  }

  expect decode(encode(plain), plain.size) == plain
}

test "a long repetition takes one step" { expect encode("ab".repeat(50)) == [2, 'a', 'b', 98, 2] }

test "steps that point outside the bytes, or give another size, are refused" {
  expect decode([1, 'a', 3, 1], 4) == "aaaa".bytes
  expect decode([1, 'a', 3, 1], each(3, 5)) is none
  expect decode([1, 'a', 3, each(0, 2)], 4) is none
  expect decode([3, 'a', 0], 3) is none
}

test "any steps are safe to decode" (steps: List<u8>, size: u8) {
  if decode(steps, size) is some(plain) { expect plain.size == size }
}
