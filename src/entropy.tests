import random

test "bytes come back" (plain: List<u8>) { expect decode(encode(plain), plain.size) == plain }

test "long inputs come back, and shrink if they're predictable" {
  choices = each(1, 2, 256)
  var rng = random.new(7)
  plain = List.filled_by(50_000, _ => u8(255 - rng.below(choices)))
  coded = encode(plain)
  expect decode(coded, plain.size) == plain
  if choices < 256 { expect coded.size < plain.size / 6 }
}

test "any bytes are safe to decode" (coded: List<u8>, size: u8) {
  if decode(coded, size) is some(plain) { expect plain.size == size }
}
