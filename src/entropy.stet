// Shortens bytes by spending fewer bits on the likelier ones (adaptive binary arithmetic coding).
// Each bit is predicted from the byte before it and from its own byte's earlier bits.

// Chances are out of 2^16.
const chance_bits = 16

// The encoder and the decoder keep the same model, and narrow the same interval of 32-bit numbers.
type Coder {
  chances: List<u16> = List.filled(256 * 256, u16(1 << 15)),  // That the bit is 1, by context.
  low: u32 = 0,
  high: u32 = 0xFFFF_FFFF,
}

// The numbers up to this one stand for a 1, and the rest for a 0.
fn Coder.middle(self, context: Int) -> u32 {
  @low + u32((Int(@high - @low) * @chances[context]) >> chance_bits)
}

fn Coder.narrow(edit self, context: Int, is_one: Bool) {
  middle = @middle(context)
  edit chance = @chances[context]
  if is_one {
    @high = middle
    chance += (0xFFFF - chance) >> 4
  } else {
    @low = middle + 1
    chance -= chance >> 4
  }
}

// Drops the interval's top byte and returns it, if both ends agree on it.
fn Coder.settle(edit self) -> u8? {
  top = u8(@low >> 24)
  if top != @high >> 24 { return none }
  @low = @low <<% 8
  @high = (@high <<% 8) | 0xFF
  top
}

pub fn encode(plain: [u8]) -> List<u8> {
  var coder = Coder {}, coded = List<u8>(), previous = 0
  for byte in plain {
    for shift in reverse 0..8 {
      seen = (256 + Int(byte)) >> (shift + 1)  // The earlier bits, after a leading 1.
      coder.narrow(previous * 256 + seen, (byte >> shift) & 1 == 1)
      while coder.settle() is some(top) { coded.push(top) }
    }

    previous = byte
  }

  coded.put_be32(coder.low)
  coded
}

// The coded bytes don't say where they end, so this needs the `size` of what was encoded. Returns
// none if they run out first.
pub fn decode(coded: [u8], size: Size) -> List<u8>? {
  var coder = Coder {}, plain = List<u8>(), previous = 0, at = 0
  for _ in 0..size {
    var seen = 1
    while seen < 256 {
      context = previous * 256 + seen
      is_one = (try coded.be32(at)) <= coder.middle(context)
      coder.narrow(context, is_one)
      while coder.settle() is not none { at += 1 }
      seen = seen * 2 + Int(is_one)
    }

    previous = seen - 256
    plain.push(u8(previous))
  }

  plain
}
