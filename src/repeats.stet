// Shortens bytes by pointing back at what they repeat (LZ77).
//
// The result is a series of steps. Each has a count of new bytes, those bytes, the length of a
// repeat and, unless that's 0, how far back it starts. The numbers are LEB128.
import leb128

// The encoder looks for repeats of at least this many bytes.
const key_size = 8

pub fn encode(plain: [u8]) -> List<u8> {
  // For each hash of a key, where it was last seen. Small inputs get a small table.
  var last_seen = List.filled(min(plain.size, 1 << 20), -1)
  var steps = List<u8>(), done = 0, at = 0
  while plain.le64(at) is some(key) {
    slot = Int((key *% 0x9E37_79B9_7F4A_7C15) >> 32) % last_seen.size
    earlier = replace(edit last_seen[slot], at)
    if earlier < 0 or plain.le64(earlier) != key {
      at += 1
      continue
    }

    var length = key_size
    while at + length < plain.size and plain[earlier + length] == plain[at + length] { length += 1 }
    add_step(edit steps, plain[done..at], length, at - earlier)
    at += length
    done = at
  }

  if done < plain.size { add_step(edit steps, plain[done..], 0, 0) }
  steps
}

fn add_step(edit steps: List<u8>, new: [u8], length: Int, distance: Int) {
  leb128.put(edit steps, u64(new.size))
  steps.extend(new)
  leb128.put(edit steps, u64(length))
  if length > 0 { leb128.put(edit steps, u64(distance)) }
}

// Returns none unless the steps give exactly `size` bytes.
pub fn decode(steps: [u8], size: Size) -> List<u8>? {
  var plain = List<u8>(), at = 0
  while at < steps.size {
    count = try read_number(steps, edit at, min(size - plain.size, steps.size))
    plain.extend(try steps.slice(at, at + count))
    at += count

    length = try read_number(steps, edit at, size - plain.size)
    if length == 0 { continue }
    distance = try read_number(steps, edit at, plain.size)
    if distance == 0 { return none }

    // A byte at a time, since a repeat may overlap itself.
    for _ in 0..length { plain.push(plain[plain.size - distance]) }
  }

  if plain.size == size { plain } else { none }
}

fn read_number(steps: [u8], edit at: Int, limit: Int) -> Int? {
  number = try Int.of(try leb128.read(steps, edit at))
  if number <= limit { number } else { none }
}
