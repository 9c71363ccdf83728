// Measures how alike two packets are, by the number of bits in which they differ.

// A packet's words, xored together. Bits that differ can cancel there but never multiply, so two
// sketches are no further apart than their packets. That rules out most strangers in one step.
pub type Sketch { word: u64 }

pub fn Sketch.new(bytes: [u8]) -> Sketch {
  whole = bytes.size - bytes.size % 8
  var word = bytes[whole..].load_le64_padded()
  for at in 0..whole by 8 { word ^= bytes.load_le64(at) }
  Sketch { word }
}

pub inline fn Sketch.least_distance(self, other: Sketch) -> Size {
  (@word ^ other.word).count_ones()
}

pub inline fn distance(first: [u8], second: [u8]) -> Size {
  require first.size == second.size

  whole = first.size - first.size % 8
  var bits = (first[whole..].load_le64_padded() ^ second[whole..].load_le64_padded()).count_ones()
  for at in 0..whole by 8 {
    bits += (first.load_le64(at) ^ second.load_le64(at)).count_ones()
  }

  bits
}

// Returns none if the packets differ in size, or in more than `limit` bits.
pub inline fn distance_within(first: [u8], second: [u8], limit: Int) -> Size? {
  if first.size != second.size { return none }
  bits = distance(first, second)
  if bits <= limit { bits } else { none }
}
