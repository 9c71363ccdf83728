// Measures how alike two packets are, by the number of bits in which they differ.
import ./words { first_word, later_word, padding, word_count }

// A summary that rules out most strangers without reading their bytes.
pub data Sketch {
  // The packet's words, xored together. Bits that differ can cancel there but never multiply, so
  // two packets' sketches are no further apart than the packets are.
  word: u64,

  // Only packets of one kind can be alike, unless they're near the line between sparse and dense.
  kind: Kind,

  // A packet on the other side of that line differs from this one in at least this many bits.
  margin: u8,
}

// Packets are sorted by size into a few classes, and each class into sparse ones, which are mostly
// zeros, and dense ones, such as those that are encrypted.
const size_classes = 8
pub const kind_count = 2 * size_classes
pub type Kind = u8 where it < kind_count

pub inline fn Sketch.new(bytes: [u8]) -> Sketch {
  // The header goes at the low end and the checksum at the high one, so that they seldom cancel.
  var word = first_word(bytes) >> (8 * padding(bytes)), ones = word.count_ones()
  for index in 1..word_count(bytes) {
    next = later_word(bytes, index)
    word ^= next
    ones += next.count_ones()
  }

  // The line is at 5 ones in 16 bits, which few random packets come near.
  excess = ones - 5 * bytes.size / 2
  Sketch {
    // This sets apart the sizes in one class, and doesn't change distances within a size.
    word: word ^ (u64(bytes.size) *% 0x9e37_79b9_7f4a_7c15),
    kind: u8(2 * (bytes.size % size_classes) + Int(excess >= 0)),
    margin: u8(min(max(excess + 1, -excess), 255)),
  }
}

// The kind that has the same sizes, on the other side of the line.
pub inline fn Sketch.other_kind(self) -> Kind { @kind ^ 1 }

pub inline fn distance(first: [u8], second: [u8]) -> Size {
  require first.size == second.size

  var bits = (first_word(first) ^ first_word(second)).count_ones()
  for index in 1..word_count(first) {
    bits += (later_word(first, index) ^ later_word(second, index)).count_ones()
  }

  bits
}

// Returns none if the packets differ in size, or in more than `limit` bits.
pub inline fn distance_within(first: [u8], second: [u8], limit: Int) -> Size? {
  if first.size != second.size { return none }
  bits = distance(first, second)
  if bits <= limit { bits } else { none }
}
