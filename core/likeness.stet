// Measures how alike two packets are, by the number of bits in which they differ.
import ./hashing { golden_multiplier }
import ./packed { Packed, word_start, words_for }
import ./words {
  count_ones, differences, differing_bits, first_word, later_word, ones_before, padding, word_at,
  word_count,
}

part proofs/likeness

// A summary that rules out most strangers without reading their bytes.
pub data Sketch {
  // The packet's words, xored together. Bits that differ can cancel there but never multiply, so
  // two packets' sketches are no further apart than the packets are.
  word: u64,

  // Only packets of one kind can be alike, unless they're near the line between sparse and dense.
  kind: Kind,

  // A packet on the other side of that line differs from this one in at least this many bits.
  margin: u8,
}

// Packets are sorted by size into a few classes, and each class into sparse ones, which are mostly
// zeros, and dense ones, such as those that are encrypted.
const size_classes = 8
pub const kind_count = 2 * size_classes
pub type Kind = u8 where it < kind_count

pub inline fn Sketch.new(packet: Packed) -> Sketch {
  claim result.is_of(packet.bytes())

  // The header goes at the low end and the checksum at the high one, so that they seldom cancel.
  var word = u64(0), ones = 0
  match packet.form {
    :short(size, [first, second, third]) => {
      proof short_packet_has_ones(packet.bytes())
      word = (first ^ second).rotate_right(8 * (-Int(size) & 7)) ^ third
      ones = first.count_ones() + second.count_ones() + third.count_ones()
    }
    :long(bytes) => {
      word = first_word(bytes) >> (8 * padding(bytes))
      ones = word.count_ones()
      proof first_word_has_ones(bytes)
      for index in 1..word_count(bytes) {
        invariant word == long_fold(bytes, index)
        invariant ones == ones_before(bytes, word_start(bytes.size, index))

        proof words.word_adds_ones(bytes, word_start(bytes.size, index))
        word ^= later_word(bytes, index)
        ones += later_word(bytes, index).count_ones()
      }
    }
  }

  // The line is at 5 ones in 16 bits, which few random packets come near.
  excess = ones - 5 * packet.size() / 2
  prove word == fold(packet.bytes()) and excess == excess_of(packet.bytes())
  Sketch {
    // This sets apart the sizes in one class, and doesn't change distances within a size.
    word: word ^ (u64(packet.size()) *% golden_multiplier),
    kind: u8(2 * (packet.size() % size_classes) + Int(excess >= 0)),
    margin: u8(min(max(excess + 1, -excess), 255)),
  }
}

// The kind that has the same sizes, on the other side of the line.
pub inline fn Sketch.other_kind(self) -> Kind { @kind ^ 1 }

// They have one size, and differ in at most this many bits.
pub spec fn are_within(first: [u8], second: [u8], limit: Int) -> Bool {
  first.size == second.size and differing_bits(first, second) <= limit
}

// A search that goes by sketches passes over no packet that's within its limit.
pub proof fn sketch_finds_close_packet(sketch: Sketch, ours: [u8], theirs: [u8], limit: Int) {
  require sketch.is_of(ours), are_within(ours, theirs, limit)
  claim (sketch.word ^ word_of(theirs)).count_ones() <= limit
  claim kind_of(theirs) == sketch.kind
    or (kind_of(theirs) == sketch.kind ^ 1 and sketch.margin <= limit)

  words_are_no_further(ours, theirs)
  ones_are_no_further(ours, theirs, ours.size)
  unfold kind_of(theirs)
  unfold kind_of(ours)
  prove (excess_of(ours) - excess_of(theirs)).abs() <= differing_bits(ours, theirs)
}

// Returns none if the packets differ in size.
pub inline fn distance(first: Packed, second: Packed) -> Size? {
  spec size = first.bytes().size
  claim (result is none) == (second.bytes().size != size)
  claim if result is some(bits) { bits == differing_bits(first.bytes(), second.bytes()) }

  var bits = 0
  match first.form {
    :short(our_size, ours) => {
      :short(other_size, theirs) = second.form else return none
      if our_size != other_size { return none }
      proof {
        words.word_adds_differences(first.bytes(), second.bytes(), size - 24)
        words.word_adds_differences(first.bytes(), second.bytes(), size - 16)
        words.word_adds_differences(first.bytes(), second.bytes(), size - 8)
      }

      for index in 0..packed.short_words { bits += (ours[index] ^ theirs[index]).count_ones() }
    }
    :long(ours) => {
      :long(theirs) = second.form else return none
      if ours.size != theirs.size { return none }
      proof words.word_adds_differences(ours, theirs, size - 8 * word_count(ours))
      bits = (first_word(ours) ^ first_word(theirs)).count_ones()
      for index in 1..word_count(ours) {
        invariant bits
          == ones_before(differences(ours, theirs), size - 8 * (word_count(ours) - index))

        proof words.word_adds_differences(ours, theirs, size - 8 * (word_count(ours) - index))
        bits += (later_word(ours, index) ^ later_word(theirs, index)).count_ones()
      }
    }
  }

  bits
}

// Returns none if the packets differ in size, or in more than `limit` bits.
pub inline fn distance_within(first: Packed, second: Packed, limit: Int) -> Size? {
  bits = try distance(first, second)
  if bits <= limit { bits } else { none }
}
