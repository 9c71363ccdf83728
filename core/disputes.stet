// Repairs a group as `repair` would, but from the disputes that were marked as the group was
// chosen. It works a word at a time, and allocates nothing but the packet.
import ./checksum { Checksum }
import ./elimination { max_unknowns }
import ./repair { Refusal, Repair }
import ./words { first_word, later_word, padding, word_count }

// A 1 for each bit where some copy differs from the first.
pub type Disputes { first_word: u64 = 0, later_words: List<u64> = [] }

pub fn Disputes.new() -> Disputes { Disputes {} }

// Starts again, with one copy.
pub inline fn Disputes.reset(edit self, first: [u8]) {
  @first_word = 0
  @later_words.clear()
  for _ in 1..word_count(first) { @later_words.push(0) }
}

// Returns how many bits would be disputed if `other` were added.
pub inline fn Disputes.count_with(self, first: [u8], other: [u8]) -> Size {
  require other.size == first.size, @later_words.size == word_count(first) - 1

  var bits = (@first_word | (first_word(first) ^ first_word(other))).count_ones()
  for index, word in @later_words {
    bits += (word | (later_word(first, index + 1) ^ later_word(other, index + 1))).count_ones()
  }

  bits
}

pub inline fn Disputes.add(edit self, first: [u8], other: [u8]) {
  require other.size == first.size, @later_words.size == word_count(first) - 1

  @first_word |= first_word(first) ^ first_word(other)
  for index in 0..@later_words.size {
    @later_words[index] |= later_word(first, index + 1) ^ later_word(other, index + 1)
  }
}

// The caller has seen to it that the disputes leave enough check bits unspent.
pub inline fn Disputes.solve(self, checksum: Checksum, first: [u8]) -> Repair fails Refusal {
  // Position 8 * n is the lowest bit of byte n.
  var positions = [0; max_unknowns], count = 0
  for index in 0..=@later_words.size {
    var left = if index == 0 { @first_word } else { @later_words[index - 1] }
    while left != 0 {
      positions[count] = 64 * index + left.trailing_zeros() - 8 * padding(first)
      count += 1
      left &= left - 1
    }
  }

  var columns = [u32(0); max_unknowns]
  for index, position in positions[..count] {
    columns[index] = checksum.column(first.size, position >> 3, position & 7)
  }

  flips = match elimination.solve(columns[..count], checksum.syndrome_inline(first)) {
    :unique_choice(choice) => choice
    :several => fail :ambiguous
    :impossible => fail :no_solution
  }

  var packet = copy first
  for index, position in positions[..count] {
    packet[position >> 3] ^= u8((flips >> index) & 1) << (position & 7)
  }

  if checksum.syndrome_inline(packet) != 0 {
    panic("a solution of the equations fails the checksum")
  }

  Repair { packet, disputed_bits: count, unspent_bits: checksum.width - count }
}
