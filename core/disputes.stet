// Repairs a group as `repair` would, but from the disputes that were marked as the group was
// chosen, and a word at a time.
import ./checksum { Checksum }
import ./elimination { max_unknowns }
import ./packed { Packed }
import ./repair { Refusal }

// A 1 for each bit where some copy differs from the first.
pub type Disputes { words: List<u64> = [] }

pub data Solution { packet: Packed, disputed_bits: Size }

pub fn Disputes.new() -> Disputes { Disputes {} }

// Starts again, with one copy.
pub inline fn Disputes.reset(edit self, first: Packed) {
  @words.clear()
  for _ in 0..first.word_count() { @words.push(0) }
}

// Returns how many bits would be disputed if `other` were added.
pub inline fn Disputes.count_with(self, first: Packed, other: Packed) -> Size {
  require other.size() == first.size(), @words.size == first.word_count()

  var bits = 0
  for at, word in @words {
    bits += (word | (first.word(at) ^ other.word(at))).count_ones()
  }

  bits
}

pub inline fn Disputes.add(edit self, first: Packed, other: Packed) {
  require other.size() == first.size(), @words.size == first.word_count()

  for at in 0..@words.size { @words[at] |= first.word(at) ^ other.word(at) }
}

// The caller has seen to it that the disputes leave enough check bits unspent.
pub inline fn Disputes.solve(self, checksum: Checksum, first: Packed) -> Solution fails Refusal {
  (size, padding) = (first.size(), first.padding())
  var positions = [0; max_unknowns], columns = [u32(0); max_unknowns], count = 0
  for at, word in @words {
    var bits = word
    while bits != 0 {
      position = 64 * at + bits.trailing_zeros()
      positions[count] = position
      columns[count] = checksum.column(size, (position >> 3) - padding, position & 7)
      count += 1
      bits &= bits - 1
    }
  }

  flips = match elimination.solve(columns[..count], checksum.packed_syndrome(first)) {
    :unique_choice(choice) => choice
    :several => fail :ambiguous
    :impossible => fail :no_solution
  }

  var packet = copy first, left = flips
  while left != 0 {
    packet.flip(positions[left.trailing_zeros()])
    left &= left - 1
  }

  if checksum.packed_syndrome(packet) != 0 {
    panic("a solution of the equations fails the checksum")
  }

  Solution { packet, disputed_bits: count }
}
