// Repairs a group as `repair` would, but from the disputes that were marked as the group was
// chosen, and a word at a time.
import ./checksum { Checksum }
import ./elimination { max_unknowns }
import ./packed { Packed, word_start, words_for }
import ./puzzle { Puzzle, bit_at, bits_from, lists_bits, with_choice }
import ./repair { Refusal }
import ./words { byte_at, count_ones, ones_before, word_at }

part proofs/disputes

// A 1 for each bit where some copy differs from the first. Proofs read the same bits as bytes.
pub type Disputes { words: List<u64> = [], pub readonly mask: ProofOnly<List<u8>> = proof_only([]) }
  claim @words.size == 0 or are_words_of(@words, @mask)

// Only a vote gives one that has voted bits.
pub data Solution { packet: Packed, disputed_bits: Size, voted_bits: Size = 0 }

pub fn Disputes.new() -> Disputes { Disputes {} }

// Starts again, with one copy.
pub inline fn Disputes.reset(edit self, first: Packed) {
  claim @mask.size == first.bytes().size and every byte in @mask { byte == 0 }

  @words.clear()
  for _ in 0..first.word_count() { @words.push(0) }
  @mask = proof_only(repeated_byte(0, first.bytes().size))
  prove every index, word in @words { word == word_at(@mask, word_start(@mask.size, index)) }
}

// The mask, with the bits in which two more copies differ.
pub spec fn merged(mask: [u8], first: [u8], other: [u8]) -> [u8] {
  opaque

  claim result.size == mask.size
  claim every at in 0..mask.size {
    result[at] == mask[at] | (byte_at(first, at) ^ byte_at(other, at))
  }

  range_list(0, mask.size).map(at => mask[at] | (byte_at(first, at) ^ byte_at(other, at)))
}

// Returns how many bits would be disputed if `other` were added.
pub inline fn Disputes.count_with(self, first: Packed, other: Packed) -> Size {
  require other.size() == first.size(), @words.size == first.word_count()
  proved require @mask.size == first.bytes().size
  spec more = merged(@mask, first.bytes(), other.bytes())
  claim other.bytes().size == @mask.size and result == count_ones(more)

  var bits = 0
  for at, word in @words {
    invariant bits == ones_before(more, word_start(@mask.size, at))

    proof words_merge(@mask, first.bytes(), other.bytes(), word_start(@mask.size, at))
    proof words.word_adds_ones(more, word_start(@mask.size, at))
    bits += (word | (first.word(at) ^ other.word(at))).count_ones()
  }

  bits
}

pub inline fn Disputes.add(edit self, first: Packed, other: Packed) {
  require other.size() == first.size(), @words.size == first.word_count()
  proved require @mask.size == first.bytes().size
  spec more = merged(old @mask, first.bytes(), other.bytes())
  claim @mask == more

  for at in 0..@words.size {
    invariant every index, word in @words {
      word == word_at(if index < at { more } else { @mask }, word_start(@mask.size, index))
    }

    proof words_merge(@mask, first.bytes(), other.bytes(), word_start(@mask.size, at))
    @words[at] |= first.word(at) ^ other.word(at)
  }

  @mask = proof_only(more)
}

// The caller has seen to it that the disputes leave enough check bits unspent.
pub inline fn Disputes.solve(self, checksum: Checksum, first: Packed) -> Solution fails Refusal {
  require @words.size == first.word_count(), first.size() >= checksum.size()
  proved require @mask.size == first.bytes().size
  spec posed = Puzzle { model: checksum.model, first: first.bytes(), mask: @mask }
  claim if succeeds {
    posed.allows(result.packet.bytes())
      and result.disputed_bits == count_ones(@mask)
      and result.voted_bits == 0
  }

  claim @mask.size >= checksum.width / 8 and (succeeds or fails :no_solution or fails :ambiguous)
  claim if checksum.is_proved_for(@mask.size) {
    (if succeeds { posed.is_solved_only_by(result.packet.bytes()) })
      and (if fails :no_solution { posed.has_no_solution() })
      and (if fails :ambiguous { posed.is_ambiguous() })
  }

  (size, padding) = (first.size(), first.padding())
  var positions = [0; max_unknowns], columns = [u32(0); max_unknowns], count = 0
  spec var unknowns: List<Int> = []
  for at, word in @words {
    spec start = 8 * at - padding

    invariant count == ones_before(@mask, start) and lists_bits(unknowns, @mask, 8 * start)
    invariant are_listed(unknowns, positions, count, padding)

    prove word == word_at(@mask, start)
    proof puzzle.word_has_bits(@mask, start)
    proof words.word_adds_ones(@mask, start)
    var bits = word
    spec var done: Int = 0
    while bits != 0 {
      invariant 0 <= done <= 64 and bits == bits_from(word, done)
      invariant count + bits.count_ones() == ones_before(@mask, start + 8)
      invariant lists_bits(unknowns, @mask, 8 * start + done)
      invariant if checksum.is_proved_for(size) { posed.has_columns(unknowns, columns[..count]) }
      decreases 64 - done

      position = 64 * at + bits.trailing_zeros()
      spec unknown = position - 8 * padding
      proof {
        puzzle.lowest_bit_is_next(word, done)
        prove bit_at(@mask, unknown) == has_bit(word, bits.trailing_zeros())
        prove every skipped in 8 * start + done..unknown { not bit_at(@mask, skipped) } by {
          prove not has_bit(word, skipped - 8 * start)
        }

        puzzle.next_bit_is_listed(unknowns, @mask, 8 * start + done, unknown)
      }

      positions[count] = position
      columns[count] = checksum.column(size, (position >> 3) - padding, position & 7)
      count += 1
      spec unknowns = unknowns + [unknown]
      spec done = bits.trailing_zeros() + 1
      bits &= bits - 1
    }

    proof puzzle.lowest_bit_is_next(word, done)
  }

  answer = elimination.solve(columns[..count], checksum.packed_syndrome(first))
  proof if checksum.is_proved_for(size) {
    puzzle.elimination_solves(posed, unknowns, columns[..count], answer)
  }

  flips = match answer {
    :unique_choice(choice) => choice
    :several => fail :ambiguous
    :impossible => fail :no_solution
  }

  packet = apply_choice(first, positions, flips, proof_only(unknowns))
  proof puzzle.any_choice_is_allowed(posed, unknowns, flips)
  if checksum.packed_syndrome(packet) != 0 {
    panic("a solution of the equations fails the checksum")
  }

  Solution { packet, disputed_bits: count }
}

inline fn apply_choice(
  first: Packed,
  positions: [Int; max_unknowns],
  choice: u32,
  unknowns: ProofOnly<List<Int>>,
) -> Packed {
  proved require are_listed(unknowns, positions, unknowns.size, -word_start(first.bytes().size, 0))
  proved require u64(choice) >> unknowns.size == 0
  claim result.bytes() == with_choice(first.bytes(), unknowns, choice, unknowns.size)

  var packet = copy first, left = u64(choice)
  spec var done: Int = 0

  while left != 0 {
    invariant 0 <= done <= unknowns.size and left == bits_from(choice, done)
    invariant packet.bytes() == with_choice(first.bytes(), unknowns, choice, done)
    decreases 64 - done

    next = left.trailing_zeros()
    proof {
      puzzle.lowest_bit_is_next(choice, done)
      puzzle.unchosen_bits_stay(first.bytes(), unknowns, choice, done, next)
    }

    packet.flip(positions[next])
    left &= left - 1
    spec done = next + 1
  }

  proof puzzle.unchosen_bits_stay(first.bytes(), unknowns, choice, done, unknowns.size)
  packet
}
