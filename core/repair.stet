// Recovers a packet from copies that are already believed to be of the same transmission.
//
// Each bit on which the copies disagree is an unknown: should it be flipped in the first copy? Each
// check bit is an equation. A unique solution spends one equation for each unknown, and only the
// rest are evidence that it's right.
import ./checksum { Checksum }
import ./elimination { max_unknowns }
import ./puzzle { Candidate, Puzzle, bit_at, lists_bits, with_choice }
import ./words

part proofs/repair

// The packet ends with its checksum. The voted bits are the disputed ones that a majority settled,
// and each of the others spent a check bit.
pub data Repair { packet: List<u8>, disputed_bits: Size, voted_bits: Size = 0, unspent_bits: Size }

pub type Refusal =
  | no_copies
  | unequal_sizes
  | too_short
  | too_many_disputes
  | no_solution
  | ambiguous
  | too_few_copies

Refusal is Shown {
  fn text(self) -> Text {
    match self {
      :no_copies => "there are no copies"
      :unequal_sizes => "the copies differ in size"
      :too_short => "the copies are shorter than the checksum"
      :too_many_disputes => "the disputed bits would leave fewer than min_unspent_bits check bits"
      :no_solution => "no choice of the disputed bits passes the checksum"
      :ambiguous => "more than one choice of the disputed bits passes the checksum"
      :too_few_copies => "a vote needs at least three copies"
    }
  }
}

// One bit of a packet. Bit 0 is the lowest in its byte.
pub data Position { at: Size, bit: BitNumber }
pub type BitNumber = Int where 0 <= it < 8

pub fn repair(checksum: Checksum, copies: [[u8]], min_unspent_bits: Size) -> Repair fails Refusal {
  claim if succeeds { is_sound(result, checksum, copies, min_unspent_bits) }
  claim if succeeds { checksum.passes(result.packet) }

  // Copies that can be compared are refused for their disputes just when there are too many.
  claim if are_comparable(copies, checksum) {
    (fails :too_many_disputes) == (checksum.width - count_disputes(copies) < min_unspent_bits)
  }

  // No other choice of the disputed bits passes the checksum, and a refusal gives the true reason.
  claim if are_comparable(copies, checksum) and checksum.is_proved_for(copies[0].size) {
    posed = puzzle_of(checksum, copies)
    (if succeeds { posed.is_solved_only_by(result.packet) })
      and (if fails :no_solution { posed.has_no_solution() })
      and (if fails :ambiguous { posed.is_ambiguous() })
  }

  // So a packet is found whenever just one choice passes, if it leaves enough unspent.
  claim every only: Candidate {
    if are_comparable(copies, checksum)
        and checksum.is_proved_for(copies[0].size)
        and checksum.width - count_disputes(copies) >= min_unspent_bits
        and puzzle_of(checksum, copies).is_solved_only_by(only.bytes) {
      succeeds and result.packet == only.bytes
    }
  }

  // There's no other reason to refuse such copies.
  claim (fails :no_copies or fails :unequal_sizes or fails :too_short)
    == not are_comparable(copies, checksum)
  claim never (fails :too_few_copies)

  check_sizes(checksum, copies)
  disputes = mark_disputes(copies)
  disputed_bits = disputes.sum(byte => byte.count_ones())
  unspent_bits = checksum.width - disputed_bits
  if unspent_bits < min_unspent_bits { fail :too_many_disputes }

  prove disputes == puzzle_of(checksum, copies).mask
  Repair { packet: solve(checksum, copies[0], disputes), disputed_bits, unspent_bits }
}

// Refuses copies that can't be compared.
pub inline fn check_sizes(checksum: Checksum, copies: [[u8]]) fails Refusal {
  first = copies.first() else fail :no_copies
  if copies.any(other => other.size != first.size) { fail :unequal_sizes }
  if first.size < checksum.size() { fail :too_short }
}

// Returns the one packet that passes, of those that differ from `first` only in the mask's bits.
pub inline fn solve(checksum: Checksum, first: [u8], mask: [u8]) -> List<u8> fails Refusal {
  proved require mask.size == first.size and first.size >= checksum.width / 8
  spec posed = Puzzle { model: checksum.model, first, mask }
  claim if succeeds { posed.allows(result) and checksum.passes(result) }
  claim succeeds or fails :no_solution or fails :ambiguous
  claim if checksum.is_proved_for(first.size) {
    (if succeeds { posed.is_solved_only_by(result) })
      and (if fails :no_solution { posed.has_no_solution() })
      and (if fails :ambiguous { posed.is_ambiguous() })
  }

  positions = list_positions(mask)
  spec unknowns = numbers_of(positions)
  var columns = [u32(0); max_unknowns]
  for index, position in positions {
    // Each column so far is what flipping its unknown does to the syndrome.
    invariant if checksum.is_proved_for(first.size) {
      posed.has_columns(unknowns[..index], columns[..index])
    }

    columns[index] = checksum.column(first.size, position.at, position.bit)
  }

  answer = elimination.solve(columns[..positions.size], checksum.syndrome(first))
  proof if checksum.is_proved_for(first.size) {
    puzzle.elimination_solves(posed, unknowns, columns[..positions.size], answer)
  }

  flips = match answer {
    :unique_choice(choice) => choice
    :several => fail :ambiguous
    :impossible => fail :no_solution
  }

  var packet = copy first
  for index, position in positions {
    invariant packet == with_choice(first, unknowns, flips, index)

    if (flips >> index) & 1 == 1 { packet[position.at] ^= u8(1) << position.bit }
  }

  proof puzzle.any_choice_is_allowed(posed, unknowns, flips)
  if not checksum.passes(packet) { panic("a solution of the equations fails the checksum") }
  packet
}

// Returns a mask with a 1 at each bit where some copy differs from the first.
pub fn mark_disputes(copies: [[u8]]) -> List<u8> {
  require copies.size > 0
  claim result.size == copies[0].size
  claim every at, byte in result { byte == disputes_at(copies, at) }

  var disputes = List.filled(copies[0].size, u8(0))
  for index in 1..copies.size {
    invariant every at, byte in disputes { byte == disputes_at(copies[..index], at) }

    mark_differences(edit disputes, copies[0], copies[index])
    prove every at, byte in disputes { byte == disputes_at(copies[..index + 1], at) } by {
      one_more_copy(copies[..index + 1], at)
    }
  }

  disputes
}

fn mark_differences(edit disputes: [u8], first: [u8], other: [u8]) {
  require first.size == disputes.size, other.size == disputes.size
  claim every at, byte in disputes { byte == (old disputes)[at] | (first[at] ^ other[at]) }

  for at in 0..disputes.size { disputes[at] |= first[at] ^ other[at] }
}

pub fn list_positions(mask: [u8]) -> List<Position> {
  claim lists_bits(numbers_of(result), mask, 8 * mask.size)

  var positions = List<Position>()
  positions.reserve(max_unknowns)
  for at, byte in mask {
    invariant lists_bits(numbers_of(positions), mask, 8 * at)

    var left = u64(byte)
    spec var done: Int = 0
    while left != 0 {
      invariant 0 <= done <= 8 and left == puzzle.bits_from(byte, done)
      invariant lists_bits(numbers_of(positions), mask, 8 * at + done)

      bit = left.trailing_zeros()
      proof {
        puzzle.lowest_bit_is_next(byte, done)
        puzzle.next_bit_is_listed(numbers_of(positions), mask, 8 * at + done, 8 * at + bit)
      }

      positions.push(Position { at, bit })
      left &= left - 1
      spec done = bit + 1
    }
  }

  positions
}

// The packet passes the checksum, and no other choice of the copies' disputed bits does.
pub spec fn is_only_solution(packet: [u8], checksum: Checksum, copies: [[u8]]) -> Bool {
  not checksum.is_proved_for(packet.size) or puzzle_of(checksum, copies).is_solved_only_by(packet)
}

pub spec fn puzzle_of(checksum: Checksum, copies: [[u8]]) -> Puzzle {
  Puzzle { model: checksum.model, first: copies.first() else [], mask: disputes_of(copies) }
}

pub spec fn disputes_of(copies: [[u8]]) -> [u8] {
  opaque

  claim result.size == (copies.first() else []).size
  claim every at in 0..result.size { result[at] == disputes_at(copies, at) }

  range_list(0, (copies.first() else []).size).map(at => disputes_at(copies, at))
}

// What SPEC.md asks of a repair, apart from being the only one.
pub spec fn is_sound(
  found: Repair,
  checksum: Checksum,
  copies: [[u8]],
  min_unspent_bits: Int,
) -> Bool {
  are_comparable(copies, checksum)
    and changes_only_disputes(found.packet, copies)
    and found.disputed_bits == count_disputes(copies)
    and found.voted_bits == 0
    and found.unspent_bits == checksum.width - found.disputed_bits
    and found.unspent_bits >= min_unspent_bits
}

pub spec fn changes_only_disputes(packet: [u8], copies: [[u8]]) -> Bool {
  copies.size > 0
    and packet.size == copies[0].size
    and every at, byte in packet { (byte ^ copies[0][at]) & ~disputes_at(copies, at) == 0 }
}

pub spec fn are_comparable(copies: [[u8]], checksum: Checksum) -> Bool {
  copies.size > 0
    and copies[0].size >= checksum.width / 8
    and every other in copies { other.size == copies[0].size }
}

pub spec fn count_disputes(copies: [[u8]]) -> Int {
  if copies.size == 0 { return 0 }
  range_list(0, copies[0].size).sum(at => disputes_at(copies, at).count_ones())
}

// The bits of one byte that are 1 in some copy and 0 in another.
spec fn disputes_at(copies: [[u8]], at: Int) -> u8 { ones_at(copies, at) & zeros_at(copies, at) }

spec fn ones_at(copies: [[u8]], at: Int) -> u8 {
  last = copies.last() else return 0
  ones_at(copies[..copies.size - 1], at) | (last.get(at) else 0)
}

spec fn zeros_at(copies: [[u8]], at: Int) -> u8 {
  last = copies.last() else return 0
  zeros_at(copies[..copies.size - 1], at) | ~(last.get(at) else 0)
}
