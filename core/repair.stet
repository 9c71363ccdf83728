// Recovers a packet from copies that are already believed to be of the same transmission.
//
// Each bit on which the copies disagree is an unknown: should it be flipped in the first copy? Each
// check bit is an equation. A unique solution spends one equation for each unknown, and only the
// rest are evidence that it's right.
import ./checksum { Checksum }
import ./elimination { max_unknowns }

part proofs/repair

// The packet ends with its checksum.
pub data Repair { packet: List<u8>, disputed_bits: Size, unspent_bits: Size }

pub type Refusal =
  | no_copies
  | unequal_sizes
  | too_short
  | too_many_disputes
  | no_solution
  | ambiguous

Refusal is Shown {
  fn text(self) -> Text {
    match self {
      :no_copies => "there are no copies"
      :unequal_sizes => "the copies differ in size"
      :too_short => "the copies are shorter than the checksum"
      :too_many_disputes => "the disputed bits would leave fewer than min_unspent_bits check bits"
      :no_solution => "no choice of the disputed bits passes the checksum"
      :ambiguous => "more than one choice of the disputed bits passes the checksum"
    }
  }
}

// One bit of a packet. Bit 0 is the lowest in its byte.
type Position { at: Size, bit: BitNumber }
type BitNumber = Int where 0 <= it < 8

pub fn repair(checksum: Checksum, copies: [[u8]], min_unspent_bits: Size) -> Repair fails Refusal {
  claim if succeeds { is_sound(result, checksum, copies, min_unspent_bits) }
  claim if succeeds { checksum.passes(result.packet) }

  // Copies that can be compared are refused for their disputes just when there are too many.
  claim if are_comparable(copies, checksum) {
    (fails :too_many_disputes) == (checksum.width - count_disputes(copies) < min_unspent_bits)
  }

  first = copies.first() else fail :no_copies
  if copies.any(other => other.size != first.size) { fail :unequal_sizes }
  if first.size < checksum.size() { fail :too_short }

  disputes = mark_disputes(copies)
  disputed_bits = disputes.sum(byte => byte.count_ones())
  unspent_bits = checksum.width - disputed_bits
  if unspent_bits < min_unspent_bits { fail :too_many_disputes }

  positions = list_positions(disputes)
  var columns = [u32(0); max_unknowns]
  for index, position in positions {
    columns[index] = checksum.column(first.size, position.at, position.bit)
  }

  flips = match elimination.solve(columns[..positions.size], checksum.syndrome(first)) {
    :unique_choice(choice) => choice
    :several => fail :ambiguous
    :impossible => fail :no_solution
  }

  var packet = copy first
  for index, position in positions {
    invariant packet.size == first.size
    invariant every at in 0..first.size { (packet[at] ^ first[at]) & ~disputes[at] == 0 }

    packet[position.at] ^= u8((flips >> index) & 1) << position.bit
  }

  if not checksum.passes(packet) { panic("a solution of the equations fails the checksum") }
  Repair { packet, disputed_bits, unspent_bits }
}

// Returns a mask with a 1 at each bit where some copy differs from the first.
fn mark_disputes(copies: [[u8]]) -> List<u8> {
  require copies.size > 0
  claim result.size == copies[0].size
  claim every at, byte in result { byte == disputes_at(copies, at) }

  var disputes = List.filled(copies[0].size, u8(0))
  for index in 1..copies.size {
    invariant every at, byte in disputes { byte == disputes_at(copies[..index], at) }

    mark_differences(edit disputes, copies[0], copies[index])
    prove every at, byte in disputes { byte == disputes_at(copies[..index + 1], at) } by {
      one_more_copy(copies[..index + 1], at)
    }
  }

  disputes
}

fn mark_differences(edit disputes: [u8], first: [u8], other: [u8]) {
  require first.size == disputes.size, other.size == disputes.size
  claim every at, byte in disputes { byte == (old disputes)[at] | (first[at] ^ other[at]) }

  for at in 0..disputes.size { disputes[at] |= first[at] ^ other[at] }
}

fn list_positions(mask: [u8]) -> List<Position> {
  claim every position in result {
    position.at < mask.size and (mask[position.at] >> position.bit) & 1 == 1
  }

  var positions = List<Position>()
  positions.reserve(max_unknowns)
  for at, byte in mask {
    var left = byte
    while left != 0 {
      invariant left & ~byte == 0

      positions.push(Position { at, bit: left.trailing_zeros() })
      left &= left - 1
    }
  }

  positions
}

// What SPEC.md asks of a repair, apart from being the only one.
pub spec fn is_sound(
  found: Repair,
  checksum: Checksum,
  copies: [[u8]],
  min_unspent_bits: Int,
) -> Bool {
  are_comparable(copies, checksum)
    and found.packet.size == copies[0].size
    and (every at, byte in found.packet { (byte ^ copies[0][at]) & ~disputes_at(copies, at) == 0 })
    and found.disputed_bits == count_disputes(copies)
    and found.unspent_bits == checksum.width - found.disputed_bits
    and found.unspent_bits >= min_unspent_bits
}

spec fn are_comparable(copies: [[u8]], checksum: Checksum) -> Bool {
  copies.size > 0
    and copies[0].size >= checksum.width / 8
    and every other in copies { other.size == copies[0].size }
}

spec fn count_disputes(copies: [[u8]]) -> Int {
  if copies.size == 0 { return 0 }
  range_list(0, copies[0].size).sum(at => disputes_at(copies, at).count_ones())
}

// The bits of one byte that are 1 in some copy and 0 in another.
spec fn disputes_at(copies: [[u8]], at: Int) -> u8 { ones_at(copies, at) & zeros_at(copies, at) }

spec fn ones_at(copies: [[u8]], at: Int) -> u8 {
  last = copies.last() else return 0
  ones_at(copies[..copies.size - 1], at) | (last.get(at) else 0)
}

spec fn zeros_at(copies: [[u8]], at: Int) -> u8 {
  last = copies.last() else return 0
  zeros_at(copies[..copies.size - 1], at) | ~(last.get(at) else 0)
}
