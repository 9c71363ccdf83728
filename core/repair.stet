// Recovers a packet from copies that are already believed to be of the same transmission.
//
// Each bit on which the copies disagree is an unknown: should it be flipped in the first copy? Each
// check bit is an equation. A unique solution spends one equation for each unknown, and only the
// rest are evidence that it's right.
import ./checksum { Checksum }
import ./elimination { max_unknowns }

// The packet ends with its checksum.
pub data Repair { packet: List<u8>, disputed_bits: Size, unspent_bits: Size }

pub type Refusal =
  | no_copies
  | unequal_sizes
  | too_short
  | too_many_disputes
  | no_solution
  | ambiguous

Refusal is Shown {
  fn text(self) -> Text {
    match self {
      :no_copies => "there are no copies"
      :unequal_sizes => "the copies differ in size"
      :too_short => "the copies are shorter than the checksum"
      :too_many_disputes => "the disputed bits would leave fewer than min_unspent_bits check bits"
      :no_solution => "no choice of the disputed bits passes the checksum"
      :ambiguous => "more than one choice of the disputed bits passes the checksum"
    }
  }
}

// One bit of a packet. Bit 0 is the lowest in its byte.
type Position { at: Size, bit: BitNumber }
type BitNumber = Int where 0 <= it < 8

pub fn repair(checksum: Checksum, copies: [[u8]], min_unspent_bits: Size) -> Repair fails Refusal {
  first = copies.first() else fail :no_copies
  if copies.any(other => other.size != first.size) { fail :unequal_sizes }
  if first.size < checksum.size() { fail :too_short }

  disputes = mark_disputes(copies)
  disputed_bits = disputes.sum(byte => byte.count_ones())
  unspent_bits = checksum.width - disputed_bits
  if unspent_bits < min_unspent_bits { fail :too_many_disputes }

  positions = list_positions(disputes)
  var columns = [u32(0); max_unknowns]
  for index, position in positions {
    columns[index] = checksum.column(first.size, position.at, position.bit)
  }

  flips = match elimination.solve(columns[..positions.size], checksum.syndrome(first)) {
    :unique_choice(choice) => choice
    :several => fail :ambiguous
    :impossible => fail :no_solution
  }

  var packet = copy first
  for index, position in positions {
    packet[position.at] ^= u8((flips >> index) & 1) << position.bit
  }

  if not checksum.passes(packet) { panic("a solution of the equations fails the checksum") }
  Repair { packet, disputed_bits, unspent_bits }
}

// Returns a mask with a 1 at each bit where some copy differs from the first.
fn mark_disputes(copies: [[u8]]) -> List<u8> {
  require copies.size > 0

  var disputes = List.filled(copies[0].size, u8(0))
  for other in copies[1..] { mark_differences(edit disputes, copies[0], other) }
  disputes
}

internal fn mark_differences(edit disputes: [u8], first: [u8], other: [u8]) {
  require first.size == disputes.size, other.size == disputes.size

  for at in 0..disputes.size { disputes[at] |= first[at] ^ other[at] }
}

fn list_positions(mask: [u8]) -> List<Position> {
  var positions = List<Position>()
  positions.reserve(max_unknowns)
  for at, byte in mask {
    var left = byte
    while left != 0 {
      positions.push(Position { at, bit: left.trailing_zeros() })
      left &= left - 1
    }
  }

  positions
}
