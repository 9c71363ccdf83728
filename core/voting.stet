// Lets a clear majority settle a disputed bit, so that only the close ones spend check bits.
//
// Which bits are open depends only on their margins. Opening more and more until the checksum
// passed would give a wrong packet several chances, and so spend check bits without counting them.
import ./checksum { Checksum }
import ./division { is_packet }
import ./puzzle { Candidate, Puzzle, bit_at, lists_bits }
import ./repair {
  Position, Refusal, Repair, are_comparable, changes_only_disputes, check_sizes, count_disputes,
  disputes_of, is_only_solution, is_sound, list_positions, mark_disputes, numbers_of, puzzle_of,
  solve,
}
import ./words

part proofs/voting

// Any fewer can only tie.
pub const min_voters = 3

pub fn vote(checksum: Checksum, copies: [[u8]], min_unspent_bits: Size) -> Repair fails Refusal {
  spec budget = checksum.width - min_unspent_bits
  spec has_quorum = are_comparable(copies, checksum) and copies.size >= 3
  claim if succeeds { is_sound_vote(result, checksum, copies, min_unspent_bits) }
  claim if succeeds { checksum.passes(result.packet) }

  // Each refusal gives the true reason.
  claim (fails :no_copies or fails :unequal_sizes or fails :too_short)
    == not are_comparable(copies, checksum)
  claim (fails :too_few_copies) == (are_comparable(copies, checksum) and copies.size < 3)
  claim (fails :too_many_disputes) == (has_quorum and count_close(copies, 0) > budget)
  claim if fails :no_solution and checksum.is_proved_for(copies[0].size) {
    every other: Candidate { not could_win(other.bytes, checksum, copies, budget) }
  }

  claim if fails :ambiguous and checksum.is_proved_for(copies[0].size) {
    any first: Candidate {
      any second: Candidate {
        first.bytes != second.bytes
          and could_win(first.bytes, checksum, copies, budget)
          and could_win(second.bytes, checksum, copies, budget)
      }
    }
  }

  check_sizes(checksum, copies)
  if copies.size < min_voters { fail :too_few_copies }

  disputes = mark_disputes(copies)
  prove disputes == disputes_of(copies)
  positions = list_positions(disputes)
  leads = positions.map(position => count_lead(copies, position))
  spec numbers = numbers_of(positions)
  prove are_counted(numbers, leads, copies)
  proof leads_count_close_bits(numbers, leads, copies, 0)
  widest = widest_open_margin(leads, copies.size, checksum.width - min_unspent_bits)
    else fail :too_many_disputes

  proof {
    leads_count_close_bits(numbers, leads, copies, widest)
    leads_count_close_bits(numbers, leads, copies, widest + 1)
    bits_open_up_to_widest(copies, budget, widest)
    disputes_have_narrow_leads(copies)
  }

  var majority = copy copies[0], open = List.filled(majority.size, u8(0))
  for index, position in positions {
    invariant majority.size == size_of(copies) and open.size == size_of(copies)
    invariant every bit in 0..8 * size_of(copies) {
      if numbers[..index].has(bit) {
        bit_at(majority, bit) == (lead_at(copies, bit) > 0)
          and bit_at(open, bit) == (lead_at(copies, bit).abs() <= widest)
      } else {
        bit_at(majority, bit) == bit_at(copies[0], bit) and not bit_at(open, bit)
      }
    }

    put_bit(edit majority, position, leads[index] > 0)
    put_bit(edit open, position, leads[index].abs() <= widest)
  }

  spec posed = Puzzle { model: checksum.model, first: majority, mask: open }
  prove is_ballot(posed, copies, budget)
  proof ballot_allows_followers(posed, copies, budget)
  packet = solve(checksum, majority, open)
  proof follower_changes_only_disputes(packet, checksum, copies, budget)
  prove positions.size == count_disputes(copies) by {
    disputes_are_counted(checksum, copies)
    puzzle.listed_bits_are_filtered(numbers, disputes_of(copies), 8 * size_of(copies))
  }

  open_bits = count_within(leads, widest)
  Repair {
    packet,
    disputed_bits: positions.size,
    voted_bits: positions.size - open_bits,
    unspent_bits: checksum.width - open_bits,
  }
}

// Returns how many more copies have a 1 here than have a 0. The margin is that without its sign.
inline fn count_lead(copies: [[u8]], position: Position) -> Int {
  proved require every bytes in copies { position.at < bytes.size }
  claim result == lead_at(copies, 8 * position.at + position.bit)

  2 * copies.count(bytes => (bytes[position.at] >> position.bit) & 1 == 1) - copies.size
}

// Returns none if even the ties would spend more check bits than the budget.
fn widest_open_margin(leads: [Int], voters: Size, budget: Int) -> Size? {
  claim if result is some(widest) {
    leads.count(lead => lead.abs() <= 0) <= budget
      and leads.count(lead => lead.abs() <= widest) <= budget
      and (widest == voters or leads.count(lead => lead.abs() <= widest + 1) > budget)
  } else {
    leads.count(lead => lead.abs() <= 0) > budget
  }

  if count_within(leads, 0) > budget { return none }
  for margin in 0..voters {
    invariant leads.count(lead => lead.abs() <= margin) <= budget

    if count_within(leads, margin + 1) > budget { return margin }
  }

  voters
}

inline fn count_within(leads: [Int], margin: Size) -> Size {
  leads.count(lead => lead.abs() <= margin)
}

inline fn put_bit(edit bytes: [u8], position: Position, is_one: Bool) {
  claim every bit in 0..8 * bytes.size {
    bit_at(bytes, bit)
      == if bit == 8 * position.at + position.bit { is_one } else { bit_at(old bytes, bit) }
  }

  edit byte = bytes[position.at]
  byte = (byte & ~(u8(1) << position.bit)) | (u8(is_one) << position.bit)
}

// What a vote promises. It spends a check bit on each open bit, and no other packet could win it.
pub spec fn is_sound_vote(
  found: Repair,
  checksum: Checksum,
  copies: [[u8]],
  min_unspent_bits: Int,
) -> Bool {
  budget = checksum.width - min_unspent_bits
  are_comparable(copies, checksum)
    and copies.size >= 3
    and changes_only_disputes(found.packet, copies)
    and follows_majority(found.packet, copies, budget)
    and found.disputed_bits == count_disputes(copies)
    and found.voted_bits == found.disputed_bits - count_open(copies, budget)
    and found.unspent_bits == checksum.width - count_open(copies, budget)
    and found.unspent_bits >= min_unspent_bits
    and if checksum.is_proved_for(found.packet.size) {
      is_packet(checksum.model, found.packet) and every other: Candidate {
        if could_win(other.bytes, checksum, copies, budget) { other.bytes == found.packet }
      }
    }
}

pub spec fn could_win(packet: [u8], checksum: Checksum, copies: [[u8]], budget: Int) -> Bool {
  is_packet(checksum.model, packet) and follows_majority(packet, copies, budget)
}

// Each bit that isn't open has the value that more than half of the copies have.
pub spec fn follows_majority(packet: [u8], copies: [[u8]], budget: Int) -> Bool {
  packet.size == size_of(copies) and every position in 0..8 * packet.size {
    is_open(copies, budget, position)
      or if bit_at(packet, position) {
        lead_at(copies, position) > 0
      } else {
        lead_at(copies, position) < 0
      }
  }
}

// The budget has a check bit for this disputed bit, and for all whose margins are no greater.
pub spec fn is_open(copies: [[u8]], budget: Int, position: Int) -> Bool {
  is_disputed(copies, position) and count_close(copies, lead_at(copies, position).abs()) <= budget
}

pub spec fn count_open(copies: [[u8]], budget: Int) -> Int {
  range_list(0, 8 * size_of(copies)).count(position => is_open(copies, budget, position))
}

// The number of disputed bits that have this margin or a smaller one.
pub spec fn count_close(copies: [[u8]], margin: Int) -> Int {
  range_list(0, 8 * size_of(copies)).count(position => {
    is_disputed(copies, position) and lead_at(copies, position).abs() <= margin
  })
}

spec fn is_disputed(copies: [[u8]], position: Int) -> Bool {
  lead_at(copies, position).abs() < copies.size
}

// How many more copies have a 1 at this position than have a 0.
spec fn lead_at(copies: [[u8]], position: Int) -> Int {
  copies.count(bytes => bit_at(bytes, position))
    - copies.count(bytes => not bit_at(bytes, position))
}

spec fn size_of(copies: [[u8]]) -> Int { (copies.first() else []).size }
