part of voting

// The positions are those of the disputed bits, in order, and each has its lead.
spec fn are_counted(positions: [Int], leads: [Int], copies: [[u8]]) -> Bool {
  lists_bits(positions, disputes_of(copies), 8 * size_of(copies))
    and leads.size == positions.size
    and every index, position in positions { leads[index] == lead_at(copies, position) }
}

spec fn has_one_size(copies: [[u8]]) -> Bool {
  copies.size > 0 and every bytes in copies { bytes.size == copies[0].size }
}

// The mask has just the open bits, and the first packet follows the majority on the others.
spec fn is_ballot(posed: Puzzle, copies: [[u8]], budget: Int) -> Bool {
  posed.mask.size == size_of(copies)
    and follows_majority(posed.first, copies, budget)
    and every position in 0..8 * size_of(copies) {
      bit_at(posed.mask, position) == is_open(copies, budget, position)
    }
}

proof fn disputes_have_narrow_leads(copies: [[u8]]) {
  require has_one_size(copies)
  claim every position in 0..8 * size_of(copies) {
    bit_at(disputes_of(copies), position) == is_disputed(copies, position)
      and (is_disputed(copies, position)
        or lead_at(copies, position)
          == if bit_at(copies[0], position) { copies.size } else { -copies.size })
  } by {
    repair.disputed_bit_has_both_values(copies, position)
  }
}

proof fn leads_count_close_bits(positions: [Int], leads: [Int], copies: [[u8]], margin: Int) {
  require has_one_size(copies), are_counted(positions, leads, copies)
  claim count_close(copies, margin) == leads.count(lead => lead.abs() <= margin)

  disputes_have_narrow_leads(copies)
  puzzle.listed_bits_are_filtered(positions, disputes_of(copies), 8 * size_of(copies))
  prove leads == positions.map(position => lead_at(copies, position))
}

// The disputed bits are open up to this margin, and no further.
spec fn is_widest(copies: [[u8]], budget: Int, widest: Int) -> Bool {
  count_close(copies, widest) <= budget
    and (widest >= copies.size or count_close(copies, widest + 1) > budget)
}

proof fn bits_open_up_to_widest(copies: [[u8]], budget: Int, widest: Int) {
  require is_widest(copies, budget, widest)
  claim every position in 0..8 * size_of(copies) {
    is_open(copies, budget, position)
      == (is_disputed(copies, position) and lead_at(copies, position).abs() <= widest)
  }

  claim count_open(copies, budget) == count_close(copies, widest)
}

proof fn ballot_allows_followers(posed: Puzzle, copies: [[u8]], budget: Int) {
  require is_ballot(posed, copies, budget)
  claim every other: Candidate {
    posed.allows(other.bytes) == follows_majority(other.bytes, copies, budget)
  } by {
    puzzle.allowed_bits_are_in_mask(posed, other.bytes)
  }
}

proof fn follower_changes_only_disputes(
  packet: [u8],
  checksum: Checksum,
  copies: [[u8]],
  budget: Int,
) {
  require are_comparable(copies, checksum), follows_majority(packet, copies, budget)
  claim puzzle_of(checksum, copies).allows(packet) and changes_only_disputes(packet, copies)

  disputes_have_narrow_leads(copies)
  puzzle.allowed_bits_are_in_mask(puzzle_of(checksum, copies), packet)
}

proof fn disputes_are_counted(checksum: Checksum, copies: [[u8]]) {
  require are_comparable(copies, checksum)
  claim count_disputes(copies)
    == range_list(0, 8 * size_of(copies)).count(position => is_disputed(copies, position))

  disputes_have_narrow_leads(copies)
  puzzle.bits_add_up(disputes_of(copies), size_of(copies))
}

// A vote that opened every disputed bit keeps all of a repair's promises.
pub proof fn open_vote_is_a_repair(
  found: Repair,
  checksum: Checksum,
  copies: [[u8]],
  min_unspent_bits: Int,
) {
  require is_sound_vote(found, checksum, copies, min_unspent_bits), found.voted_bits == 0
  claim is_sound(found, checksum, copies, min_unspent_bits)
  claim is_only_solution(found.packet, checksum, copies)

  budget = checksum.width - min_unspent_bits
  disputes_are_counted(checksum, copies)
  disputes_have_narrow_leads(copies)
  open_bits_are_disputed(copies, budget, 8 * size_of(copies))
  ballot_allows_followers(puzzle_of(checksum, copies), copies, budget)
}

proof fn open_bits_are_disputed(copies: [[u8]], budget: Int, end: Int) {
  spec open = range_list(0, end).count(position => is_open(copies, budget, position))
  spec disputed = range_list(0, end).count(position => is_disputed(copies, position))
  claim open <= disputed
  claim if open == disputed {
    every position in 0..end {
      is_open(copies, budget, position) == is_disputed(copies, position)
    }
  }

  decreases max(end, 0)

  if end > 0 { open_bits_are_disputed(copies, budget, end - 1) }
}
