// A puzzle's solutions are just those of its equations. Position 8 * n is the lowest bit of byte n.
part of puzzle

pub spec fn bit_at(bytes: [u8], position: Int) -> Bool {
  position >= 0 and has_bit(byte_at(bytes, position / 8), position % 8)
}

// The positions are those of the mask's bits before `end`, in order.
pub spec fn lists_bits(positions: [Int], mask: [u8], end: Int) -> Bool {
  (every later, position in positions {
    position < end
      and bit_at(mask, position)
      and every earlier in 0..later { positions[earlier] < position }
  }) and every position in 0..end { not bit_at(mask, position) or positions.has(position) }
}

pub proof fn next_bit_is_listed(positions: [Int], mask: [u8], end: Int, next: Int) {
  require lists_bits(positions, mask, end), end <= next, bit_at(mask, next)
  require every position in end..next { not bit_at(mask, position) }
  claim lists_bits(positions + [next], mask, next + 1)
}

pub spec fn Puzzle.has_unknowns(self, positions: [Int]) -> Bool {
  @mask.size == @first.size
    and positions.size <= 32
    and lists_bits(positions, @mask, 8 * @first.size)
}

pub spec fn Puzzle.has_columns(self, positions: [Int], columns: [u32]) -> Bool {
  @first.size >= @model.width / 8
    and columns.size == positions.size
    and every index, position in positions {
      columns[index] == column_of(@model, @first.size, position / 8, position % 8)
    }
}

// The bytes, with those of the first `count` positions flipped that are chosen.
pub spec fn with_choice(bytes: [u8], positions: [Int], choice: u32, count: Int) -> [u8] {
  claim result.size == bytes.size
  decreases max(count, 0)

  if count <= 0 { return bytes }
  before = with_choice(bytes, positions, choice, count - 1)
  position = positions.get(count - 1) else return before
  if is_chosen(choice, count - 1) { with_flip(before, position / 8, position % 8) } else { before }
}

pub proof fn unchosen_bits_stay(bytes: [u8], positions: [Int], choice: u32, from: Int, to: Int) {
  require 0 <= from <= to, every index in from..to { not is_chosen(choice, index) }
  claim with_choice(bytes, positions, choice, to) == with_choice(bytes, positions, choice, from)
  decreases to

  if from < to { unchosen_bits_stay(bytes, positions, choice, from, to - 1) }
}

proof fn chosen_bit_is_flipped(
  puzzle: Puzzle,
  positions: [Int],
  choice: u32,
  count: Int,
  position: Int,
) {
  require puzzle.has_unknowns(positions), 0 <= count <= positions.size
  claim (bit_at(with_choice(puzzle.first, positions, choice, count), position)
      != bit_at(puzzle.first, position))
    == any index in 0..count { positions[index] == position and is_chosen(choice, index) }
  decreases count

  if count > 0 {
    chosen_bit_is_flipped(puzzle, positions, choice, count - 1, position)
  }
}

proof fn byte_is_within(byte: u8, first: u8, mask: u8) {
  claim ((byte ^ first) & ~mask == 0) == every bit in 0..8 {
    has_bit(mask, bit) or has_bit(byte, bit) == has_bit(first, bit)
  } by bits
}

proof fn bytes_have_bits(bytes: [u8], at: Int) {
  require at >= 0
  claim every bit in 0..8 {
    has_bit(byte_at(bytes, at), bit) == bit_at(bytes, 8 * at + bit)
  }
}

proof fn same_bits_are_equal(first: [u8], second: [u8]) {
  require first.size == second.size
  require every position in 0..8 * first.size {
    bit_at(first, position) == bit_at(second, position)
  }

  claim first == second

  prove every at in 0..first.size { first[at] == second[at] } by {
    bytes_have_bits(first, at)
    bytes_have_bits(second, at)
    byte_is_within(first[at], second[at], 0)
  }
}

pub proof fn allowed_bits_are_in_mask(puzzle: Puzzle, packet: [u8]) {
  spec keeps_bits = packet.size == puzzle.first.size and every position in 0..8 * packet.size {
    bit_at(puzzle.mask, position) or bit_at(packet, position) == bit_at(puzzle.first, position)
  }

  claim if puzzle.allows(packet) { keeps_bits }

  claim if keeps_bits { puzzle.allows(packet) } by {
    prove every at, byte in packet {
      (byte ^ puzzle.first[at]) & ~byte_at(puzzle.mask, at) == 0
    } by {
      bytes_have_bits(puzzle.mask, at)
    }
  }
}

pub proof fn listed_bits_are_filtered(positions: [Int], mask: [u8], end: Int) {
  require lists_bits(positions, mask, end)
  claim positions == range_list(0, end).filter(position => bit_at(mask, position))
  decreases max(end, 0)

  if bit_at(mask, end - 1) {
    listed_bits_are_filtered(positions[..positions.size - 1], mask, end - 1)
  } else if end > 0 {
    listed_bits_are_filtered(positions, mask, end - 1)
  }
}

pub proof fn bits_add_up(mask: [u8], end: Int) {
  require 0 <= end <= mask.size
  claim range_list(0, 8 * end).count(position => bit_at(mask, position))
    == words.ones_before(mask, end)
  decreases end

  if end > 0 {
    bits_add_up(mask, end - 1)
    byte_adds_bits(byte_at(mask, end - 1))
    prove every bit in 0..8 {
      range_list(0, 8 * (end - 1) + bit + 1).count(position => bit_at(mask, position))
        == range_list(0, 8 * (end - 1) + bit).count(position => bit_at(mask, position))
          + Int(has_bit(byte_at(mask, end - 1), bit))
    }
  }
}

proof fn byte_adds_bits(byte: u8) {
  claim byte.count_ones()
    == Int(has_bit(byte, 0))
      + Int(has_bit(byte, 1))
      + Int(has_bit(byte, 2))
      + Int(has_bit(byte, 3))
      + Int(has_bit(byte, 4))
      + Int(has_bit(byte, 5))
      + Int(has_bit(byte, 6))
      + Int(has_bit(byte, 7)) by bits
}

pub proof fn any_choice_is_allowed(puzzle: Puzzle, positions: [Int], choice: u32) {
  require puzzle.has_unknowns(positions)

  spec packet = with_choice(puzzle.first, positions, choice, positions.size)
  claim puzzle.allows(packet)

  prove every position in 0..8 * packet.size {
    bit_at(puzzle.mask, position) or bit_at(packet, position) == bit_at(puzzle.first, position)
  } by {
    chosen_bit_is_flipped(puzzle, positions, choice, positions.size, position)
  }

  prove every at, byte in packet { (byte ^ puzzle.first[at]) & ~byte_at(puzzle.mask, at) == 0 } by {
    bytes_have_bits(puzzle.mask, at)
  }
}

proof fn flips_add_columns(
  puzzle: Puzzle,
  positions: [Int],
  columns: [u32],
  choice: u32,
  count: Int,
) {
  require puzzle.has_unknowns(positions),
    puzzle.has_columns(positions, columns),
    0 <= count <= positions.size
  claim syndrome_of(puzzle.model, with_choice(puzzle.first, positions, choice, count))
      ^ xor_columns(columns, choice, count)
    == syndrome_of(puzzle.model, puzzle.first) ^ xor_columns(columns, choice, 0)
  decreases count

  if count > 0 {
    flips_add_columns(puzzle, positions, columns, choice, count - 1)
    before = with_choice(puzzle.first, positions, choice, count - 1)
    if is_chosen(choice, count - 1) {
      division.flip_adds_column(
        puzzle.model,
        before,
        positions[count - 1] / 8,
        positions[count - 1] % 8,
      )
      prove syndrome_of(puzzle.model, with_choice(puzzle.first, positions, choice, count))
        == syndrome_of(puzzle.model, before) ^ columns[count - 1]
    } else {
      prove xor_columns(columns, choice, count - 1) == xor_columns(columns, choice, count)
    }
  }
}

proof fn choice_passes(puzzle: Puzzle, positions: [Int], columns: [u32], choice: u32) {
  require puzzle.has_unknowns(positions), puzzle.has_columns(positions, columns)
  claim puzzle.is_solved_by(with_choice(puzzle.first, positions, choice, positions.size))
    == (xor_columns(columns, choice, 0) == syndrome_of(puzzle.model, puzzle.first))

  any_choice_is_allowed(puzzle, positions, choice)
  flips_add_columns(puzzle, positions, columns, choice, positions.size)
}

// Chooses those of the first `count` positions at which the packet differs from `first`.
spec fn choice_for(packet: [u8], first: [u8], positions: [Int], count: Int) -> u32 {
  decreases max(count, 0)

  if count <= 0 or count > min(positions.size, 32) { return 0 }
  differs = bit_at(packet, positions[count - 1]) != bit_at(first, positions[count - 1])
  choice_for(packet, first, positions, count - 1) | if differs { u32(1) << (count - 1) } else { 0 }
}

proof fn choice_has_differences(packet: [u8], first: [u8], positions: [Int], count: Int) {
  require 0 <= count <= positions.size <= 32

  spec choice = choice_for(packet, first, positions, count)
  claim u64(choice) >> count == 0
  claim every index in 0..count {
    is_chosen(choice, index)
      == (bit_at(packet, positions[index]) != bit_at(first, positions[index]))
  }

  decreases count

  if count > 0 { choice_has_differences(packet, first, positions, count - 1) }
}

proof fn allowed_packet_is_a_choice(puzzle: Puzzle, positions: [Int], packet: [u8]) {
  require puzzle.has_unknowns(positions), puzzle.allows(packet)

  spec choice = choice_for(packet, puzzle.first, positions, positions.size)
  claim u64(choice) >> positions.size == 0
  claim with_choice(puzzle.first, positions, choice, positions.size) == packet

  choice_has_differences(packet, puzzle.first, positions, positions.size)
  made = with_choice(puzzle.first, positions, choice, positions.size)
  prove every position in 0..8 * packet.size {
    bit_at(made, position) == bit_at(packet, position)
  } by {
    chosen_bit_is_flipped(puzzle, positions, choice, positions.size, position)
    prove bit_at(puzzle.mask, position)
      or bit_at(packet, position) == bit_at(puzzle.first, position)
  }

  same_bits_are_equal(made, packet)
}

proof fn choices_differ(puzzle: Puzzle, positions: [Int], first: u32, second: u32) {
  require puzzle.has_unknowns(positions), first != second
  require u64(first) >> positions.size == 0, u64(second) >> positions.size == 0
  claim with_choice(puzzle.first, positions, first, positions.size)
    != with_choice(puzzle.first, positions, second, positions.size)

  index = (first ^ second).trailing_zeros()
  prove index < positions.size and is_chosen(first, index) != is_chosen(second, index) by {
    lowest_difference(first, second, positions.size)
  }

  chosen_bit_is_flipped(puzzle, positions, first, positions.size, positions[index])
}

proof fn lowest_difference(first: u32, second: u32, count: Int) {
  require 0 <= count <= 32, first != second, u64(first) >> count == 0, u64(second) >> count == 0

  spec index = (first ^ second).trailing_zeros()
  claim index < count and is_chosen(first, index) != is_chosen(second, index) by bits
}

// What elimination's answer says about the puzzle.
pub spec fn Puzzle.has_answer(self, positions: [Int], answer: Solutions) -> Bool {
  match answer {
    :unique_choice(choice) =>
      @is_solved_only_by(with_choice(@first, positions, choice, positions.size))
    :several => @is_ambiguous()
    :impossible => @has_no_solution()
  }
}

pub proof fn elimination_solves(
  puzzle: Puzzle,
  positions: [Int],
  columns: [u32],
  answer: Solutions,
) {
  spec target = syndrome_of(puzzle.model, puzzle.first)

  require puzzle.has_unknowns(positions), puzzle.has_columns(positions, columns)
  require every choice: u32 {
    if is_solution(columns, target, choice) {
      answer is :several or answer == :unique_choice(choice)
    }
  }

  require if answer is :unique_choice(only) { is_solution(columns, target, only) }
  require if answer is :several { has_two_solutions(columns, target) }

  claim puzzle.has_answer(positions, answer)

  prove every other: Candidate {
    if puzzle.is_solved_by(other.bytes) {
      answer is :several
        or (answer is :unique_choice(only)
          and other.bytes == with_choice(puzzle.first, positions, only, positions.size))
    }
  } by {
    choice = choice_for(other.bytes, puzzle.first, positions, positions.size)
    allowed_packet_is_a_choice(puzzle, positions, other.bytes)
    choice_passes(puzzle, positions, columns, choice)
  }

  prove every first: u32 {
    every second: u32 {
      if first != second
          and is_solution(columns, target, first)
          and is_solution(columns, target, second) {
        puzzle.is_ambiguous()
      }
    }
  } by {
    choices_differ(puzzle, positions, first, second)
  }
}

// The bits of a word that are left, once those before `done` have been cleared.
pub spec fn bits_from(word: u64, done: Int) -> u64 {
  if done <= 0 { word } else if done >= 64 { 0 } else { word & (u64.max_value() <<% done) }
}

// A loop that clears a word's lowest bit, again and again, finds all of its bits in order.
pub proof fn lowest_bit_is_next(word: u64, done: Int) {
  require 0 <= done <= 64

  spec left = bits_from(word, done)
  spec next = left.trailing_zeros()
  claim every bit in 0..64 { bit < done or bit >= next or not has_bit(word, bit) } by bits
  claim if left != 0 { done <= next < 64 and has_bit(word, next) } by bits
  claim if left != 0 { left & (left - 1) == bits_from(word, next + 1) } by {
    lowest_bit_is_cleared(left)
    bits_stay_cleared(word, done, next + 1)
  }

  claim if left != 0 { (left & (left - 1)).count_ones() == left.count_ones() - 1 }
  claim if left == 0 { next == 64 }
}

proof fn lowest_bit_is_cleared(word: u64) {
  require word != 0
  claim word & (word - 1) == bits_from(word, word.trailing_zeros() + 1) by bits
}

proof fn bits_stay_cleared(word: u64, done: Int, more: Int) {
  require 0 <= done <= 64, 0 <= more <= 65
  claim if done <= more {
    bits_from(bits_from(word, done), more) == bits_from(word, more)
  } by bits
}

pub proof fn word_has_bits(bytes: [u8], start: Int) {
  claim every position in 8 * start..8 * start + 64 {
    bit_at(bytes, position) == has_bit(words.word_at(bytes, start), position - 8 * start)
  }
}
