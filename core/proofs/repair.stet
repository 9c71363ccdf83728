part of repair

// A copy adds just the disputes where it differs from the first one.
proof fn one_more_copy(copies: [[u8]], at: Int) {
  require copies.size >= 2, 0 <= at < copies[0].size, at < copies[copies.size - 1].size
  claim disputes_at(copies, at)
    == disputes_at(copies[..copies.size - 1], at) | (copies[0][at] ^ copies[copies.size - 1][at])

  earlier = copies[..copies.size - 1]
  first_copy_is_counted(earlier, at)
  one_more_byte(
    ones_at(earlier, at),
    zeros_at(earlier, at),
    copies[0][at],
    copies[copies.size - 1][at],
  )
}

proof fn first_copy_is_counted(copies: [[u8]], at: Int) {
  require copies.size >= 1, 0 <= at < copies[0].size
  claim copies[0][at] & ~ones_at(copies, at) == 0 and ~copies[0][at] & ~zeros_at(copies, at) == 0

  if copies.size > 1 {
    (earlier, last) = (copies[..copies.size - 1], copies[copies.size - 1].get(at) else 0)
    first_copy_is_counted(earlier, at)
    or_keeps_bits(copies[0][at], ones_at(earlier, at), last)
    or_keeps_bits(~copies[0][at], zeros_at(earlier, at), ~last)
  }
}

proof fn or_keeps_bits(kept: u8, before: u8, added: u8) {
  require kept & ~before == 0
  claim kept & ~(before | added) == 0 by bits
}

proof fn one_more_byte(ones: u8, zeros: u8, first: u8, last: u8) {
  require first & ~ones == 0, ~first & ~zeros == 0
  claim (ones | last) & (zeros | ~last) == (ones & zeros) | (first ^ last) by bits
}

pub spec fn numbers_of(positions: [Position]) -> [Int] {
  positions.map(position => 8 * position.at + position.bit)
}

pub proof fn one_copy_has_no_disputes(only: [u8]) {
  claim every byte in disputes_of([only]) { byte == 0 }
}

proof fn copies_join(first: [[u8]], second: [[u8]], at: Int) {
  claim ones_at(first + second, at) == ones_at(first, at) | ones_at(second, at)
  claim zeros_at(first + second, at) == zeros_at(first, at) | zeros_at(second, at)
  decreases second.size

  if second.last() is some(last) {
    rest = second[..second.size - 1]
    copies_join(first, rest, at)
    or_regroups(ones_at(first, at), ones_at(rest, at), last.get(at) else 0)
    or_regroups(zeros_at(first, at), zeros_at(rest, at), ~(last.get(at) else 0))
  }
}

proof fn or_regroups(first: u8, second: u8, third: u8) {
  claim (first | second) | third == first | (second | third) by bits
  claim (first | second) | third == (first | third) | second by bits
}

// It doesn't matter where a copy is put, if that's after the first one.
pub proof fn inserted_copy_adds_disputes(copies: [[u8]], place: Int, added: [u8]) {
  require 1 <= place <= copies.size, added.size == copies[0].size

  spec more = copies[..place] + [added] + copies[place..]
  claim every at in 0..added.size {
    disputes_of(more)[at] == disputes_of(copies)[at] | (copies[0][at] ^ added[at])
  } by {
    inserted_copy_adds_bits(copies, place, added, at)
    first_copy_is_counted(copies, at)
  }
}

proof fn inserted_copy_adds_bits(copies: [[u8]], place: Int, added: [u8], at: Int) {
  require 0 <= place <= copies.size, 0 <= at < added.size

  spec more = copies[..place] + [added] + copies[place..]
  claim ones_at(more, at) == ones_at(copies, at) | added[at]
  claim zeros_at(more, at) == zeros_at(copies, at) | ~added[at]

  (front, back) = (copies[..place], copies[place..])
  prove ones_at([added], at) == added[at] and zeros_at([added], at) == ~added[at]
  copies_join(front, back, at)
  copies_join(front, [added], at)
  copies_join(front + [added], back, at)
}

// This is how a combiner's repairs come to be sound.
pub proof fn allowed_packet_is_sound(packet: [u8], checksum: Checksum, copies: [[u8]]) {
  require are_comparable(copies, checksum), puzzle_of(checksum, copies).allows(packet)
  claim changes_only_disputes(packet, copies)
  claim count_disputes(copies) == words.count_ones(disputes_of(copies))
}

pub proof fn disputed_bit_has_both_values(copies: [[u8]], position: Int) {
  require copies.size > 0, 0 <= position < 8 * copies[0].size
  require every bytes in copies { bytes.size == copies[0].size }
  claim bit_at(disputes_of(copies), position)
    == (0 < copies.count(bytes => bit_at(bytes, position)) < copies.size)

  ones_and_zeros_are_counted(copies, position)
  bits_combine(ones_at(copies, position / 8), zeros_at(copies, position / 8), position % 8)
}

proof fn ones_and_zeros_are_counted(copies: [[u8]], position: Int) {
  require position >= 0

  spec ones = copies.count(bytes => bit_at(bytes, position))
  claim has_bit(ones_at(copies, position / 8), position % 8) == (ones > 0)
  claim has_bit(zeros_at(copies, position / 8), position % 8) == (ones < copies.size)

  decreases copies.size

  if copies.last() is some(last) {
    (earlier, at) = (copies[..copies.size - 1], position / 8)
    ones_and_zeros_are_counted(earlier, position)
    bits_combine(zeros_at(earlier, at), ~(last.get(at) else 0), position % 8)
  }
}

proof fn bits_combine(first: u8, second: u8, bit: Int) {
  require 0 <= bit < 8
  claim has_bit(first | second, bit) == (has_bit(first, bit) or has_bit(second, bit)) by bits
  claim has_bit(first & second, bit) == (has_bit(first, bit) and has_bit(second, bit)) by bits
  claim has_bit(~second, bit) != has_bit(second, bit) by bits
}
