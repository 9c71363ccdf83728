part of repair

// A copy adds just the disputes where it differs from the first one.
proof fn one_more_copy(copies: [[u8]], at: Int) {
  require copies.size >= 2, 0 <= at < copies[0].size, at < copies[copies.size - 1].size
  claim disputes_at(copies, at)
    == disputes_at(copies[..copies.size - 1], at) | (copies[0][at] ^ copies[copies.size - 1][at])

  earlier = copies[..copies.size - 1]
  first_copy_is_counted(earlier, at)
  one_more_byte(
    ones_at(earlier, at),
    zeros_at(earlier, at),
    copies[0][at],
    copies[copies.size - 1][at],
  )
}

proof fn first_copy_is_counted(copies: [[u8]], at: Int) {
  require copies.size >= 1, 0 <= at < copies[0].size
  claim copies[0][at] & ~ones_at(copies, at) == 0 and ~copies[0][at] & ~zeros_at(copies, at) == 0

  if copies.size > 1 { first_copy_is_counted(copies[..copies.size - 1], at) }
}

proof fn one_more_byte(ones: u8, zeros: u8, first: u8, last: u8) {
  require first & ~ones == 0, ~first & ~zeros == 0
  claim (ones | last) & (zeros | ~last) == (ones & zeros) | (first ^ last) by bits
}

spec fn numbers_of(positions: [Position]) -> [Int] {
  positions.map(position => 8 * position.at + position.bit)
}
