// Reads a packet as little-endian words, as if zeros came before it to make the first one whole.

part proofs/words

pub inline fn word_count(bytes: [u8]) -> Size { (max(bytes.size, 1) + 7) >> 3 }

// The number of those zeros.
pub inline fn padding(bytes: [u8]) -> Size { -bytes.size & 7 }

pub inline fn first_word(bytes: [u8]) -> u64 {
  claim result == word_at(bytes, bytes.size - 8 * word_count(bytes))

  whole = if bytes.size >= 8 { bytes.load_le64(0) } else { bytes.load_le64_padded() }
  proof {
    word_is_known(whole, bytes, 0)
    shift_adds_zeros(bytes, padding(bytes))
  }

  whole <<% (8 * padding(bytes))
}

pub inline fn later_word(bytes: [u8], index: Size) -> u64 {
  require 1 <= index < word_count(bytes)
  claim result == word_at(bytes, bytes.size - 8 * (word_count(bytes) - index))

  bytes.load_le64(8 * index - padding(bytes))
}

// There are zeros on both sides of a packet.
pub spec fn byte_at(bytes: [u8], at: Int) -> u8 {
  if 0 <= at < bytes.size { bytes[at] } else { 0 }
}

pub spec fn word_at(bytes: [u8], start: Int) -> u64 {
  opaque

  u64(byte_at(bytes, start))
    | (u64(byte_at(bytes, start + 1)) << 8)
    | (u64(byte_at(bytes, start + 2)) << 16)
    | (u64(byte_at(bytes, start + 3)) << 24)
    | (u64(byte_at(bytes, start + 4)) << 32)
    | (u64(byte_at(bytes, start + 5)) << 40)
    | (u64(byte_at(bytes, start + 6)) << 48)
    | (u64(byte_at(bytes, start + 7)) << 56)
}

// The number of bits that are 1.
pub spec fn count_ones(bytes: [u8]) -> Int { bytes.sum(byte => byte.count_ones()) }

// A 1 for each bit of the first packet that the second one doesn't share.
pub spec fn differences(first: [u8], second: [u8]) -> [u8] {
  opaque

  claim result.size == first.size
  claim every at in 0..first.size { result[at] == first[at] ^ byte_at(second, at) }

  range_list(0, first.size).map(at => first[at] ^ byte_at(second, at))
}

pub spec fn differing_bits(first: [u8], second: [u8]) -> Int {
  opaque

  claim result >= 0

  count_ones(differences(first, second))
}
