// Reads a packet as little-endian words, as if zeros came before it to make the first one whole.

pub inline fn word_count(bytes: [u8]) -> Size { (max(bytes.size, 1) + 7) >> 3 }

// The number of those zeros.
pub inline fn padding(bytes: [u8]) -> Size { -bytes.size & 7 }

pub inline fn first_word(bytes: [u8]) -> u64 {
  whole = if bytes.size >= 8 { bytes.load_le64(0) } else { bytes.load_le64_padded() }
  whole <<% (8 * padding(bytes))
}

pub inline fn later_word(bytes: [u8], index: Size) -> u64 {
  require 1 <= index < word_count(bytes)

  bytes.load_le64(8 * index - padding(bytes))
}
