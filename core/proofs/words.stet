part of words

pub proof fn word_has_bytes(bytes: [u8], start: Int) {
  claim every k in 0..8 {
    byte_of(word_at(bytes, start), k) == byte_at(bytes, start + k)
  }
}

pub proof fn word_is_known(word: u64, bytes: [u8], start: Int) {
  require every k in 0..8 { byte_of(word, k) == byte_at(bytes, start + k) }
  claim word == word_at(bytes, start)
}

pub proof fn bytes_combine(first: u64, second: u64) {
  claim every k in 0..8 {
    byte_of(first ^ second, k) == byte_of(first, k) ^ byte_of(second, k)
  } by bits

  claim every k in 0..8 {
    byte_of(first | second, k) == byte_of(first, k) | byte_of(second, k)
  } by bits
}

pub proof fn shift_adds_zeros(bytes: [u8], count: Int) {
  require 0 <= count < 8
  claim word_at(bytes, 0) <<% (8 * count) == word_at(bytes, -count)
}

pub proof fn words_differ(first: [u8], second: [u8], start: Int) {
  require first.size == second.size
  claim word_at(first, start) ^ word_at(second, start) == word_at(differences(first, second), start)

  word_has_bytes(first, start)
  word_has_bytes(second, start)
  bytes_combine(word_at(first, start), word_at(second, start))
  word_is_known(word_at(first, start) ^ word_at(second, start), differences(first, second), start)
}

// The number of bits that are 1 in the bytes before `end`.
pub spec fn ones_before(bytes: [u8], end: Int) -> Int {
  claim result == count_ones(bytes[..max(0, min(end, bytes.size))])
  decreases max(end, 0)

  if end <= 0 {
    0
  } else {
    ones_before(bytes, end - 1) + byte_at(bytes, end - 1).count_ones()
  }
}

pub proof fn word_adds_ones(bytes: [u8], start: Int) {
  claim ones_before(bytes, start + 8)
    == ones_before(bytes, start) + word_at(bytes, start).count_ones()

  word_has_bytes(bytes, start)
  ones_by_byte(word_at(bytes, start))
  prove every k in 0..8 {
    ones_before(bytes, start + k + 1)
      == ones_before(bytes, start + k) + byte_of(word_at(bytes, start), k).count_ones()
  }
}

pub proof fn ones_by_byte(word: u64) {
  claim word.count_ones()
    == byte_of(word, 0).count_ones()
      + byte_of(word, 1).count_ones()
      + byte_of(word, 2).count_ones()
      + byte_of(word, 3).count_ones()
      + byte_of(word, 4).count_ones()
      + byte_of(word, 5).count_ones()
      + byte_of(word, 6).count_ones()
      + byte_of(word, 7).count_ones()
}

// One more word of two packets adds the bits in which those words differ.
pub proof fn word_adds_differences(first: [u8], second: [u8], start: Int) {
  require first.size == second.size
  claim ones_before(differences(first, second), start + 8)
    == ones_before(differences(first, second), start)
      + (word_at(first, start) ^ word_at(second, start)).count_ones()

  words_differ(first, second, start)
  word_adds_ones(differences(first, second), start)
}

pub proof fn distance_is_symmetric(first: [u8], second: [u8]) {
  require first.size == second.size
  claim differing_bits(first, second) == differing_bits(second, first)
}

pub proof fn only_equals_have_no_distance(first: [u8], second: [u8]) {
  require first.size == second.size
  claim (differing_bits(first, second) == 0) == (first == second)

  unlike = differences(first, second)
  prove every at in 0..first.size { (unlike[at].count_ones() == 0) == (first[at] == second[at]) }
}
