part of disputes

spec fn are_words_of(held: [u64], mask: [u8]) -> Bool {
  held.size == words_for(mask.size)
    and every index, word in held { word == word_at(mask, word_start(mask.size, index)) }
}

// The code counts positions from the start of the padding, and proofs from the packet's first byte.
spec fn are_listed(
  unknowns: [Int],
  positions: [Int; max_unknowns],
  count: Int,
  padding: Int,
) -> Bool {
  count == unknowns.size and count <= max_unknowns and every index, unknown in unknowns {
    unknown >= 0 and positions[index] == unknown + 8 * padding
  }
}

proof fn words_merge(mask: [u8], first: [u8], other: [u8], start: Int) {
  require first.size == mask.size, other.size == mask.size

  spec unlike = word_at(first, start) ^ word_at(other, start)
  claim word_at(mask, start) | unlike == word_at(merged(mask, first, other), start)

  words.word_has_bytes(mask, start)
  words.word_has_bytes(first, start)
  words.word_has_bytes(other, start)
  words.bytes_combine(word_at(first, start), word_at(other, start))
  words.bytes_combine(word_at(mask, start), unlike)
  words.word_is_known(word_at(mask, start) | unlike, merged(mask, first, other), start)
}
