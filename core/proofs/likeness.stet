part of likeness

pub spec fn Sketch.is_of(self, packet: [u8]) -> Bool {
  excess = excess_of(packet)
  @word == word_of(packet) and @kind == kind_of(packet) and @margin <= max(excess + 1, -excess)
}

pub spec fn word_of(packet: [u8]) -> u64 {
  opaque

  fold(packet) ^ (u64.wrap(packet.size) *% golden_multiplier)
}

pub spec fn kind_of(packet: [u8]) -> Int {
  opaque

  claim 0 <= result < kind_count

  2 * (packet.size % size_classes) + Int(excess_of(packet) >= 0)
}

spec fn excess_of(packet: [u8]) -> Int { count_ones(packet) - 5 * packet.size / 2 }

spec fn fold(packet: [u8]) -> u64 {
  size = packet.size
  if size > 24 { return long_fold(packet, words_for(size)) }
  short_fold(
    word_at(packet, size - 24),
    word_at(packet, size - 16),
    word_at(packet, size - 8),
    -size & 7,
  )
}

spec fn short_fold(first: u64, second: u64, third: u64, zeros: Int) -> u64 {
  require 0 <= zeros < 8

  (first ^ second).rotate_right(8 * zeros) ^ third
}

spec fn long_fold(packet: [u8], count: Int) -> u64 {
  decreases max(count, 0)

  if count <= 1 {
    return word_at(packet, word_start(packet.size, 0)) >> (8 * (-packet.size & 7))
  }

  long_fold(packet, count - 1) ^ word_at(packet, word_start(packet.size, count - 1))
}

proof fn short_packet_has_ones(packet: [u8]) {
  spec size = packet.size

  require size <= 24

  claim count_ones(packet)
    == word_at(packet, size - 24).count_ones()
      + word_at(packet, size - 16).count_ones()
      + word_at(packet, size - 8).count_ones()

  words.word_adds_ones(packet, size - 24)
}

proof fn first_word_has_ones(packet: [u8]) {
  require packet.size > 24
  claim long_fold(packet, 1).count_ones() == ones_before(packet, word_start(packet.size, 1))

  zeros = -packet.size & 7
  words.word_adds_ones(packet, -zeros)
  words.shift_adds_zeros(packet, zeros)
  zeros_are_dropped(word_at(packet, 0), zeros)
}

proof fn zeros_are_dropped(word: u64, zeros: Int) {
  require 0 <= zeros < 8
  claim ((word <<% (8 * zeros)) >> (8 * zeros)).count_ones()
      == (word <<% (8 * zeros)).count_ones() by {
    cases zeros
  }
}

// Bits that differ can cancel, but never multiply.
proof fn differences_add_up(a: u64, b: u64, c: u64, d: u64) {
  claim ((a ^ b) ^ (c ^ d)).count_ones() <= (a ^ c).count_ones() + (b ^ d).count_ones()
}

proof fn moving_adds_no_differences(first: u64, second: u64, zeros: Int) {
  require 0 <= zeros < 8
  claim (first.rotate_right(8 * zeros) ^ second.rotate_right(8 * zeros)).count_ones()
    == (first ^ second).count_ones()
  claim ((first >> (8 * zeros)) ^ (second >> (8 * zeros))).count_ones()
    <= (first ^ second).count_ones()

  prove first.rotate_right(8 * zeros) ^ second.rotate_right(8 * zeros)
    == (first ^ second).rotate_right(8 * zeros) by bits
  prove (first >> (8 * zeros)) ^ (second >> (8 * zeros)) == (first ^ second) >> (8 * zeros) by bits

  moving_adds_no_ones(first ^ second, zeros)
}

proof fn moving_adds_no_ones(word: u64, zeros: Int) {
  require 0 <= zeros < 8
  claim word.rotate_right(8 * zeros).count_ones() == word.count_ones()
  claim (word >> (8 * zeros)).count_ones() <= word.count_ones() by { cases zeros }
}

proof fn long_folds_are_no_further(ours: [u8], theirs: [u8], count: Int) {
  require ours.size == theirs.size, 1 <= count <= words_for(ours.size)
  claim (long_fold(ours, count) ^ long_fold(theirs, count)).count_ones()
    <= ones_before(differences(ours, theirs), word_start(ours.size, count))
  decreases count

  start = word_start(ours.size, count - 1)
  words.word_adds_differences(ours, theirs, start)
  if count == 1 {
    moving_adds_no_differences(word_at(ours, start), word_at(theirs, start), -ours.size & 7)
  } else {
    long_folds_are_no_further(ours, theirs, count - 1)
    differences_add_up(
      long_fold(ours, count - 1),
      word_at(ours, start),
      long_fold(theirs, count - 1),
      word_at(theirs, start),
    )
  }
}

proof fn short_folds_are_no_further(a: u64, b: u64, c: u64, d: u64, e: u64, f: u64, zeros: Int) {
  require 0 <= zeros < 8
  claim (short_fold(a, b, c, zeros) ^ short_fold(d, e, f, zeros)).count_ones()
    <= (a ^ d).count_ones() + (b ^ e).count_ones() + (c ^ f).count_ones()

  differences_add_up(a, b, d, e)
  moving_adds_no_differences(a ^ b, d ^ e, zeros)
  differences_add_up((a ^ b).rotate_right(8 * zeros), c, (d ^ e).rotate_right(8 * zeros), f)
}

proof fn words_are_no_further(ours: [u8], theirs: [u8]) {
  require ours.size == theirs.size
  claim (word_of(ours) ^ word_of(theirs)).count_ones() <= differing_bits(ours, theirs)

  size = ours.size
  salt_cancels(fold(ours), fold(theirs), u64.wrap(size) *% golden_multiplier)
  if size > 24 {
    long_folds_are_no_further(ours, theirs, words_for(size))
  } else {
    words.word_adds_differences(ours, theirs, size - 24)
    words.word_adds_differences(ours, theirs, size - 16)
    words.word_adds_differences(ours, theirs, size - 8)
    short_folds_are_no_further(
      word_at(ours, size - 24),
      word_at(ours, size - 16),
      word_at(ours, size - 8),
      word_at(theirs, size - 24),
      word_at(theirs, size - 16),
      word_at(theirs, size - 8),
      -size & 7,
    )
  }
}

proof fn salt_cancels(first: u64, second: u64, salt: u64) {
  claim (first ^ salt) ^ (second ^ salt) == first ^ second by bits
}

proof fn ones_are_no_further(ours: [u8], theirs: [u8], end: Int) {
  require ours.size == theirs.size, 0 <= end <= ours.size
  claim (ones_before(ours, end) - ones_before(theirs, end)).abs()
    <= ones_before(differences(ours, theirs), end)
  decreases end

  if end > 0 {
    ones_are_no_further(ours, theirs, end - 1)
    bytes_are_no_further(ours[end - 1], theirs[end - 1])
  }
}

proof fn bytes_are_no_further(ours: u8, theirs: u8) {
  claim (ours.count_ones() - theirs.count_ones()).abs() <= (ours ^ theirs).count_ones() by bits
}
