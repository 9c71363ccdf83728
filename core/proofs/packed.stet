part of packed

pub spec fn is_form_of(form: Form, bytes: [u8]) -> Bool {
  match form {
    :long(held) => held == bytes and bytes.size > 24
    :short(size, held) => {
      size == bytes.size
        and size <= 24
        and held[0] == word_at(bytes, size - 24)
        and held[1] == word_at(bytes, size - 16)
        and held[2] == word_at(bytes, size - 8)
    }
  }
}

pub spec fn unpacked(form: Form) -> [u8] {
  match form {
    :long(bytes) => bytes
    :short(size, held) => last_bytes(held, min(size, 24))
  }
}

spec fn last_bytes(held: [u64; short_words], size: Int) -> [u8] {
  opaque

  require 0 <= size <= 24
  claim result.size == size

  range_list(24 - size, 24).map(at => byte_of(held[at / 8], at % 8))
}

proof fn form_unpacks(form: Form, bytes: [u8]) {
  require is_form_of(form, bytes)
  claim unpacked(form) == bytes

  if form is :short(size, held) {
    prove every at in 0..Int(size) { last_bytes(held, size)[at] == bytes[at] } by {
      place = 24 - size + at
      words.word_has_bytes(bytes, size - 24 + 8 * (place / 8))
    }
  }
}

proof fn shifted_word_has_bytes(bytes: [u8], start: Int) {
  require start > -8

  spec word = word_at(bytes, start) >> (8 * max(-start, 0))
  claim every k in 0..min(8, 8 + start) { byte_of(word, k) == byte_at(bytes, max(start, 0) + k) }
}

// The position counts from the word's lowest bit, and may be outside it.
proof fn flip_changes_a_word(bytes: [u8], start: Int, position: Int) {
  spec at = start + position.floor_div(8)
  spec flip = if 0 <= position < 64 { u64(1) << position } else { 0 }

  require -1000 < position < 1000, 0 <= at < bytes.size

  claim word_at(with_flip(bytes, at, position.floor_mod(8)), start) == word_at(bytes, start) ^ flip

  after = with_flip(bytes, at, position.floor_mod(8))
  words.word_has_bytes(bytes, start)
  words.bytes_combine(word_at(bytes, start), flip)
  prove every k in 0..8 {
    byte_of(flip, k) == if start + k == at { u8(1) << position.floor_mod(8) } else { 0 }
  }

  prove every k in 0..8 {
    byte_of(word_at(bytes, start) ^ flip, k) == byte_at(after, start + k)
  }

  words.word_is_known(word_at(bytes, start) ^ flip, after, start)
}
