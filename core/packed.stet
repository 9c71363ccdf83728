// A packet's bytes. A short one's are kept in place, as words, so that comparing two of them takes
// no loop and follows no pointer.
import ./words { first_word, later_word }

pub const short_words = 3

// A short packet has its size, and zeros before its bytes. Only one that doesn't fit is long.
pub type Packed = short(u8, [u64; short_words]) | long(List<u8>)

pub const empty: Packed = :short(0, [0; short_words])

pub fn Packed.new(take bytes: List<u8>) -> Packed {
  var packed = empty
  packed.pack(bytes)
  packed
}

// Writing in place is faster than moving a new value, whose parts were only just stored.
pub inline fn Packed.pack(edit self, take bytes: List<u8>) {
  if bytes.size > 8 * short_words {
    self = :long(bytes)
    return
  }

  (size, first) = (u8(bytes.size), first_word(bytes))
  if size > 16 {
    self = :short(size, [first, later_word(bytes, 1), later_word(bytes, 2)])
  } else if size > 8 {
    self = :short(size, [0, first, later_word(bytes, 1)])
  } else {
    self = :short(size, [0, 0, first])
  }
}

pub inline fn Packed.into_bytes(take self) -> List<u8> {
  match take self {
    :long(bytes) => bytes
    :short(size, packed) => {
      var bytes = List<u8>()
      bytes.reserve_exact(8 * short_words)
      for index in 0..short_words {
        zeros = 8 * (short_words - index) - size
        if zeros >= 8 { continue }
        bytes.put_le64(packed[index] >> (8 * max(zeros, 0)))
        bytes.truncate(8 - zeros)
      }

      bytes
    }
  }
}

pub inline fn Packed.size(self) -> Size {
  match self {
    :short(size, _) => size
    :long(bytes) => bytes.size
  }
}

pub inline fn Packed.word_count(self) -> Size {
  match self {
    :short(_, _) => short_words
    :long(bytes) => words.word_count(bytes)
  }
}

pub inline fn Packed.word(self, index: Size) -> u64 {
  match self {
    :short(_, packed) => packed[index]
    :long(bytes) => if index == 0 { first_word(bytes) } else { later_word(bytes, index) }
  }
}

// The number of zero bytes before the packet's own, in its words.
pub inline fn Packed.padding(self) -> Size { 8 * @word_count() - @size() }

// Position 64 * n is the lowest bit of word n.
pub inline fn Packed.flip(edit self, position: Size) {
  require position >= 8 * @padding()

  match edit self {
    :short(_, packed) => packed[position >> 6] ^= u64(1) << (position & 63)
    :long(bytes) => bytes[(position >> 3) - words.padding(bytes)] ^= u8(1) << (position & 7)
  }
}
