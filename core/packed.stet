// A packet's bytes. A short one's are kept in place, as words, so that comparing two of them takes
// no loop and follows no pointer.
import ./words { byte_at, first_word, later_word, word_at }

part proofs/packed

pub const short_words = 3

// A short packet has its size, and zeros before its bytes.
pub type Form = short(u8, [u64; short_words]) | long(List<u8>)

pub type Packed { pub readonly form: Form }
  // Only a packet that doesn't fit is long, so the same bytes always have the same form.
  claim is_form_of(@form, unpacked(@form))

pub const empty = Packed { form: :short(0, [0; short_words]) }

pub spec fn Packed.bytes(self) -> [u8] { unpacked(@form) }

pub fn Packed.new(take bytes: List<u8>) -> Packed {
  claim result.bytes() == bytes

  var packed = empty
  packed.pack(bytes)
  packed
}

// Writing in place is faster than moving a new value, whose parts were only just stored.
pub inline fn Packed.pack(edit self, take bytes: List<u8>) {
  claim @bytes() == bytes

  if bytes.size > 8 * short_words {
    @form = :long(bytes)
    return
  }

  (size, first) = (u8(bytes.size), first_word(bytes))
  if size > 16 {
    @form = :short(size, [first, later_word(bytes, 1), later_word(bytes, 2)])
  } else if size > 8 {
    @form = :short(size, [0, first, later_word(bytes, 1)])
  } else {
    @form = :short(size, [0, 0, first])
  }

  proof form_unpacks(@form, bytes)
}

pub inline fn Packed.into_bytes(take self) -> List<u8> {
  claim result == @bytes()

  spec all = @bytes()
  match take @form {
    :long(bytes) => bytes
    :short(size, packed) => {
      var bytes = List<u8>()
      bytes.reserve_exact(8 * short_words)
      for index in 0..short_words {
        invariant bytes == all[..max(0, size - 8 * (short_words - index))]

        zeros = 8 * (short_words - index) - size
        if zeros >= 8 { continue }
        proof shifted_word_has_bytes(all, -zeros)
        bytes.put_le64(packed[index] >> (8 * max(zeros, 0)))
        bytes.truncate(8 - zeros)
      }

      bytes
    }
  }
}

pub inline fn Packed.size(self) -> Size {
  claim result == @bytes().size

  match @form {
    :short(size, _) => size
    :long(bytes) => bytes.size
  }
}

pub inline fn Packed.word_count(self) -> Size {
  claim result == words_for(@bytes().size)

  match @form {
    :short(_, _) => short_words
    :long(bytes) => words.word_count(bytes)
  }
}

pub spec fn words_for(size: Int) -> Int { max(short_words, (size + 7) / 8) }

// Where a word starts among the bytes of a packet of this size.
pub spec fn word_start(size: Int, index: Int) -> Int { size - 8 * (words_for(size) - index) }

pub inline fn Packed.word(self, index: Size) -> u64 {
  claim result == word_at(@bytes(), word_start(@bytes().size, index))

  match @form {
    :short(_, packed) => packed[index]
    :long(bytes) => if index == 0 { first_word(bytes) } else { later_word(bytes, index) }
  }
}

// The number of zero bytes before the packet's own, in its words.
pub inline fn Packed.padding(self) -> Size { 8 * @word_count() - @size() }

// Position 64 * n is the lowest bit of word n.
pub inline fn Packed.flip(edit self, position: Size) {
  require position >= 8 * @padding()

  spec before = (old self).bytes()
  spec at = position / 8 + word_start(before.size, 0)
  claim 0 <= at < before.size and @bytes() == with_flip(before, at, position % 8)

  spec form = @form
  match edit @form {
    :short(_, packed) => packed[position >> 6] ^= u64(1) << (position & 63)
    :long(bytes) => bytes[(position >> 3) - words.padding(bytes)] ^= u8(1) << (position & 7)
  }

  proof if form is :short(_, _) {
    flip_changes_a_word(before, word_start(before.size, 0), position)
    flip_changes_a_word(before, word_start(before.size, 1), position - 64)
    flip_changes_a_word(before, word_start(before.size, 2), position - 128)
    form_unpacks(@form, with_flip(before, at, position % 8))
  }
}

pub spec fn with_flip(bytes: [u8], at: Int, bit: Int) -> [u8] {
  if 0 <= at < bytes.size and 0 <= bit < 8 {
    bytes.with_item_at(at, bytes[at] ^ (u8(1) << bit))
  } else {
    bytes
  }
}
