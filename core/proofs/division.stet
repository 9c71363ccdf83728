// A syndrome is linear: it's that of a packet of zeros, xored with an effect for each byte.
part of division

pub spec fn fits(model: CrcModel, register: u32) -> Bool { register & ~width_mask(model) == 0 }

pub spec fn syndrome_of_zeros(model: CrcModel, size: Int) -> u32 {
  shifted(model, first_register(model), 8 * (size - model.width / 8)) ^ model.final_xor
}

// What a byte adds to the syndrome, if this many bytes of the packet follow it.
pub spec fn effect(model: CrcModel, following: Int, byte: u8) -> u32 {
  opaque

  if following < model.width / 8 {
    stored_byte(model, model.width / 8 - 1 - following, byte)
  } else {
    shifted(model, placed(model, byte), 8 * (following - model.width / 8 + 1))
  }
}

// The effects of the bytes before `end`.
pub spec fn effects(model: CrcModel, packet: [u8], end: Int) -> u32 {
  decreases max(end, 0)

  if end <= 0 { return 0 }
  effects(model, packet, end - 1) ^ effect(model, packet.size - end, byte_at(packet, end - 1))
}

pub spec fn column_of(model: CrcModel, size: Int, at: Int, bit: Int) -> u32 {
  if 0 <= bit < 8 { effect(model, size - 1 - at, u8(1) << bit) } else { 0 }
}

pub proof fn xor_regroups(first: u32, second: u32, third: u32) {
  claim (first ^ second) ^ third == first ^ (second ^ third) by bits
  claim (first ^ second) ^ third == (first ^ third) ^ second by bits
}

proof fn one_shift_is_linear(model: CrcModel, first: u32, second: u32) {
  claim shifted_once(model, first ^ second)
    == shifted_once(model, first) ^ shifted_once(model, second)
}

proof fn shifts_are_linear(model: CrcModel, first: u32, second: u32, count: Int) {
  claim shifted(model, first ^ second, count)
    == shifted(model, first, count) ^ shifted(model, second, count)
  decreases max(count, 0)

  if count > 0 {
    shifts_are_linear(model, first, second, count - 1)
    one_shift_is_linear(model, shifted(model, first, count - 1), shifted(model, second, count - 1))
  }
}

pub proof fn shifts_add_up(model: CrcModel, register: u32, first: Int, second: Int) {
  require first >= 0, second >= 0
  claim shifted(model, shifted(model, register, first), second)
    == shifted(model, register, first + second)
  decreases second

  if second > 0 { shifts_add_up(model, register, first, second - 1) }
}

pub proof fn zeros_only_shift(model: CrcModel, register: u32, zeros: [u8], count: Int) {
  require count >= 0, every byte in zeros { byte == 0 }
  claim divide(model, register, zeros, count) == shifted(model, register, 8 * count)
  decreases count

  if count > 0 {
    zeros_only_shift(model, register, zeros, count - 1)
    shifts_add_up(model, register, 8 * (count - 1), 8)
    prove placed(model, byte_at(zeros, count - 1)) == 0
  }
}

pub proof fn remainder_fits(model: CrcModel, register: u32, bytes: [u8], count: Int) {
  require fits(model, register)
  claim fits(model, divide(model, register, bytes, count))

  if count > 0 {
    mixed = divide(model, register, bytes, count - 1) ^ placed(model, byte_at(bytes, count - 1))
    prove fits(model, shifted_once(model, shifted(model, mixed, 7)))
  }
}

pub proof fn later_bytes_are_ignored(
  model: CrcModel,
  register: u32,
  bytes: [u8],
  end: Int,
  count: Int,
) {
  require 0 <= count <= end <= bytes.size
  claim divide(model, register, bytes[..end], count) == divide(model, register, bytes, count)
  decreases count

  if count > 0 {
    later_bytes_are_ignored(model, register, bytes, end, count - 1)
  }
}

proof fn effect_is_linear(model: CrcModel, following: Int, first: u8, second: u8) {
  claim effect(model, following, first ^ second)
    == effect(model, following, first) ^ effect(model, following, second)

  prove placed(model, first ^ second) == placed(model, first) ^ placed(model, second)

  index = model.width / 8 - 1 - following
  prove stored_byte(model, index, first ^ second)
    == stored_byte(model, index, first) ^ stored_byte(model, index, second)
  shifts_are_linear(
    model,
    placed(model, first),
    placed(model, second),
    8 * (following - model.width / 8 + 1),
  )
}

proof fn zero_has_no_effect(model: CrcModel, following: Int) {
  claim effect(model, following, 0) == 0

  effect_is_linear(model, following, 0, 0)
}

pub proof fn effects_fit(model: CrcModel, packet: [u8], end: Int) {
  claim fits(model, effects(model, packet, end))
  decreases max(end, 0)

  if end > 0 {
    effects_fit(model, packet, end - 1)
    effect_fits(model, packet.size - end, byte_at(packet, end - 1))
  }
}

pub proof fn effect_fits(model: CrcModel, following: Int, byte: u8) {
  claim fits(model, effect(model, following, byte))

  prove fits(model, stored_byte(model, model.width / 8 - 1 - following, byte))
}

proof fn payload_adds_effects(model: CrcModel, register: u32, packet: [u8], count: Int) {
  spec payload_size = packet.size - model.width / 8

  require 0 <= count <= payload_size

  claim shifted(model, divide(model, register, packet, count), 8 * (payload_size - count))
    == shifted(model, register, 8 * payload_size) ^ effects(model, packet, count)

  decreases count

  if count > 0 {
    payload_adds_effects(model, register, packet, count - 1)
    (before, byte) = (divide(model, register, packet, count - 1), byte_at(packet, count - 1))
    shifts_add_up(model, before ^ placed(model, byte), 8, 8 * (payload_size - count))
    shifts_are_linear(model, before, placed(model, byte), 8 * (payload_size - count + 1))
    added = effect(model, packet.size - count, byte)
    prove shifted(model, divide(model, register, packet, count), 8 * (payload_size - count))
      == shifted(model, before, 8 * (payload_size - count + 1)) ^ added
  }
}

proof fn checksum_adds_effects(model: CrcModel, packet: [u8], count: Int) {
  spec payload_size = packet.size - model.width / 8

  require payload_size >= 0, 0 <= count <= model.width / 8

  claim effects(model, packet, payload_size + count)
    == effects(model, packet, payload_size) ^ stored(model, packet, count)

  decreases count

  if count > 0 {
    checksum_adds_effects(model, packet, count - 1)
    byte = byte_at(packet, payload_size + count - 1)
    added = stored_byte(model, count - 1, byte)
    prove effects(model, packet, payload_size + count)
      == effects(model, packet, payload_size + count - 1) ^ added
  }
}

pub proof fn syndrome_adds_effects(model: CrcModel, packet: [u8]) {
  require packet.size >= model.width / 8
  claim syndrome_of(model, packet)
    == syndrome_of_zeros(model, packet.size) ^ effects(model, packet, packet.size)

  payload_adds_effects(model, first_register(model), packet, packet.size - model.width / 8)
  checksum_adds_effects(model, packet, model.width / 8)
}

// Flipping a bit xors its column into the syndrome, whatever the other bits are.
pub proof fn flip_adds_column(model: CrcModel, packet: [u8], at: Int, bit: Int) {
  require packet.size >= model.width / 8, 0 <= at < packet.size, 0 <= bit < 8
  claim syndrome_of(model, with_flip(packet, at, bit))
    == syndrome_of(model, packet) ^ column_of(model, packet.size, at, bit)

  syndrome_adds_effects(model, packet)
  syndrome_adds_effects(model, with_flip(packet, at, bit))
  change_adds_effect(model, packet, at, u8(1) << bit, packet.size)
  prove effects(model, with_flip(packet, at, bit), packet.size)
    == effects(model, packet, packet.size) ^ column_of(model, packet.size, at, bit)
}

proof fn change_adds_effect(model: CrcModel, packet: [u8], at: Int, change: u8, end: Int) {
  require 0 <= at < packet.size, 0 <= end <= packet.size
  claim effects(model, packet.with_item_at(at, packet[at] ^ change), end)
    == effects(model, packet, end)
      ^ if at < end { effect(model, packet.size - 1 - at, change) } else { 0 }
  decreases end

  if end > 0 {
    change_adds_effect(model, packet, at, change, end - 1)
    effect_is_linear(model, packet.size - 1 - at, packet[at], change)
    changed = packet.with_item_at(at, packet[at] ^ change)
    (last, added) = (
      effect(model, packet.size - end, packet[end - 1]),
      effect(model, packet.size - 1 - at, change),
    )
    prove effects(model, packet, end) == effects(model, packet, end - 1) ^ last
    prove effects(model, changed, end)
      == effects(model, changed, end - 1) ^ if at == end - 1 { last ^ added } else { last }
    xor_regroups(effects(model, packet, end - 1), last, added)
  }
}

// The effects of 4 bytes that are followed by 4 * row more.
spec fn row_effect(model: CrcModel, row: Int, bytes: u32) -> u32 {
  opaque

  effect(model, 4 * row + 3, u8.wrap(bytes))
    ^ effect(model, 4 * row + 2, u8.wrap(bytes >> 8))
    ^ effect(model, 4 * row + 1, u8.wrap(bytes >> 16))
    ^ effect(model, 4 * row, u8.wrap(bytes >> 24))
}

// Which of the first `count` bits of those bytes a check bit depends on.
pub spec fn equation(model: CrcModel, check_bit: Int, row: Int, count: Int) -> u32 {
  decreases max(count, 0)

  if count <= 0 or count > 32 { return 0 }
  last = count - 1
  column = effect(model, 4 * row + 3 - last / 8, u8(1) << (last % 8))
  equation(model, check_bit, row, last)
    | if has_bit(column, check_bit) { u32(1) << last } else { 0 }
}

pub spec fn is_odd(bits: u32) -> Bool { bits.count_ones() % 2 == 1 }

pub proof fn parity_is_linear(first: u32, second: u32) {
  claim is_odd(first ^ second) == (is_odd(first) != is_odd(second))
}

pub proof fn bits_are_linear(first: u32, second: u32, bit: Int) {
  claim has_bit(first ^ second, bit) == (has_bit(first, bit) != has_bit(second, bit))
}

proof fn row_effect_is_linear(model: CrcModel, row: Int, first: u32, second: u32) {
  claim row_effect(model, row, first ^ second)
    == row_effect(model, row, first) ^ row_effect(model, row, second)

  unfold row_effect(model, row, first ^ second)
  unfold row_effect(model, row, first)
  unfold row_effect(model, row, second)
  prove every k in 0..4 {
    u8.wrap((first ^ second) >> (8 * k)) == u8.wrap(first >> (8 * k)) ^ u8.wrap(second >> (8 * k))
  } by bits

  effect_is_linear(model, 4 * row + 3, u8.wrap(first), u8.wrap(second))
  effect_is_linear(model, 4 * row + 2, u8.wrap(first >> 8), u8.wrap(second >> 8))
  effect_is_linear(model, 4 * row + 1, u8.wrap(first >> 16), u8.wrap(second >> 16))
  effect_is_linear(model, 4 * row, u8.wrap(first >> 24), u8.wrap(second >> 24))
}

proof fn row_effect_of_one_bit(model: CrcModel, row: Int, bit: Int) {
  require 0 <= bit < 32
  claim row_effect(model, row, u32(1) << bit)
    == effect(model, 4 * row + 3 - bit / 8, u8(1) << (bit % 8))

  prove every k in 0..4 { effect(model, 4 * row + k, 0) == 0 } by {
    zero_has_no_effect(model, 4 * row + k)
  }
}

pub spec fn low_bits(bits: u32, count: Int) -> u32 {
  if count <= 0 { 0 } else if count >= 32 { bits } else { bits & ~(u32.max_value() <<% count) }
}

proof fn one_more_bit(equation: u32, bytes: u32, bit: Int) {
  require 0 <= bit < 32

  spec one = u32(1) << bit
  claim low_bits(bytes, bit + 1)
    == low_bits(bytes, bit) ^ if has_bit(bytes, bit) { one } else { 0 } by bits
  claim if low_bits(equation, bit) == equation {
    low_bits(equation, bit + 1) == equation
      and low_bits(equation | one, bit + 1) == equation | one
      and (equation | one) & bytes == (equation & bytes) ^ if has_bit(bytes, bit) { one } else { 0 }
  } by bits

  claim is_odd(one) by bits
}

proof fn equation_gives_check_bit(
  model: CrcModel,
  check_bit: Int,
  row: Int,
  bytes: u32,
  count: Int,
) {
  require 0 <= count <= 32

  spec terms = equation(model, check_bit, row, count)
  claim low_bits(terms, count) == terms
  claim is_odd(terms & bytes) == has_bit(row_effect(model, row, low_bits(bytes, count)), check_bit)

  decreases count

  if count == 0 {
    row_effect_is_linear(model, row, 0, 0)
  } else {
    (earlier, one) = (equation(model, check_bit, row, count - 1), u32(1) << (count - 1))
    equation_gives_check_bit(model, check_bit, row, bytes, count - 1)
    one_more_bit(earlier, bytes, count - 1)
    row_effect_of_one_bit(model, row, count - 1)
    row_effect_is_linear(model, row, low_bits(bytes, count - 1), one)
    parity_is_linear(earlier & bytes, one)
    bits_are_linear(
      row_effect(model, row, low_bits(bytes, count - 1)),
      row_effect(model, row, one),
      check_bit,
    )
  }
}

proof fn bytes_add_effects(model: CrcModel, packet: [u8], row: Int, bytes: u32) {
  spec start = packet.size - 4 * row - 4

  require every k in 0..4 { u8.wrap(bytes >> (8 * k)) == byte_at(packet, start + k) }

  claim effects(model, packet, start + 4)
    == effects(model, packet, start) ^ row_effect(model, row, bytes)

  prove every k in 0..4 {
    effects(model, packet, start + k + 1)
      == effects(model, packet, start + k)
        ^ effect(model, 4 * row + 3 - k, u8.wrap(bytes >> (8 * k)))
  } by {
    zero_has_no_effect(model, 4 * row + 3 - k)
  }
}

// The parity of a word's terms is what that word adds to the check bit.
pub proof fn word_adds_effects(model: CrcModel, check_bit: Int, packet: [u8], row: Int) {
  spec start = packet.size - 4 * row - 8
  spec word = word_at(packet, start)
  claim has_bit(effects(model, packet, start + 8), check_bit)
    == (has_bit(effects(model, packet, start), check_bit)
      != is_odd(word_terms(model, check_bit, row, word)))

  (low, high) = (u32.wrap(word), u32.wrap(word >> 32))
  bytes_add_effects(model, packet, row + 1, low)
  bytes_add_effects(model, packet, row, high)
  equation_gives_check_bit(model, check_bit, row + 1, low, 32)
  equation_gives_check_bit(model, check_bit, row, high, 32)
  parity_is_linear(
    equation(model, check_bit, row + 1, 32) & low,
    equation(model, check_bit, row, 32) & high,
  )
  bits_are_linear(effects(model, packet, start), row_effect(model, row + 1, low), check_bit)
  bits_are_linear(effects(model, packet, start + 4), row_effect(model, row, high), check_bit)
}

pub spec fn word_terms(model: CrcModel, check_bit: Int, row: Int, word: u64) -> u32 {
  (equation(model, check_bit, row + 1, 32) & u32.wrap(word))
    ^ (equation(model, check_bit, row, 32) & u32.wrap(word >> 32))
}
