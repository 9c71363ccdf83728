part of checksum

spec fn is_row_of_columns(row: [u32; 8], model: CrcModel, bytes_fed: Int) -> Bool {
  every bit in 0..8 {
    row[bit] == shifted(model, placed(model, u8(1) << bit), 8 * bytes_fed)
  }
}

spec fn are_columns(columns: [[u32; 8]], model: CrcModel) -> Bool {
  columns.size == tabled_bytes
    and every following, row in columns { is_row_of_columns(row, model, following + 1) }
}

// The equations have the terms for the first `count` bits of a packet of 64 bytes.
spec fn are_equations(equations: Equations, model: CrcModel, half: Int, count: Int) -> Bool {
  every row in 0..16 {
    every lane in 0..lane_count {
      equations[row][lane]
        == equation(model, 16 * half + lane, row, max(0, min(count - 32 * (15 - row), 32)))
    }
  }
}

spec fn are_check_bits(sums: [u32; lane_count], total: u32, half: Int) -> Bool {
  every lane in 0..lane_count { is_odd(sums[lane]) == has_bit(total, 16 * half + lane) }
}

proof fn word_adds_check_bits(
  model: CrcModel,
  packet: [u8],
  equations: Equations,
  half: Int,
  row: Int,
  before: [u32; lane_count],
  after: [u32; lane_count],
) {
  spec start = packet.size - 4 * row - 8
  spec word = word_at(packet, start)

  require 0 <= row < 15, are_equations(equations, model, half, 512)
  require are_check_bits(before, effects(model, packet, start), half)
  require every lane in 0..lane_count {
    after[lane]
      == before[lane]
        ^ ((equations[row + 1][lane] & u32.wrap(word))
          ^ (equations[row][lane] & u32.wrap(word >> 32)))
  }

  claim are_check_bits(after, effects(model, packet, start + 8), half)

  prove every lane in 0..lane_count {
    is_odd(after[lane]) == has_bit(effects(model, packet, start + 8), 16 * half + lane)
  } by {
    prove after[lane] == before[lane] ^ word_terms(model, 16 * half + lane, row, word)
    division.word_adds_effects(model, 16 * half + lane, packet, row)
    division.parity_is_linear(before[lane], word_terms(model, 16 * half + lane, row, word))
  }
}

proof fn half_is_added(total: u32, half: Int, bits: u16) {
  require 0 <= half < 2
  claim if every lane in 0..16 { has_bit(bits, lane) == has_bit(total, 16 * half + lane) } {
    low_bits(total, 16 * half) ^ (u32(bits) << (16 * half)) == low_bits(total, 16 * (half + 1))
  } by bits
}

proof fn zeros_move_effect(model: CrcModel, following: Int, byte: u8, run: [u8]) {
  require following >= model.width / 8, every zero in run { zero == 0 }
  claim fits(model, effect(model, following, byte))
  claim divide(model, effect(model, following, byte), run, run.size)
    == effect(model, following + run.size, byte)

  division.effect_fits(model, following, byte)
  division.zeros_only_shift(model, effect(model, following, byte), run, run.size)
  division.shifts_add_up(
    model,
    placed(model, byte),
    8 * (following - model.width / 8 + 1),
    8 * run.size,
  )
}

spec fn byte_to_store(model: CrcModel, value: u32, index: Int) -> u8 {
  if index < 0 or index >= model.width / 8 { return 0 }
  u8.wrap(value >> shift_of(model, index))
}

proof fn sealed_packet_passes(model: CrcModel, packet: [u8], payload: [u8], value: u32) {
  spec size = model.width / 8
  spec remainder = divide(model, first_register(model), payload, payload.size)

  require fits(model, first_register(model)), fits(model, model.final_xor)
  require value == remainder ^ model.final_xor
  require packet.size == payload.size + size, packet[..payload.size] == payload
  require every index in 0..size {
    packet[payload.size + index] == byte_to_store(model, value, index)
  }

  claim is_packet(model, packet)

  prove divide(model, first_register(model), packet, payload.size) == remainder
  division.remainder_fits(model, first_register(model), payload, payload.size)
  bytes_store_value(model, packet, value, size)
}

proof fn bytes_store_value(model: CrcModel, packet: [u8], value: u32, count: Int) {
  spec size = model.width / 8

  require 0 <= count <= size <= packet.size
  require every index in 0..size {
    packet[packet.size - size + index] == byte_to_store(model, value, index)
  }

  claim stored(model, packet, count) == value & stored_mask(model, count)

  decreases count

  if count > 0 {
    bytes_store_value(model, packet, value, count - 1)
    byte_adds_bits(model, value, count - 1)
  }
}

// The bits of a checksum that its first `count` bytes hold.
spec fn stored_mask(model: CrcModel, count: Int) -> u32 {
  if count <= 0 or count > model.width / 8 { return 0 }
  low = u32.max_value() >> (32 - 8 * count)
  if model.stored_as is :little_endian { low } else { low <<% (model.width - 8 * count) }
}

proof fn byte_adds_bits(model: CrcModel, value: u32, index: Int) {
  require 0 <= index < model.width / 8

  spec added = stored_byte(model, index, byte_to_store(model, value, index))
  claim (value & stored_mask(model, index)) ^ added == value & stored_mask(model, index + 1)
}
