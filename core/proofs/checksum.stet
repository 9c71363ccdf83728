part of checksum

spec fn is_row_of_columns(row: [u32; 8], model: CrcModel, bytes_fed: Int) -> Bool {
  every bit in 0..8 {
    row[bit] == shifted(model, placed(model, u8(1) << bit), 8 * bytes_fed)
  }
}

spec fn are_columns(columns: [[u32; 8]], model: CrcModel) -> Bool {
  columns.size == tabled_bytes
    and every following, row in columns { is_row_of_columns(row, model, following + 1) }
}

// The equations have the terms for the first `count` bits of a packet of 64 bytes.
spec fn are_equations(equations: Equations, model: CrcModel, half: Int, count: Int) -> Bool {
  every row in 0..16 {
    every lane in 0..lane_count {
      equations[row][lane]
        == equation(model, 16 * half + lane, row, max(0, min(count - 32 * (15 - row), 32)))
    }
  }
}

spec fn are_check_bits(sums: [u32; lane_count], total: u32, half: Int) -> Bool {
  every lane in 0..lane_count { is_odd(sums[lane]) == has_bit(total, 16 * half + lane) }
}

proof fn word_adds_check_bits(
  model: CrcModel,
  packet: [u8],
  equations: Equations,
  half: Int,
  row: Int,
  before: [u32; lane_count],
  after: [u32; lane_count],
) {
  spec start = packet.size - 4 * row - 8
  spec word = word_at(packet, start)

  require 0 <= row < 15, are_equations(equations, model, half, 512)
  require are_check_bits(before, effects(model, packet, start), half)
  require every lane in 0..lane_count {
    after[lane]
      == before[lane]
        ^ ((equations[row + 1][lane] & u32.wrap(word))
          ^ (equations[row][lane] & u32.wrap(word >> 32)))
  }

  claim are_check_bits(after, effects(model, packet, start + 8), half)

  prove every lane in 0..lane_count {
    is_odd(after[lane]) == has_bit(effects(model, packet, start + 8), 16 * half + lane)
  } by {
    prove after[lane] == before[lane] ^ word_terms(model, 16 * half + lane, row, word)
    division.word_adds_effects(model, 16 * half + lane, packet, row)
    division.parity_is_linear(before[lane], word_terms(model, 16 * half + lane, row, word))
  }
}

proof fn half_is_added(total: u32, half: Int, bits: u16) {
  require 0 <= half < 2
  claim if every lane in 0..16 { has_bit(bits, lane) == has_bit(total, 16 * half + lane) } {
    low_bits(total, 16 * half) ^ (u32(bits) << (16 * half)) == low_bits(total, 16 * (half + 1))
  } by bits
}

proof fn zeros_move_effect(model: CrcModel, following: Int, byte: u8, run: [u8]) {
  require following >= model.width / 8, every zero in run { zero == 0 }
  claim fits(model, effect(model, following, byte))
  claim divide(model, effect(model, following, byte), run, run.size)
    == effect(model, following + run.size, byte)

  division.effect_fits(model, following, byte)
  division.zeros_only_shift(model, effect(model, following, byte), run, run.size)
  division.shifts_add_up(
    model,
    placed(model, byte),
    8 * (following - model.width / 8 + 1),
    8 * run.size,
  )
}
