// What a CRC is, one bit at a time. Only claims use this, and the fast code is proved against it.
import ./checksum { CrcModel }
import ./packed { with_flip }
import ./words { byte_at, word_at }

part proofs/division

// The packet ends with the checksum of the bytes before it.
pub spec fn is_packet(model: CrcModel, bytes: [u8]) -> Bool {
  bytes.size >= model.width / 8 and syndrome_of(model, bytes) == 0
}

pub spec fn syndrome_of(model: CrcModel, packet: [u8]) -> u32 {
  opaque

  payload_size = packet.size - model.width / 8
  divide(model, first_register(model), packet, payload_size)
    ^ model.final_xor
    ^ stored(model, packet, model.width / 8)
}

pub spec fn first_register(model: CrcModel) -> u32 { oriented(model, model.initial) }

// The register once the first `count` bytes have been fed in.
pub spec fn divide(model: CrcModel, register: u32, bytes: [u8], count: Int) -> u32 {
  decreases max(count, 0)

  if count <= 0 { return register }
  shifted(
    model,
    divide(model, register, bytes, count - 1) ^ placed(model, byte_at(bytes, count - 1)),
    8,
  )
}

// A byte goes into the register at the end that's shifted out.
pub spec fn placed(model: CrcModel, byte: u8) -> u32 {
  if model.is_reflected { u32(byte) } else { u32(byte) <<% (model.width - 8) }
}

pub spec fn shifted(model: CrcModel, register: u32, count: Int) -> u32 {
  decreases max(count, 0)

  if count <= 0 { register } else { shifted_once(model, shifted(model, register, count - 1)) }
}

// The polynomial is subtracted whenever a 1 is shifted out.
pub spec fn shifted_once(model: CrcModel, register: u32) -> u32 {
  opaque

  moved = if model.is_reflected { register >> 1 } else { register <<% 1 }
  is_one = has_bit(register, if model.is_reflected { 0 } else { model.width - 1 })
  (moved ^ if is_one { oriented(model, model.polynomial) } else { 0 }) & width_mask(model)
}

// A reflected CRC keeps its register with the bits in the opposite order.
pub spec fn oriented(model: CrcModel, value: u32) -> u32 {
  if model.is_reflected { value.reverse_bits() >> (32 - model.width) } else { value }
}

pub spec fn width_mask(model: CrcModel) -> u32 { u32.max_value() >> (32 - model.width) }

// The value of the first `count` bytes of the checksum that a packet ends with.
pub spec fn stored(model: CrcModel, packet: [u8], count: Int) -> u32 {
  decreases max(count, 0)

  if count <= 0 { return 0 }
  byte = byte_at(packet, packet.size - model.width / 8 + count - 1)
  stored(model, packet, count - 1) ^ stored_byte(model, count - 1, byte)
}

pub spec fn stored_byte(model: CrcModel, index: Int, byte: u8) -> u32 {
  opaque

  if index < 0 or index >= model.width / 8 { return 0 }
  u32(byte)
    <<% if model.stored_as is :little_endian { 8 * index } else { model.width - 8 - 8 * index }
}
