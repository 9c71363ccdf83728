// Slow and obvious versions for the tests to compare with. They call none of the package's code.
import ./checksum { CrcModel }

// Divides by the polynomial one bit at a time, as the catalogs define a CRC.
pub fn seal(model: CrcModel, payload: [u8]) -> List<u8> {
  var register = Int(model.initial)
  for byte in payload {
    for step in 0..8 {
      bit = Int(byte >> if model.is_reflected { step } else { 7 - step }) % 2
      top = register >> (model.width - 1)
      register = (register * 2) % (1 << model.width)
      if top != bit { register ^= Int(model.polynomial) }
    }
  }

  var value = register
  if model.is_reflected {
    value = 0
    for bit in 0..model.width { value = value * 2 + (register >> bit) % 2 }
  }

  value ^= Int(model.final_xor)
  var stored = List.filled_by(model.width / 8, index => u8((value >> (8 * index)) % 256))
  if model.stored_as is :big_endian { stored.reverse() }
  concat([payload, stored])
}

pub fn passes(model: CrcModel, packet: [u8]) -> Bool {
  payload_size = packet.size - model.width / 8
  payload_size >= 0 and seal(model, packet[..payload_size]) == packet
}

// Position 8 * n is the lowest bit of byte n.
pub fn flipped(packet: [u8], positions: [Int]) -> List<u8> {
  var bytes = copy packet
  for position in positions { bytes[position / 8] ^= u8(1) << (position % 8) }
  bytes
}

// Turns any generated model into a valid one.
pub fn valid(model: CrcModel) -> CrcModel {
  mask = u32((1 << model.width) - 1)
  CrcModel {
    ..model,
    polynomial: (model.polynomial & mask) | 1,
    initial: model.initial & mask,
    final_xor: model.final_xor & mask,
  }
}

fn ones_at(copies: [[u8]], position: Int) -> Int {
  copies.count(bytes => (bytes[position / 8] >> (position % 8)) & 1 == 1)
}

// Returns the positions at which the copies don't all have the same bit.
pub fn disputed(copies: [[u8]]) -> List<Int> {
  var positions = List<Int>()
  for position in 0..copies[0].size * 8 {
    if 0 < ones_at(copies, position) < copies.size { positions.push(position) }
  }

  positions
}

// Tries every choice of the disputed bits, and returns the packets that pass.
pub fn solutions(model: CrcModel, copies: [[u8]]) -> List<List<u8>> {
  choices(model, copies[0], disputed(copies))
}

// Tries every choice of the bits at these positions, and returns the packets that pass.
pub fn choices(model: CrcModel, bytes: [u8], positions: [Int]) -> List<List<u8>> {
  var found = List<List<u8>>()
  for choice in 0..1 << positions.size {
    var chosen = List<Int>()
    for index, position in positions {
      if (choice >> index) & 1 == 1 { chosen.push(position) }
    }

    candidate = flipped(bytes, chosen)
    if passes(model, candidate) { found.push(candidate) }
  }

  found
}

// A tied bit is 0.
pub fn majority(copies: [[u8]]) -> List<u8> {
  ones = List
    .filled_by(copies[0].size * 8, position => position)
    .filter(position => 2 * ones_at(copies, position) > copies.size)
  flipped(List.filled(copies[0].size, u8(0)), ones)
}

fn with_margin(copies: [[u8]], margin: Int) -> List<Int> {
  disputed(copies).filter(position => {
    ones = ones_at(copies, position)
    (ones - (copies.size - ones)).abs() == margin
  })
}

// Returns the positions that a vote opens, or none if it has more ties than check bits to spend.
pub fn open_bits(copies: [[u8]], budget: Int) -> List<Int>? {
  var open = with_margin(copies, 0)
  if open.size > budget { return none }
  for margin in 1..copies.size {
    more = with_margin(copies, margin)
    if open.size + more.size > budget { break }
    open.append(more)
  }

  open
}
