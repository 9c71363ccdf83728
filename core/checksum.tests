import random
import ./plain

test "the ready-made models give the catalogs' check values" {
  expect Checksum(crc16_xmodem).seal("123456789")[9..] == [0x31, 0xc3]
  expect Checksum(crc16_kermit).seal("123456789")[9..] == [0x89, 0x21]
  expect Checksum(crc24_ble).seal("123456789")[9..] == [0x56, 0x5a, 0xc2]
  expect Checksum(crc32).seal("123456789")[9..] == [0x26, 0x39, 0xf4, 0xcb]
}

test "any model agrees with long division" (drawn: CrcModel, bytes: List<u8>) {
  model = plain.valid(drawn)
  checksum = Checksum(model)
  expect checksum.seal(bytes) == plain.seal(model, bytes)
  expect checksum.passes(plain.seal(model, bytes))
  expect checksum.passes(bytes) == plain.passes(model, bytes)
}

test "short and long packets of every size get the same syndrome every way" (drawn: CrcModel) {
  checksum = Checksum(plain.valid(drawn))
  for size in checksum.size()..equation_bytes + 10 {
    packet = List.filled_by(size, at => u8.wrap(at * at * 37 + size))
    expect checksum.syndrome(packet) == checksum.syndrome_by_division(packet)
    expect checksum.packed_syndrome(Packed(packet)) == checksum.syndrome(packet)
  }
}

test "a column is what flipping its bit does to the syndrome" (drawn: CrcModel, bytes: List<u8>) {
  checksum = Checksum(plain.valid(drawn))
  packet = checksum.seal(bytes)
  for position in 0..packet.size * 8 {
    expect checksum.column(packet.size, position / 8, position % 8)
      == checksum.syndrome(plain.flipped(packet, [position]))
  }
}

test "columns are right beyond the table" {
  checksum = Checksum(each(crc16_xmodem, crc24_ble))
  packet = checksum.seal(List.filled_by(2 * tabled_bytes + 9, at => u8.wrap(at)))
  for at in 0..packet.size {
    expect checksum.column(packet.size, at, at % 8)
      == checksum.syndrome(plain.flipped(packet, [at * 8 + at % 8]))
  }
}

test "a model that isn't a CRC is refused" {
  expect Checksum(CrcModel { ..crc16_xmodem, polynomial: 0x1_1021 }) fails :wider_than_width
  expect Checksum(CrcModel { ..crc16_xmodem, initial: 0x1_0000 }) fails :wider_than_width
  expect Checksum(CrcModel { ..crc16_xmodem, final_xor: 0x1_0000 }) fails :wider_than_width
  expect Checksum(CrcModel { ..crc16_kermit, polynomial: 0x8408 }) fails :even_polynomial
}

// The proofs about packets of over 64 bytes suppose this. Long inputs take other paths through it.
test "the library divides truly, from any register" (drawn: CrcModel, start: u32, seed: u32) {
  model = plain.valid(drawn)
  var rng = random.new(seed), register = start >> (32 - model.width)
  bytes = rng.bytes(rng.below(1100))
  found = Checksum(model).update(register, bytes)
  for byte in bytes {
    register = feed_zeros(
      model,
      register ^ (u32(byte) << if model.is_reflected { 0 } else { model.width - 8 }),
    )
  }

  expect found == register
}
