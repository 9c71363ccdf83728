// A cyclic checksum at the end of a packet, seen as a set of linear equations.
//
// A packet's *syndrome* is its computed checksum xor its stored one, so it's 0 for a packet that
// passes. Flipping a bit always xors the same number into the syndrome, whatever the other bits
// are. That number is the bit's *column*.
import crc
import masks
import ./division {
  column_of, divide, effect, effects, equation, first_register, fits, is_odd, is_packet, low_bits,
  placed, shifted, shifted_once, stored, stored_byte, syndrome_of, syndrome_of_zeros, word_terms,
}
import ./packed { Packed }
import ./words { first_word, later_word, word_at, word_count }

part proofs/checksum

// A checksum fills whole bytes, and its syndrome fits in a u32.
pub type Width = Int where 8 <= it <= 32 and it % 8 == 0

pub type ByteOrder = big_endian | little_endian

// A CRC as the catalogs describe it, where `is_reflected` stands for both refin and refout.
pub data CrcModel {
  width: Width,
  polynomial: u32,
  initial: u32,
  is_reflected: Bool,
  final_xor: u32,
  stored_as: ByteOrder,
}

pub type InvalidModel = wider_than_width | even_polynomial

InvalidModel is Shown {
  fn text(self) -> Text {
    match self {
      :wider_than_width => "the polynomial, initial value and final xor must fit in the width"
      :even_polynomial => "the polynomial must be odd, and written with its highest bit first"
    }
  }
}

// CRC-16/XMODEM.
pub const crc16_xmodem = CrcModel {
  width: 16,
  polynomial: 0x1021,
  initial: 0,
  is_reflected: false,
  final_xor: 0,
  stored_as: :big_endian,
}

// CRC-16/KERMIT, which ends an IEEE 802.15.4 frame.
pub const crc16_kermit = CrcModel { ..crc16_xmodem, is_reflected: true, stored_as: :little_endian }

// CRC-24/BLE, which ends a Bluetooth advertisement.
pub const crc24_ble = CrcModel {
  width: 24,
  polynomial: 0x00_065b,
  initial: 0x55_5555,
  is_reflected: true,
  final_xor: 0,
  stored_as: :little_endian,
}

// CRC-32/ISO-HDLC, which ends an Ethernet or Wi-Fi frame.
pub const crc32 = CrcModel {
  width: 32,
  polynomial: 0x04c1_1db7,
  initial: 0xffff_ffff,
  is_reflected: true,
  final_xor: 0xffff_ffff,
  stored_as: :little_endian,
}

// Columns are tabled for this many bytes at the end of a payload, and computed for earlier ones.
const tabled_bytes = 256
const zeros = [u8(0); tabled_bytes]

// Up to this size, a syndrome is worked out straight from the equations, one in each vector lane.
const equation_words = 8
const equation_bytes = 8 * equation_words
const lane_count = 16

// Row n has, for each of 16 check bits, the bits that it depends on in the 4 bytes that are
// followed by 4 * n more.
type Equations = [[u32; lane_count]; 2 * equation_words]

type Engine = low_bit_first(crc.Crc) | high_bit_first(crc.HighCrc)

fn Engine.update(self, register: u32, bytes: [u8]) -> u32 {
  match self {
    :low_bit_first(tables) => tables.update_raw(register, bytes)
    :high_bit_first(tables) => tables.update_raw(register, bytes)
  }
}

// The tables for one CRC. Make it once, and use it for every packet.
pub type Checksum {
  pub readonly width: Width,
  pub readonly model: CrcModel,
  engine: Engine,
  initial: u32,

  // Row n has the columns of the byte that's followed by n more bytes of payload.
  columns: List<[u32; 8]>,

  // The equations for the low 16 check bits, and for any others.
  equations: List<Equations>,

  // The syndromes of packets that are all zeros, by size.
  of_zeros: [u32; equation_bytes + 1],
} where columns.size == tabled_bytes
  claim @width == @model.width and @initial == first_register(@model) and fits(@model, @initial)
  claim fits(@model, @model.final_xor) and are_columns(@columns, @model)
  claim @equations.size == (@width + 15) / 16
  claim every half, equations in @equations { are_equations(equations, @model, half, 512) }
  claim every size in @width / 8..=equation_bytes {
    @of_zeros[size] == syndrome_of_zeros(@model, size)
  }

// Whether the proofs cover packets of this size. Those over 64 bytes are divided by Stet's crc
// library, so claims about them suppose that it's right.
pub spec fn Checksum.is_proved_for(self, size: Int) -> Bool {
  size <= equation_bytes or divides_truly(@engine, @model)
}

// The bytes pass the checksum, and have a size that the proofs cover.
pub spec fn Checksum.is_intact(self, bytes: [u8]) -> Bool {
  @is_proved_for(bytes.size) and is_packet(@model, bytes)
}

spec fn divides_truly(engine: Engine, model: CrcModel) -> Bool {
  opaque

  every register: u32 {
    every bytes: List<u8> {
      if fits(model, register) and engine.update(register, bytes) returns after {
        after == divide(model, register, bytes, bytes.size)
      }
    }
  }
}

pub fn Checksum.new(model: CrcModel) -> Checksum fails InvalidModel {
  claim if succeeds { result.model == model }
  claim succeeds
    == (fits(model, model.polynomial)
      and fits(model, model.initial)
      and fits(model, model.final_xor)
      and has_bit(model.polynomial, 0))

  if u64(model.polynomial | model.initial | model.final_xor).bit_width() > model.width {
    fail :wider_than_width
  }

  // An even polynomial checks fewer bits than its width, so unspent bits would be overcounted.
  if model.polynomial % 2 == 0 { fail :even_polynomial }

  engine: Engine = if model.is_reflected {
    :low_bit_first(crc.Crc.of(reflect(model.polynomial, model.width)))
  } else {
    :high_bit_first(crc.HighCrc.of(model.polynomial, model.width))
  }

  initial = if model.is_reflected { reflect(model.initial, model.width) } else { model.initial }
  prove fits(model, initial)
  columns = make_columns(model)
  var equations: List<Equations> = [make_equations(model, columns, 0)]
  if model.width > lane_count { equations.push(make_equations(model, columns, 1)) }
  of_zeros = make_syndromes_of_zeros(model, initial)
  Checksum { width: model.width, model, engine, initial, columns, equations, of_zeros }
}

// Feeds a byte of zeros to a register. The tables are made with this, and not with the library.
inline fn feed_zeros(model: CrcModel, register: u32) -> u32 {
  claim result == shifted(model, register, 8)

  var value = register
  for done in 0..8 {
    invariant value == shifted(model, register, done)

    value = feed_zero_bit(model, value)
  }

  value
}

inline fn feed_zero_bit(model: CrcModel, register: u32) -> u32 {
  claim result == shifted_once(model, register)

  mask = u32.max_value() >> (32 - model.width)
  if model.is_reflected {
    ((register >> 1) ^ (reflect(model.polynomial, model.width) * (register & 1))) & mask
  } else {
    ((register <<% 1) ^ (model.polynomial * ((register >> (model.width - 1)) & 1))) & mask
  }
}

fn make_columns(model: CrcModel) -> List<[u32; 8]> {
  claim are_columns(result, model)

  var columns = List<[u32; 8]>(), row = [u32(0); 8]
  for bit in 0..8 {
    row[bit] = u32(1) << if model.is_reflected { bit } else { model.width - 8 + bit }
  }

  for count in 0..tabled_bytes {
    for bit in 0..8 {
      invariant every other in 0..8 {
        row[other] == shifted(model, placed(model, u8(1) << other), 8 * (count + Int(other < bit)))
      }

      proof division.shifts_add_up(model, placed(model, u8(1) << bit), 8 * count, 8)
      row[bit] = feed_zeros(model, row[bit])
    }

    columns.push(row)
  }

  columns
}

fn make_equations(model: CrcModel, columns: [[u32; 8]], half: Int) -> Equations {
  require 0 <= half < 2
  proved require are_columns(columns, model)
  claim are_equations(result, model, half, 512)

  var equations = [[u32(0); lane_count]; 2 * equation_words]
  for position in 0..8 * equation_bytes {
    invariant are_equations(equations, model, half, position)

    column = tabled_column(model, columns, equation_bytes - 1 - position / 8, position % 8)
    row = 2 * equation_words - 1 - position / 32
    add_terms(edit equations[row], column >> (lane_count * half), position % 32)
    prove every lane in 0..lane_count {
      equations[row][lane] == equation(model, 16 * half + lane, row, position % 32 + 1)
    }
  }

  equations
}

// Adds a bit of the packet to the equation of each check bit that its column has.
inline fn add_terms(edit row: [u32; lane_count], column: u32, bit: Int) {
  require 0 <= bit < 32
  claim every lane in 0..lane_count {
    row[lane] == (old row)[lane] | if has_bit(column, lane) { u32(1) << bit } else { 0 }
  }

  for lane in 0..lane_count {
    row[lane] |= if (column >> lane) & 1 == 1 { u32(1) << bit } else { 0 }
  }
}

fn make_syndromes_of_zeros(model: CrcModel, initial: u32) -> [u32; equation_bytes + 1] {
  proved require initial == first_register(model)
  claim every size in model.width / 8..=equation_bytes {
    result[size] == syndrome_of_zeros(model, size)
  }

  var syndromes = [u32(0); equation_bytes + 1], register = initial
  for size in model.width / 8..equation_bytes + 1 {
    invariant register == shifted(model, initial, 8 * (size - model.width / 8))

    syndromes[size] = register ^ model.final_xor
    proof division.shifts_add_up(model, initial, 8 * (size - model.width / 8), 8)
    register = feed_zeros(model, register)
  }

  syndromes
}

fn reflect(value: u32, width: Width) -> u32 { value.reverse_bits() >> (32 - width) }

// Returns the number of bytes that the checksum takes up.
pub inline fn Checksum.size(self) -> Size { @width / 8 }

// Returns a packet: the payload, followed by its checksum.
pub fn Checksum.seal(self, payload: [u8]) -> List<u8> {
  claim result.size == payload.size + @width / 8 and result[..payload.size] == payload
  claim if divides_truly(@engine, @model) { is_packet(@model, result) }

  value = @update(@initial, payload) ^ @model.final_xor
  var packet = copy payload
  for index in 0..@size() {
    invariant packet.size == payload.size + index and packet[..payload.size] == payload
    invariant every done in 0..index {
      packet[payload.size + done] == byte_to_store(@model, value, done)
    }

    packet.push(u8.wrap(value >> shift_of(@model, index)))
  }

  proof if divides_truly(@engine, @model) { sealed_packet_passes(@model, packet, payload, value) }
  packet
}

// Whether a packet ends with the checksum of the bytes before it.
pub fn Checksum.passes(self, packet: [u8]) -> Bool {
  claim if @is_proved_for(packet.size) { result == is_packet(@model, packet) }

  packet.size >= @size() and @syndrome(packet) == 0
}

internal simd fn Checksum.syndrome(self, packet: [u8]) -> u32 {
  require packet.size >= @size()
  claim if @is_proved_for(packet.size) { result == syndrome_of(@model, packet) }

  if packet.size > equation_bytes { return @syndrome_by_division(packet) }
  @syndrome_of_words(proof_only(packet), packet.size, word_count(packet), index => {
    if index == 0 { first_word(packet) } else { later_word(packet, index) }
  })
}

internal inline fn Checksum.packed_syndrome(self, packet: Packed) -> u32 {
  require packet.size() >= @size()
  claim if @is_proved_for(packet.bytes().size) { result == syndrome_of(@model, packet.bytes()) }

  match packet.form {
    :short(size, held) => {
      @syndrome_of_words(proof_only(packet.bytes()), size, packed.short_words, index => held[index])
    }
    :long(bytes) => @syndrome(bytes)
  }
}

// Each check bit is the xor of the packet's bits that it depends on.
inline fn Checksum.syndrome_of_words(
  self,
  packet: ProofOnly<List<u8>>,
  size: Size,
  count: Size,
  word: fn(Size) -> u64,
) -> u32 {
  require size <= 8 * count, count <= equation_words
  proved require size == packet.size and size >= @size()
  proved require every index in 0..count {
    if word(index) returns value { value == word_at(packet, size - 8 * (count - index)) }
  }

  claim result == syndrome_of(@model, packet)

  spec total = effects(@model, packet, size)
  var syndrome = @of_zeros[size]
  for half, equations in @equations {
    invariant syndrome == @of_zeros[size] ^ low_bits(total, 16 * half)

    var sums = [u32(0); lane_count]
    for index in 0..count {
      invariant are_check_bits(sums, effects(@model, packet, size - 8 * (count - index)), half)

      row = 2 * (count - 1 - index)
      spec before = sums
      add_word(edit sums, equations[row + 1], equations[row], word(index))
      proof word_adds_check_bits(@model, packet, equations, half, row, before, sums)
    }

    parities = masks.bitmask_x16(lane => u32(sums[lane].count_ones()) & 1 != 0)
    prove every lane in 0..lane_count { has_bit(parities, lane) == is_odd(sums[lane]) }
    proof half_is_added(total, half, parities)
    syndrome ^= u32(parities) << (lane_count * half)
  }

  proof {
    division.syndrome_adds_effects(@model, packet)
    division.effects_fit(@model, packet, size)
    prove low_bits(total, 16 * @equations.size) == total
  }

  syndrome
}

inline fn add_word(
  edit sums: [u32; lane_count],
  for_low: [u32; lane_count],
  for_high: [u32; lane_count],
  word: u64,
) {
  claim every lane in 0..lane_count {
    sums[lane]
      == (old sums)[lane]
        ^ ((for_low[lane] & u32.wrap(word)) ^ (for_high[lane] & u32.wrap(word >> 32)))
  }

  (low, high) = (u32.wrap(word), u32(word >> 32))
  for lane in 0..lane_count {
    sums[lane] ^= (for_low[lane] & low) ^ (for_high[lane] & high)
  }
}

fn Checksum.syndrome_by_division(self, packet: [u8]) -> u32 {
  require packet.size >= @size()
  claim if divides_truly(@engine, @model) { result == syndrome_of(@model, packet) }

  payload_size = packet.size - @size()
  computed = @update(@initial, packet[..payload_size]) ^ @model.final_xor
  var found = u32(0)
  for index in 0..@size() {
    invariant found == stored(@model, packet, index)

    found ^= u32(packet[payload_size + index]) << shift_of(@model, index)
  }

  proof {
    division.later_bytes_are_ignored(@model, @initial, packet, payload_size, payload_size)
  }

  computed ^ found
}

// Returns how the syndrome changes when one bit of the byte at `at` is flipped.
internal inline fn Checksum.column(self, packet_size: Size, at: Size, bit: Int) -> u32 {
  require at < packet_size, 0 <= bit < 8
  claim if @is_proved_for(packet_size) { result == column_of(@model, packet_size, at, bit) }

  following = packet_size - 1 - at
  laps = max(following - @size(), 0) / tabled_bytes
  var column = tabled_column(@model, @columns, following - laps * tabled_bytes, bit)
  for lap in 0..laps {
    spec reached = following - (laps - lap) * tabled_bytes

    invariant if @is_proved_for(packet_size) { column == effect(@model, reached, u8(1) << bit) }

    proof zeros_move_effect(@model, reached, u8(1) << bit, zeros)
    column = @update(column, zeros)
  }

  column
}

// `following` counts the bytes after the bit's own, with those of the checksum.
inline fn tabled_column(model: CrcModel, columns: [[u32; 8]], following: Size, bit: Int) -> u32 {
  require 0 <= bit < 8
  proved require are_columns(columns, model)
  claim result == effect(model, following, u8(1) << bit)

  size = model.width / 8
  if following >= size { return columns[following - size][bit] }
  u32(1) << (shift_of(model, size - 1 - following) + bit)
}

inline fn Checksum.update(self, register: u32, bytes: [u8]) -> u32 {
  claim if divides_truly(@engine, @model) and fits(@model, register) {
    result == divide(@model, register, bytes, bytes.size)
  }

  @engine.update(register, bytes)
}

// Returns where a stored byte of the checksum sits in its value.
inline fn shift_of(model: CrcModel, index: Size) -> Int {
  require index < model.width / 8

  match model.stored_as {
    :little_endian => 8 * index
    :big_endian => model.width - 8 - 8 * index
  }
}
