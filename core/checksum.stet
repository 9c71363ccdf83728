// A cyclic checksum at the end of a packet, seen as a set of linear equations.
//
// A packet's *syndrome* is its computed checksum xor its stored one, so it's 0 for a packet that
// passes. Flipping a bit always xors the same number into the syndrome, whatever the other bits
// are. That number is the bit's *column*.
import crc
import masks
import ./packed { Packed }
import ./words { first_word, later_word, word_count }

// A checksum fills whole bytes, and its syndrome fits in a u32.
pub type Width = Int where 8 <= it <= 32 and it % 8 == 0

pub type ByteOrder = big_endian | little_endian

// A CRC as the catalogs describe it, where `is_reflected` stands for both refin and refout.
pub data CrcModel {
  width: Width,
  polynomial: u32,
  initial: u32,
  is_reflected: Bool,
  final_xor: u32,
  stored_as: ByteOrder,
}

pub type InvalidModel = wider_than_width | even_polynomial

InvalidModel is Shown {
  fn text(self) -> Text {
    match self {
      :wider_than_width => "the polynomial, initial value and final xor must fit in the width"
      :even_polynomial => "the polynomial must be odd, and written with its highest bit first"
    }
  }
}

// CRC-16/XMODEM.
pub const crc16_xmodem = CrcModel {
  width: 16,
  polynomial: 0x1021,
  initial: 0,
  is_reflected: false,
  final_xor: 0,
  stored_as: :big_endian,
}

// CRC-16/KERMIT, which ends an IEEE 802.15.4 frame.
pub const crc16_kermit = CrcModel { ..crc16_xmodem, is_reflected: true, stored_as: :little_endian }

// CRC-24/BLE, which ends a Bluetooth advertisement.
pub const crc24_ble = CrcModel {
  width: 24,
  polynomial: 0x00_065b,
  initial: 0x55_5555,
  is_reflected: true,
  final_xor: 0,
  stored_as: :little_endian,
}

// CRC-32/ISO-HDLC, which ends an Ethernet or Wi-Fi frame.
pub const crc32 = CrcModel {
  width: 32,
  polynomial: 0x04c1_1db7,
  initial: 0xffff_ffff,
  is_reflected: true,
  final_xor: 0xffff_ffff,
  stored_as: :little_endian,
}

// Columns are tabled for this many bytes at the end of a payload, and computed for earlier ones.
const tabled_bytes = 256
const zeros = [u8(0); tabled_bytes]

// Up to this size, a syndrome is worked out straight from the equations, one in each vector lane.
const equation_words = 8
const equation_bytes = 8 * equation_words
const lane_count = 16

// Row n has, for each of 16 check bits, the bits that it depends on in the 4 bytes that are
// followed by 4 * n more.
type Equations = [[u32; lane_count]; 2 * equation_words]

type Engine = low_bit_first(crc.Crc) | high_bit_first(crc.HighCrc)

fn Engine.update(self, register: u32, bytes: [u8]) -> u32 {
  match self {
    :low_bit_first(tables) => tables.update_raw(register, bytes)
    :high_bit_first(tables) => tables.update_raw(register, bytes)
  }
}

// The tables for one CRC. Make it once, and use it for every packet.
pub type Checksum {
  pub readonly width: Width,
  engine: Engine,
  initial: u32,
  final_xor: u32,
  stored_as: ByteOrder,

  // Row n has the columns of the byte that's followed by n more bytes of payload.
  columns: List<[u32; 8]>,

  // The equations for the low 16 check bits, and for any others.
  equations: List<Equations>,

  // The syndromes of packets that are all zeros, by size.
  of_zeros: [u32; equation_bytes + 1],
} where columns.size == tabled_bytes

pub fn Checksum.new(model: CrcModel) -> Checksum fails InvalidModel {
  if u64(model.polynomial | model.initial | model.final_xor).bit_width() > model.width {
    fail :wider_than_width
  }

  // An even polynomial checks fewer bits than its width, so unspent bits would be overcounted.
  if model.polynomial % 2 == 0 { fail :even_polynomial }

  engine: Engine = if model.is_reflected {
    :low_bit_first(crc.Crc.of(reflect(model.polynomial, model.width)))
  } else {
    :high_bit_first(crc.HighCrc.of(model.polynomial, model.width))
  }

  var columns = List.filled(tabled_bytes, [u32(0); 8])
  for bit in 0..8 {
    var column = engine.update(0, [u8(1) << bit])
    for row in 0..tabled_bytes {
      columns[row][bit] = column
      column = engine.update(column, [0])
    }
  }

  var checksum = Checksum {
    width: model.width,
    engine,
    initial: if model.is_reflected { reflect(model.initial, model.width) } else { model.initial },
    final_xor: model.final_xor,
    stored_as: model.stored_as,
    columns,
    equations: [],
    of_zeros: [0; equation_bytes + 1],
  }

  checksum.prepare_equations()
  checksum
}

fn Checksum.prepare_equations(edit self) {
  var register = @initial
  for size in @size()..=equation_bytes {
    @of_zeros[size] = register ^ @final_xor
    register = @engine.update(register, [0])
  }

  for half in 0..@width.ceil_div(lane_count) {
    var equations = [[u32(0); lane_count]; 2 * equation_words]
    for position in 0..8 * equation_bytes {
      column = @column(equation_bytes, position / 8, position % 8) >> (lane_count * half)
      edit row = equations[2 * equation_words - 1 - position / 32]
      for lane in 0..lane_count { row[lane] |= ((column >> lane) & 1) << (position % 32) }
    }

    @equations.push(equations)
  }
}

fn reflect(value: u32, width: Width) -> u32 { value.reverse_bits() >> (32 - width) }

// Returns the number of bytes that the checksum takes up.
pub inline fn Checksum.size(self) -> Size { @width / 8 }

// Returns a packet: the payload, followed by its checksum.
pub fn Checksum.seal(self, payload: [u8]) -> List<u8> {
  value = @of(payload)
  var packet = copy payload
  for index in 0..@size() { packet.push(u8.wrap(value >> @shift_of(index))) }
  packet
}

// Whether a packet ends with the checksum of the bytes before it.
pub fn Checksum.passes(self, packet: [u8]) -> Bool {
  packet.size >= @size() and @syndrome(packet) == 0
}

internal simd fn Checksum.syndrome(self, packet: [u8]) -> u32 {
  require packet.size >= @size()

  if packet.size > equation_bytes { return @syndrome_by_division(packet) }
  @syndrome_of_words(packet.size, word_count(packet), index => {
    if index == 0 { first_word(packet) } else { later_word(packet, index) }
  })
}

internal inline fn Checksum.packed_syndrome(self, packet: Packed) -> u32 {
  require packet.size() >= @size()

  match packet.form {
    :short(size, held) => @syndrome_of_words(size, packed.short_words, index => held[index])
    :long(bytes) => @syndrome(bytes)
  }
}

// Each check bit is the xor of the packet's bits that it depends on.
inline fn Checksum.syndrome_of_words(self, size: Size, count: Size, word: fn(Size) -> u64) -> u32 {
  require size <= 8 * count, count <= equation_words

  var syndrome = @of_zeros[size]
  for half, equations in @equations {
    var sums = [u32(0); lane_count]
    for index in 0..count {
      row = 2 * (count - 1 - index)
      (low, high) = (u32.wrap(word(index)), u32(word(index) >> 32))
      for lane in 0..lane_count {
        sums[lane] ^= (equations[row + 1][lane] & low) ^ (equations[row][lane] & high)
      }
    }

    parities = masks.bitmask_x16(lane => u32(sums[lane].count_ones()) & 1 != 0)
    syndrome ^= u32(parities) << (lane_count * half)
  }

  syndrome
}

fn Checksum.syndrome_by_division(self, packet: [u8]) -> u32 {
  require packet.size >= @size()

  payload_size = packet.size - @size()
  var syndrome = @of(packet[..payload_size])
  for index in 0..@size() {
    syndrome ^= u32(packet[payload_size + index]) << @shift_of(index)
  }

  syndrome
}

// Returns how the syndrome changes when one bit of the byte at `at` is flipped.
internal inline fn Checksum.column(self, packet_size: Size, at: Size, bit: Int) -> u32 {
  require at < packet_size, 0 <= bit < 8

  payload_size = packet_size - @size()
  if at >= payload_size { return u32(1) << (@shift_of(at - payload_size) + bit) }

  bytes_after = payload_size - 1 - at
  var column = @columns[bytes_after % tabled_bytes][bit]
  for _ in 0..bytes_after / tabled_bytes { column = @engine.update(column, zeros) }
  column
}

fn Checksum.of(self, payload: [u8]) -> u32 { @engine.update(@initial, payload) ^ @final_xor }

// Returns where a stored byte of the checksum sits in its value.
fn Checksum.shift_of(self, index: Size) -> Int {
  require index < @size()

  match @stored_as {
    :little_endian => 8 * index
    :big_endian => @width - 8 - 8 * index
  }
}
