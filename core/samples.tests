// Packets for the tests, and damaged copies of one. Copies that share an error agree on that bit,
// so a repair can't change it and it can win a vote. The tests depend on just which are shared.
import ./checksum { Checksum, crc16_xmodem }
import ./plain { flipped }

pub const crc16: Checksum = Checksum(crc16_xmodem)

// Each ends with its CRC-16/XMODEM.
pub const taken: List<u8> = concat(["bay 17: taken", [0x1d, 0x56]])
pub const free_18: List<u8> = concat(["bay 18: free", [0xb4, 0x75]])
pub const free_90: List<u8> = crc16.seal("bay 90: free!")

// This is only 8 bits from `taken`.
pub const taken_11: List<u8> = concat(["bay 11: taken", [0x9d, 0x9d]])

// These bits spell the polynomial, so it passes the checksum although nobody sent it.
pub const impostor: List<u8> = flipped(taken, [3, 7, 12, 23])

// These two share the impostor's errors, so repairing them together gives that.
pub const near_impostor_1: List<u8> = flipped(impostor, [93])
pub const near_impostor_2: List<u8> = flipped(impostor, [99])

// The two light copies share no error, and are just close enough to be repaired together.
pub const light_1: List<u8> = flipped(taken, [3, 26, 67, 100])
pub const light_2: List<u8> = flipped(taken, [9, 45, 74, 115])

// This has all of that copy's errors, as if their gateways shared an antenna.
pub const echo_of_light_1: List<u8> = flipped(light_1, [54])

// The three medium copies share no error. Any two are 10 bits apart, so it takes a vote to recover
// their packet.
pub const medium_1: List<u8> = flipped(taken, [6, 19, 47, 59, 87])
pub const medium_2: List<u8> = flipped(taken, [2, 30, 42, 70, 82])
pub const medium_3: List<u8> = flipped(taken, [14, 25, 53, 65, 105])

// These share one and two errors with `medium_1`. Together, the three are a majority of five that
// has bit 6 wrong.
pub const shares_one: List<u8> = flipped(taken, [6, 36, 48, 76, 116])
pub const shares_two: List<u8> = flipped(taken, [6, 19, 88, 93, 99])

// The three heavy copies share no error with each other, and are too far from their packet to be
// matched with it unless they vote. The first shares four with `medium_1` and three with
// `medium_3`, which brings it close enough to be grouped with either.
pub const heavy_1: List<u8> = flipped(taken, [19, 47, 59, 87, 25, 53, 65, 7, 13])
pub const heavy_2: List<u8> = flipped(taken, [4, 10, 16, 38, 44, 50, 56, 78, 84])
pub const heavy_3: List<u8> = flipped(taken, [1, 23, 29, 35, 41, 63, 69, 75, 81])
