// A packet for the tests, and damaged copies of it.
import codec

pub fn from_hex(hex: Str) -> List<u8> { codec.from_hex(hex) else panic("not hex") }

// "bay 17: taken", and its CRC-16/XMODEM.
pub const p: List<u8> = from_hex("6261792031373a2074616b656e1d56")

// These each have 4 wrong bits.
pub const h: List<u8> = from_hex("6a61792431373a207c616b657e1d56")
pub const k: List<u8> = from_hex("6263792031173a2074656b656e1d5e")

// These each have 5.
pub const a: List<u8> = from_hex("2261712031b73a287461eb656e1d56")
pub const b: List<u8> = from_hex("6661796031333a2034616f656e1d56")
pub const c: List<u8> = from_hex("6221792231371a2076616b656e1f56")
pub const d: List<u8> = from_hex("2261712031373a2074616b44661d56")
pub const e: List<u8> = from_hex("2261792021373b2074716b656e1d46")
pub const f: List<u8> = from_hex("ea71f92031373a2074616b456e1d56")
pub const g: List<u8> = from_hex("ea71f92031373a2074616b65661d56")
pub const j: List<u8> = from_hex("6a61792431377a207c616b657e1d56")

// These each have 9.
pub const x: List<u8> = from_hex("e241712231b71a287661eb656e1d56")
pub const y: List<u8> = from_hex("7265782071273e2174217b656e1d56")
pub const z: List<u8> = from_hex("6061f90039353aa0546969656e1d56")

// "bay 18: free", which is intact.
pub const free: List<u8> = from_hex("6261792031383a2066726565b475")
