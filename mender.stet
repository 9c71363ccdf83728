// Recovers one packet from the damaged copies that several gateways heard.

pub module

import ./core/checksum as checksums

pub type Checksum = checksums.Checksum
pub type CrcModel = checksums.CrcModel
pub type Width = checksums.Width
pub type ByteOrder = checksums.ByteOrder
pub type InvalidModel = checksums.InvalidModel

pub const crc16_xmodem: CrcModel = checksums.crc16_xmodem
pub const crc16_kermit: CrcModel = checksums.crc16_kermit
pub const crc24_ble: CrcModel = checksums.crc24_ble
pub const crc32: CrcModel = checksums.crc32
