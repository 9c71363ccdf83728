// Recovers one packet from the damaged copies that several gateways heard.

pub module

import ./core/checksum as checksums
import ./core/combiner
import ./core/outcome
import ./core/repair as repairs
import ./core/tally
import ./core/voting

pub type Checksum = checksums.Checksum
pub type CrcModel = checksums.CrcModel
pub type Width = checksums.Width
pub type ByteOrder = checksums.ByteOrder
pub type InvalidModel = checksums.InvalidModel

pub type Repair = repairs.Repair
pub type Refusal = repairs.Refusal

pub type Combiner = combiner.Combiner
pub type Settings = combiner.Settings
pub type InvalidSettings = combiner.InvalidSettings
pub type Rejected = combiner.Rejected

pub type Gateway = outcome.Gateway
pub type Reception = outcome.Reception
pub type Matched = outcome.Matched
pub type Outcome = outcome.Outcome
pub type Delivery = outcome.Delivery
pub type Surplus = outcome.Surplus
pub type Loss = outcome.Loss
pub type Cause = outcome.Cause
pub type Tally = tally.Tally

pub const crc16_xmodem: CrcModel = checksums.crc16_xmodem
pub const crc16_kermit: CrcModel = checksums.crc16_kermit
pub const crc24_ble: CrcModel = checksums.crc24_ble
pub const crc32: CrcModel = checksums.crc32

// Recovers a packet from copies that you've grouped yourself. It uses all of them, so one very bad
// copy makes it refuse, even if another is intact.
pub fn repair(checksum: Checksum, copies: [[u8]], min_unspent_bits: Size) -> Repair fails Refusal {
  claim same as repairs.repair

  repairs.repair(checksum, copies, min_unspent_bits)
}

// Recovers a packet from three or more copies, which may dispute too many bits for `repair`. It
// solves for the bits with the narrowest majorities, and lets the majority settle the rest.
pub fn vote(checksum: Checksum, copies: [[u8]], min_unspent_bits: Size) -> Repair fails Refusal {
  claim same as voting.vote

  voting.vote(checksum, copies, min_unspent_bits)
}
