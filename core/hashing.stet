// Scatters numbers that are close together, by multiplying them.
import ./outcome { Gateway }

// This is 2^64 divided by the golden ratio, whose multiples are spread evenly over a word.
pub const golden_multiplier: u64 = 0x9e37_79b9_7f4a_7c15

// Spreads gateways over the numbers of this many bits, and keeps consecutive ones apart.
pub inline fn hash(gateway: Gateway, bits: Int) -> Size {
  require 1 <= bits <= 32

  Int((gateway *% golden_multiplier) >> (64 - bits))
}
