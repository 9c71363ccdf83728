// Counts each gateway's errors.
import ./outcome { Gateway, Matched, hash }

pub data Tally {
  // Each reception that has an outcome is counted in one of these three.
  intact: Int = 0,
  damaged: Int = 0,
  lost: Int = 0,

  // These leave out lost receptions, since there's no packet to compare those with.
  bits_compared: Int = 0,
  bit_errors: Int = 0,
}

// Returns none if no bits have been compared.
pub fn Tally.bit_error_rate(self) -> F64? {
  if @bits_compared == 0 { none } else { F64(@bit_errors) / F64(@bits_compared) }
}

// Remembers where gateways' tallies are in their Map, which is quicker than asking it. A place is
// only a guess, and is checked before it's used.
pub type Tallier { places: List<u16> }

const place_bits = 10

pub fn Tallier.new() -> Tallier { Tallier { places: List.filled(1 << place_bits, 0) } }

inline fn Tallier.place_of(edit self, edit tallies: Map<Gateway, Tally>, gateway: Gateway) -> Size {
  edit guess = @places[hash(gateway, place_bits)]
  if guess < tallies.size and tallies.key_at(guess) == gateway { return guess }
  place = tallies.position_or_insert(gateway, Tally {})
  guess = u16.wrap(place)
  place
}

pub inline fn Tallier.record_loss(edit self, edit tallies: Map<Gateway, Tally>, gateway: Gateway) {
  place = @place_of(edit tallies, gateway)
  tallies.value_at(place).lost += 1
}

pub inline fn Tallier.record_match(edit self, edit tallies: Map<Gateway, Tally>, matched: Matched) {
  place = @place_of(edit tallies, matched.reception.gateway)
  edit tally = tallies.value_at(place)
  tally.intact += Int(matched.bit_errors == 0)
  tally.damaged += Int(matched.bit_errors != 0)
  tally.bits_compared += 8 * matched.reception.bytes.size
  tally.bit_errors += matched.bit_errors
}
