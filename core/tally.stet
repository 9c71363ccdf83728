// Counts each gateway's errors.
import ./hashing { hash }
import ./outcome { Gateway, Matched, Outcome }

pub data Tally {
  // Each reception that has an outcome is counted in one of these three.
  intact: Int = 0,
  damaged: Int = 0,
  lost: Int = 0,

  // These leave out lost receptions, since there's no packet to compare those with.
  bits_compared: Int = 0,
  bit_errors: Int = 0,
}

// Returns none if no bits have been compared. It leaves out lost receptions, so it can't rank
// gateways by itself.
pub fn Tally.bit_error_rate(self) -> F64? {
  if @bits_compared == 0 { none } else { F64(@bit_errors) / F64(@bits_compared) }
}

pub spec type Column = intact | damaged | lost | bits_compared | bit_errors

// One of the numbers in one gateway's tally.
pub spec data Cell { gateway: Gateway, column: Column }

pub spec fn tallied(tallies: Map<Gateway, Tally>, cell: Cell) -> Int {
  tally = tallies.get(cell.gateway) else return 0
  match cell.column {
    :intact => tally.intact
    :damaged => tally.damaged
    :lost => tally.lost
    :bits_compared => tally.bits_compared
    :bit_errors => tally.bit_errors
  }
}

// What these outcomes should have added to a cell.
pub spec fn score(outcomes: [Outcome], cell: Cell) -> Int {
  outcomes.sum(each => score_outcome(each, cell))
}

pub spec fn score_outcome(outcome: Outcome, cell: Cell) -> Int {
  match outcome {
    :delivered(delivery) => score_sources(delivery.sources, cell)
    :surplus(surplus) => score_match(surplus.matched, cell)
    :lost(loss) => Int(cell == Cell { gateway: loss.reception.gateway, column: :lost })
  }
}

pub spec fn score_sources(sources: [Matched], cell: Cell) -> Int {
  sources.sum(source => score_match(source, cell))
}

pub spec fn score_match(matched: Matched, cell: Cell) -> Int {
  if matched.reception.gateway != cell.gateway { return 0 }
  match cell.column {
    :intact => Int(matched.bit_errors == 0)
    :damaged => Int(matched.bit_errors > 0)
    :lost => 0
    :bits_compared => 8 * matched.reception.bytes.size
    :bit_errors => matched.bit_errors
  }
}

// Remembers where gateways' tallies are in their Map, which is quicker than asking it. A place is
// only a guess, and is checked before it's used.
pub type Tallier { places: List<u16> }

const place_bits = 10

pub fn Tallier.new() -> Tallier { Tallier { places: List.filled(1 << place_bits, 0) } }

inline fn Tallier.place_of(edit self, edit tallies: Map<Gateway, Tally>, gateway: Gateway) -> Size {
  claim result < tallies.size and tallies.key_at(result) == gateway
  claim every cell: Cell { tallied(tallies, cell) == tallied(old tallies, cell) }

  edit guess = @places[hash(gateway, place_bits)]
  if guess < tallies.size and tallies.key_at(guess) == gateway { return guess }
  place = tallies.position_or_insert(gateway, Tally {})
  guess = u16.wrap(place)
  place
}

pub inline fn Tallier.record_loss(edit self, edit tallies: Map<Gateway, Tally>, gateway: Gateway) {
  claim every cell: Cell {
    tallied(tallies, cell)
      == tallied(old tallies, cell) + Int(cell == Cell { gateway, column: :lost })
  }

  place = @place_of(edit tallies, gateway)
  tallies.value_at(place).lost += 1
}

pub inline fn Tallier.record_match(edit self, edit tallies: Map<Gateway, Tally>, matched: Matched) {
  claim every cell: Cell {
    tallied(tallies, cell) == tallied(old tallies, cell) + score_match(matched, cell)
  }

  place = @place_of(edit tallies, matched.reception.gateway)
  edit tally = tallies.value_at(place)
  tally.intact += Int(matched.bit_errors == 0)
  tally.damaged += Int(matched.bit_errors != 0)
  tally.bits_compared += 8 * matched.reception.bytes.size
  tally.bit_errors += matched.bit_errors
}
