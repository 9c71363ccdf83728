// Counts each gateway's errors.
import ./outcome { Gateway, Matched, Outcome }

pub data Tally {
  // Each reception that has an outcome is counted in one of these three.
  intact: Int = 0,
  damaged: Int = 0,
  lost: Int = 0,

  // These leave out lost receptions, since there's no packet to compare those with.
  bits_compared: Int = 0,
  bit_errors: Int = 0,
}

// Returns none if no bits have been compared.
pub fn Tally.bit_error_rate(self) -> F64? {
  if @bits_compared == 0 { none } else { F64(@bit_errors) / F64(@bits_compared) }
}

pub fn record(edit tallies: Map<Gateway, Tally>, outcome: Outcome) {
  match outcome {
    :delivered(delivery) => for source in delivery.sources { record_match(edit tallies, source) }
    :surplus(surplus) => record_match(edit tallies, surplus.matched)
    :lost(loss) => tallies.get_or_insert(loss.reception.gateway, Tally {}).lost += 1
  }
}

fn record_match(edit tallies: Map<Gateway, Tally>, matched: Matched) {
  edit tally = tallies.get_or_insert(matched.reception.gateway, Tally {})
  if matched.bit_errors == 0 { tally.intact += 1 } else { tally.damaged += 1 }
  tally.bits_compared += 8 * matched.reception.bytes.size
  tally.bit_errors += matched.bit_errors
}
