// Helpers for writing out a few receptions, and what should become of them.
import mender { Checksum, Combiner, Delivery, Gateway, Outcome, Reception, Settings, Surplus }
import ../core/samples { crc16 }

pub const usual: Settings = Settings { min_unspent_bits: 8, window: 5ms }

// A gateway, a time since the epoch, and the bytes.
pub type Heard = (Gateway, Duration, List<u8>)

pub fn at(time: Duration) -> Moment { Moment.epoch() + time }

// The receptions come from gateways 1, 2 and so on, a millisecond apart.
pub fn one_by_one(copies: [[u8]]) -> List<Heard> {
  List.filled_by(copies.size, index => (Gateway(index + 1), 1ms * index, copy copies[index]))
}

pub fn forward(edit combiner: Combiner, heard: Heard) -> Size {
  (gateway, time, bytes) = heard
  combiner.add(gateway, at(time), bytes)
}

pub fn fed(heard: [Heard], settings: Settings = usual, checksum: Checksum = crc16) -> Combiner {
  var combiner = Combiner(checksum, settings)
  for reception in heard { _ = forward(edit combiner, reception) }
  combiner
}

// What a description calls each reception.
pub type Naming = gateway | id

pub fn combine(
  heard: [Heard],
  settings: Settings = usual,
  checksum: Checksum = crc16,
  by: Naming = :gateway,
) -> List<Text> {
  var combiner = fed(heard, settings, checksum)
  describe(combiner.finish(), by)
}

// In these, "2/5" is a reception that's called 2, and has 5 wrong bits. A loss with no cause after
// it is for `no_close_copy`, and a packet's time is in microseconds.
pub fn describe(outcomes: [Outcome], by: Naming = :gateway) -> List<Text> {
  outcomes.map(outcome => match outcome {
    :delivered(delivery) => {
      Delivery { number, time, sources, voted_bits, .. } = delivery
      names = sources.map(source => "{name_of(source.reception, by)}/{source.bit_errors}")
      "packet {number} at {time.micros()}: {delivery.payload().utf8_lossy()}"
        + " from {names.join(" ")}, {voted_bits} voted"
    }
    :surplus(Surplus { packet_number, matched }) => {
      "{name_of(matched.reception, by)}/{matched.bit_errors} copies packet {packet_number}"
    }
    :lost(loss) => {
      name = name_of(loss.reception, by)
      match loss.cause {
        :no_close_copy => "{name} lost"
        :like_heard_packet => "{name} lost: like_heard_packet"
        :refused(refusal) => "{name} lost: {refusal.name}"
        :muted => "{name} lost: muted"
      }
    }
  })
}

fn name_of(reception: Reception, by: Naming) -> Text {
  match by {
    :gateway => "{reception.gateway}"
    :id => "{reception.id}"
  }
}
