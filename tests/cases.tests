// Helpers for writing out a few receptions, and what should become of them.
import mender { Delivery, Gateway, Outcome, Surplus }

pub type Heard = (Gateway, Duration, List<u8>)

pub fn at(time: Duration) -> Moment { Moment.epoch() + time }

// Names each reception by its gateway, and says how many of its bits were wrong.
pub fn describe(outcomes: [Outcome]) -> List<Text> {
  outcomes.map(outcome => match outcome {
    :delivered(delivery) => {
      Delivery { number, time, sources, voted_bits, .. } = delivery
      names = sources.map(source => "{source.reception.gateway}/{source.bit_errors}")
      "packet {number} at {(time - at(0s)).micros()}: {delivery.payload().utf8_lossy()}"
        + " from {names.join(" ")}, {voted_bits} voted"
    }
    :surplus(Surplus { packet_number, matched }) => {
      "{matched.reception.gateway}/{matched.bit_errors} copies packet {packet_number}"
    }
    :lost(loss) => match loss.cause {
      :no_close_copy => "{loss.reception.gateway} lost"
      :like_heard_packet => "{loss.reception.gateway} lost: like_heard_packet"
      :refused(refusal) => "{loss.reception.gateway} lost: {refusal.name}"
      :muted => "{loss.reception.gateway} lost: muted"
    }
  })
}
