// What goes into a Combiner, and what comes out. Each reception is in exactly one Outcome.
import ./checksum { Checksum }
import ./repair { Refusal, Repair, is_only_solution, is_sound }
import ./voting { is_sound_vote }
import ./words { differing_bits }

// Any number that tells gateways apart, such as an EUI-64.
pub type Gateway = u64

// What one gateway heard, with the checksum at the end. A Combiner numbers these from 0, in the
// order that they're added.
pub data Reception { id: Size, gateway: Gateway, time: Moment, bytes: List<u8> }

// A reception, and the number of bits in which it differs from the packet that it's a copy of.
pub data Matched { reception: Reception, bit_errors: Size }

pub data Delivery {
  // Packets are numbered from 0, in the order that they're delivered.
  number: Size,

  // When the earliest source was heard.
  time: Moment,

  // The payload, and then its checksum.
  packet: List<u8>,
  payload_size: Size,

  // One intact reception, or the damaged ones that the packet was solved from.
  sources: List<Matched>,
  disputed_bits: Size,

  // The disputed bits that a majority of the sources settled, which spent no check bits.
  voted_bits: Size = 0,
  unspent_bits: Size,
} where payload_size <= packet.size

pub fn Delivery.payload(self) -> [u8] { @packet[..@payload_size] }

// One more copy of a packet that has been delivered, which played no part in recovering it.
pub data Surplus { packet_number: Size, matched: Matched }

pub type Cause =
  // Any close copy had already been in a group, or had its own turn.
  | no_close_copy

  // It wasn't repaired, since it looked like a copy of a packet that was intact or delivered. But
  // its gateway turned out to have another copy of that one.
  | like_heard_packet
  | refused(Refusal)

  // Its gateway is muted, so it could only have been a surplus copy.
  | muted

Cause is Shown {
  fn text(self) -> Text {
    match self {
      :no_close_copy => "no unused copy from another gateway was close enough to repair it"
      :like_heard_packet => "it was too like a packet that its gateway had another copy of"
      :refused(refusal) => "{refusal}"
      :muted => "its gateway is muted, and it matched no packet"
    }
  }
}

// A damaged reception that belongs to no delivered packet.
pub data Loss { reception: Reception, cause: Cause }

pub type Outcome = delivered(Delivery) | surplus(Surplus) | lost(Loss)

// What makes a reception the same one, however often it's forwarded.
pub spec data Identity { gateway: Gateway, time: Moment, bytes: List<u8> }

internal spec fn Reception.identity(self) -> Identity {
  Identity { gateway: @gateway, time: @time, bytes: @bytes }
}

// The receptions that a claim counts.
pub spec type Filter = all | with_id(Int) | with_identity(Identity) | exactly(Reception)

pub spec fn Filter.admits(self, id: Int, gateway: Gateway, time: Moment, bytes: [u8]) -> Bool {
  match self {
    :all => true
    :with_id(wanted) => id == wanted
    :with_identity(wanted) => {
      gateway == wanted.gateway and time == wanted.time and bytes == wanted.bytes
    }
    :exactly(heard) => {
      id == heard.id and gateway == heard.gateway and time == heard.time and bytes == heard.bytes
    }
  }
}

internal spec fn Reception.count(self, filter: Filter) -> Int {
  Int(filter.admits(@id, @gateway, @time, @bytes))
}

// What claims remember of a delivery. The time is in microseconds.
pub spec data Sent { number: Int, time: Int, bytes: List<u8> }

// How many times these outcomes name a reception that the filter admits.
pub spec fn mentions(outcomes: [Outcome], filter: Filter) -> Int {
  claim result >= 0

  outcomes.sum(each => each.mentions(filter))
}

internal spec fn Outcome.mentions(self, filter: Filter) -> Int {
  claim result >= 0

  match self {
    :delivered(delivery) => count_sources(delivery.sources, filter)
    :surplus(surplus) => surplus.matched.reception.count(filter)
    :lost(loss) => loss.reception.count(filter)
  }
}

pub spec fn count_sources(sources: [Matched], filter: Filter) -> Int {
  sources.sum(source => source.reception.count(filter))
}

pub spec fn count_receptions(receptions: [Reception], filter: Filter) -> Int {
  receptions.sum(heard => heard.count(filter))
}

// The packets that these outcomes deliver, in order.
pub spec fn packets_in(outcomes: [Outcome]) -> [Sent] { outcomes.flat_map(each => packet_in(each)) }

pub spec fn packet_in(outcome: Outcome) -> [Sent] {
  :delivered(delivery) = outcome else return []
  [sent_as(delivery)]
}

pub spec fn sent_as(delivery: Delivery) -> Sent {
  Sent { number: delivery.number, time: delivery.time.micros(), bytes: delivery.packet }
}

// No two packets within a window of each other have the same bytes.
pub spec fn has_no_duplicates(packets: [Sent], window: Int) -> Bool {
  opaque

  every later, sent in packets {
    every earlier in 0..later {
      packets[earlier].bytes != sent.bytes or (packets[earlier].time - sent.time).abs() > window
    }
  }
}

// What a Combiner was made with. The window is in microseconds.
pub spec data Terms {
  checksum: Checksum,
  min_unspent_bits: Int,
  window: Int,
  may_vote: Bool,
  muted: Set<Gateway>,
}

// What an outcome says is true of its receptions, and of the packets that have been delivered.
pub spec fn is_right(outcome: Outcome, terms: Terms, packets: [Sent]) -> Bool {
  opaque

  is_matched_truly(outcome, terms, packets)
    and respects_muting(outcome, terms.muted)
    and if outcome is :delivered(delivery) {
      is_sound_delivery(delivery, terms.checksum, terms.min_unspent_bits)
        and (if delivery.voted_bits == 0 {
          is_only_solution(delivery.packet, terms.checksum, source_bytes(delivery.sources))
        } else {
          terms.may_vote
        })
        and are_heard_together(delivery.sources, delivery.time, terms.window)
    }
}

// A muted gateway's reception is only a source by itself, of just the bytes that it has. Its
// losses have the cause `muted`, and no others do.
pub spec fn respects_muting(outcome: Outcome, muted: Set<Gateway>) -> Bool {
  match outcome {
    :delivered(Delivery { packet, sources, .. }) => every source in sources {
      if muted.has(source.reception.gateway) {
        sources.size == 1 and source.reception.bytes == packet
      }
    }
    :surplus(_) => true
    :lost(loss) => (loss.cause is :muted) == muted.has(loss.reception.gateway)
  }
}

// Different gateways heard them, the first at this time and the rest up to a window later.
pub spec fn are_heard_together(sources: [Matched], time: Moment, window: Int) -> Bool {
  sources.size > 0 and sources[0].reception.time == time and every later, source in sources {
    0 <= source.reception.time.micros() - time.micros() <= window and every earlier in 0..later {
      sources[earlier].reception.gateway != source.reception.gateway
    }
  }
}

pub spec fn is_matched_truly(outcome: Outcome, terms: Terms, packets: [Sent]) -> Bool {
  match outcome {
    :delivered(delivery) => {
      packets.get(delivery.number) == sent_as(delivery)
        and every source in delivery.sources { is_copy_of(source, sent_as(delivery), terms) }
    }
    :surplus(Surplus { packet_number, matched }) => {
      packets.get(packet_number) is some(sent) and is_copy_of(matched, sent, terms)
    }
    :lost(loss) => not terms.checksum.is_intact(loss.reception.bytes)
  }
}

// Its bit errors are the bits in which it differs from the packet, and an intact one is only
// a copy of a packet that stands for it.
pub spec fn is_copy_of(matched: Matched, sent: Sent, terms: Terms) -> Bool {
  heard = matched.reception
  heard.bytes.size == sent.bytes.size
    and matched.bit_errors == differing_bits(heard.bytes, sent.bytes)
    and if terms.checksum.is_intact(heard.bytes) { stands_for(sent, heard, terms) }
}

// The packet has the reception's bytes, and is from the same time or up to a window earlier. A
// muted reception leaves its packet to the others, so that may also be up to a window later.
pub spec fn stands_for(sent: Sent, heard: Reception, terms: Terms) -> Bool {
  max_delay = if terms.muted.has(heard.gateway) { terms.window } else { 0 }
  sent.bytes == heard.bytes and -terms.window <= sent.time - heard.time.micros() <= max_delay
}

// Each delivery is a sound repair of the sources that it lists, or a sound vote if it has voted
// bits.
pub spec fn are_sound(outcomes: [Outcome], checksum: Checksum, min_unspent_bits: Int) -> Bool {
  every each in outcomes {
    if each is :delivered(delivery) { is_sound_delivery(delivery, checksum, min_unspent_bits) }
  }
}

pub spec fn is_sound_delivery(
  delivery: Delivery,
  checksum: Checksum,
  min_unspent_bits: Int,
) -> Bool {
  (found, copies) = (repair_in(delivery), source_bytes(delivery.sources))
  delivery.payload_size == found.packet.size - checksum.width / 8
    and if found.voted_bits == 0 {
      is_sound(found, checksum, copies, min_unspent_bits)
    } else {
      is_sound_vote(found, checksum, copies, min_unspent_bits)
    }
}

pub spec fn repair_in(delivery: Delivery) -> Repair {
  Delivery { packet, disputed_bits, voted_bits, unspent_bits, .. } = delivery
  Repair { packet, disputed_bits, voted_bits, unspent_bits }
}

pub spec fn source_bytes(sources: [Matched]) -> [[u8]] {
  sources.map(source => source.reception.bytes[..])
}
