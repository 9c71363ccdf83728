// A reception inside a Combiner, with what every search needs to know about it.
import ./likeness { Sketch }
import ./outcome { Cause, Reception }

// Microseconds since 1970. A Moment's arithmetic clamps, and this has room for any Moment with a
// few windows on either side.
pub type Time = Int where -(1 << 62) <= it <= 1 << 62

pub const start_of_time: Time = -(1 << 62)
pub const end_of_time: Time = 1 << 62

// A leftover is a damaged reception that has had its turn, or was in a group, and gave no packet.
pub type Stage =
  | waiting
  | left_over(Cause)

  // A leftover that wasn't grouped, because this packet had been delivered before its turn.
  | close_to(Nearest)
  | reported

// A delivered packet, and how far it is from a reception.
pub data Nearest { number: Size, distance: Size }

pub data Entry { reception: Reception, sketch: Sketch, is_intact: Bool, stage: Stage = :waiting }

pub fn Entry.blank() -> Entry {
  reception = Reception { id: 0, gateway: 0, time: Moment.epoch(), bytes: [] }
  Entry { reception, sketch: Sketch([]), is_intact: false, stage: :reported }
}

pub inline fn Entry.time(self) -> Time { @reception.time.micros() }

// Ties go by gateway, so that the order in which gateways report doesn't change any outcome.
pub inline fn Entry.is_before(self, other: Entry) -> Bool {
  (@reception.time, @reception.gateway, @reception.id)
    < (other.reception.time, other.reception.gateway, other.reception.id)
}

// Gives up the reception, for its outcome.
pub inline fn Entry.report(edit self) -> Reception {
  require @stage is not :reported

  @stage = :reported
  Reception {
    id: @reception.id,
    gateway: @reception.gateway,
    time: @reception.time,
    bytes: @reception.bytes.take(),
  }
}

// How many of the entries are the reception with this id, and have no outcome yet.
pub spec fn count_id(entries: [Entry], id: Int) -> Int {
  entries.count(entry => entry.stage is not :reported and entry.reception.id == id)
}
