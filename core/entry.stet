// A reception inside a Combiner, with what has been learned about it so far.
import ./outcome { Cause, Reception }

// Microseconds since 1970. A Moment's arithmetic clamps, and this has room for any Moment with a
// few windows on either side.
pub type Time = Int where -(1 << 62) <= it <= 1 << 62

pub const start_of_time: Time = -(1 << 62)
pub const end_of_time: Time = 1 << 62

// A leftover is a damaged reception that has had its turn, or was in a group, and gave no packet.
pub type Stage = waiting | left_over | reported

// The distance of an entry that no packet has marked.
pub const unmarked: u8 = 255

// This fills one cache line.
pub data Entry {
  reception: Reception,

  // The closest packet that has marked it, or the latest of several.
  packet_number: Size = 0,
  distance: u8 = unmarked,
  is_intact: Bool = false,
  stage: Stage = :waiting,

  // Why it would be lost.
  cause: Cause = :no_close_copy,
}

pub inline fn Entry.time(self) -> Time { @reception.time.micros() }

// Gives up the reception, for its outcome.
pub inline fn Entry.report(edit self) -> Reception {
  require @stage is not :reported

  @stage = :reported
  move_out(edit @reception)
}

// A slot is vacant if it has no bytes, since every reception that's accepted has some.
pub const vacant = Reception { id: 0, gateway: 0, time: Moment.epoch(), bytes: [] }

pub inline fn move_out(edit slot: Reception) -> Reception {
  Reception { id: slot.id, gateway: slot.gateway, time: slot.time, bytes: slot.bytes.take() }
}

// How many of the slots hold the reception with this id.
pub spec fn count_id(slots: [Reception], id: Int) -> Int {
  slots.count(slot => slot.id == id and not slot.bytes.is_empty())
}
