// A reception inside a Combiner, with what has been learned about it so far.
import ./checksum { Checksum }
import ./outcome { Cause, Filter, Gateway, Reception }
import ./packed { Packed }

// Microseconds since 1970. A Moment's arithmetic clamps, and this has room for any Moment with a
// few windows on either side.
pub type Time = Int where -(1 << 62) <= it <= 1 << 62

pub const start_of_time: Time = -(1 << 62)
pub const end_of_time: Time = 1 << 62

// In microseconds. This has room for any Duration that isn't negative.
pub type Window = Int where 0 <= it <= 1 << 60

pub type Stage =
  | waiting

  // It's waiting too, and has been found to pass the checksum.
  | intact

  // It's damaged, and either is muted, or has had a turn or been in a group that gave no packet.
  | left_over

  // It passes the checksum, but is muted. It's only delivered if the others miss its packet.
  | in_reserve

  // Its reception has been taken out, for an outcome or to become a voter, or it never had one.
  | vacant

// The distance of an entry that no packet has marked.
pub const unmarked: u8 = 255

// This fills one cache line.
pub data Entry {
  id: Size,
  gateway: Gateway,
  heard_at: Moment,
  bytes: Packed,

  // The closest packet that has marked it, or the latest of several. This has the low bits of that
  // packet's place in its Recent.
  mark: u32 = 0,
  distance: u8 = unmarked,
  stage: Stage = :waiting,

  // Why it would be lost.
  cause: Cause = :no_close_copy,
}

pub const vacant = Entry {
  id: 0,
  gateway: 0,
  heard_at: Moment.epoch(),
  bytes: packed.empty,
  stage: :vacant,
}

pub inline fn Entry.time(self) -> Time { @heard_at.micros() }

// Ties go by gateway, so that the order in which gateways report doesn't change any outcome.
pub inline fn Entry.is_before(self, other: Entry) -> Bool {
  (@heard_at, @gateway, @id) < (other.heard_at, other.gateway, other.id)
}

// Gives up the reception, for its outcome or to become a voter.
pub inline fn Entry.take_out(edit self) -> Reception {
  require @stage is not :vacant
  claim is_reception_of(result, old self) and @stage is :vacant and @heard_at == old @heard_at

  @stage = :vacant
  bytes = replace(edit @bytes, packed.empty).into_bytes()
  Reception { id: @id, gateway: @gateway, time: @heard_at, bytes }
}

pub spec fn is_reception_of(heard: Reception, entry: Entry) -> Bool {
  entry.stage is not :vacant
    and (heard.id, heard.gateway, heard.time) == (entry.id, entry.gateway, entry.heard_at)
    and heard.bytes == entry.bytes.bytes()
}

// Its stage says truly whether it passes the checksum.
pub spec fn Entry.is_tested(self, checksum: Checksum) -> Bool {
  bytes = @bytes.bytes()
  match @stage {
    :vacant => true
    :intact | :in_reserve => bytes.size >= checksum.width / 8
      and (checksum.is_intact(bytes) or not checksum.is_proved_for(bytes.size))
    :waiting | :left_over => not checksum.is_intact(bytes)
  }
}

// Just a muted gateway's entries have that cause, and none of those is waiting for a group.
pub spec fn Entry.is_screened(self, muted: Set<Gateway>) -> Bool {
  @stage is :vacant
    or if muted.has(@gateway) {
      @cause is :muted and @stage is :left_over | :in_reserve
    } else {
      @cause is not :muted and @stage is not :in_reserve
    }
}

// This is 1 if it still has its reception, and the filter admits that.
pub spec fn Entry.count(self, filter: Filter) -> Int {
  Int(@stage is not :vacant and filter.admits(@id, @gateway, @heard_at, @bytes.bytes()))
}

pub spec fn count_held(entries: [Entry], filter: Filter) -> Int {
  entries.sum(entry => entry.count(filter))
}

// Nothing has been learned about it yet.
pub spec fn Entry.is_new(self) -> Bool {
  @stage is :waiting and @distance == unmarked and @cause is not :muted
}
