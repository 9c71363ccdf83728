// Lists receptions by their gateway, time and bytes, so that a repeat can be recognized.
import ./entry { Entry, Time }
import ./outcome { Filter, Gateway, Identity }
import ./packed { Packed }

pub data Key { gateway: Gateway, time: Moment, bytes: Packed }

pub inline fn Key.new(entry: Entry) -> Key {
  Key { gateway: entry.gateway, time: entry.heard_at, bytes: entry.bytes }
}

pub inline fn Key.is_of(self, entry: Entry) -> Bool {
  claim result == Filter.with_identity(@identity())
    .admits(entry.id, entry.gateway, entry.heard_at, entry.bytes.bytes())

  @time == entry.heard_at and @gateway == entry.gateway and @bytes == entry.bytes
}

pub spec fn Key.identity(self) -> Identity {
  Identity { gateway: @gateway, time: @time, bytes: @bytes.bytes() }
}

pub type Roster {
  keys: Set<Key> = Set(),

  // Old keys are swept out when the set passes this size, a quarter more than the last sweep left.
  limit: Int = 0,
}

pub spec fn Roster.has(self, key: Key) -> Bool { @keys.has(key) }

pub fn Roster.new() -> Roster {
  claim every key: Key { not result.has(key) }

  Roster {}
}

// Returns false if it already has the key. It may forget those from before the horizon.
pub fn Roster.add(edit self, key: Key, horizon: Time) -> ignorable Bool {
  claim result == not (old self).has(key) and (result or identical(self, old self))
  claim every other: Key {
    if other.time.micros() >= horizon { @has(other) == (other == key or (old self).has(other)) }
  }

  if not @keys.add(key) { return false }
  if @keys.size > @limit { @sweep(horizon) }
  true
}

// This works in place, where `retain` would allocate a new set each time.
fn Roster.sweep(edit self, horizon: Time) {
  claim every key: Key {
    if key.time.micros() >= horizon { @has(key) == (old self).has(key) }
  }

  for at in reverse 0..@keys.size {
    if @keys.key_at(at).time.micros() < horizon { @keys.swap_remove(@keys.key_at(at)) }
  }

  @limit = @keys.size + @keys.size / 4
}
