// Puts receptions in order of time, whatever order the network brought them in.
//
// Those of the next second or so are dropped into a wheel of buckets, and each bucket is sorted as
// the horizon passes it. Later ones wait in a heap until the wheel reaches them.
import ./entry { Entry, Time, count_held, end_of_time, start_of_time }
import ./outcome { Filter, Gateway, Identity, Reception }
import ./packed { Packed }
import ./ring { Ring }
import ./roster { Key, Roster }
import ./sieve { Sieve, row_of }
import ./wheel { Wheel, bucket_bits, bucket_count, follows }

part proofs/queue

pub type Queue {
  // Every reception from before this time has already arrived, and has left the queue.
  pub readonly horizon: Time = start_of_time,
  wheel: Wheel,
  beyond_wheel: Heap<Entry> = Heap(),

  // A reception is in the sieve if that covers its bucket, and otherwise on the roster.
  sieve: Sieve,
  roster: Roster,
}
  claim @wheel.is_within(@horizon, reach_from(@horizon))
  claim is_heap_from(@beyond_wheel, reach_from(@horizon))
  claim every time: Time {
    if @sieve.covers(time) { time < reach_from(@horizon) }
  }
  // Each reception that it holds can be found, and the roster has no others that are in time.
  claim every identity: Identity {
    time = identity.time.micros()
    if time >= @horizon and @sieve.covers(time) and @holds(:with_identity(identity)) > 0 {
      @sieve.has_bits(identity.gateway, time)
    }
  }
  claim every key: Key {
    (time, is_held) = (key.time.micros(), @holds(:with_identity(key.identity())) > 0)
    if time >= @horizon {
      if @roster.has(key) { is_held } else { @sieve.covers(time) or not is_held }
    }
  }

// The time at which a wheel that starts at this horizon ends.
spec fn reach_from(horizon: Int) -> Int {
  (horizon.floor_div(1 << bucket_bits) + bucket_count) << bucket_bits
}

spec fn is_heap_from(heap: Heap<Entry>, since: Int) -> Bool {
  is_heap(heap.items(), (a, b) => a.is_before(b))
    and every entry in heap.items() { entry.is_new() and entry.time() >= since }
}

pub spec fn Queue.holds(self, filter: Filter) -> Int {
  claim result >= 0
  claim @horizon < end_of_time or result == 0

  @wheel.holds(filter) + count_held(@beyond_wheel.items(), filter)
}

// It still holds all that it held from its horizon on.
pub spec fn Queue.has_kept(self, before: Queue) -> Bool {
  every identity: Identity {
    if identity.time.micros() >= @horizon {
      @holds(:with_identity(identity)) == before.holds(:with_identity(identity))
    }
  }
}

pub fn Queue.new() -> Queue {
  claim result.horizon == start_of_time and every filter: Filter { result.holds(filter) == 0 }

  Queue { wheel: Wheel(), sieve: Sieve(), roster: Roster() }
}

inline fn wheel_reaches(horizon: Time, time: Time) -> Bool {
  claim result == (time < reach_from(horizon))

  (time >> bucket_bits) - (horizon >> bucket_bits) < bucket_count
}

// Returns false, and changes nothing, if it has a reception with the same gateway, time and bytes.
pub inline fn Queue.add(edit self, take heard: Reception) -> Bool {
  require heard.time.micros() >= @horizon
  claim result == ((old self).holds(:with_identity(heard.identity())) == 0)
  claim @horizon == old @horizon and (result or identical(self, old self))
  claim every filter: Filter {
    @holds(filter) == (old self).holds(filter) + if result { heard.count(filter) } else { 0 }
  }

  time = heard.time.micros()
  if wheel_reaches(@horizon, time) {
    if @wheel.is_empty_at(time) { @start_bucket(time) }
    if @sieve.covers(time) and not @sieve.may_have(heard.gateway, time) {
      @sieve.add(heard.gateway, time)
      @wheel.add(heard)
      return true
    }
  }

  Reception { id, gateway, time: heard_at, bytes } = take heard
  @add_doubtful(Entry { id, gateway, heard_at, bytes: Packed(bytes) })
}

inline fn Queue.start_bucket(edit self, time: Time) {
  proved require @horizon <= time < reach_from(@horizon) and @wheel.has_none_at(time)
  claim identical(self, Queue { ..old self, sieve: @sieve })
  claim @sieve.covers(time) and every gateway: Gateway { not @sieve.has_bits(gateway, time) }

  @sieve.start(time)
}

// Adds a reception that the sieve couldn't show to be new, unless it's a repeat.
fn Queue.add_doubtful(edit self, take entry: Entry) -> Bool {
  proved require entry.is_new() and entry.time() >= @horizon
  claim result == ((old self).holds(:with_identity(Key(entry).identity())) == 0)
  claim @horizon == old @horizon and (result or identical(self, old self))
  claim every filter: Filter {
    @holds(filter) == (old self).holds(filter) + if result { entry.count(filter) } else { 0 }
  }

  (key, time) = (Key(entry), entry.time())
  if @sieve.covers(time) {
    // This bucket is small, since each of its receptions set a new bit in its filter.
    if @wheel.has(key) { return false }
    @move_to_roster(time)
  }

  if not @roster.add(key, @horizon) { return false }
  if wheel_reaches(@horizon, time) {
    @wheel.add_entry(entry)
  } else {
    @beyond_wheel.push(entry, (a, b) => a.is_before(b))
  }

  true
}

// The sieve stops covering this time's bucket, until that's empty again.
fn Queue.move_to_roster(edit self, time: Time) {
  claim not @sieve.covers(time)
  claim identical(self, Queue { ..old self, sieve: @sieve, roster: @roster })

  list_bucket(edit @roster, @wheel, time, @horizon)
  @sieve.stop(time)
}

inline fn list_bucket(edit roster: Roster, wheel: Wheel, time: Time, horizon: Time) {
  claim every key: Key {
    if key.time.micros() >= horizon {
      roster.has(key)
        == ((old roster).has(key)
          or (row_of(key.time.micros()) == row_of(time)
            and wheel.holds(:with_identity(key.identity())) > 0))
    }
  }

  spec var done: [Int] = []
  for slot in wheel.slots_at(time) {
    invariant done + _rest.remaining() == wheel.slots_at(time).remaining()
    invariant every key: Key {
      if key.time.micros() >= horizon {
        roster.has(key)
          == ((old roster).has(key) or any listed in done { key.is_of(wheel.slots[listed]) })
      }
    }

    roster.add(Key(wheel.slots[slot]), horizon)
    spec done = done + [slot]
  }
}

// Moves the receptions from before the horizon to `ready`, earliest first. It never moves back.
pub simd fn Queue.advance(edit self, horizon: Time, edit ready: Ring<Entry>) {
  claim terminates
  claim @horizon == max(horizon, old @horizon)
  claim follows(ready, old ready) and is_within(ready, old ready.end, old @horizon, horizon)
  claim every filter: Filter {
    @holds(filter) + count_held(ready.items(), filter)
      == (old self).holds(filter) + count_held((old ready).items(), filter)
  }

  claim @has_kept(old self)

  if horizon <= @horizon { return }
  turn_wheel(edit @wheel, @horizon, horizon, edit ready)
  spec turned = ready
  refill_wheel(
    edit @wheel,
    edit @beyond_wheel,
    horizon,
    edit ready,
    proof_only(reach_from(@horizon)),
  )
  @horizon = horizon
  prove @has_kept(old self) by {
    prove every identity: Identity {
      if identity.time.micros() >= horizon {
        count_held(ready.items(), :with_identity(identity))
          == count_held((old ready).items(), :with_identity(identity))
      }
    } by {
      earlier_entries_count_for_nothing(ready, old ready, identity)
    }
  }
}

// The ring's entries from this place on are from `since` or later, and before `until`.
pub spec fn is_within(ring: Ring<Entry>, from: Int, since: Int, until: Int) -> Bool {
  every place in from..ring.end { since <= ring.item(place).time() < until }
}

// The wheel is empty after one turn at the most.
inline fn turn_wheel(edit wheel: Wheel, since: Time, horizon: Time, edit ready: Ring<Entry>) {
  spec reach = reach_from(since)
  proved require since < horizon and wheel.is_within(since, reach)
  claim wheel.is_within(horizon, reach)
  claim follows(ready, old ready) and is_within(ready, old ready.end, since, min(horizon, reach))
  claim every filter: Filter {
    wheel.holds(filter) + count_held(ready.items(), filter)
      == (old wheel).holds(filter) + count_held((old ready).items(), filter)
  }

  var bucket = since >> bucket_bits
  while wheel.count > 0 and bucket << bucket_bits < horizon {
    spec drained = min(bucket << bucket_bits, horizon)

    invariant since >> bucket_bits <= bucket <= (horizon >> bucket_bits) + 1
    invariant wheel.is_within(max(since, drained), reach)
    invariant follows(ready, old ready)
      and is_within(ready, old ready.end, since, min(drained, reach))

    decreases (horizon >> bucket_bits) + 1 - bucket

    wheel.drain(bucket, horizon, edit ready)
    bucket += 1
  }
}

// Takes from the heap all that the wheel now reaches, or has already passed.
inline fn refill_wheel(
  edit wheel: Wheel,
  edit heap: Heap<Entry>,
  horizon: Time,
  edit ready: Ring<Entry>,
  since: ProofOnly<Int>,
) {
  spec reach = reach_from(horizon)
  proved require wheel.is_within(horizon, reach) and is_heap_from(heap, since)
  claim wheel.is_within(horizon, reach) and is_heap_from(heap, reach)
  claim follows(ready, old ready) and is_within(ready, old ready.end, since, horizon)
  claim every filter: Filter {
    wheel.holds(filter) + count_held(heap.items(), filter) + count_held(ready.items(), filter)
      == (old wheel).holds(filter)
        + count_held((old heap).items(), filter)
        + count_held((old ready).items(), filter)
  }

  spec var latest: Int = since
  while heap.peek() is some(next) and wheel_reaches(horizon, next.time()) {
    invariant wheel.is_within(horizon, reach) and is_heap_from(heap, latest) and latest >= since
    invariant follows(ready, old ready)
      and is_within(ready, old ready.end, since, min(latest + 1, horizon))

    decreases heap.size

    entry = pop_earliest(edit heap, proof_only(latest))
    spec latest = entry.time()
    if entry.time() < horizon { ready.push(entry) } else { wheel.add_entry(entry) }
  }
}

inline fn pop_earliest(edit heap: Heap<Entry>, since: ProofOnly<Int>) -> Entry {
  proved require heap.size > 0 and is_heap_from(heap, since)
  claim result == (old heap).items()[0] and heap.size == (old heap).size - 1
  claim is_heap_from(heap, result.time())
  claim every filter: Filter {
    count_held(heap.items(), filter) + result.count(filter)
      == count_held((old heap).items(), filter)
  }

  heap.pop((a, b) => a.is_before(b)) else never
}
