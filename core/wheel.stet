// Drops receptions into buckets by time, and sorts each bucket as it's emptied.
import ./chains { Chains, Walk, loose }
import ./entry { Entry, Time, count_held, vacant }
import ./outcome { Filter, Identity, Reception }
import ./ring { Ring }
import ./roster { Key }

part proofs/wheel

// A bucket is 1,024 microseconds wide.
pub const bucket_bits = 10
pub const bucket_count = 1024

// The most receptions that are sorted in vectors. Each one's position takes the rest of a u16.
const lane_count = 1 << (16 - bucket_bits)

// Each bucket has a chain, and these two come after them.
const free_chain = bucket_count
const draining_chain = bucket_count + 1

pub type Wheel {
  pub readonly slots: List<Entry> = [],
  pub readonly count: Size = 0,
  chains: Chains,

  // Scratch space for the slots that are leaving a bucket.
  leaving: List<Size> = [],
}
  claim @count == @slots.count(entry => entry.stage is not :vacant)
  claim every entry in @slots { entry == vacant or entry.is_new() }
  claim @chains.homes().size == @slots.size
  claim every slot, entry in @slots { @chains.homes()[slot] == home_of(entry) }

spec fn home_of(entry: Entry) -> Int {
  if entry.stage is :vacant { free_chain } else { chain_of(entry.time() >> bucket_bits) }
}

pub inline fn chain_of(bucket: Int) -> Size {
  claim result == bucket.floor_mod(bucket_count)

  bucket & (bucket_count - 1)
}

pub spec fn Wheel.holds(self, filter: Filter) -> Int { count_held(@slots, filter) }

// Each of its receptions is from `since` or later, and before `until`.
pub spec fn Wheel.is_within(self, since: Int, until: Int) -> Bool {
  every entry in @slots { entry.stage is :vacant or since <= entry.time() < until }
}

pub fn Wheel.new() -> Wheel {
  claim result.slots.size == 0

  Wheel { chains: Chains(draining_chain + 1) }
}

pub spec fn Wheel.has_none_at(self, time: Time) -> Bool {
  every entry in @slots { home_of(entry) != chain_of(time >> bucket_bits) }
}

pub inline fn Wheel.is_empty_at(self, time: Time) -> Bool {
  claim result == @has_none_at(time)

  @chains.is_empty(chain_of(time >> bucket_bits))
}

// The slots in this time's bucket.
pub inline fn Wheel.slots_at(self, time: Time) -> Walk {
  spec chain = chain_of(time >> bucket_bits)
  claim every slot in result.remaining() {
    @slots.get(slot) is some(entry) and home_of(entry) == chain
  }

  claim every slot, entry in @slots { home_of(entry) != chain or result.remaining().has(slot) }

  @chains.slots_in(chain_of(time >> bucket_bits))
}

// This goes through all of the key's bucket.
pub fn Wheel.has(self, key: Key) -> Bool {
  claim result == (@holds(:with_identity(key.identity())) > 0)

  @slots_at(key.time.micros()).any(slot => key.is_of(@slots[slot]))
}

pub inline fn Wheel.add(edit self, take heard: Reception) {
  claim every filter: Filter {
    @holds(filter) == (old self).holds(filter) + heard.count(filter)
  }

  claim every slot, entry in @slots {
    entry.heard_at == heard.time or (old @slots).get(slot) == entry
  }

  Reception { id, gateway, time, bytes } = take heard
  slot = take_slot(edit @chains, edit @slots, time.micros())

  // The rest of a free slot is already as a new entry should be.
  edit entry = @slots[slot]
  (entry.id, entry.gateway, entry.heard_at, entry.stage) = (id, gateway, time, :waiting)
  entry.bytes.pack(bytes)
  @count += 1
}

pub inline fn Wheel.add_entry(edit self, take added: Entry) {
  proved require added.is_new()
  claim every filter: Filter {
    @holds(filter) == (old self).holds(filter) + added.count(filter)
  }

  claim every slot, entry in @slots { entry == added or (old @slots).get(slot) == entry }

  slot = take_slot(edit @chains, edit @slots, added.time())
  @slots[slot] = added
  @count += 1
}

// Moves a free slot to the bucket for this time.
inline fn take_slot(edit chains: Chains, edit slots: List<Entry>, time: Time) -> Size {
  spec before = (old chains).homes()
  spec chain = chain_of(time >> bucket_bits)
  proved require chains.homes().size == slots.size
  claim if result == before.size {
    slots == old slots + [vacant] and chains.homes() == before + [chain]
  } else {
    before.get(result) == free_chain
      and slots == old slots
      and chains.homes() == before.with_item_at(result, chain)
  }

  slot = chains.pop(free_chain) else add_slot(edit chains, edit slots)
  chains.push(chain_of(time >> bucket_bits), slot)
  slot
}

fn add_slot(edit chains: Chains, edit slots: List<Entry>) -> Size {
  slots.push(vacant)
  chains.add_slot()
}

// Moves a bucket's receptions from before the horizon to `ready`, earliest first. No reception in
// the wheel may be before that bucket, or a whole turn after it.
pub inline fn Wheel.drain(edit self, bucket: Int, horizon: Time, edit ready: Ring<Entry>) {
  spec since = bucket << bucket_bits
  spec until = min((bucket + 1) << bucket_bits, horizon)
  proved require @is_within(since, (bucket + bucket_count) << bucket_bits)
  claim @slots.size == old @slots.size
  claim every slot, entry in old @slots {
    @slots[slot] == if is_due(entry, until) { vacant } else { entry }
  }

  claim follows(ready, old ready)
  claim every place in old ready.end..ready.end {
    any entry in old @slots { is_due(entry, until) and entry == ready.item(place) }
  }

  claim every filter: Filter {
    @holds(filter) + count_held(ready.items(), filter)
      == (old self).holds(filter) + count_held((old ready).items(), filter)
  }

  if @chains.is_empty(chain_of(bucket)) { return }
  unlink(edit @chains, @slots, bucket, horizon, edit @leaving)
  sort_bucket(edit @leaving, @slots)
  prove every slot, entry in @slots { @leaving.has(slot) == is_due(entry, until) }
  release(edit @chains, edit @slots, @leaving, edit ready)
  @count -= @leaving.size
}

pub spec fn is_due(entry: Entry, until: Int) -> Bool {
  entry.stage is not :vacant and entry.time() < until
}

// The ring has the same entries as before, and then new ones in order of time.
pub spec fn follows(ring: Ring<Entry>, before: Ring<Entry>) -> Bool {
  ring.first == before.first
    and ring.end >= before.end
    and (every place in before.first..before.end { ring.item(place) == before.item(place) })
    and every later in before.end..ring.end {
      ring.item(later).is_new() and every earlier in before.end..later {
        ring.item(earlier).time() <= ring.item(later).time()
      }
    }
}

// Takes a bucket's slots from before the horizon out of its chain, and lists them.
inline fn unlink(
  edit chains: Chains,
  slots: [Entry],
  bucket: Int,
  horizon: Time,
  edit leaving: List<Size>,
) {
  spec before = (old chains).homes()
  proved require before.size == slots.size
  proved require every slot, home in before {
    0 <= home <= free_chain
      and (home != chain_of(bucket) or slots[slot].time() >> bucket_bits == bucket)
  }

  claim chains.homes().size == slots.size and is_distinct(leaving)
  claim every slot in leaving { slot < slots.size and chains.homes()[slot] == loose }
  claim every slot, home in before {
    if home == chain_of(bucket) and slots[slot].time() < horizon {
      leaving.has(slot)
    } else {
      chains.homes()[slot] == home
    }
  }

  (chain, is_whole) = (chain_of(bucket), bucket < horizon >> bucket_bits)
  leaving.clear()
  chains.move_all(chain, draining_chain)
  loop {
    invariant every slot in leaving { slot < slots.size and chains.homes()[slot] == loose }
    invariant every slot, home in before {
      if chains.homes()[slot] == draining_chain {
        home == chain
      } else if home == chain and slots[slot].time() < horizon {
        leaving.has(slot)
      } else {
        chains.homes()[slot] == home
      }
    }

    decreases chains.homes().count(home => home == draining_chain)

    slot = chains.pop(draining_chain) else break
    if is_whole or slots[slot].time() < horizon {
      slots.prefetch(slot)
      leaving.push(slot)
    } else {
      chains.push(chain, slot)
    }
  }
}

// Moves the entries in these slots to `ready`, and frees the slots.
inline fn release(
  edit chains: Chains,
  edit slots: [Entry],
  leaving: [Size],
  edit ready: Ring<Entry>,
) {
  spec before = (old chains).homes()
  proved require before.size == slots.size and is_distinct(leaving)
  proved require every slot in leaving { before.get(slot) == loose and slots[slot].is_new() }
  claim chains.homes().size == before.size
  claim every slot in leaving { slots[slot] == vacant and chains.homes()[slot] == free_chain }
  claim every slot, entry in old slots {
    leaving.has(slot) or (slots[slot] == entry and chains.homes()[slot] == before[slot])
  }

  claim ready.first == old ready.first and ready.end == old ready.end + leaving.size
  claim every place in ready.first..ready.end {
    ready.item(place)
      == if place < old ready.end {
        (old ready).item(place)
      } else {
        (old slots)[leaving[place - old ready.end]]
      }
  }

  claim slots.count(entry => entry.stage is not :vacant) + leaving.size
    == (old slots).count(entry => entry.stage is not :vacant)
  claim every filter: Filter {
    count_held(slots, filter) + count_held(ready.items(), filter)
      == count_held(old slots, filter) + count_held((old ready).items(), filter)
  }

  for done, freed in leaving {
    // The slots that have left so far are free.
    invariant every at in 0..done {
      slots[leaving[at]] == vacant and chains.homes()[leaving[at]] == free_chain
    }

    invariant every slot, entry in old slots {
      (any at in 0..done { leaving[at] == slot })
        or (slots[slot] == entry and chains.homes()[slot] == before[slot])
    }

    invariant slots.count(entry => entry.stage is not :vacant) + done
      == (old slots).count(entry => entry.stage is not :vacant)

    ready.prefetch(ready.end + 8)
    ready.push(replace(edit slots[freed], vacant))
    chains.push(free_chain, freed)
  }
}

// Sorts slots whose receptions are all in one bucket.
inline fn sort_bucket(edit order: [Size], slots: [Entry]) {
  proved require is_distinct(order) and every slot in order { slot < slots.size }
  claim is_permutation(order, old order)
  claim is_in_time_order(order, slots, order.size)

  if order.size <= 1 { return }
  if order.size > lane_count {
    order.sort_with((a, b) => slots[a].is_before(slots[b]))
    return
  }

  sort_by_rank(edit order, slots)

  // That leaves only the ties out of order.
  for start in 1..order.size {
    var at = start
    while at > 0 and slots[order[at]].is_before(slots[order[at - 1]]) {
      // Swapping loses no slot.
      invariant is_permutation(order, old order)
      invariant every later in 0..=start {
        every earlier in 0..later {
          later == at or time_in(slots, order[earlier]) <= time_in(slots, order[later])
        }
      }

      order.swap(at, at - 1)
      at -= 1
    }
  }
}

// A slot's place is the number of keys below its own, which takes no branches to count.
inline fn sort_by_rank(edit order: [Size], slots: [Entry]) {
  proved require order.size <= lane_count and is_distinct(order)
  claim is_permutation(order, old order)

  var keys = [u16(0); lane_count], unsorted = [0; lane_count], places = [u16(0); lane_count]
  for lane, slot in order {
    keys[lane] = u16((slots[slot].time() & ((1 << bucket_bits) - 1)) * lane_count + lane)
    unsorted[lane] = slot
  }

  for done, key in keys[..order.size] {
    for lane in 0..lane_count {
      invariant every other in 0..lane_count {
        places[other] == rank(keys, done + Int(other < lane), keys[other])
      }

      places[lane] = places[lane] +% u16(key < keys[lane])
    }
  }

  prove every lane in 0..order.size {
    every other in 0..order.size { other == lane or places[other] != places[lane] }
  } by {
    ranks_differ(keys, order.size, lane)
  }

  for lane in 0..order.size {
    invariant every done in 0..lane { order.get(places[done]) == (old order)[done] }

    order[places[lane]] = unsorted[lane]
  }

  proof { same_members_are_rearranged(order, old order) }
}
