// Puts receptions in order of time, whatever order the network brought them in.
//
// Those of the next second or so are dropped into a wheel of buckets, and each bucket is sorted as
// the horizon passes it. Later ones wait in a heap until the wheel reaches them.
import ./entry { Entry, Time, count_id, start_of_time, vacant }
import ./outcome { Reception }
import ./packed { Packed }
import ./ring { Ring }

// A bucket is 1,024 microseconds wide.
const bucket_bits = 10
const bucket_count = 1024

// The most receptions that are sorted in vectors. Each one's position takes the rest of a u16.
const lane_count = 1 << (16 - bucket_bits)

const no_slot = -1

pub type Queue {
  // Every reception from before this time has already arrived, and has left the queue.
  pub readonly horizon: Time = start_of_time,

  // Each slot is in one chain, which is either a bucket's or that of the free slots.
  slots: List<Entry> = [],
  next: List<Int> = [],
  buckets: List<Int>,
  first_free: Int = no_slot,
  count_in_wheel: Size = 0,
  beyond_wheel: Heap<Entry> = Heap(),

  // Scratch space for the slots that are leaving a bucket.
  leaving: List<Size> = [],
} where buckets.size == bucket_count and next.size == slots.size
  tested claim @first_free == no_slot or @slots.get(@first_free) == vacant

pub spec fn Queue.holds(self, id: Int) -> Int {
  count_id(@slots, id) + count_id(@beyond_wheel.items(), id)
}

pub fn Queue.new() -> Queue { Queue { buckets: List.filled(bucket_count, no_slot) } }

inline fn Queue.wheel_reaches(self, time: Time) -> Bool {
  (time >> bucket_bits) - (@horizon >> bucket_bits) < bucket_count
}

pub inline fn Queue.add(edit self, take heard: Reception) {
  require heard.time.micros() >= @horizon
  tested claim every other: Int {
    @holds(other) == (old self).holds(other) + Int(heard.id == other)
  }

  Reception { id, gateway, time, bytes } = take heard
  if not @wheel_reaches(time.micros()) {
    entry = Entry { id, gateway, heard_at: time, bytes: Packed(bytes) }
    @beyond_wheel.push(entry, (a, b) => a.is_before(b))
    return
  }

  // The rest of a free slot is already as a new entry should be.
  slot = @take_slot(time.micros())
  edit entry = @slots[slot]
  (entry.id, entry.gateway, entry.heard_at, entry.stage) = (id, gateway, time, :waiting)
  entry.bytes.pack(bytes)
}

// Moves a free slot to the bucket for this time.
inline fn Queue.take_slot(edit self, time: Time) -> Size {
  if @first_free == no_slot { @add_slot() }
  slot = @first_free
  @first_free = @next[slot]
  @next[slot] = replace(edit @buckets[(time >> bucket_bits) & (bucket_count - 1)], slot)
  @count_in_wheel += 1
  slot
}

fn Queue.add_slot(edit self) {
  @first_free = @slots.size
  @slots.push(vacant)
  @next.push(no_slot)
}

// Moves the receptions from before the horizon to `ready`, earliest first. It never moves back.
pub simd fn Queue.advance(edit self, horizon: Time, edit ready: Ring<Entry>) {
  if horizon <= @horizon { return }

  // The wheel is empty after one turn at the most.
  var bucket = @horizon >> bucket_bits
  @horizon = horizon
  while @count_in_wheel > 0 and bucket << bucket_bits < horizon {
    if @buckets[bucket & (bucket_count - 1)] != no_slot { @drain(bucket, edit ready) }
    bucket += 1
  }

  while @beyond_wheel.peek() is some(next) and @wheel_reaches(next.time()) {
    entry = @beyond_wheel.pop((a, b) => a.is_before(b)) else never
    if entry.time() < horizon {
      ready.push(entry)
    } else {
      slot = @take_slot(entry.time())
      @slots[slot] = entry
    }
  }
}

inline fn Queue.drain(edit self, bucket: Int, edit ready: Ring<Entry>) {
  (place, is_whole) = (bucket & (bucket_count - 1), bucket < @horizon >> bucket_bits)
  @leaving.clear()
  var slot = replace(edit @buckets[place], no_slot)
  while slot != no_slot {
    following = @next[slot]
    if is_whole or @slots[slot].time() < @horizon {
      @slots.prefetch(slot)
      @leaving.push(slot)
    } else {
      @next[slot] = replace(edit @buckets[place], slot)
    }

    slot = following
  }

  sort_bucket(edit @leaving, @slots)
  for freed in @leaving {
    ready.prefetch(ready.end + 8)
    ready.push(replace(edit @slots[freed], vacant))
    @next[freed] = replace(edit @first_free, freed)
  }

  @count_in_wheel -= @leaving.size
}

// Sorts slots whose receptions are all in one bucket.
inline fn sort_bucket(edit order: [Size], slots: [Entry]) {
  if order.size <= 1 { return }
  if order.size > lane_count {
    order.sort_with((a, b) => slots[a].is_before(slots[b]))
    return
  }

  // A slot's place is the number of keys below its own, which takes no branches to count.
  var keys = [u16(0); lane_count], unsorted = [0; lane_count], places = [u16(0); lane_count]
  for lane, slot in order {
    keys[lane] = u16((slots[slot].time() & ((1 << bucket_bits) - 1)) * lane_count + lane)
    unsorted[lane] = slot
  }

  for key in keys[..order.size] {
    for lane in 0..lane_count { places[lane] = places[lane] +% u16(key < keys[lane]) }
  }

  for lane in 0..order.size { order[places[lane]] = unsorted[lane] }

  // That leaves only the ties out of order.
  for start in 1..order.size {
    var at = start
    while at > 0 and slots[order[at]].is_before(slots[order[at - 1]]) {
      order.swap(at, at - 1)
      at -= 1
    }
  }
}
