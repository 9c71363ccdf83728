// The receptions from before the horizon, in the order of their turns, and an index of those that
// are within a window of the present turn.
import ./checksum { Checksum }
import ./entry {
  Entry, Time, count_held, end_of_time, is_reception_of, start_of_time, unmarked, vacant,
}
import ./index { Index, Item }
import ./likeness { Sketch, are_within, distance_within }
import ./marks { is_remarked, takes_mark }
import ./outcome { Cause, Filter, Gateway, Reception }
import ./packed { Packed }
import ./queue { Queue }
import ./ring { Ring }
import ./words { differing_bits }

part proofs/timeline

// Entries are indexed this many at a time, a little before they're needed.
const batch_size = 64

pub type Timeline {
  pub readonly entries: Ring<Entry>,
  index: Index,

  // The intact entries are in this one too, since finding one of them ends a search.
  intact: Index,

  // The entries before this one have been indexed, and tested against the checksum.
  pub readonly indexed: Size = 0,

  // Scratch space for what a search turns up.
  found: List<Int> = [],
  pub readonly horizon: ProofOnly<Int> = proof_only(start_of_time),
}
  claim @entries.first <= @indexed <= @entries.end
  claim @index.end <= @indexed and @intact.end <= @indexed
  claim @index.latest <= @horizon and @intact.latest <= @index.latest
  claim @index.latest < @horizon or @index.latest == start_of_time
  claim is_in_order(@entries, @horizon)
  claim every place in @indexed..@entries.end {
    @entries.item(place).is_new() and @entries.item(place).time() >= @index.latest
  }
  claim every place in @entries.first..@indexed {
    is_indexed(@entries.item(place), place, @index, @intact)
  }

pub data Neighbor { place: Size, distance: Size }

pub fn Timeline.new() -> Timeline {
  claim result.entries.end == 0 and result.horizon == start_of_time

  Timeline { entries: Ring.new(vacant), index: Index(), intact: Index() }
}

pub spec fn Timeline.holds(self, filter: Filter) -> Int { count_held(@entries.items(), filter) }

// It has the same entries at the same times, though more may be known of them.
pub spec fn Timeline.is_like(self, before: Timeline) -> Bool {
  @entries.first == before.entries.first
    and @entries.end == before.entries.end
    and @indexed == before.indexed
    and @horizon == before.horizon
    and every place in @entries.first..@entries.end {
      @entries.item(place).heard_at == before.entries.item(place).heard_at
    }
}

// Takes the queue's receptions from before the horizon.
pub inline fn Timeline.receive(edit self, edit queue: Queue, horizon: Time) {
  proved require queue.horizon == @horizon
  claim queue.horizon == max(horizon, old queue.horizon) and @horizon == queue.horizon
  claim queue.has_kept(old queue)
  claim @entries.first == old @entries.first
    and @entries.end >= old @entries.end
    and @indexed == old @indexed
  claim every place in @entries.first..@entries.end {
    if place < old @entries.end {
      @entries.item(place) == (old @entries).item(place)
    } else {
      @entries.item(place).time() >= old @horizon
    }
  }

  claim every filter: Filter {
    @holds(filter) + queue.holds(filter) == (old self).holds(filter) + (old queue).holds(filter)
  }

  queue.advance(horizon, edit @entries)
  @horizon = proof_only(queue.horizon)
}

// Adds a reception that's known to be damaged, with the cause that it would be lost for.
pub fn Timeline.add_damaged(edit self, take heard: Reception, cause: Cause) {
  proved require @indexed == @entries.end and heard.time.micros() + 1 >= @horizon
  claim @entries.first == old @entries.first and @entries.end == old @entries.end + 1
  claim @indexed == @entries.end and @horizon == heard.time.micros() + 1
  claim every place in @entries.first..old @entries.end {
    @entries.item(place) == (old @entries).item(place)
  }

  claim is_reception_of(heard, @entries.item(old @entries.end))
    and @entries.item(old @entries.end).stage is :waiting
  claim every filter: Filter {
    @holds(filter) == (old self).holds(filter) + heard.count(filter)
  }

  Reception { id, gateway, time, bytes } = take heard
  entry = Entry { id, gateway, heard_at: time, bytes: Packed(bytes), cause }
  @index.add(Sketch(entry.bytes), entry.time(), @indexed)
  @horizon = proof_only(entry.time() + 1)
  @indexed = @entries.push(entry) + 1
  if @indexed % batch_size == 0 { @index.forget_before(@entries.at(@entries.first).time()) }
}

// Drops the entries before this one, which are all vacant.
pub inline fn Timeline.remove_before(edit self, end: Size) {
  proved require end <= @indexed
    and every place in @entries.first..end { @entries.item(place).stage is :vacant }
  claim @entries.first == end and @entries.end == old @entries.end
  claim @indexed == old @indexed and @horizon == old @horizon
  claim every place in end..@entries.end { @entries.item(place) == (old @entries).item(place) }
  claim every filter: Filter { @holds(filter) == (old self).holds(filter) }

  @entries.remove_before(end)
  prove every filter: Filter { @holds(filter) == (old self).holds(filter) } by {
    vacant_entries_hold_nothing((old @entries).items(), end - old @entries.first, filter)
  }
}

// Gives up an entry's reception, for its outcome or to become a voter.
pub inline fn Timeline.take_out(edit self, place: Size) -> Reception {
  proved require @entries.first <= place < @indexed
  claim is_reception_of(result, (old @entries).item(place))
  claim @is_like(old self) and differ_only_at(@entries, old @entries, place)
  claim @entries.item(place).stage is :vacant
  claim every filter: Filter {
    @holds(filter) + result.count(filter) == (old self).holds(filter)
  }

  heard = @entries.at(place).take_out()
  proof one_entry_changes(@entries, old @entries, place)
  heard
}

// Notes that an entry has given no packet, and why.
pub inline fn Timeline.leave_over(edit self, place: Size, cause: Cause) {
  proved require @entries.first <= place < @indexed
    and @entries.item(place).stage is :waiting | :left_over
  claim @is_like(old self) and differ_only_at(@entries, old @entries, place)
  claim @entries.item(place) == Entry { ..(old @entries).item(place), stage: :left_over, cause }
  claim every filter: Filter { @holds(filter) == (old self).holds(filter) }

  edit entry = @entries.at(place)
  (entry.stage, entry.cause) = (:left_over, cause)
  proof one_entry_changes(@entries, old @entries, place)
}

// Since `before`, some more entries have been tested against the checksum and the muted gateways,
// and nothing else has changed.
pub spec fn Timeline.has_tested_more(
  self,
  before: Timeline,
  checksum: Checksum,
  muted: Set<Gateway>,
) -> Bool {
  @entries.first == before.entries.first
    and @entries.end == before.entries.end
    and @indexed >= before.indexed
    and @horizon == before.horizon
    and (every filter: Filter { @holds(filter) == before.holds(filter) })
    and every place in @entries.first..@entries.end {
      (entry, earlier) = (@entries.item(place), before.entries.item(place))
      if before.indexed <= place < @indexed {
        entry.is_tested(checksum)
          and entry.is_screened(muted)
          and entry == Entry { ..earlier, stage: entry.stage, cause: entry.cause }
      } else {
        entry == earlier
      }
    }
}

// Makes sure that the index has every entry up to this time. Returns the time of the first one
// that it hasn't.
pub inline fn Timeline.index_until(
  edit self,
  until: Time,
  checksum: Checksum,
  muted: Set<Gateway>,
) -> Time {
  claim @has_tested_more(old self, checksum, muted)
  claim every place in @indexed..@entries.end { until < result <= @entries.item(place).time() }

  while @indexed < @entries.end {
    decreases @entries.end - @indexed

    time = @entries.at(@indexed).time()
    prove time == @entries.item(@indexed).time()
    if time > until { return time }
    @index_batch(checksum, muted)
  }

  end_of_time
}

simd fn Timeline.index_batch(edit self, checksum: Checksum, muted: Set<Gateway>) {
  claim @has_tested_more(old self, checksum, muted)
    and @indexed == min(old @indexed + batch_size, @entries.end)

  oldest = @entries.at(@entries.first).time()
  prove oldest == @entries.item(@entries.first).time()
  @index.forget_before(oldest)
  @intact.forget_before(oldest)
  for place in @indexed..min(@indexed + batch_size, @entries.end) {
    invariant @indexed == place and @has_tested_more(old self, checksum, muted)

    @index_next(checksum, muted)
  }
}

// A muted entry is indexed so that packets can mark it, but never waits for a turn or a group.
inline fn Timeline.index_next(edit self, checksum: Checksum, muted: Set<Gateway>) {
  claim @has_tested_more(old self, checksum, muted) and @indexed == old @indexed + 1

  place = @indexed
  edit entry = @entries.at(place)
  prove entry == (old @entries).item(place)
  sketch = Sketch(entry.bytes)
  @index.add(sketch, entry.time(), place)
  is_intact = checksum.packed_syndrome(entry.bytes) == 0
  if muted.has(entry.gateway) {
    (entry.stage, entry.cause) = (if is_intact { :in_reserve } else { :left_over }, :muted)
  } else if is_intact {
    entry.stage = :intact
    @intact.add(sketch, entry.time(), place)
  }

  prove entry.is_tested(checksum)
  @indexed = place + 1
  proof one_entry_changes(@entries, old @entries, place)
}

// A later entry that the seed could be repaired with, if neither were intact.
pub spec fn is_neighbor(other: Entry, seed: Entry, until: Int, max_distance: Int) -> Bool {
  other.stage is :waiting | :intact
    and other.time() <= until
    and other.gateway != seed.gateway
    and are_within(seed.bytes.bytes(), other.bytes.bytes(), max_distance)
}

// Returns whether the seed has an intact neighbor. If it hasn't, this lists its neighbors.
pub simd fn Timeline.find_neighbors(
  edit self,
  seed_place: Size,
  until: Time,
  max_distance: Size,
  edit neighbors: List<Neighbor>,
) -> Bool {
  spec ours = (old @entries).item(seed_place)
  proved require every place in @indexed..@entries.end { @entries.item(place).time() > until }
  claim @entries == old @entries and @indexed == old @indexed and @horizon == old @horizon
  claim result == any place in seed_place + 1..@entries.end {
    @entries.item(place).stage is :intact
      and is_neighbor(@entries.item(place), ours, until, max_distance)
  }

  claim if not result {
    every near in neighbors {
      is_listed_truly(near, @entries, seed_place, until, max_distance)
    }
  }

  claim if not result {
    every place in seed_place + 1..@entries.end {
      if is_neighbor(@entries.item(place), ours, until, max_distance) {
        any near in neighbors { near.place == place }
      }
    }
  }

  seed = @entries.at(seed_place)
  prove seed == ours
  sketch = Sketch(seed.bytes)
  @intact.search(proof_only(seed.bytes), sketch, max_distance, seed.time(), edit @found)
  prove every place in seed_place + 1..@entries.end {
    if @entries.item(place).stage is :intact
        and is_neighbor(@entries.item(place), ours, until, max_distance) {
      @found.has(place)
    }
  }

  for done, place in @found {
    invariant every earlier in @found[..done] {
      earlier <= seed_place
        or @entries.item(earlier).stage is not :intact
        or not is_neighbor(@entries.item(earlier), ours, until, max_distance)
    }

    if place <= seed_place { continue }
    other = @entries.at(place)
    prove other == @entries.item(place)
    if other.stage is :intact and distance_to(other, seed, until, max_distance) is not none {
      return true
    }
  }

  neighbors.clear()
  @index.search(proof_only(seed.bytes), sketch, max_distance, seed.time(), edit @found)
  prove every place in seed_place + 1..@entries.end {
    if is_neighbor(@entries.item(place), ours, until, max_distance) { @found.has(place) }
  }

  for done, place in @found {
    invariant every earlier in @found[..done] {
      if earlier > seed_place and is_neighbor(@entries.item(earlier), ours, until, max_distance) {
        any near in neighbors { near.place == earlier }
      }
    }

    if place <= seed_place { continue }
    prove @entries.at(place) == @entries.item(place)
    distance = distance_to(@entries.at(place), seed, until, max_distance) else continue
    neighbors.push(Neighbor { place, distance })
  }

  false
}

pub spec fn is_listed_truly(
  near: Neighbor,
  entries: Ring<Entry>,
  seed_place: Int,
  until: Int,
  max_distance: Int,
) -> Bool {
  (other, seed) = (entries.item(near.place), entries.item(seed_place))
  seed_place < near.place < entries.end
    and is_neighbor(other, seed, until, max_distance)
    and near.distance == differing_bits(seed.bytes.bytes(), other.bytes.bytes())
}

// Returns none if a later entry isn't the seed's neighbor.
inline fn distance_to(other: Entry, seed: Entry, until: Time, max_distance: Size) -> Size? {
  claim (result is not none) == is_neighbor(other, seed, until, max_distance)
  claim if result is some(bits) {
    bits == differing_bits(seed.bytes.bytes(), other.bytes.bytes())
  }

  if other.stage is not :waiting | :intact or other.time() > until { return none }

  // A gateway hears a transmission only once, so the seed's own has no neighbors to offer.
  if other.gateway == seed.gateway { return none }
  distance_within(seed.bytes, other.bytes, max_distance)
}

// How far a packet reaches when it marks its copies.
pub data Reach { since: Time, until: Time, radius: u8 } where radius < unmarked

// Marks each entry within a new packet's reach, unless a closer packet has. One search then does
// the work of one for each copy. The mark is the packet's place in its Recent.
pub simd fn Timeline.mark_copies(
  edit self,
  recent_place: Size,
  packet: Packed,
  sketch: Sketch,
  reach: Reach,
) {
  proved require sketch.is_of(packet.bytes())
  proved require every place in @entries.first..@entries.end {
    time = @entries.item(place).time()
    time >= reach.since and (place < @indexed or time > reach.until)
  }

  claim @is_like(old self) and every filter: Filter { @holds(filter) == (old self).holds(filter) }
  claim every place in @entries.first..@entries.end {
    is_offered(@entries.item(place), (old @entries).item(place), recent_place, packet, reach)
  }

  @index.search(proof_only(packet), sketch, reach.radius, reach.since, edit @found)
  prove every place in @entries.first..@entries.end {
    entry = @entries.item(place)
    if entry.stage is not :vacant and takes_mark(packet.bytes(), reach.until, reach.radius, entry) {
      @found.has(place)
    }
  } by {
    words.distance_is_symmetric(@entries.item(place).bytes.bytes(), packet.bytes())
  }

  for done, place in @found {
    invariant every other in @entries.first..@entries.end {
      (entry, before) = (@entries.item(other), (old @entries).item(other))
      is_offered(entry, before, recent_place, packet, reach)
        or (entry == before and not @found[..done].has(other))
    }

    if place < @entries.first { continue }
    spec before = @entries
    edit entry = @entries.at(place)
    prove entry == before.item(place)
    offer_mark(edit entry, recent_place, packet, reach)
    proof one_entry_changes(@entries, before, place)
    prove @entries.at(place) == @entries.item(place)
  }
}

// The packet has taken over the entry's mark if it should have. A vacant one's doesn't matter.
pub spec fn is_offered(
  after: Entry,
  before: Entry,
  recent_place: Int,
  packet: Packed,
  reach: Reach,
) -> Bool {
  if takes_mark(packet.bytes(), reach.until, reach.radius, before) {
    is_remarked(after, before, recent_place, packet.bytes())
      or (after == before and before.stage is :vacant)
  } else {
    after == before
  }
}

inline fn offer_mark(edit entry: Entry, recent_place: Size, packet: Packed, reach: Reach) {
  claim is_offered(entry, old entry, recent_place, packet, reach)

  if entry.time() > reach.until { return }

  // A vacant entry has no bytes, and so is like no packet.
  distance = distance_within(entry.bytes, packet, min(entry.distance, reach.radius)) else return
  (entry.mark, entry.distance) = (u32.wrap(recent_place), u8(distance))
}
