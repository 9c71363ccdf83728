// The receptions from before the horizon, numbered in the order of their turns, and an index of
// those that are within a window of the present turn.
import ./checksum { Checksum }
import ./entry { Entry, Time, count_held, end_of_time, unmarked, vacant }
import ./index { Index }
import ./likeness { Sketch, distance_within }
import ./outcome { Filter }
import ./packed { Packed }
import ./ring { Ring }

// Entries are indexed this many at a time, a little before they're needed.
const batch_size = 64

pub type Timeline {
  pub entries: Ring<Entry>,
  index: Index,

  // The intact entries are in this one too, since finding one of them ends a search.
  intact: Index,

  // The entries before this one have been indexed, and tested against the checksum.
  indexed: Size = 0,

  // Scratch space for what a search turns up.
  found: List<Int> = [],
}

pub data Neighbor { number: Size, distance: Size }

pub fn Timeline.new() -> Timeline {
  Timeline { entries: Ring.new(vacant), index: Index(), intact: Index() }
}

pub spec fn Timeline.holds(self, filter: Filter) -> Int { count_held(@entries.items(), filter) }

// Makes sure that the index has every entry up to this time. Returns the time of the first one
// that it hasn't.
pub inline fn Timeline.index_until(edit self, until: Time, checksum: Checksum) -> Time {
  while @indexed < @entries.end {
    time = @entries.at(@indexed).time()
    if time > until { return time }
    @index_batch(checksum)
  }

  end_of_time
}

simd fn Timeline.index_batch(edit self, checksum: Checksum) {
  oldest = @entries.at(@entries.first).time()
  @index.forget_before(oldest)
  @intact.forget_before(oldest)
  end = min(@indexed + batch_size, @entries.end)
  for number in @indexed..end {
    edit entry = @entries.at(number)
    sketch = Sketch(entry.bytes)
    @index.add(sketch, entry.time(), number)
    if checksum.packed_syndrome(entry.bytes) == 0 {
      entry.stage = :intact
      @intact.add(sketch, entry.time(), number)
    }
  }

  @indexed = end
}

// Returns whether the seed has an intact neighbor. If it hasn't, this lists its neighbors.
pub simd fn Timeline.find_neighbors(
  edit self,
  seed_number: Size,
  until: Time,
  max_distance: Size,
  edit neighbors: List<Neighbor>,
) -> Bool {
  seed = @entries.at(seed_number)
  sketch = Sketch(seed.bytes)
  @intact.search(proof_only(seed.bytes), sketch, max_distance, seed.time(), edit @found)
  for number in @found {
    if number <= seed_number { continue }
    if distance_to(@entries.at(number), seed, until, max_distance) is not none { return true }
  }

  neighbors.clear()
  @index.search(proof_only(seed.bytes), sketch, max_distance, seed.time(), edit @found)
  for number in @found {
    if number <= seed_number { continue }
    distance = distance_to(@entries.at(number), seed, until, max_distance) else continue
    neighbors.push(Neighbor { number, distance })
  }

  false
}

// Returns none if a later entry isn't the seed's neighbor.
inline fn distance_to(other: Entry, seed: Entry, until: Time, max_distance: Size) -> Size? {
  if other.stage is :left_over | :reported or other.time() > until { return none }

  // A gateway hears a transmission only once, so the seed's own has no neighbors to offer.
  if other.gateway == seed.gateway { return none }
  distance_within(seed.bytes, other.bytes, max_distance)
}

// How far a packet reaches when it marks its copies.
pub data Reach { since: Time, until: Time, radius: u8 } where radius < unmarked

// Marks each entry within a new packet's reach, unless a closer packet has. One search then does
// the work of one for each copy.
pub simd fn Timeline.mark_copies(
  edit self,
  packet_number: Size,
  packet: Packed,
  sketch: Sketch,
  reach: Reach,
) {
  @index.search(proof_only(packet), sketch, reach.radius, reach.since, edit @found)
  for number in @found {
    if number < @entries.first { continue }
    edit entry = @entries.at(number)
    if entry.time() > reach.until { continue }

    // An entry that has been reported has no bytes, and so is like no packet.
    limit = min(entry.distance, reach.radius)
    distance = distance_within(entry.bytes, packet, limit) else continue
    (entry.mark, entry.distance) = (u32.wrap(packet_number), u8(distance))
  }
}
