// The receptions from before the horizon, numbered in the order of their turns, and an index of
// those that are within a window of the present turn.
import hint
import ./checksum { Checksum }
import ./entry { Entry, Time, count_id, unmarked, vacant }
import ./index { Index }
import ./likeness { Sketch, distance_within }
import ./ring { Ring }

// Entries are indexed this many at a time, a little before they're needed.
const batch_size = 64

// A reception's bytes have usually left the cache by the time that they're indexed.
const prefetch_distance = 8

pub type Timeline {
  pub entries: Ring<Entry>,
  index: Index,

  // The entries before this one have been indexed, and tested against the checksum.
  indexed: Size = 0,
}

pub data Neighbor { number: Size, distance: Size }

pub fn Timeline.new() -> Timeline {
  Timeline { entries: Ring.new(Entry { reception: vacant, stage: :reported }), index: Index() }
}

pub spec fn Timeline.holds(self, id: Int) -> Int {
  count_id(@entries.items().map(entry => entry.reception), id)
}

// Makes sure that the index has every entry up to this time.
pub inline fn Timeline.index_until(edit self, until: Time, checksum: Checksum) {
  while @indexed < @entries.end and @entries.at(@indexed).time() <= until { @index_batch(checksum) }
}

simd fn Timeline.index_batch(edit self, checksum: Checksum) {
  hint.no_inline()
  @index.forget_before(@entries.at(@entries.first).time())
  end = min(@indexed + batch_size, @entries.end)
  for number in @indexed..end {
    if number + prefetch_distance < @entries.end {
      @entries.at(number + prefetch_distance).reception.bytes.prefetch(0)
    }

    edit entry = @entries.at(number)
    entry.is_intact = checksum.syndrome_inline(entry.reception.bytes) == 0
    @index.add(Sketch(entry.reception.bytes), entry.time(), number)
  }

  @indexed = end
}

// Lists the waiting entries that could join the seed's group, and returns whether any is intact.
pub simd fn Timeline.find_neighbors(
  edit self,
  seed_number: Size,
  until: Time,
  max_distance: Size,
  edit neighbors: List<Neighbor>,
) -> Bool {
  hint.no_inline()
  seed = @entries.at(seed_number).reception
  var has_intact = false
  neighbors.clear()
  @index.search(Sketch(seed.bytes), max_distance, since: seed.time.micros(), number => {
    if number <= seed_number { return }
    other = @entries.at(number)
    if other.stage is not :waiting or other.time() > until { return }

    // A gateway hears a transmission only once, so the seed's own has no neighbors to offer.
    if other.reception.gateway == seed.gateway { return }
    distance = distance_within(seed.bytes, other.reception.bytes, max_distance) else return
    has_intact = has_intact | other.is_intact
    neighbors.push(Neighbor { number, distance })
  })

  has_intact
}

// How far a packet reaches when it marks its copies.
pub data Reach { since: Time, until: Time, radius: u8 } where radius < unmarked

// Marks each entry within a new packet's reach, unless a closer packet has. One search then does
// the work of one for each copy.
pub simd fn Timeline.mark_copies(
  edit self,
  packet_number: Size,
  packet: [u8],
  sketch: Sketch,
  reach: Reach,
) {
  hint.no_inline()
  @index.search(sketch, reach.radius, reach.since, number => {
    if number < @entries.first { return }
    edit entry = @entries.at(number)
    if entry.time() > reach.until { return }

    // An entry that has been reported has no bytes, and so is like no packet.
    limit = min(entry.distance, reach.radius)
    distance = distance_within(entry.reception.bytes, packet, limit) else return
    (entry.packet_number, entry.distance) = (packet_number, u8(distance))
  })
}
