// Chooses the copies that a damaged reception is repaired with.
//
// The choice is made once, by time and likeness. Trying one group after another until the checksum
// passed would give a wrong packet several chances, and so spend check bits without counting them.
import ./entry { Entry, Time }
import ./index { Index }
import ./likeness { distance_within }
import ./repair { mark_differences }
import ./ring { Ring }

pub data Limits {
  // The latest time at which a partner may have been heard.
  until: Time,

  // The most bits in which one partner may differ from the seed.
  max_distance: Size,

  // The most bits on which the whole group may disagree.
  max_disputes: Size,
}

type Neighbor { number: Size, distance: Size }

// Entries are indexed this many at a time, a little before they're needed.
const batch_size = 64

pub type Grouper {
  // The numbers of the latest group's entries, in order of time.
  pub readonly members: List<Size> = [],

  // The bits on which they disagree.
  disputes: List<u8> = [],
  neighbors: List<Neighbor> = [],
  index: Index,

  // The entries before this one are in the index, or have had their turns.
  indexed: Size = 0,
}

pub fn Grouper.new() -> Grouper { Grouper { index: Index() } }

// Makes a group of one.
pub inline fn Grouper.start(edit self, seed: Size) {
  @members.clear()
  @members.push(seed)
}

// Makes a group for the entry whose turn it is. It takes the closest partners first, at most one
// from each gateway, and passes over any that disputes too much.
pub simd fn Grouper.choose(edit self, entries: Ring<Entry>, number: Size, limits: Limits) {
  @start(number)
  @index_until(entries, number, limits.until)

  // An intact neighbor is already a solution, and will be delivered in its own turn.
  if @find_neighbors(entries, number, limits) or @neighbors.is_empty() { return }
  @neighbors.sort_by(near => (near.distance, near.number))

  bytes = entries.at(number).reception.bytes
  @disputes.clear()
  @disputes.grow_by(bytes.size, 0)
  for near in @neighbors {
    other = entries.at(near.number).reception
    if @members.any(member => entries.at(member).reception.gateway == other.gateway) { continue }
    if disputes_with(@disputes, bytes, other.bytes) <= limits.max_disputes {
      mark_differences(edit @disputes, bytes, other.bytes)
      @members.push(near.number)
    }
  }

  @members.sort()
}

inline fn Grouper.index_until(edit self, entries: Ring<Entry>, seed: Size, until: Time) {
  @indexed = max(@indexed, seed + 1)
  while @indexed < entries.end and entries.at(@indexed).time() <= until {
    @index.forget_before(entries.at(seed).time())
    end = min(@indexed + batch_size, entries.end)
    for number in @indexed..end {
      entry = entries.at(number)
      @index.add(entry.sketch, entry.time(), number)
    }

    @indexed = end
  }
}

// Returns whether any of them is intact.
inline fn Grouper.find_neighbors(
  edit self,
  entries: Ring<Entry>,
  seed_number: Size,
  limits: Limits,
) -> Bool {
  seed = entries.at(seed_number)
  var has_intact = false
  @neighbors.clear()
  @index.search(seed.sketch, limits.max_distance, since: seed.time(), number => {
    if number <= seed_number { return }
    other = entries.at(number)
    if other.stage is not :waiting or other.time() > limits.until { return }

    // A gateway hears a transmission only once, so the seed's own has no neighbors to offer.
    if other.reception.gateway == seed.reception.gateway { return }
    distance =
      distance_within(seed.reception.bytes, other.reception.bytes, limits.max_distance) else return

    has_intact = has_intact | other.is_intact
    @neighbors.push(Neighbor { number, distance })
  })

  has_intact
}

// Returns how many bits would be disputed if `other` joined the group.
fn disputes_with(disputes: [u8], seed: [u8], other: [u8]) -> Size {
  require seed.size == disputes.size, other.size == disputes.size

  var bits = 0
  for at in 0..disputes.size { bits += (disputes[at] | (seed[at] ^ other[at])).count_ones() }
  bits
}
