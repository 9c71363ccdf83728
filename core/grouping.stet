// Chooses the copies that a damaged reception is repaired with.
//
// The choice is made once, by time and likeness. Trying one group after another until the checksum
// passed would give a wrong packet several chances, and so spend check bits without counting them.
import ./entry { Time }
import ./repair { mark_differences }
import ./timeline { Neighbor, Timeline }

pub data Limits {
  // The latest time at which a partner may have been heard.
  until: Time,

  // The most bits in which one partner may differ from the seed.
  max_distance: Size,

  // The most bits on which the whole group may disagree.
  max_disputes: Size,
}

pub type Grouper {
  // The numbers of the latest group's entries, in order of time.
  pub readonly members: List<Size> = [],

  // The bits on which they disagree.
  disputes: List<u8> = [],
  neighbors: List<Neighbor> = [],
}

pub fn Grouper.new() -> Grouper { Grouper {} }

// Makes a group of one.
pub inline fn Grouper.start(edit self, seed: Size) {
  @members.clear()
  @members.push(seed)
}

// Makes a group for the entry whose turn it is. It takes the closest partners first, at most one
// from each gateway, and passes over any that disputes too much.
pub simd fn Grouper.choose(edit self, edit timeline: Timeline, number: Size, limits: Limits) {
  @start(number)

  // An intact neighbor is already a solution, and will be delivered in its own turn.
  has_intact = timeline.find_neighbors(number, limits.until, limits.max_distance, edit @neighbors)
  if has_intact or @neighbors.is_empty() { return }
  @neighbors.sort_by(near => (near.distance, near.number))

  entries = timeline.entries
  bytes = entries.at(number).reception.bytes
  @disputes.clear()
  @disputes.grow_by(bytes.size, 0)
  for near in @neighbors {
    other = entries.at(near.number).reception
    if @members.any(member => entries.at(member).reception.gateway == other.gateway) { continue }
    if disputes_with(@disputes, bytes, other.bytes) <= limits.max_disputes {
      mark_differences(edit @disputes, bytes, other.bytes)
      @members.push(near.number)
    }
  }

  @members.sort()
}

// Returns how many bits would be disputed if `other` joined the group.
fn disputes_with(disputes: [u8], seed: [u8], other: [u8]) -> Size {
  require seed.size == disputes.size, other.size == disputes.size

  var bits = 0
  for at in 0..disputes.size { bits += (disputes[at] | (seed[at] ^ other[at])).count_ones() }
  bits
}
