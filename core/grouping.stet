// Chooses the copies that a damaged reception is repaired with.
//
// The choice is made once, by time and likeness. Trying one group after another until the checksum
// passed would give a wrong packet several chances, and so spend check bits without counting them.
import ./likeness { distance_within }
import ./queue { Entry, Time }
import ./repair { mark_differences }

pub data Limits {
  // The latest time at which a partner may have been heard.
  until: Time,

  // The most bits in which one partner may differ from the seed.
  max_distance: Int,

  // The most bits on which the whole group may disagree.
  max_disputes: Int,
}

type Neighbor { index: Size, distance: Size }

// Returns the partners' indexes among the candidates, which are in order of time. It takes the
// closest first, at most one from each gateway, and passes over any that disputes too much.
pub fn choose_partners(seed: Entry, candidates: Deque<Entry>, limits: Limits) -> List<Size> {
  var neighbors = find_neighbors(seed, candidates, limits)
  var partners = List<Size>()

  // An intact neighbor is already a solution, and will be delivered in its own turn.
  if neighbors.is_empty() or neighbors.any(near => candidates[near.index].is_intact) {
    return partners
  }

  neighbors.sort_by(near => near.distance)

  bytes = seed.reception.bytes
  var disputes = List.filled(bytes.size, u8(0))
  for near in neighbors {
    other = candidates[near.index]
    if partners.any(index => candidates[index].reception.gateway == other.reception.gateway) {
      continue
    }

    if disputes_with(disputes, bytes, other.reception.bytes) <= limits.max_disputes {
      mark_differences(edit disputes, bytes, other.reception.bytes)
      partners.push(near.index)
    }
  }

  partners
}

// A gateway hears a transmission only once, so the seed's own gateway has no neighbors to offer.
simd fn find_neighbors(seed: Entry, candidates: Deque<Entry>, limits: Limits) -> List<Neighbor> {
  var neighbors = List<Neighbor>()
  for index, other in candidates {
    if other.time() > limits.until { break }
    if (seed.sketch.word ^ other.sketch.word).count_ones() > limits.max_distance { continue }
    if other.reception.gateway == seed.reception.gateway { continue }
    if distance_within(seed.reception.bytes, other.reception.bytes, limits.max_distance)
        is some(bits) {
      neighbors.push(Neighbor { index, distance: bits })
    }
  }

  neighbors
}

// Returns how many bits would be disputed if `other` joined the group.
fn disputes_with(disputes: [u8], seed: [u8], other: [u8]) -> Size {
  require seed.size == disputes.size, other.size == disputes.size

  var bits = 0
  for at in 0..disputes.size { bits += (disputes[at] | (seed[at] ^ other[at])).count_ones() }
  bits
}
