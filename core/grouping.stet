// Chooses the copies that a damaged reception is repaired with.
//
// The choice is made once, by time and likeness. Trying one group after another until the checksum
// passed would give a wrong packet several chances, and so spend check bits without counting them.
import ./disputes { Disputes }
import ./entry { Entry }
import ./ring { Ring }
import ./timeline { Neighbor }

pub type Group {
  // The numbers of its entries, in order of time.
  pub readonly members: List<Size> = [],
  pub readonly disputes: Disputes,
}

inline fn is_closer(a: Neighbor, b: Neighbor) -> Bool {
  (a.distance < b.distance) | ((a.distance == b.distance) & (a.number < b.number))
}

pub fn Group.new() -> Group { Group { disputes: Disputes() } }

// Starts again, with only the entry whose turn it is.
pub inline fn Group.start(edit self, seed: Size) {
  @members.clear()
  @members.push(seed)
}

// Starts again, and takes the seed's closest neighbors first. It takes at most one from each
// gateway, and passes over any that disputes too much.
pub inline fn Group.choose(
  edit self,
  entries: Ring<Entry>,
  seed: Size,
  edit neighbors: [Neighbor],
  max_disputes: Size,
) {
  bytes = entries.at(seed).bytes
  @start(seed)
  @disputes.reset(bytes)
  if neighbors.size > 1 { neighbors.sort_with(is_closer) }
  for near in neighbors {
    other = entries.at(near.number)
    if @disputes.count_with(bytes, other.bytes) > max_disputes { continue }
    if @members.any(member => entries.at(member).gateway == other.gateway) { continue }
    @disputes.add(bytes, other.bytes)

    var place = @members.size
    @members.push(near.number)
    while @members[place - 1] > near.number {
      @members.swap(place - 1, place)
      place -= 1
    }
  }
}
