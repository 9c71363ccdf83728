// Chooses the copies that a damaged reception is repaired with.
//
// The choice is made once, by time and likeness. Trying one group after another until the checksum
// passed would give a wrong packet several chances, and so spend check bits without counting them.
import ./disputes { Disputes }
import ./entry { Entry }
import ./repair { disputes_of }
import ./ring { Ring }
import ./timeline { Neighbor }
import ./words { count_ones }

pub type Group {
  // The places of its entries, in order of time.
  pub readonly members: List<Size> = [],
  pub readonly disputes: Disputes,
}

inline fn is_closer(a: Neighbor, b: Neighbor) -> Bool {
  (a.distance < b.distance) | ((a.distance == b.distance) & (a.place < b.place))
}

pub fn Group.new() -> Group { Group { disputes: Disputes() } }

// Starts again, with only the entry whose turn it is.
pub inline fn Group.start(edit self, seed: Size) {
  claim @members == [seed]

  @members.clear()
  @members.push(seed)
}

// The bytes of the entries at these places.
pub spec fn copies_of(members: [Size], entries: Ring<Entry>) -> [[u8]] {
  members.map(member => entries.item(member).bytes.bytes())
}

// The seed is first, the copies have one size, and just their disputes have been marked.
pub spec fn Group.is_marked(self, entries: Ring<Entry>, seed: Int, max_disputes: Int) -> Bool {
  @members.size > 0
    and @members[0] == seed
    and (every member in @members {
      entries.item(member).bytes.bytes().size == @disputes.mask.size
    })
    and @disputes.mask == disputes_of(copies_of(@members, entries))
    and count_ones(@disputes.mask) <= max_disputes
}

pub spec fn has_each_gateway_once(members: [Size], entries: Ring<Entry>) -> Bool {
  every later, member in members {
    every earlier in 0..later {
      entries.item(members[earlier]).gateway != entries.item(member).gateway
    }
  }
}

// Starts again, and takes the seed's closest neighbors first. It takes at most one from each
// gateway, and passes over any that disputes too much.
pub inline fn Group.choose(
  edit self,
  entries: Ring<Entry>,
  seed: Size,
  edit neighbors: [Neighbor],
  max_disputes: Size,
) {
  claim @is_marked(entries, seed, max_disputes)
  claim every member in @members {
    member == seed or any near in old neighbors { near.place == member }
  }

  claim has_each_gateway_once(@members, entries)

  bytes = entries.at(seed).bytes
  prove bytes == entries.item(seed).bytes
  @start(seed)
  @disputes.reset(bytes)
  proof repair.one_copy_has_no_disputes(bytes.bytes())
  prove copies_of(@members, entries) == [bytes.bytes()]
  if neighbors.size > 1 { neighbors.sort_with(is_closer) }
  for near in neighbors {
    invariant @is_marked(entries, seed, max_disputes) and has_each_gateway_once(@members, entries)
    invariant every member in @members {
      member == seed or any listed in old neighbors { listed.place == member }
    }

    other = entries.at(near.place)
    prove other == entries.item(near.place)
    if @disputes.count_with(bytes, other.bytes) > max_disputes { continue }
    if @members.any(member => entries.at(member).gateway == other.gateway) { continue }
    prove every member in @members { entries.item(member).gateway != other.gateway }
    @disputes.add(bytes, other.bytes)
    spec copies = copies_of(@members, entries)
    _at = insert_in_order(edit @members, near.place)
    prove copies_of(@members, entries) == copies[.._at] + [other.bytes.bytes()] + copies[_at..]
    proof repair.inserted_copy_adds_disputes(copies, _at, other.bytes.bytes())
  }
}

// Returns where it went in the list. The first member has to be earlier than it.
inline fn insert_in_order(edit members: List<Size>, place: Size) -> Size {
  claim 1 <= result <= old members.size
  claim members == (old members)[..result] + [place] + (old members)[result..]

  var at = members.size
  members.push(place)
  while members[at - 1] > place {
    members.swap(at - 1, at)
    at -= 1
  }

  at
}
