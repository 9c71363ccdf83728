// Links numbered slots into stacks. Each slot is in one chain at most.

const no_slot = -1

// The home of a slot that's in no chain.
pub const loose = -1

// A slot's chain, and the number of slots that follow it there.
spec data Link { home: Int, depth: Int }

pub type Chains { heads: List<Int>, next: List<Int>, links: ProofOnly<List<Link>> }
  claim @links.size == @next.size
  claim every link in @links { loose <= link.home < @heads.size and link.depth >= 0 }
  claim every chain, head in @heads {
    head == no_slot or (0 <= head < @links.size and @links[head].home == chain)
  }
  // From a chain's head, the depths count down to 0.
  claim every slot, link in @links {
    if link.home != loose {
      @links.get(@heads[link.home]) is some(top)
        and link.depth <= top.depth
        and if link.depth == 0 {
          @next[slot] == no_slot
        } else {
          @links.get(@next[slot]) == Link { home: link.home, depth: link.depth - 1 }
        }
    }
  }
  // No depth is used twice in a chain, so that passes through all of its slots.
  claim every slot, link in @links {
    every other in 0..@links.size { link.home == loose or other == slot or @links[other] != link }
  }

// The chain that each slot is in.
pub spec fn Chains.homes(self) -> [Int] {
  opaque

  claim result.size == @links.size
    and every slot in 0..result.size { result[slot] == @links[slot].home }

  @links.map(link => link.home)
}

pub fn Chains.new(count: Size) -> Chains {
  claim result.homes().size == 0

  Chains { heads: List.filled(count, no_slot), next: [], links: proof_only([]) }
}

// Makes one more slot, and returns its number.
pub fn Chains.add_slot(edit self) -> Size {
  claim result == (old self).homes().size and @homes() == (old self).homes() + [loose]

  @next.push(no_slot)
  @links = proof_only(@links + [Link { home: loose, depth: 0 }])
  @next.size - 1
}

pub inline fn Chains.is_empty(self, chain: Size) -> Bool {
  claim result == every home in @homes() { home != chain }

  @heads[chain] == no_slot
}

pub inline fn Chains.slots_in(self, chain: Size) -> Walk {
  claim every slot in result.remaining() { @homes().get(slot) == chain }
  claim every slot, home in @homes() { home != chain or result.remaining().has(slot) }

  Walk { chains: self, slot: @heads[chain] }
}

pub inline fn Chains.push(edit self, chain: Size, slot: Size) {
  proved require @homes().get(slot) == loose
  claim @homes() == (old self).homes().with_item_at(slot, chain)

  head = replace(edit @heads[chain], slot)
  @next[slot] = head
  spec depth = if head == no_slot { 0 } else { @links[head].depth + 1 }
  @links = proof_only(@links.with_item_at(slot, Link { home: chain, depth }))
}

pub inline fn Chains.pop(edit self, chain: Size) -> Size? {
  spec before = (old self).homes()
  claim if result is some(slot) {
    before.get(slot) == chain and @homes() == before.with_item_at(slot, loose)
  } else {
    @homes() == before and every home in before { home != chain }
  }

  slot = @heads[chain]
  if slot == no_slot { return none }
  @heads[chain] = @next[slot]
  @links = proof_only(@links.with_item_at(slot, Link { home: loose, depth: 0 }))
  slot
}

// Moves all of one chain's slots to another, which is empty.
pub inline fn Chains.move_all(edit self, from: Size, to: Size) {
  spec before = (old self).homes()
  proved require every home in before { home != to }
  claim @homes().size == before.size
  claim every slot, home in before {
    @homes()[slot] == if home == from { to } else { home }
  }

  head = replace(edit @heads[from], no_slot)
  @heads[to] = head
  @links =
    proof_only(@links.map(link => if link.home == from { Link { ..link, home: to } } else { link }))
}

// Goes through one chain's slots.
pub type Walk { chains: read Chains, slot: Int }
  claim @slot == no_slot or (@chains.links.get(@slot) is some(link) and link.home != loose)

pub spec fn Walk.remaining(self) -> [Int] { @chains.slots_from(@slot) }

// This slot, and those that follow it in its chain.
spec fn Chains.slots_from(self, slot: Int) -> [Int] {
  claim every other in result {
    @links.get(slot) is some(link) and @links.get(other) is some(its) and its.home == link.home
  }

  claim if @links.get(slot) is some(link) and link.home != loose {
    every other, its in @links {
      its.home != link.home or its.depth > link.depth or result.has(other)
    }
  }

  decreases if @links.get(slot) is some(link) { link.depth + 1 } else { 0 }

  link = @links.get(slot) else return []
  if link.home == loose { [] } else { [slot] + @slots_from(@next[slot]) }
}

pub Walk is Iterator {
  fn next(edit self) -> Size? {
    claim if result is some(slot) {
      (old self).remaining() == [slot] + @remaining()
    } else {
      (old self).remaining().size == 0 and @remaining().size == 0
    }

    slot = @slot
    if slot == no_slot { return none }
    @slot = @chains.next[slot]
    slot
  }
}
