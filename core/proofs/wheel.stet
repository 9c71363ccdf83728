part of wheel

spec fn is_distinct(slots: [Size]) -> Bool {
  every later in 0..slots.size {
    every earlier in 0..later { slots[earlier] != slots[later] }
  }
}

spec fn time_in(slots: [Entry], slot: Int) -> Int { (slots.get(slot) else vacant).time() }

spec fn is_in_time_order(order: [Size], slots: [Entry], count: Int) -> Bool {
  every later in 0..min(count, order.size) {
    every earlier in 0..later {
      time_in(slots, order[earlier]) <= time_in(slots, order[later])
    }
  }
}

// How many of the first `count` keys are below this one.
spec fn rank(keys: [u16], count: Int, key: u16) -> Int {
  claim 0 <= result <= max(count, 0)
  decreases max(count, 0)

  if count <= 0 {
    0
  } else {
    rank(keys, count - 1, key) + Int(keys.get(count - 1) is some(last) and last < key)
  }
}

proof fn ranks_differ(keys: [u16], count: Int, lane: Int) {
  require 0 <= lane < count <= keys.size
  claim every other in 0..count {
    keys[other] == keys[lane] or rank(keys, count, keys[other]) != rank(keys, count, keys[lane])
  }
}

// A list that's no longer than one of distinct members, and has all of them, has nothing else.
proof fn same_members_are_rearranged(after: [Size], before: [Size]) {
  require after.size == before.size, is_distinct(before)
  require every slot in before { after.has(slot) }
  claim is_permutation(after, before)
  decreases before.size

  if before.last() is some(last) and after.find(last) is some(at) {
    rest = before[..before.size - 1]

    same_members_are_rearranged(after.without(at), rest)
  }
}
