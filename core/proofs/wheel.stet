part of wheel

spec fn is_distinct(slots: [Size]) -> Bool {
  every later in 0..slots.size {
    every earlier in 0..later { slots[earlier] != slots[later] }
  }
}

spec fn time_in(slots: [Entry], slot: Int) -> Int { (slots.get(slot) else vacant).time() }

spec fn is_in_time_order(order: [Size], slots: [Entry], count: Int) -> Bool {
  every later in 0..min(count, order.size) {
    every earlier in 0..later {
      time_in(slots, order[earlier]) <= time_in(slots, order[later])
    }
  }
}

// How many of the first `count` keys are below this one.
spec fn rank(keys: [u16], count: Int, key: u16) -> Int {
  claim 0 <= result <= max(count, 0)
  decreases max(count, 0)

  if count <= 0 {
    0
  } else {
    rank(keys, count - 1, key) + Int(keys.get(count - 1) is some(last) and last < key)
  }
}

proof fn rank_grows(keys: [u16], count: Int, lane: Int, higher: u16) {
  require 0 <= lane < keys.size, keys[lane] < higher
  claim rank(keys, count, keys[lane]) + Int(lane < count) <= rank(keys, count, higher)
  decreases max(count, 0)

  if count > 0 { rank_grows(keys, count - 1, lane, higher) }
}

proof fn ranks_differ(keys: [u16], count: Int, lane: Int) {
  require 0 <= lane < count <= keys.size
  claim every other in 0..count {
    keys[other] == keys[lane] or rank(keys, count, keys[other]) != rank(keys, count, keys[lane])
  } by {
    if keys[other] < keys[lane] { rank_grows(keys, count, other, keys[lane]) }
    if keys[lane] < keys[other] { rank_grows(keys, count, lane, keys[other]) }
  }
}

proof fn rearranging_keeps_members(after: [Size], before: [Size]) {
  require is_permutation(after, before), is_distinct(before)
  claim is_distinct(after) and after.size == before.size
  claim every slot in before { after.has(slot) }
  claim every slot in after { before.has(slot) }
}

// A list that's no longer than one without repeats, and has all of its members, has nothing else.
proof fn same_members_are_rearranged(after: [Size], before: [Size]) {
  require after.size == before.size, is_distinct(before)
  require every slot in before { after.has(slot) }
  claim is_permutation(after, before)
  decreases before.size

  if before.last() is some(last) and after.find(last) is some(at) {
    rest = before[..before.size - 1]
    prove every slot in rest { after.without(at).has(slot) } by {
      if after.find(slot) is some(place) {
        prove after.without(at)[if place < at { place } else { place - 1 }] == slot
      }
    }

    same_members_are_rearranged(after.without(at), rest)
    prove is_permutation(after, after.without(at) + [last])
    prove before == rest + [last]
  }
}
