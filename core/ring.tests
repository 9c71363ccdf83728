test "items keep their numbers as the ring wraps and grows" (steps: List<(u8, u8)>) {
  var ring = Ring<Int>.new(-1), first = 0, end = 0
  for (added, removed) in steps {
    for _ in 0..added % 16 {
      expect ring.push(7 * end) == end
      end += 1
    }

    first = min(first + removed % 16, end)
    ring.remove_before(first)
    expect (ring.first, ring.end) == (first, end)
    for place in first..end { expect ring.at(place) == 7 * place }
  }
}
