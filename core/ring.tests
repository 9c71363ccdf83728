test "items keep their numbers as the ring wraps and grows" (steps: List<(u8, u8)>) {
  var ring = Ring<Int>.new(-1), first = 0, end = 0
  for (added, removed) in steps {
    for _ in 0..added % 16 {
      expect ring.add() == end
      ring.at(end) = 7 * end
      end += 1
    }

    for _ in 0..min(Int(removed % 16), end - first) {
      ring.remove_first()
      first += 1
    }

    expect (ring.first, ring.end) == (first, end)
    for number in first..end { expect ring.at(number) == 7 * number }
  }
}
