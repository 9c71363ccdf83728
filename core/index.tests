import random
import ./likeness { distance_within }
import ./packed { Packed }
import ./plain

simd fn search_all(edit index: Index, bytes: Packed, limit: Size, since: Int) -> Set<Int> {
  var found = List<Int>()
  index.search(proof_only(bytes), Sketch(bytes), limit, since, edit found)
  expect Set.of(found).size == found.size
  Set.of(found)
}

// These packets are near the line between sparse and dense, and their sizes share a class.
test "a search visits every packet that's close and recent, once" (seed: u32) {
  var rng = random.new(seed), index = Index(), packets = List<Packed>()
  for time in 0..rng.below(400) {
    original = List.filled_by(4 + 8 * rng.below(2), at => if at % 2 == 0 { u8(7) } else { 3 })
    packets.push(Packed(plain.flipped(original, List.filled_by(rng.below(8), _ => rng.below(32)))))
    index.add(Sketch(packets[time]), time, time)
    if rng.chance(0.95) { continue }

    index.forget_before(time - 150)
    (limit, since) = (rng.below(10), time - rng.below(150))
    found = search_all(edit index, packets[time], limit, since)
    for place in max(since, 0)..=time {
      expect found.has(place) or distance_within(packets[place], packets[time], limit) is none
    }
  }
}

test "a search passes over strangers, and forgetting frees their room" {
  var rng = random.new(1), index = Index()
  packets = List.filled_by(1000, _ => Packed(rng.bytes(22)))
  for place, bytes in packets { index.add(Sketch(bytes), place, place) }
  expect search_all(edit index, packets[500], 8, 0).keys() == [500]

  index.forget_before(1000)
  expect index.shelves.all(shelf => shelf.blocks.is_empty())
}

test "places that are far apart come back as they were" {
  var index = Index()
  places: List<Int> = [0, 65_535, 65_536, 65_537, 1 << 40]
  for place in places { index.add(Sketch(Packed([7, 7])), 0, place) }
  expect search_all(edit index, Packed([7, 7]), 0, 0) == Set.of(places)
}
