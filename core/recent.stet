// Remembers the packets that were just delivered, so that their other copies can be recognized.
import ./likeness { Sketch, distance_within }
import ./outcome { Gateway }
import ./queue { Entry, Time }

type Known { time: Time, sketch: Sketch, number: Size, packet: List<u8>, heard_by: List<Gateway> }

// The packets are in order of time. An index into them is good until `forget_before` is called.
pub type Recent { packets: Deque<Known>, next_number: Size }

pub data Nearest { index: Size, distance: Size }

pub fn Recent.new() -> Recent { Recent { packets: Deque(), next_number: 0 } }

// Returns the new packet's number.
pub fn Recent.add(edit self, time: Time, packet: [u8], take heard_by: List<Gateway>) -> Size {
  number = @next_number
  @next_number += 1
  @packets.push_back(Known { time, sketch: Sketch(packet), number, packet, heard_by })
  number
}

// Notes that a gateway heard a packet, and returns the packet's number.
pub fn Recent.add_copy(edit self, index: Size, gateway: Gateway) -> Size {
  edit known = @packets[index]
  known.heard_by.push_unique(gateway)
  known.number
}

// Returns the index of a packet with just these bytes, from `since` or later.
pub fn Recent.find(self, packet: [u8], since: Time) -> Size? {
  sketch = Sketch(packet)
  for index in reverse 0..@packets.size {
    known = @packets[index]
    if known.time < since { break }
    if known.sketch == sketch and known.packet == packet { return index }
  }

  none
}

// Finds the packet from `since` or later that a damaged reception is most like, or the latest of
// several. One that its gateway has already heard doesn't count.
pub simd fn Recent.nearest(self, entry: Entry, since: Time, max_distance: Int) -> Nearest? {
  var best: Nearest? = none, limit = max_distance
  for index in reverse 0..@packets.size {
    known = @packets[index]
    if known.time < since { break }
    if entry.sketch.least_distance(known.sketch) > limit { continue }
    distance = distance_within(entry.reception.bytes, known.packet, limit) else continue
    if known.heard_by.has(entry.reception.gateway) { continue }
    best = Nearest { index, distance }
    limit = distance - 1
  }

  best
}

pub fn Recent.forget_before(edit self, time: Int) {
  while @packets.first() is some(oldest) and oldest.time < time { @packets.pop_front() }
}
