// Remembers the packets that were just delivered, so that their other copies can be recognized.
import ./likeness { Sketch }
import ./queue { Time }

type Known { time: Time, sketch: Sketch, number: Size, packet: List<u8> }

// The packets are in order of time.
pub type Recent { packets: Deque<Known>, next_number: Size }

pub fn Recent.new() -> Recent { Recent { packets: Deque(), next_number: 0 } }

// Returns the new packet's number.
pub fn Recent.add(edit self, time: Time, packet: [u8]) -> Size {
  number = @next_number
  @next_number += 1
  @packets.push_back(Known { time, sketch: Sketch(packet), number, packet })
  number
}

// Returns the number of a packet with just these bytes, from `since` or later.
pub fn Recent.find(self, packet: [u8], since: Time) -> Size? {
  sketch = Sketch(packet)
  for index in reverse 0..@packets.size {
    known = @packets[index]
    if known.time < since { break }
    if known.sketch == sketch and known.packet == packet { return known.number }
  }

  none
}

pub fn Recent.forget_before(edit self, time: Int) {
  while @packets.first() is some(oldest) and oldest.time < time { @packets.pop_front() }
}
