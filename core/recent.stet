// Remembers the packets that were just delivered, so that their other copies can be recognized.
import ./entry { Entry, Nearest, Time }
import ./index { Index }
import ./likeness { Sketch, distance_within }
import ./outcome { Gateway }
import ./ring { Ring }

type Known {
  time: Time = 0,
  packet: List<u8> = [],
  heard_by: List<Gateway> = [],

  // Each of those gateways sets one bit here, so the list seldom has to be read.
  gateway_bits: u64 = 0,
}

inline fn gateway_bit(gateway: Gateway) -> u64 {
  u64(1) << Int((gateway *% 0x9e37_79b9_7f4a_7c15) >> 58)
}

inline fn Known.was_heard_by(self, gateway: Gateway) -> Bool {
  @gateway_bits & gateway_bit(gateway) != 0 and @heard_by.has(gateway)
}

// The packets are in order of time, and their numbers are the ones that they're delivered with.
pub type Recent { packets: Ring<Known>, index: Index }

pub fn Recent.new() -> Recent { Recent { packets: Ring.new(Known {}), index: Index() } }

// Returns the new packet's number. No gateway has heard it yet.
pub inline fn Recent.add(edit self, time: Time, packet: [u8], sketch: Sketch) -> Size {
  number = @packets.add()
  edit known = @packets.at(number)
  known.time = time
  known.packet.clear()
  known.packet.extend(packet)
  known.heard_by.clear()
  known.gateway_bits = 0
  @index.add(sketch, time, number)
  number
}

// Notes that a gateway heard a packet.
pub inline fn Recent.add_copy(edit self, number: Size, gateway: Gateway) {
  edit known = @packets.at(number)
  if known.was_heard_by(gateway) { return }
  known.heard_by.push(gateway)
  known.gateway_bits |= gateway_bit(gateway)
}

// Returns the number of the packet with just these bytes, from `since` or later. There's at most
// one, since the same bytes aren't delivered twice within a window.
pub simd fn Recent.find(edit self, packet: [u8], sketch: Sketch, since: Time) -> Size? {
  var found: Size? = none
  @index.search(sketch, 0, since, number => {
    if number < @packets.first { return }
    known = @packets.at(number)
    if known.time >= since and known.packet == packet { found = number }
  })

  found
}

// Finds the packet from `since` or later that a damaged reception is most like, or the latest of
// several. One that its gateway has already heard doesn't count.
pub simd fn Recent.nearest(edit self, entry: Entry, since: Time, max_distance: Size) -> Nearest? {
  var best = -1, least = max_distance
  @index.search(entry.sketch, max_distance, since, number => {
    if number < @packets.first { return }
    known = @packets.at(number)
    if known.time < since { return }
    bits = distance_within(entry.reception.bytes, known.packet, least) else return
    if (bits == least and number < best) or known.was_heard_by(entry.reception.gateway) { return }
    (best, least) = (number, bits)
  })

  if best < 0 { none } else { Nearest { number: best, distance: least } }
}

// Like `nearest`, for an entry whose nearest packet was `earlier` when it had its turn. Only a
// newer one can replace that. Returns none if the gateway has heard it since, which takes a whole
// search.
pub inline fn Recent.nearest_after(edit self, entry: Entry, earlier: Nearest) -> Nearest? {
  if @packets.at(earlier.number).was_heard_by(entry.reception.gateway) { return none }
  @nearest(entry, since: entry.time(), max_distance: earlier.distance) else earlier
}

pub fn Recent.forget_before(edit self, time: Int) {
  while @packets.first < @packets.end and @packets.at(@packets.first).time < time {
    @packets.remove_first()
    if @packets.first % 64 == 0 { @index.forget_before(time) }
  }
}
