// Times a Combiner on simulated traffic, and compares the deliveries with what was sent.
import mender { Checksum, Combiner, Settings }
import ./simulation { Traffic }

fn percent(part: Int, whole: Int) -> Text { (100.0 * F64(part) / F64(whole)).to_fixed(2) }

pub fn measure(name: Str, checksum: Checksum, settings: Settings, take traffic: Traffic) {
  Traffic { count, sent, heard, with_intact_copy } = take traffic
  var combiner = Combiner(checksum, settings), packets = List<List<u8>>()
  start = Clock.monotonic()
  for reception in take heard {
    keep_packets(combiner.advance(reception.time), edit packets)
    _ = combiner.add(reception.gateway, reception.time, reception.bytes)
  }

  keep_packets(combiner.finish(), edit packets)
  seconds = (Clock.monotonic() - start).float_seconds()

  right = packets.filter(packet => sent.has(packet))
  recovered = Set.of(right).size
  Console.print(
    "{name}: per_second={(F64(count) / seconds).to_fixed(0)}"
      + " intact={percent(with_intact_copy, count)}% recovered={percent(recovered, count)}%"
      + " wrong={packets.size - right.size} duplicates={right.size - recovered}"
  )
}

fn keep_packets(take outcomes: List<mender.Outcome>, edit packets: List<List<u8>>) {
  for outcome in take outcomes {
    if take outcome is :delivered(delivery) { packets.push(delivery.packet) }
  }
}

// Returns the program's one argument, if that's a number of packets.
pub fn packet_count() -> Size? {
  [arg] = Env.args() else return none
  count = try arg.to_int()
  if 1 <= count <= 100_000_000 { count } else { none }
}
