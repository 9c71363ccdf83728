// Times `add` on what a faulty gateway sends: one reception over and over, or different ones that
// all have one time, as if its clock were stuck.
import mender { Checksum, Combiner, Settings }

const repeat_count = 40_000
const stuck_count = 400_000
const stuck_time = Moment.epoch()

// Returns how many of the packets were accepted.
fn add_all(edit combiner: Combiner, packets: [List<u8>]) -> Int {
  var accepted = 0
  for packet in packets {
    _ = combiner.add(1, stuck_time, packet) catch :repeated { continue }
    accepted += 1
  }

  accepted
}

fn measure(name: Str, edit combiner: Combiner, packets: [List<u8>]) {
  start = Clock.monotonic()
  accepted = add_all(edit combiner, packets)
  Console.print("{name}: accepted={accepted} ms={(Clock.monotonic() - start).ms()}")
}

fn main() {
  checksum = Checksum(mender.crc16_xmodem)
  settings = Settings { min_unspent_bits: 8, window: 5ms }
  different =
    List.filled_by(stuck_count, number => checksum.seal("bay {number.zero_pad(9)}: taken"))

  // The queue keeps what's near the horizon in one way, and what's far from it in another.
  for (name, lead) in [("near", 0s), ("far", 1h)] {
    var combiner = Combiner(checksum, settings)
    _ = combiner.advance(stuck_time - lead)
    measure("{name}, one reception", edit combiner, List.filled(repeat_count, copy "noise".bytes))
    measure("{name}, stuck clock", edit combiner, different)
    _ = combiner.advance(stuck_time)
    measure("{name}, all of those again", edit combiner, different)
  }
}
