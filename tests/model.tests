// Runs crowded streams through a Combiner, and checks them against the rules in NOTES.md and
// against a slow model. The packets are tiny and the checksum is weak, so that mix-ups are common.
import mender {
  Checksum, Combiner, CrcModel, Delivery, Gateway, Loss, Matched, Outcome, Reception, Settings,
  Surplus, Tally,
}
import random
import ../core/plain

const crc8 = CrcModel { ..mender.crc16_xmodem, width: 8, polynomial: 0x07 }

// A repeat is forwarded with its original's id, and isn't among the receptions.
data Stream { settings: Settings, forwarded: List<Reception>, receptions: List<Reception> }

fn Stream.new(settings: Settings, take forwarded: List<Reception>) -> Stream {
  var receptions = List<Reception>()
  for edit heard in forwarded {
    original = receptions.find_where(other => Reception { ..other, id: heard.id } == heard)
    heard.id = original else receptions.size
    if original is none { receptions.push(heard) }
  }

  Stream { settings, forwarded, receptions }
}

fn draw_stream(seed: u32) -> Stream {
  var rng = random.new(seed), receptions = List<Reception>()
  for _ in 0..rng.below(10) {
    packet = plain.seal(crc8, List.filled_by(1 + rng.below(2), _ => u8(rng.below(4))))
    sent = rng.below(30)
    for _ in 0..1 + rng.below(4) {
      errors = List.filled_by(rng.below(5), _ => rng.below(packet.size * 8))
      receptions.push(Reception {
        id: 0,
        gateway: u64(rng.below(5)),
        time: Moment.epoch() + (sent + rng.below(4)) * 1us,
        bytes: plain.flipped(packet, errors),
      })
    }
  }

  rng.shuffle(edit receptions)
  settings = Settings {
    min_unspent_bits: rng.below(7),
    window: rng.below(5) * 1us,
    max_distance: if rng.chance(0.5) { 8 } else { rng.below(17) },
  }

  Stream(settings, receptions)
}

// More gateways hear each packet here, and get more of it wrong, so that panels are common.
fn draw_voting_stream(seed: u32) -> Stream {
  var rng = random.new(seed), receptions = List<Reception>()
  window = rng.below(5)
  for _ in 0..rng.below(10) {
    packet = plain.seal(crc8, List.filled(1 + 2 * rng.below(2), u8(rng.below(2))))
    sent = rng.below(6 * window + 2)
    for _ in 0..1 + rng.below(7) {
      errors = List.filled_by(rng.below(7), _ => rng.below(packet.size * 8))
      receptions.push(Reception {
        id: 0,
        gateway: u64(rng.below(8)),
        time: Moment.epoch() + (sent + rng.below(window + 2)) * 1us,
        bytes: plain.flipped(packet, errors),
      })
    }
  }

  receptions.sort_by(heard => heard.time)
  settings = Settings {
    min_unspent_bits: rng.between(2, 8),
    window: window * 1us,
    max_distance: rng.below(6),
    vote_distance: rng.between(1, 16),
  }

  Stream(settings, receptions)
}

fn with_muting(take stream: Stream, seed: u32) -> Stream {
  var rng = random.new(~seed)
  stream.settings.muted_gateways = List.filled_by(rng.between(1, 4), _ => u64(rng.below(6)))
  stream
}

fn draw_muted_stream(seed: u32) -> Stream {
  with_muting(if seed % 2 == 0 { draw_stream(seed) } else { draw_voting_stream(seed) }, seed)
}

// An eager run advances after each reception, as far as the ones still to come allow.
fn run(stream: Stream, is_eager: Bool) -> (List<Outcome>, Map<Gateway, Tally>) {
  var combiner = Combiner(Checksum(crc8), stream.settings), outcomes = List<Outcome>()
  for at, heard in stream.forwarded {
    if stream.forwarded[..at].has(heard) {
      expect combiner.add(heard.gateway, heard.time, heard.bytes) fails :repeated
    } else {
      expect combiner.add(heard.gateway, heard.time, heard.bytes) == heard.id
    }

    if is_eager and stream.forwarded[at + 1..].min_by(other => other.time) is some(earliest) {
      outcomes.append(combiner.advance(earliest.time))
    }
  }

  outcomes.append(combiner.finish())
  expect combiner.pending() == 0
  (outcomes, combiner.tallies)
}

fn differing_bits(first: [u8], second: [u8]) -> Int { plain.disputed([first, second]).size }

fn copies_in(group: [Reception]) -> List<[u8]> { group.map(heard => heard.bytes[..]) }

// The packets that pass, and follow the panel's majority on each bit that isn't open.
fn winners(settings: Settings, panel: [Reception]) -> List<List<u8>> {
  open = plain.open_bits(copies_in(panel), 8 - settings.min_unspent_bits) else return []
  if panel.size < 3 { [] } else { plain.choices(crc8, plain.majority(copies_in(panel)), open) }
}

// Where a reception ended up: the number of its packet if it has one, and whether it was a source.
type Fate = source_of(Int) | surplus_to(Int) | lost

fn fates(outcomes: [Outcome]) -> Map<Int, Fate> {
  var found = Map<Int, Fate>()
  for outcome in outcomes {
    match outcome {
      :delivered(delivery) => for source in delivery.sources {
        found[source.reception.id] = :source_of(delivery.number)
      }
      :surplus(surplus) => found[surplus.matched.reception.id] = :surplus_to(surplus.packet_number)
      :lost(loss) => found[loss.reception.id] = :lost
    }
  }

  found
}

test "every outcome keeps the rules" (seed: u32) {
  stream = each(draw_stream(seed), draw_voting_stream(seed), draw_muted_stream(seed))
  (outcomes, tallies) = run(stream, is_eager: true)
  var packets = List<List<u8>>(), matches = List<(Matched, Int)>(), lost = List<Reception>()
  for outcome in outcomes {
    match outcome {
      :delivered(delivery) => {
        sources = delivery.sources.map(source => source.reception)
        if delivery.voted_bits == 0 {
          expect plain.solutions(crc8, copies_in(sources)) == [delivery.packet]
        } else {
          expect stream.settings.vote_distance > 0
          expect winners(stream.settings, sources) == [delivery.packet]
          expect plain.open_bits(copies_in(sources), 8 - stream.settings.min_unspent_bits)?.size
            == delivery.disputed_bits - delivery.voted_bits
        }

        expect delivery.disputed_bits == plain.disputed(copies_in(sources)).size
        expect delivery.unspent_bits == 8 - delivery.disputed_bits + delivery.voted_bits
        expect delivery.unspent_bits >= stream.settings.min_unspent_bits
        expect sources.all(heard => 0s <= heard.time - delivery.time <= stream.settings.window)
        expect delivery.number == packets.size
        packets.push(delivery.packet)
        for source in delivery.sources { matches.push((source, delivery.number)) }
      }
      :surplus(surplus) => matches.push((surplus.matched, surplus.packet_number))
      :lost(loss) => lost.push(loss.reception)
    }
  }

  reported = lost + matches.map(((matched, _)) => matched.reception)
  expect reported.sorted_by(heard => heard.id) == stream.receptions
  expect not lost.any(heard => plain.passes(crc8, heard.bytes))

  var expected = Map<Gateway, Tally>()
  for heard in lost { expected.get_or_insert(heard.gateway, Tally {}).lost += 1 }
  for (matched, number) in matches {
    bytes = matched.reception.bytes
    expect matched.bit_errors == differing_bits(bytes, packets[number])
    expect (bytes == packets[number]) == plain.passes(crc8, bytes)
    edit tally = expected.get_or_insert(matched.reception.gateway, Tally {})
    if bytes == packets[number] { tally.intact += 1 } else { tally.damaged += 1 }
    tally.bits_compared += 8 * bytes.size
    tally.bit_errors += matched.bit_errors
  }

  expect tallies == expected
}

test "two receptions that could be grouped aren't both lost for lack of a copy" (seed: u32) {
  stream = draw_stream(seed)
  Settings { min_unspent_bits, window, max_distance, .. } = stream.settings
  lonely = run(stream, is_eager: true).0.filter_map(outcome => {
    if outcome is :lost(Loss { reception, cause: :no_close_copy }) { reception } else { none }
  })

  for heard in lonely {
    expect not lonely.any(other => {
      other.gateway != heard.gateway
        and (other.time - heard.time).abs() <= window
        and other.bytes.size == heard.bytes.size
        and differing_bits(other.bytes, heard.bytes) <= min(max_distance, 8 - min_unspent_bits)
    })
  }
}

test "a loss that's blamed on a packet is close to one that its gateway heard" (seed: u32) {
  stream = draw_stream(seed)
  (outcomes, _) = run(stream, is_eager: true)
  found = fates(outcomes)
  for outcome in outcomes {
    :lost(Loss { reception: heard, cause: :like_heard_packet }) = outcome else continue
    expect outcomes.any(other => {
      other is :delivered(delivery)
        and (delivery.time - heard.time).abs() <= stream.settings.window
        and delivery.packet.size == heard.bytes.size
        and differing_bits(delivery.packet, heard.bytes) <= stream.settings.max_distance
        and stream.receptions.any(own => {
          own.gateway == heard.gateway
            and found.get(own.id) is some(:source_of(number) | :surplus_to(number))
            and number == delivery.number
        })
    })
  }
}

test "how often the caller advances changes nothing" (seed: u32) {
  var stream = each(draw_stream(seed), draw_voting_stream(seed), draw_muted_stream(seed))
  if each(false, true) {
    stream = Stream(stream.settings, stream.forwarded.sorted_by(heard => heard.time))
  }

  expect run(stream, is_eager: true) == run(stream, is_eager: false)
}

fn deliveries(outcomes: [Outcome]) -> List<Delivery> {
  outcomes.filter_map(outcome => if outcome is :delivered(delivery) { delivery } else { none })
}

// Leaves out the outcomes of these receptions, and numbers the packets that remain from 0.
fn without(outcomes: [Outcome], ids: [Int]) -> List<Outcome> {
  var kept = List<Outcome>(), numbers = List<Size>()
  for outcome in outcomes {
    if fates([outcome]).all((id, _) => ids.has(id)) { continue }
    kept.push(match outcome {
      :delivered(delivery) => {
        numbers.push(delivery.number)
        :delivered(Delivery { ..delivery, number: numbers.size - 1 })
      }
      :surplus(Surplus { packet_number, matched }) => :surplus(Surplus {
        packet_number: numbers.find(packet_number) else panic("a copy of a voted packet"),
        matched,
      })
      :lost(_) => outcome
    })
  }

  kept
}

test "turning voting on takes nothing away, and changes no loss's cause" (seed: u32) {
  stream = each(draw_voting_stream(seed), with_muting(draw_voting_stream(seed), seed))
  (voting, _) = run(stream, is_eager: true)
  settings = Settings { ..stream.settings, vote_distance: 0 }
  (before, _) = run(Stream { ..stream, settings }, is_eager: true)
  lost = fates(before).filter_map((id, fate) => if fate is :lost { id } else { none })
  expect without(voting, lost) == without(before, lost)
  expect voting.all(outcome => outcome is not :lost(_) or before.has(outcome))
}

test "the same bytes aren't delivered twice within a window, with voting" (seed: u32) {
  stream = each(draw_voting_stream(seed), with_muting(draw_voting_stream(seed), seed))
  delivered = deliveries(run(stream, is_eager: true).0)
  for at, later in delivered {
    expect not delivered[..at].any(earlier => {
      earlier.packet == later.packet and (earlier.time - later.time).abs() <= stream.settings.window
    })
  }
}

test "the other gateways fare as if a muted one's receptions weren't added, but for rescues" (
  seed: u32,
) {
  drawn = draw_muted_stream(seed)
  muted = drawn.settings.muted_gateways
  others = drawn.receptions.filter(heard => not muted.has(heard.gateway))
  var quiet = drawn.receptions.filter(heard => muted.has(heard.gateway))

  // Leaving out one rescued packet can change what the others deliver, and so call for another.
  loop {
    delivered = deliveries(run(Stream(drawn.settings, others + quiet), is_eager: true).0)
    rescued = delivered.first_where(delivery => {
      delivery.sources.any(source => muted.has(source.reception.gateway))
    }) else break

    expect rescued.sources is [source] and source.reception.bytes == rescued.packet
    quiet.retain(heard => (heard.time, heard.bytes) != (rescued.time, rescued.packet))
  }

  // The muted ones are added last, so that the others have the same ids without them.
  (outcomes, _) = run(Stream(drawn.settings, others + quiet), is_eager: true)
  unmuted = Stream(Settings { ..drawn.settings, muted_gateways: [] }, others)
  expect outcomes.filter(outcome => fates([outcome]).any((id, _) => id < others.size))
    == run(unmuted, is_eager: true).0
}

// It falls due this many windows after its time.
data Packet { time: Moment, bytes: List<u8>, heard_by: List<Gateway> = [], windows: Int }

// The model sees the whole stream at once, searches plain lists, and solves by trying every choice.
data Model {
  settings: Settings,
  waiting: List<Reception>,
  leftovers: List<Reception> = [],
  packets: List<Packet> = [],
  fates: Map<Int, Fate> = Map(),
}

fn in_order(receptions: [Reception]) -> List<Reception> {
  receptions.sorted_by(heard => (heard.time, heard.gateway, heard.id))
}

fn Model.is_near(self, heard: Reception, time: Moment, bytes: [u8], limit: Int) -> Bool {
  (heard.time - time).abs() <= @settings.window
    and bytes.size == heard.bytes.size
    and differing_bits(bytes, heard.bytes) <= limit
}

fn Model.closest_packet(self, heard: Reception, limit: Int) -> Int? {
  List
    .filled_by(@packets.size, number => number)
    .filter(number => @is_near(heard, @packets[number].time, @packets[number].bytes, limit))
    .filter(number => not @packets[number].heard_by.has(heard.gateway))
    .sorted_by(number => {
      (-differing_bits(@packets[number].bytes, heard.bytes), @packets[number].time)
    })
    .last()
}

fn Model.group_for(self, seed: Reception) -> List<Reception> {
  budget = 8 - @settings.min_unspent_bits
  limit = min(budget, @settings.max_distance)
  near = @waiting
    .filter(
      other => other.gateway != seed.gateway and @is_near(other, seed.time, seed.bytes, limit)
    )
    .sorted_by(other => differing_bits(other.bytes, seed.bytes))

  var group: List<Reception> = [seed]
  if (near + group).any(heard => plain.passes(crc8, heard.bytes)) { return group }
  if @closest_packet(seed, limit) is not none { return group }
  for other in near {
    is_new = not group.any(member => member.gateway == other.gateway)
    if is_new and plain.disputed(copies_in(group + [other])).size <= budget { group.push(other) }
  }

  group
}

fn Model.take_turn(edit self, seed: Reception) {
  group = @group_for(seed)
  @waiting.retain(heard => not group.has(heard))
  [bytes] = plain.solutions(crc8, copies_in(group)) else {
    @leftovers.extend(group)
    return
  }

  known = @packets.find_where(packet => {
    packet.bytes == bytes and seed.time - packet.time <= @settings.window
  })

  number = known else @packets.size
  if known is none { @packets.push(Packet { time: seed.time, bytes, windows: 1 }) }

  for member in group {
    @packets[number].heard_by.push(member.gateway)
    @fates[member.id] = if known is none { :source_of(number) } else { :surplus_to(number) }
  }
}

fn Model.expire(edit self, before: Moment) {
  for heard in in_order(@leftovers.filter(other => other.time + @settings.window < before)) {
    @leftovers.retain(other => other.id != heard.id)
    @fates[heard.id] = :lost
    is_intact = plain.passes(crc8, heard.bytes)
    closest = if is_intact {
      @closest_packet(heard, 0) else @same_packet(heard.bytes, heard.time)
    } else {
      @closest_packet(heard, @settings.max_distance)
    }

    if closest is some(number) {
      @packets[number].heard_by.push(heard.gateway)
      @fates[heard.id] = :surplus_to(number)
    } else if is_intact {
      @fates[heard.id] = :source_of(@packets.size)
      Reception { gateway, time, bytes, .. } = heard
      @packets.push(Packet { time, bytes, heard_by: [gateway], windows: 2 })
    }
  }
}

fn Model.same_packet(self, bytes: [u8], time: Moment) -> Int? {
  List
    .filled_by(@packets.size, number => number)
    .filter(number => @packets[number].bytes == bytes)
    .filter(number => (@packets[number].time - time).abs() <= @settings.window)
    .max_by(number => @packets[number].time)
}

fn Model.panel_for(self, head: Reception, others: [Reception]) -> List<Reception> {
  var panel: List<Reception> = [head]
  near = others.filter(other => @is_near(other, head.time, head.bytes, @settings.vote_distance))
  for other in near.sorted_by(each_one => differing_bits(each_one.bytes, head.bytes)) {
    if not panel.any(member => member.gateway == other.gateway) { panel.push(other) }
  }

  if panel.size < 3 { [head] } else { panel }
}

// The model holds all of its votes at the end, once it knows every other outcome.
fn Model.hold_votes(edit self, receptions: [Reception]) {
  var voters = in_order(receptions.filter(heard => @fates.get(heard.id) is some(:lost)))
  while not voters.is_empty() {
    head = voters.remove(0)
    panel = @panel_for(head, voters)
    voters.retain(heard => not panel.has(heard))
    [bytes] = winners(@settings, panel) else continue
    known = @same_packet(bytes, head.time)
    for member in panel {
      @fates[member.id] = if known is some(number) {
        :surplus_to(number)
      } else {
        :source_of(@packets.size)
      }
    }

    if known is none { @packets.push(Packet { time: head.time, bytes, windows: 3 }) }
  }
}

// Numbers the packets in the order that they fall due.
fn Model.renumber(edit self) {
  order = List.filled_by(@packets.size, number => number).sorted_by(number => {
    @packets[number].time + @settings.window * @packets[number].windows
  })

  for id, fate in copy @fates {
    @fates[id] = match fate {
      :source_of(number) => :source_of(order.find(number) else panic("no such packet"))
      :surplus_to(number) => :surplus_to(order.find(number) else panic("no such packet"))
      :lost => :lost
    }
  }
}

test "each reception ends up where the model puts it" (seed: u32) {
  stream = each(draw_stream(seed), draw_voting_stream(seed), draw_muted_stream(seed))
  muted = stream.receptions.filter(heard => stream.settings.muted_gateways.has(heard.gateway))
  others = stream.receptions.filter(heard => not muted.has(heard))
  var model = Model { settings: stream.settings, waiting: in_order(others), leftovers: muted }
  while not model.waiting.is_empty() {
    next = model.waiting.remove(0)
    model.expire(next.time)
    model.take_turn(next)
  }

  model.expire(Moment.epoch() + 1h)
  if stream.settings.vote_distance > 0 { model.hold_votes(others) }
  model.renumber()
  expect fates(run(stream, is_eager: true).0) == model.fates
}
