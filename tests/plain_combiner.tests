// A second Combiner, which follows all the same rules, including those for voting and muting. It
// has plain lists for its queues and no shortcuts in its searches. Of the package's code, it calls
// only `passes`, `repair` and `vote`.
import mender {
  Cause, Checksum, Delivery, Gateway, Loss, Matched, Outcome, Reception, Rejected, Repair, Settings,
  Surplus, Tally,
}

data Known { time: Moment, number: Size, packet: List<u8>, heard_by: List<Gateway> }
data Leftover { reception: Reception, cause: Cause }

pub data PlainCombiner {
  checksum: Checksum,
  settings: Settings,
  tallies: Map<Gateway, Tally> = Map(),
  next_id: Size = 0,
  horizon: Moment? = none,
  accepted: Set<(Gateway, Moment, List<u8>)> = Set(),
  waiting: List<Reception> = [],
  leftovers: List<Leftover> = [],
  recent: List<Known> = [],
  delivered: Size = 0,

  // Those that are waiting for a second chance, and every packet's number, time and bytes.
  voters: List<Leftover> = [],
  packets: List<(Size, Moment, List<u8>)> = [],
}

fn turn_order(heard: Reception) -> (Moment, Gateway, Size) { (heard.time, heard.gateway, heard.id) }

fn distance(first: [u8], second: [u8]) -> Size? {
  if first.size != second.size { return none }
  var bits = 0
  for at, byte in first { bits += (byte ^ second[at]).count_ones() }
  bits
}

fn count_disputes(group: [Reception]) -> Size {
  var bits = 0
  for at, byte in group[0].bytes {
    var disputes = u8(0)
    for member in group { disputes |= member.bytes[at] ^ byte }
    bits += disputes.count_ones()
  }

  bits
}

pub fn PlainCombiner.add(edit self, gateway: Gateway, time: Moment, bytes: [u8]) -> Size
    fails Rejected {
  if bytes.size < @checksum.size() { fail :too_short }
  if @horizon is some(horizon) and time < horizon { fail :late }
  if not @accepted.put((gateway, time, copy bytes)) { fail :repeated }
  reception = Reception { id: @next_id, gateway, time, bytes }
  if @settings.muted_gateways.has(gateway) {
    @leave_over([reception], :muted)
  } else {
    place = @waiting.partition_point(other => turn_order(other) < turn_order(reception))
    @waiting.insert(place, reception)
  }

  @next_id += 1
  reception.id
}

pub fn PlainCombiner.pending(self) -> Int { @waiting.size + @leftovers.size + @voters.size }

pub fn PlainCombiner.advance(edit self, time: Moment) -> List<Outcome> {
  horizon = max(time, @horizon else time)
  @horizon = horizon
  var outcomes = List<Outcome>()
  while not @waiting.is_empty() and @waiting[0].time + @settings.window < horizon {
    seed = @waiting.remove(0)
    @expire(seed.time, edit outcomes)
    @take_turn(seed, edit outcomes)
  }

  @expire(horizon - @settings.window, edit outcomes)
  for outcome in outcomes { @record(outcome) }
  outcomes
}

fn PlainCombiner.expire(edit self, turn_time: Moment, edit outcomes: List<Outcome>) {
  while not @leftovers.is_empty() and @leftovers[0].reception.time + @settings.window < turn_time {
    Leftover { reception, cause } = take @leftovers.remove(0)
    @hold_votes(reception.time + 2 * @settings.window, edit outcomes)
    is_intact = @checksum.passes(reception.bytes)
    limit = if is_intact { 0 } else { @settings.max_distance }
    if @nearest(reception, limit) is some((index, bit_errors)) {
      @recent[index].heard_by.push(reception.gateway)
      matched = Matched { reception, bit_errors }
      outcomes.push(:surplus(Surplus { packet_number: @recent[index].number, matched }))
    } else if is_intact {
      found = Repair { packet: reception.bytes, disputed_bits: 0, unspent_bits: @checksum.width }
      @deliver(found, [reception], edit outcomes)
    } else if @settings.vote_distance > 0 and cause is not :muted {
      @voters.push(Leftover { reception, cause })
    } else {
      outcomes.push(:lost(Loss { reception, cause }))
    }
  }

  @hold_votes(turn_time + @settings.window, edit outcomes)
  @recent.retain(known => known.time >= turn_time - 2 * @settings.window)
}

// Gives their turns to those that fall due before `now`.
fn PlainCombiner.hold_votes(edit self, now: Moment, edit outcomes: List<Outcome>) {
  while not @voters.is_empty() and @voters[0].reception.time + 3 * @settings.window < now {
    panel = @panel_for(@voters[0])
    @voters.retain(voter => not panel.any(member => member.reception.id == voter.reception.id))
    members = panel.map(member => member.reception)
    copies = members.map(member => member.bytes[..])
    found = mender.vote(@checksum, copies, @settings.min_unspent_bits) catch _ {
      for Leftover { reception, cause } in panel { outcomes.push(:lost(Loss { reception, cause })) }
      continue
    }

    same = @packets.filter(((_, time, packet)) => {
      packet == found.packet and (time - members[0].time).abs() <= @settings.window
    })

    if same.max_by(((_, time, _)) => time) is some((packet_number, _, _)) {
      for matched in matched_with(found.packet, members) {
        outcomes.push(:surplus(Surplus { packet_number, matched }))
      }
    } else {
      @number_packet(found, members, edit outcomes)
    }
  }
}

fn PlainCombiner.panel_for(self, head: Leftover) -> List<Leftover> {
  candidates = @voters[1..].filter(other => {
    other.reception.time <= head.reception.time + @settings.window
      and distance(head.reception.bytes, other.reception.bytes) is some(bits)
      and bits <= @settings.vote_distance
  })

  var panel: List<Leftover> = [head]
  for other in candidates.sorted_by(near => count_disputes([head.reception, near.reception])) {
    if panel.all(member => member.reception.gateway != other.reception.gateway) {
      panel.push(other)
    }
  }

  if panel.size < 3 { [head] } else { panel.sorted_by(member => turn_order(member.reception)) }
}

fn PlainCombiner.nearest(self, heard: Reception, limit: Int) -> (Size, Size)? {
  var best: (Size, Size)? = none
  for index, known in @recent {
    if known.time < heard.time - @settings.window or known.heard_by.has(heard.gateway) { continue }
    bits = distance(heard.bytes, known.packet) else continue
    if bits <= (if best is some((_, least)) { least } else { limit }) { best = (index, bits) }
  }

  best
}

// Returns none if a damaged seed is too like an intact or delivered packet to be repaired.
fn PlainCombiner.group_for(self, seed: Reception) -> List<Reception>? {
  max_disputes = @checksum.width - @settings.min_unspent_bits
  limit = min(max_disputes, @settings.max_distance)
  var group: List<Reception> = [seed]
  if @checksum.passes(seed.bytes) { return group }
  if @nearest(seed, limit) is not none { return none }

  neighbors = @waiting.filter(other => {
    other.time <= seed.time + @settings.window
      and other.gateway != seed.gateway
      and distance(seed.bytes, other.bytes) is some(bits)
      and bits <= limit
  })

  if neighbors.any(other => @checksum.passes(other.bytes)) { return none }
  for other in neighbors.sorted_by(near => count_disputes([seed, near])) {
    if group.any(member => member.gateway == other.gateway) { continue }
    if count_disputes(group + [other]) <= max_disputes { group.push(other) }
  }

  group.sorted_by(turn_order)
}

fn PlainCombiner.take_turn(edit self, seed: Reception, edit outcomes: List<Outcome>) {
  group = @group_for(seed) else {
    @leave_over([seed], :like_heard_packet)
    return
  }

  @waiting.retain(other => not group.any(member => member.id == other.id))
  if group.size == 1 and not @checksum.passes(seed.bytes) {
    @leave_over(group, :no_close_copy)
    return
  }

  copies = group.map(member => member.bytes[..])
  found = mender.repair(@checksum, copies, @settings.min_unspent_bits) catch refusal {
    @leave_over(group, :refused(refusal))
    return
  }

  @deliver(found, group, edit outcomes)
}

fn PlainCombiner.leave_over(edit self, group: [Reception], cause: Cause) {
  for reception in group {
    place = @leftovers.partition_point(other => turn_order(other.reception) < turn_order(reception))
    @leftovers.insert(place, Leftover { reception, cause })
  }
}

fn PlainCombiner.deliver(
  edit self,
  found: Repair,
  group: [Reception],
  edit outcomes: List<Outcome>,
) {
  (packet, time) = (found.packet, group[0].time)
  heard_by = group.map(member => member.gateway)
  same = @recent.find_last_where(known => {
    known.time >= time - @settings.window and known.packet == packet
  })

  if same is some(index) {
    @recent[index].heard_by.extend(heard_by)
    for matched in matched_with(packet, group) {
      outcomes.push(:surplus(Surplus { packet_number: @recent[index].number, matched }))
    }

    return
  }

  place = @recent.partition_point(known => known.time <= time)
  @recent.insert(place, Known { time, number: @delivered, packet, heard_by })
  @number_packet(found, group, edit outcomes)
}

fn matched_with(packet: [u8], group: [Reception]) -> List<Matched> {
  group.map(reception => {
    Matched { reception, bit_errors: distance(reception.bytes, packet) else panic("same size") }
  })
}

fn PlainCombiner.number_packet(
  edit self,
  found: Repair,
  group: [Reception],
  edit outcomes: List<Outcome>,
) {
  Repair { packet, disputed_bits, voted_bits, unspent_bits } = found
  time = group[0].time
  @packets.push((@delivered, time, packet))
  outcomes.push(:delivered(Delivery {
    number: @delivered,
    time,
    packet,
    payload_size: packet.size - @checksum.size(),
    sources: matched_with(packet, group),
    disputed_bits,
    voted_bits,
    unspent_bits,
  }))

  @delivered += 1
}

fn PlainCombiner.record(edit self, outcome: Outcome) {
  match outcome {
    :delivered(delivery) => for source in delivery.sources { @record_match(source) }
    :surplus(surplus) => @record_match(surplus.matched)
    :lost(loss) => @tallies.get_or_insert(loss.reception.gateway, Tally {}).lost += 1
  }
}

fn PlainCombiner.record_match(edit self, matched: Matched) {
  edit tally = @tallies.get_or_insert(matched.reception.gateway, Tally {})
  if matched.bit_errors == 0 { tally.intact += 1 } else { tally.damaged += 1 }
  tally.bits_compared += 8 * matched.reception.bytes.size
  tally.bit_errors += matched.bit_errors
}
