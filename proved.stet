// Laws about whole streams. This file is only here for its proofs, and users can't import it.
import ./core/checksum { Checksum }
import ./core/combiner {
  Combiner, Settings, finished_combiner_is_empty, holds, ids_are_used_once,
  intact_reception_is_delivered, muted_reception_is_settled, terms_for, terms_of,
}
import ./core/division { is_packet }
import ./core/entry { end_of_time, start_of_time }
import ./core/outcome {
  Delivery, Filter, Gateway, Identity, Outcome, Reception, are_heard_together, are_sound,
  count_receptions, has_no_duplicates, is_matched_truly, is_right, mentions, packets_in,
  source_bytes, stands_for,
}
import ./core/repair { puzzle_of }
import ./core/tally { Cell, score, tallied }

pub type Call = add(Gateway, Moment, List<u8>) | advance(Moment) | finish

// Makes any series of calls on a new Combiner, and returns it with all of the outcomes.
pub fn replay(
  take checksum: Checksum,
  settings: Settings,
  calls: [Call],
) -> (Combiner, List<Outcome>) {
  // The laws below are about just the receptions that were long enough, in time and not repeats.
  claim fails == (settings.min_unspent_bits > checksum.width or settings.window < 0s)
  claim if succeeds { result.0.accepted == acceptable(calls, checksum.width / 8) }

  // No reception is in two outcomes, or twice in one, so none contributes to two packets.
  claim if succeeds {
    every id: Int { mentions(result.1, :with_id(id)) <= 1 }
  }

  // That's so however often it was forwarded, whatever ids its repeats might have been given.
  claim if succeeds {
    every identity: Identity { mentions(result.1, :with_identity(identity)) <= 1 }
  }

  // Each reception that was accepted is either in an outcome, or still waiting for one.
  claim if succeeds { is_accounted_for(result.0, result.1) }

  // An outcome has a reception just as it was accepted, with the same gateway, time and bytes.
  claim if succeeds {
    every heard: Reception {
      if mentions(result.1, :exactly(heard)) > 0 { result.0.accepted.has(heard) }
    }
  }

  // Each delivery changes only the bits that its sources dispute, and leaves enough unspent. One
  // with voted bits follows their majority on every bit that isn't open, and is the only packet
  // that does.
  claim if succeeds { are_sound(result.1, old checksum, settings.min_unspent_bits) }

  // Each delivery passes the checksum. If it has no voted bits, no other choice of the disputed
  // ones does.
  claim if succeeds {
    every each in result.1 {
      if each is :delivered(Delivery { packet, sources, voted_bits, .. })
          and checksum.is_proved_for(packet.size) {
        is_packet(checksum.model, packet)
          and (voted_bits > 0
            or puzzle_of(checksum, source_bytes(sources)).is_solved_only_by(packet))
      }
    }
  }

  // No bit is voted unless the caller asked for that.
  claim if succeeds and settings.vote_distance == 0 {
    every each in result.1 {
      if each is :delivered(delivery) { delivery.voted_bits == 0 }
    }
  }

  // No packet is solved or voted from copies that include a muted gateway's. One of those is only
  // ever delivered by itself, just as it was heard.
  claim if succeeds {
    every each in result.1 {
      if each is :delivered(Delivery { packet, sources, .. }) {
        every source in sources {
          if settings.muted_gateways.has(source.reception.gateway) {
            sources.size == 1 and source.reception.bytes == packet
          }
        }
      }
    }
  }

  // A loss has the cause `muted` just if its gateway is.
  claim if succeeds {
    every each in result.1 {
      if each is :lost(loss) {
        (loss.cause is :muted) == settings.muted_gateways.has(loss.reception.gateway)
      }
    }
  }

  // A delivery's sources come from different gateways within one window, and it has the first one's
  // time.
  claim if succeeds {
    every each in result.1 {
      if each is :delivered(Delivery { sources, time, .. }) {
        are_heard_together(sources, time, settings.window.micros())
      }
    }
  }

  // Each reception that isn't lost names a packet that was delivered, and has its true distance
  // from that one. An intact reception isn't lost, and its packet has the same bytes.
  claim if succeeds {
    every each in result.1 {
      is_matched_truly(each, terms_for(checksum, settings), packets_in(result.1))
    }
  }

  // The tallies count just what the outcomes say, and `pending` the receptions that have none.
  claim if succeeds {
    every cell: Cell { tallied(result.0.tallies, cell) == score(result.1, cell) }
  }

  claim if succeeds { result.0.pending() == holds(result.0, :all) }

  // The same bytes aren't delivered twice within a window.
  claim if succeeds {
    has_no_duplicates(packets_in(result.1), settings.window.micros())
  }

  // Nothing is left waiting once the stream has been finished.
  claim if succeeds and calls.has(:finish) {
    every filter: Filter { holds(result.0, filter) == 0 }
  }

  // By then, each packet that was heard intact has been delivered, at that time or up to a window
  // before it. If the gateway is muted, it may also be up to a window after.
  claim if succeeds and calls.has(:finish) {
    every heard in result.0.accepted {
      if checksum.is_intact(heard.bytes) {
        any sent in packets_in(result.1) { stands_for(sent, heard, terms_for(checksum, settings)) }
      }
    }
  }

  var combiner = Combiner(checksum, settings), outcomes = List<Outcome>()
  for done, call in calls {
    invariant combiner.reported == outcomes
    invariant combiner.accepted == acceptable(calls[..done], combiner.checksum.width / 8)
    invariant combiner.horizon() == horizon_after(calls[..done])
    invariant if calls[..done].has(:finish) {
      combiner.horizon() == end_of_time and combiner.is_settled()
    }

    match call {
      :add(gateway, time, bytes) => _ = combiner.add(gateway, time, bytes) catch _ { continue }
      :advance(time) => outcomes.append(combiner.advance(time))
      :finish => outcomes.append(combiner.finish())
    }
  }

  proof ids_are_used_once(combiner)
  prove every heard: Reception {
    if mentions(outcomes, :exactly(heard)) > 0 { combiner.accepted.has(heard) }
  } by {
    prove count_receptions(combiner.accepted, :exactly(heard)) > 0
  }

  proof if calls.has(:finish) {
    finished_combiner_is_empty(combiner)
    prove every heard in combiner.accepted {
      if combiner.checksum.is_intact(heard.bytes) {
        any sent in packets_in(outcomes) { stands_for(sent, heard, terms_of(combiner)) }
      }
    } by {
      intact_reception_is_delivered(combiner, heard)
    }
  }

  prove every each in outcomes { is_right(each, terms_of(combiner), packets_in(outcomes)) }

  (combiner, outcomes)
}

// Forwarding a reception again changes no id, outcome or tally, now or later, since it leaves the
// combiner just as it was.
pub fn forward_again(edit combiner: Combiner, heard: Reception) {
  proved require combiner.accepted.has(heard)
  claim fails and identical(combiner, old combiner)

  _ = combiner.add(heard.gateway, heard.time, heard.bytes)
}

// A muted gateway's reception has its outcome once `advance` is more than two windows past it, with
// voting or without.
pub fn advance_past_muted(edit combiner: Combiner, heard: Reception, time: Moment) {
  proved require combiner.accepted.has(heard) and terms_of(combiner).muted.has(heard.gateway)
  proved require time.micros() > heard.time.micros() + 2 * terms_of(combiner).window
  claim mentions(combiner.reported, :exactly(heard)) > 0

  _ = combiner.advance(time)
  proof muted_reception_is_settled(combiner, heard)
  prove count_receptions(combiner.accepted, :exactly(heard)) > 0
}

// The receptions that have at least this size, aren't from before an earlier call's horizon, and
// don't have the gateway, time and bytes of an earlier one.
spec fn acceptable(calls: [Call], min_size: Int) -> [Reception] {
  decreases calls.size

  last = calls.last() else return []
  earlier = calls[..calls.size - 1]
  taken = acceptable(earlier, min_size)
  :add(gateway, time, bytes) = last else return taken
  if bytes.size < min_size or time.micros() < horizon_after(earlier) { return taken }
  if taken.any(heard => heard.gateway == gateway and heard.time == time and heard.bytes == bytes) {
    return taken
  }

  id = Size.of(taken.size) else return taken
  taken + [Reception { id, gateway, time, bytes }]
}

spec fn horizon_after(calls: [Call]) -> Int {
  decreases calls.size

  last = calls.last() else return start_of_time
  earlier = horizon_after(calls[..calls.size - 1])
  match last {
    :add(_, _, _) => earlier
    :advance(time) => max(earlier, time.micros())
    :finish => end_of_time
  }
}

spec fn is_accounted_for(combiner: Combiner, outcomes: [Outcome]) -> Bool {
  every id: Int {
    holds(combiner, :with_id(id)) + mentions(outcomes, :with_id(id))
      == Int(0 <= id < combiner.next_id)
  }
}
