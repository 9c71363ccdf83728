// Laws about whole streams. This file is only here for its proofs, and users can't import it.
import ./core/checksum { Checksum }
import ./core/combiner { Combiner, Settings, holds, ids_are_used_once }
import ./core/outcome { Gateway, Outcome, are_sound, mentions }

pub type Call = add(Gateway, Moment, List<u8>) | advance(Moment) | finish

// Makes any series of calls on a new Combiner, and returns it with all of the outcomes.
pub fn replay(
  take checksum: Checksum,
  settings: Settings,
  calls: [Call],
) -> (Combiner, List<Outcome>) {
  // No reception is in two outcomes, or twice in one, so none contributes to two packets.
  claim if succeeds {
    every id: Int { mentions(result.1, :with_id(id)) <= 1 }
  }

  // Each reception that was accepted is either in an outcome, or still waiting for one.
  claim if succeeds { is_accounted_for(result.0, result.1) }

  // Each delivery changes only the bits that its sources dispute, and leaves enough unspent.
  tested claim if succeeds { are_sound(result.1, old checksum, settings.min_unspent_bits) }

  var combiner = Combiner(checksum, settings), outcomes = List<Outcome>()
  for call in calls {
    invariant combiner.reported == outcomes

    match call {
      :add(gateway, time, bytes) => _ = combiner.add(gateway, time, bytes) catch _ { continue }
      :advance(time) => outcomes.append(combiner.advance(time))
      :finish => outcomes.append(combiner.finish())
    }
  }

  proof ids_are_used_once(combiner)
  (combiner, outcomes)
}

spec fn is_accounted_for(combiner: Combiner, outcomes: [Outcome]) -> Bool {
  every id: Int {
    holds(combiner, :with_id(id)) + mentions(outcomes, :with_id(id))
      == Int(0 <= id < combiner.next_id)
  }
}
