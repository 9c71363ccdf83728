# Notes

## Open questions
None.

## Rules that must always hold
1. A repair or a vote never changes a bit on which its copies agree, and a vote follows the majority
   on every bit that isn't open.
2. Every delivered packet passes the checksum.
3. A repair is accepted only if no other choice of the disputed bits passes the checksum, and a vote
   only if no other choice of the open bits does. Each has to leave as many check bits unspent as
   the caller asked for.
4. Each accepted reception has exactly one outcome and is tallied once, whether or not it votes or
   its gateway is muted. So none contributes to two delivered packets, and none vanishes without a
   report. Its tally gets the bits in which it differs from the packet that it was matched with,
   which are its real errors if that packet is the one that was sent.
5. A combiner never loses a packet that any gateway heard intact, even a muted one.
6. A reception that's long enough and in time is always accepted, and only once. Forwarding it again
   changes no id, outcome or tally.
7. Turning voting on takes nothing away. A reception that isn't lost without it has the same outcome
   with it, apart from packet numbers.
8. The same bytes aren't delivered twice within a window, with voting or without.
9. No packet is solved or voted from copies that include a muted gateway's.
10. A program that adds the package as README.md says can be released, whichever of its calls it
    uses.

## Other rules

### A turn
- Receptions are dealt with one at a time, which is called taking *turns*. They go in order of time,
  then gateway, then id. How often `advance` is called changes no outcome.
- A reception with a time far in the future waits for that time or for `finish`, and delays no
  other.
- An intact reception is delivered by itself, with no disputed bits.
- A damaged reception's *neighbors* are the waiting ones of the same size, from other gateways, up
  to a window later. They differ from it in at most `max_distance` bits, and in no more than a
  repair may dispute.
- Its *group* takes neighbors closest first, at most one from each gateway, and passes over any that
  would dispute too many bits. A group is solved once, and its members join no other group. So a
  refused group isn't split and tried again.
- A solution has to be unique over the copies that the group took, and not over all that were heard.
  They're chosen by likeness, before any equation is solved.
- A reception isn't repaired at all if a neighbor is intact, or if a packet that close was delivered
  within the window and its gateway hasn't heard that one. If it's then lost, the cause is
  `like_heard_packet`.
- A gateway counts as having heard a packet once one of its receptions has come out as that packet's
  source or surplus copy. A damaged one that's still waiting for its outcome doesn't count, and nor
  does one that a vote placed.
- A damaged reception that gave no packet is a surplus copy of the closest packet within a window
  and `max_distance` that its gateway hasn't heard, or of the latest if several tie. Otherwise it's
  lost, or gets a second chance. Voted packets don't count here, and hold back no repair.
- The same bytes within a window of a delivery are surplus, even from the same gateway. Later than
  that, they're a new packet.

### A vote
- `vote` refuses as `repair` does for `no_copies`, `unequal_sizes` and `too_short`, and then as
  `too_few_copies` for fewer than three.
- A disputed bit's *margin* is the difference between how many copies have 1 and how many have 0.
- Tied bits are open, and each open bit spends a check bit. If that leaves too few unspent, the vote
  is refused as `too_many_disputes`.
- Then the bits of each greater margin are opened, smallest margin first, all of them or none. This
  stops at the first margin that would leave too few unspent.
- It solves once for the open bits, and is refused as `no_solution` or `ambiguous` unless just one
  choice passes.
- `disputed_bits` counts the open bits and the voted ones. `voted_bits` is 0 where there was no
  vote, and also where a vote could open every disputed bit.

### A second chance
- With a `vote_distance` above 0, the receptions that would have been lost take turns again, in the
  usual order. Until one has an outcome, it's pending and isn't tallied.
- In its turn, it heads a *panel*, which is the copies that vote together. Candidates are the others
  that have had no such turn and sat on no panel, have its size, are up to a window later, and
  differ from it in at most `vote_distance` bits. It takes them closest first, then in turn order,
  and keeps to one member for each gateway.
- With fewer than three members there's no panel. It alone is lost, and the others keep their turns.
- A panel votes once. If that's refused, its members are all lost. A lost reception always keeps the
  cause that it would have had.
- Otherwise the packet is delivered, with the head's time and the members as its sources. But if
  those bytes have been delivered within a window of that time, before or after it, the members are
  surplus copies of that packet. Of two, it's the one with the later time, whatever their numbers.
- A vote decides only its members' outcomes. They all come out at the head's turn, in turn order.
- Outcomes come out in the order that they fall due. A second chance comes after any other outcome
  that's due at the same moment, such as a packet from exactly two windows after its head.

### A muted gateway
- The order of `muted_gateways` doesn't matter, and nor does a gateway that's listed twice or never
  heard from.
- A muted gateway's receptions are accepted, refused and given ids like any others. They start no
  group or panel, and are nobody's neighbor or candidate, even if they're intact.
- A damaged one is a surplus copy if it can be, by the rule for a reception that gave no packet. It
  gets no second chance.
- An intact one is only a copy of a packet with just its bytes, up to a window before or after it.
  Of two, it takes one that its gateway hasn't heard, and then the later.
- If there's no such packet, it's *rescued*: delivered by itself, with its own time. From then on,
  it counts like any packet that wasn't voted. A damaged copy that's earlier in turn order has
  already been lost or become a voter by then.
