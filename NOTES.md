# Notes

## Open questions
None.

## Rules that must always hold
1. A repair never changes a bit on which its copies agree.
2. Every delivered packet passes the checksum.
3. A repair is accepted only if no other choice of the disputed bits passes the checksum.
4. A repair is accepted only if it leaves as many check bits unspent as I asked for.
5. No reception contributes to two delivered packets, and none vanishes without a report.
6. A combiner never loses a packet that any gateway heard intact.
7. A gateway's tally counts each of its receptions once, with the bits that it really got wrong, so
   long as no other sensor's packet in the window is within `max_distance` of them.
8. However often a reception is forwarded, it's accepted at most once, and so contributes to at most
   one delivered packet.
9. Forwarding receptions again changes no id, outcome or tally.
10. A reception that's long enough, in time and not a repeat is always accepted.

## Other rules
- Receptions take turns in order of time, then gateway, then id. How often `advance` is called
  changes no outcome.
- A packet comes out once `advance` is more than one window past its earliest source. A damaged
  reception that isn't a source may take two.
- An intact reception is delivered by itself, with no disputed bits.
- A damaged reception's neighbors are the waiting ones of the same size, from other gateways, up to
  a window later. They differ from it in at most `max_distance` bits, and in no more than a repair
  may dispute.
- Its group takes neighbors closest first, at most one from each gateway, and passes over any that
  would dispute too many bits. A group is solved once, and its members are never tried again.
- It isn't repaired at all if a neighbor is intact, or if a packet that close was delivered within
  the window and its gateway hasn't heard that one. If it's then lost, the cause is
  `like_heard_packet`.
- A solution has to be unique over the copies that the group took, and not over all that were heard.
  They're chosen by likeness, before any equation is solved.
- A majority vote doesn't stand in for a repair.
- `repair` uses all of the copies that it's given, and may refuse although one is intact.
- A gateway counts as having heard a packet once one of its receptions has come out as that packet's
  source or surplus copy. A damaged one that's still waiting for its outcome doesn't count.
- A damaged reception that gave no packet is a surplus copy of the closest packet within a window
  and `max_distance` that its gateway hasn't heard, or of the latest if several tie. Otherwise it's
  lost.
- When two sensors' packets are within `max_distance`, likeness decides. One's damaged receptions
  can be taken for copies of the other, and then aren't repaired.
- The same bytes within a window of a delivery are that packet again, even from the same gateway,
  and are surplus. Later than that, they're a new packet.
- A repeat has the same gateway, time and bytes as a reception that was accepted, whether or not
  that's intact. A microsecond, a bit or a different length makes it another reception.
- `add` gives the first reason that applies, of `too_short`, `late` and `repeated`. A rejected
  reception gets no id, isn't pending, has no outcome and isn't tallied.
- A reception with a time far in the future waits for that time or for `finish`, and delays no other.
- A combiner sets no quotas. Its caller limits each gateway's rate, and how far ahead its times may
  be.
