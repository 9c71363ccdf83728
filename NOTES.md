# Notes

## Open questions
- **Over which copies must a solution be unique?** Each extra copy adds disputed bits, so with all
  of them, one more gateway could lose a packet that two would have saved. So a group stops growing
  when the next copy would spend too many check bits, and the rules below are about the copies that
  it took. They're chosen by likeness, before any equation is solved.
- **Should a majority vote count as a repair?** It would save more packets that three gateways
  heard, but its answer needn't be the only one. It isn't used.

## Rules that must always hold
1. A repair never changes a bit on which its copies agree.
2. Every delivered packet passes the checksum.
3. A repair is accepted only if no other choice of the disputed bits passes the checksum.
4. A repair is accepted only if it leaves as many check bits unspent as I asked for.
5. No reception contributes to two delivered packets, and none vanishes without a report.
6. A packet that any gateway heard intact is never lost.
7. A gateway's tally counts each of its receptions once, with the bits that it really got wrong, so
   long as no other sensor's packet in the window is within `max_distance` of them.

## Other rules
- Receptions take turns in order of time, then gateway, then id. How often `advance` is called
  changes no outcome.
- A packet comes out once `advance` is more than one window past its earliest source. A damaged
  reception that isn't a source may take two.
- An intact reception is delivered by itself, with no disputed bits.
- A damaged reception's neighbors are the waiting ones of the same size, from other gateways, up to
  a window later. They differ from it in at most `max_distance` bits, and in no more than a repair
  may dispute.
- Its group takes neighbors closest first, at most one from each gateway, and passes over any that
  would dispute too many bits. A group is solved once, and its members are never tried again.
- It isn't repaired at all if a neighbor is intact, or if a packet that close was delivered within
  the window and its gateway hasn't heard that one. If it's then lost, the cause is
  `like_heard_packet`.
- A gateway counts as having heard a packet once one of its receptions has come out as that packet's
  source or surplus copy. A damaged one that's still waiting for its outcome doesn't count.
- A damaged reception that gave no packet is a surplus copy of the closest packet within a window
  and `max_distance` that its gateway hasn't heard, or of the latest if several tie. Otherwise it's
  lost.
- The same bytes within a window of a delivery are that packet again, even from the same gateway,
  and are surplus. Later than that, they're a new packet.
- Each accepted `add` is one reception, so one that's forwarded twice is tallied twice. A rejected
  one isn't tallied.
- A reception with a time far in the future waits for that time or for `finish`, and delays no other.
