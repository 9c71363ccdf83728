# Notes

## Open questions
- **Over which copies must a solution be unique?** Each extra copy adds disputed bits, so with all
  of them, one more gateway could lose a packet that two would have saved. So a group stops growing
  when the next copy would spend too many check bits, and the rules below are about the copies that
  it took. They're chosen by likeness, before any equation is solved.
- **Should a majority vote count as a repair?** It would save more packets that three gateways
  heard, but its answer needn't be the only one. It isn't used.
- **What should happen when two sensors' packets are within `max_distance` of each other?** One's
  damaged receptions are taken for copies of the other, and aren't repaired. With payloads like
  "bay 01234: taken", a CRC-16 and 1,000 packets in a window, 72% are recovered in place of 78%, and
  the tallies are 12% too high. Solving those groups anyway would save more, but would deliver more
  wrong packets. The default of 8 bits suits plain payloads. Encrypted ones could use 16.
- **Is a reception that's forwarded twice one reception, or two?** It's two, so it's tallied twice,
  and each can be a source of a different packet. `add` could refuse the same gateway, time and bytes
  a second time, but would have to search for them on every call.
- **Should a combiner defend itself from a faulty gateway?** It doesn't. Receptions from the far
  future are all kept, and a flood of alike ones takes quadratic time. A quota would need a limit
  from you, and could refuse good receptions.
- **Should `repair` return an intact copy when another copy is very bad?** It refuses, since too few
  check bits would be left over all of the copies. A combiner delivers the intact one.

## Rules that must always hold
1. A repair never changes a bit on which its copies agree.
2. Every delivered packet passes the checksum.
3. A repair is accepted only if no other choice of the disputed bits passes the checksum.
4. A repair is accepted only if it leaves as many check bits unspent as I asked for.
5. No reception contributes to two delivered packets, and none vanishes without a report.
6. A combiner never loses a packet that any gateway heard intact.
7. A gateway's tally counts each of its receptions once, with the bits that it really got wrong, so
   long as no other sensor's packet in the window is within `max_distance` of them.

## Other rules
- Receptions take turns in order of time, then gateway, then id. How often `advance` is called
  changes no outcome.
- A packet comes out once `advance` is more than one window past its earliest source. A damaged
  reception that isn't a source may take two.
- An intact reception is delivered by itself, with no disputed bits.
- A damaged reception's neighbors are the waiting ones of the same size, from other gateways, up to
  a window later. They differ from it in at most `max_distance` bits, and in no more than a repair
  may dispute.
- Its group takes neighbors closest first, at most one from each gateway, and passes over any that
  would dispute too many bits. A group is solved once, and its members are never tried again.
- It isn't repaired at all if a neighbor is intact, or if a packet that close was delivered within
  the window and its gateway hasn't heard that one. If it's then lost, the cause is
  `like_heard_packet`.
- A gateway counts as having heard a packet once one of its receptions has come out as that packet's
  source or surplus copy. A damaged one that's still waiting for its outcome doesn't count.
- A damaged reception that gave no packet is a surplus copy of the closest packet within a window
  and `max_distance` that its gateway hasn't heard, or of the latest if several tie. Otherwise it's
  lost.
- The same bytes within a window of a delivery are that packet again, even from the same gateway,
  and are surplus. Later than that, they're a new packet.
- Each accepted `add` is one reception, so one that's forwarded twice is tallied twice. A rejected
  one isn't tallied.
- A reception with a time far in the future waits for that time or for `finish`, and delays no other.
