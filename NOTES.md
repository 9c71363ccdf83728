# Notes

## Open questions
- **Over which copies must a solution be unique?** Each extra copy adds disputed bits, so with all
  of them, one more gateway could lose a packet that two would have saved. So a group stops growing
  when the next copy would spend too many check bits, and the rules below are about the copies that
  it took. They're chosen by likeness, before any equation is solved.
- **Should a majority vote count as a repair?** It would save more packets that three gateways
  heard, but its answer needn't be the only one. It isn't used.

## Rules that must always hold
1. A repair never changes a bit on which its copies agree.
2. Every delivered packet passes the checksum.
3. A repair is accepted only if no other choice of the disputed bits passes the checksum.
4. A repair is accepted only if it leaves as many check bits unspent as I asked for.
5. No reception contributes to two delivered packets, and none vanishes without a report.
6. A packet that any gateway heard intact is never lost.
7. A gateway's tally counts each of its receptions once, with the bits that it really got wrong.
