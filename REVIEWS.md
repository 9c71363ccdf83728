# Reviews

## 2027-01-07, at 3bb0b61
No bug found. The cases for the owner, below, follow the rules as written but could hurt a user.

### What I tried
All of it went through a caller that imports the package with `stet add`.
- 25,000 random streams against a new model, in Python, of NOTES.md's rules. Every outcome, its
  timing, `pending`, the tallies, `seal`, `repair` and `vote` agreed, and nothing panicked. They had
  random CRCs of each width, voting with muting, ties, repeats, late and short receptions, empty
  payloads, windows from 0 to 10 s, and distances from 0 to the largest allowed.
- 240,000 packets with known contents, with and without voting and muting. None came out twice.
- Packets of up to 1 MB, the earliest and latest times, the widest window, and calls after `finish`.
- Times for 100,000 packets as each setting changed, with 70,000 gateways, with 100,000 muted, in
  reverse order, with a stuck clock, and with times far in the future.
- README.md's example, and its tables for voting and muting, whose recovery figures are right.

### For the owner to decide
These use `crc16_xmodem`, 8 unspent bits, a 5 ms window and the other settings' defaults.

    P  6261792031373a2074616b656e1d56  "bay 17: taken"
    Q  6261792031313a2074616b656e9d9d  "bay 11: taken", 8 bits from P
    R  6261792031353a2074616b656e1d56  P with 1 wrong bit
    S  6261792031333a2074616b656e1d56  P with 1 wrong bit
    F  ea71f92031373a2074616b456e1d56  P with 5 wrong bits
    G  ea71f92031373a2074616b65661d56  P with 5 wrong bits
    H  6a61792431373a207c616b657e1d56  P with 4 wrong bits

1. **Wrong packets can be four times as likely as README.md says, if damage comes in a burst.**
   It says about 1 bad group in 256. I gave `repair` 100,000 pairs of 22-byte copies, each with 2 to
   6 wrong bits, and compared wrong packets with `no_solution` refusals. With the errors anywhere, 1
   in 850 got through. With both copies' errors in the same 4 bytes, as when interference hits every
   gateway at once, it was 1 in 81. In the same 3 bytes it was 1 in 61, and 2% of the packets
   returned were wrong. Should such sites be told to leave more bits unspent?
2. **The default `max_distance` can lose a packet with no loss reported, on README.md's own
   payloads.** Add Q, R and S from gateways 1 to 3, at 0, 1 and 2 ms. Only Q is delivered, and R and
   S are its surplus copies, with 7 bit errors each. Without Q, they give P. README.md warns of
   this, but its "often only 10 bits" makes 8 sound safe. Of the pairs from "bay 10: taken" to
   "bay 99: taken", 12% are 8 bits apart. Should the default be lower?
3. **Muting can let a wrong packet through.** Add P, F and G from gateways 2 to 4, at 0, 1 and 2 ms.
   With none muted, only P is delivered. With gateway 2 muted, ea71f92031373a2074616b656e1d56 is
   delivered, and then P. Should a muted gateway's intact reception still hold back a repair?
4. **Rule 7 in NOTES.md doesn't hold for a wrong packet.** In case 3, gateways 3 and 4 are tallied 1
   bit error each and really had 5, with no other sensor near. The rule seems to need an exception.
5. **A muted gateway's packets are still delivered,** though the ticket would lose them. That's the
   open question in NOTES.md. It includes junk: 15 zero bytes pass both of the built-in CRC-16s, and
   are delivered and tallied as intact, from a muted gateway as from any other.
6. **A rescued packet's earlier copies are counted as lost, against gateways that aren't muted.**
   With gateway 2 muted, add P from it and H from gateway 1, both at 0 ms. P is delivered, and H is
   lost as `no_close_copy`. From gateway 3, H is a surplus copy with 4 bit errors.
7. **One faulty gateway can stall a combiner.** 40,000 of its damaged copies of one packet, within
   a 200 ms window, took 3 seconds, and 160,000 took 57. README.md leaves quotas to the caller.
8. **A repeat with a new timestamp is delivered again,** as README.md warns. P from gateway 1 at 0
   and 6 ms gives two packets.
