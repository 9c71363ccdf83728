# Reviews

## 2027-01-07, at 3bb0b61
No bug found. The cases for the owner, below, follow the rules as written but could hurt a user.

### What I tried
All of it went through a caller that imports the package with `stet add`.
- 25,000 random streams against a new model, in Python, of NOTES.md's rules. Every outcome, its
  timing, `pending`, the tallies, `seal`, `repair` and `vote` agreed, and nothing panicked. They had
  random CRCs of each width, voting with muting, ties, repeats, late and short receptions, empty
  payloads, windows from 0 to 10 s, and distances from 0 to the largest allowed.
- 240,000 packets with known contents, with and without voting and muting. None came out twice.
- Packets of up to 1 MB, the earliest and latest times, the widest window, and calls after `finish`.
- Times for 100,000 packets as each setting changed, with 70,000 gateways, with 100,000 muted, in
  reverse order, with a stuck clock, and with times far in the future.
- README.md's example, and its tables for voting and muting, whose recovery figures are right.

### For the owner to decide
These use `crc16_xmodem`, 8 unspent bits, a 5 ms window and the other settings' defaults.

    P  6261792031373a2074616b656e1d56  "bay 17: taken"
    Q  6261792031313a2074616b656e9d9d  "bay 11: taken", 8 bits from P
    R  6261792031353a2074616b656e1d56  P with 1 wrong bit
    S  6261792031333a2074616b656e1d56  P with 1 wrong bit
    F  ea71f92031373a2074616b456e1d56  P with 5 wrong bits
    G  ea71f92031373a2074616b65661d56  P with 5 wrong bits
    H  6a61792431373a207c616b657e1d56  P with 4 wrong bits

1. **Wrong packets can be four times as likely as README.md says, if damage comes in a burst.**
   It says about 1 bad group in 256. I gave `repair` 100,000 pairs of 22-byte copies, each with 2 to
   6 wrong bits, and compared wrong packets with `no_solution` refusals. With the errors anywhere, 1
   in 850 got through. With both copies' errors in the same 4 bytes, as when interference hits every
   gateway at once, it was 1 in 81. In the same 3 bytes it was 1 in 61, and 2% of the packets
   returned were wrong. Should such sites be told to leave more bits unspent?
2. **The default `max_distance` can lose a packet with no loss reported, on README.md's own
   payloads.** Add Q, R and S from gateways 1 to 3, at 0, 1 and 2 ms. Only Q is delivered, and R and
   S are its surplus copies, with 7 bit errors each. Without Q, they give P. README.md warns of
   this, but its "often only 10 bits" makes 8 sound safe. Of the pairs from "bay 10: taken" to
   "bay 99: taken", 12% are 8 bits apart. Should the default be lower?
3. **Muting can let a wrong packet through.** Add P, F and G from gateways 2 to 4, at 0, 1 and 2 ms.
   With none muted, only P is delivered. With gateway 2 muted, ea71f92031373a2074616b656e1d56 is
   delivered, and then P. Should a muted gateway's intact reception still hold back a repair?
4. **Rule 7 in NOTES.md doesn't hold for a wrong packet.** In case 3, gateways 3 and 4 are tallied 1
   bit error each and really had 5, with no other sensor near. The rule seems to need an exception.
5. **A muted gateway's packets are still delivered,** though the ticket would lose them. That's the
   open question in NOTES.md. It includes junk: 15 zero bytes pass both of the built-in CRC-16s, and
   are delivered and tallied as intact, from a muted gateway as from any other.
6. **A rescued packet's earlier copies are counted as lost, against gateways that aren't muted.**
   With gateway 2 muted, add P from it and H from gateway 1, both at 0 ms. P is delivered, and H is
   lost as `no_close_copy`. From gateway 3, H is a surplus copy with 4 bit errors.
7. **One faulty gateway can stall a combiner.** 40,000 of its damaged copies of one packet, within
   a 200 ms window, took 3 seconds, and 160,000 took 57. README.md leaves quotas to the caller.
8. **A repeat with a new timestamp is delivered again,** as README.md warns. P from gateway 1 at 0
   and 6 ms gives two packets.

## 2027-01-07, at c7c4302
One bug found, in shipping a program that uses the package. I looked where the review above didn't.

### The bug
**README.md's example can't be released.**
- *Input.* Run `stet new app tool`, and in that folder `stet add PATH_TO_THIS_FOLDER radio/mender`.
  Remove the starter's test/ and the files in src/, and save README.md's example as src/main.stet.
  Then run `stet release`.
- *The right answer* is a program in out/main. SPEC.md asks for a package that other programs
  import, these are README.md's own steps, and a release is how a Stet program ships.
- *What it did.* After 50 seconds it exited with 1, built nothing, and printed:

      release: FAILED: 2 claims aren't proved (deps/radio.mender/core/chains.stet:73,
      deps/radio.mender/core/proofs/repair.stet:21).

  For the first, it points to core/proofs/words.stet:33 and core/proofs/likeness.stet:145.

It failed the same way in three new projects, on a second try, with `--no-tests`, with `--thorough`,
and with proofs/ copied in. So does the caller's `stet prove`, and so did the package at e25f604,
before muting. But the example works with `stet run` and `stet build`, and a caller that uses
`repair` and no combiner can be released. The caller's `stet prove deps` and the package's own
`stet release` both prove all 515 claims. So nothing suggests that a claim is false, and I don't
know whether the package or the toolchain is at fault.

### What else I tried
None of this found a bug.
- Every case in TICKET.md.
- 4.4 billion packets through one combiner, which is past 2^32, with repairs and surplus copies on
  both sides of that number. Every packet and surplus copy was right, and memory stayed at 1 MB.
- `seal`, `repair`, `vote` and a combiner against a bitwise CRC in Python, for 72 models and
  payloads of 0 to 9,000 bytes, with damage at the ends and at the edge of the table of columns.
- 300 streams of 10,000 packets, with up to 1,500 in a window, voting and muting. The outcomes
  didn't change when I moved the times across 1970, advanced only once, copied the combiner midway,
  put zeros before the receptions, or xored them all with a valid packet.
- The same streams without AVX-512, and some in a development build, JavaScript and Wasm.
- Memory over millions of long packets, with mixed sizes, gaps of a minute and every gateway muted.
  It stayed level.
- Times with distances of 80, a 30 s window, and payloads that are nearly or wholly alike. The
  slowest was 15,000 packets a second.

### For the owner to decide
These follow the rules as written. The settings and the lettered packets are those of the review
above, and the numbers go on from its own.

9. **A muted gateway's tally can make the worst gateway look the best.** I sent 200,000 packets of
   22 bytes to four gateways, with a `vote_distance` of 24. Three got 6.0 bits wrong on average. The
   fourth shared an antenna, got 6.9 wrong, and was muted. `bit_error_rate` came to 5.4 bits a
   packet for the three, and under 4.9 for the fourth. With none muted and no voting, gateways that
   got 6 and 12 wrong showed 5.3 and 7.0. The rate leaves out lost receptions, and only `lost` shows
   the difference. Should README.md say not to compare gateways by that rate?
10. **Raising `min_unspent_bits` can add a wrong packet.** Add P, F and G from gateways 1 to 3, at
    0, 1 and 2 ms. With 8 bits unspent, F and G are surplus copies of P. With 12, P is delivered and
    then so is ea71f92031373a2074616b656e1d56, though F and G are within `max_distance` of P. On
    random traffic, going from 8 to 12 did give fewer wrong packets. Should any packet within
    `max_distance` hold back a repair?
11. **Two bad copies can spoil two good ones.** R and S from gateways 3 and 4, at 2 and 3 ms, give
    P. Add F and G from gateways 1 and 2, at 0 and 1 ms, and all four are lost as refused for
    `ambiguous`, with voting or without. Should a refused group's members get another try?
12. **A copy that gains or loses a last zero byte is delivered as a second packet.** Add
    62617920363a2066726565214c00, which is "bay 6: free!", from gateway 1 at 0 ms, and the same
    without its last byte from gateway 2 at 1 ms. Both are delivered and tallied as intact, the
    second as "bay 6: free". So are P, and P followed by 00. That's a weakness of this CRC, which
    README.md's example uses. Should it tell callers to check a packet's length?
13. **Under a burst, a vote is further from its stated odds than case 1's repairs are.** I gave
    `vote` 2 million sets of three copies, each with about 6 wrong bits in the same 3 bytes. Of the
    bad votes that left 16 bits unspent, 1 in 6,000 gave a wrong packet, where README.md's estimate
    is 1 in 65,536. With 5 such bits in each of 2 to 12 gateways' copies, and no voting, 4 to 5% of
    a combiner's deliveries were wrong. Should README.md's warning about bursts give those figures?
