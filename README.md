# mender

A Stet package that recovers one packet from the damaged copies that several gateways heard.

It groups receptions by time and likeness, and marks the bits on which they disagree. A CRC is
linear, so those bits can be solved for by elimination. If you ask, a clear majority can settle
some of them. You get back the packets, what became of each reception, and each gateway's error
tally. It reads no clock, file or network.

## Using it
Add it with `stet add PATH_TO_THIS_FOLDER radio/mender`, and then:

```stet
import radio/mender { Checksum, Combiner, Settings }

fn main() {
  checksum = Checksum(mender.crc16_xmodem)
  var combiner = Combiner(checksum, Settings { min_unspent_bits: 8, window: 5ms })

  // Two gateways hear the same packet, and each gets a different bit wrong.
  var first = checksum.seal("bay 17: taken"), second = copy first
  first[0] ^= 0x08
  second[9] ^= 0x40
  now = Clock.now()
  _ = combiner.add(1, now, first)
  _ = combiner.add(2, now + 1ms, second)

  for outcome in combiner.advance(now + 20ms) {
    if outcome is :delivered(delivery) { Console.print(delivery.payload().utf8_lossy()) }
  }

  for gateway, tally in combiner.tallies { Console.print("{gateway}: {tally.bit_errors} wrong") }
}
```

That prints `bay 17: taken`, `1: 1 wrong` and `2: 1 wrong`. demo/main.stet is a longer example.
Ship it with `stet release`, which takes about a minute the first time, since it proves the claims
that your program relies on.

| Call | What it does |
|-|-|
| `Checksum(model)` | Prepares a CRC of 8, 16, 24 or 32 bits that ends each packet. Use `crc16_xmodem`, `crc16_kermit`, `crc24_ble`, `crc32` or your own `CrcModel`. |
| `combiner.add(gateway, time, bytes)` | Takes a reception, in any order, and returns its id. It fails as `:too_short` if that's shorter than the checksum, or else as `:late` or `:repeated`. |
| `combiner.advance(time)` | Says that everything heard before `time` has been added, and returns the outcomes that are now settled. Call it often, with the present time less your network's longest delay. |
| `combiner.finish()` | Ends the stream, and returns the remaining outcomes. |
| `combiner.tallies` | Each gateway's intact, damaged and lost receptions, and its bit errors. Read Trusting the results, below, before you compare gateways. |
| `mender.repair(checksum, [first, second], 8)` | Repairs copies that you've grouped yourself, or fails and says why. It uses all of them, so try `checksum.passes` on each first. |
| `mender.vote(checksum, [first, second, third], 8)` | The same for three or more copies, which may dispute more bits than a repair can. |

Each reception ends up in one outcome. It's a source of a `:delivered` packet, a `:surplus` copy of
one that was delivered without it, or `:lost`, with the cause.

A gateway forwards a reception again when its acknowledgment goes missing, so expect repeats, and
pass over them with `catch :repeated { continue }`. A repeat has the same gateway, time and bytes as
a reception that was accepted, and changes nothing. One that was stamped with a new time can't be
recognized. It's taken for another reception, so it's tallied again and can be a source of another
packet. Give `add` the time that the gateway heard it, and not the time that it arrived.

| Setting | How to choose it |
|-|-|
| `min_unspent_bits` | Each disputed bit spends one check bit, unless it's voted. With n left, a group that can't be repaired gives a wrong packet about once in 2^n, *if each copy's errors are its own and are spread over the whole packet*. So 8 of a CRC-16 allows 8 disputed bits, and lets about 1 bad group in 256 through. If damage comes in bursts, it's far more: read Bursts, below. |
| `window` | The most by which two gateways' timestamps for one transmission can differ. Keep it under half of the time between a sensor's transmissions, or the same bytes sent again can pass for a copy. |
| `max_distance` | The most bits by which a reception can differ from another, or from a packet, and be taken for its copy. It's 8 unless you set it, **which can be too wide for plain payloads**: read Plain payloads, below. Keep it below the distance between the *closest* two sensors' packets in a window, less a copy's wrong bits. With encrypted payloads of 10 bytes or more, 16 is safe, and lets a wide checksum repair more. |
| `vote_distance` | The most bits by which a reception can differ from another, and vote with it. It's 0 unless you set it, which means no voting. Set it if three or more gateways often hear a packet, and many copies are lost. Two copies differ by both of their errors, so about four times a copy's usual wrong bits takes in nearly all of them. But keep it below the distance between two sensors' packets in a window, as with `max_distance`. Otherwise they vote together, which recovers fewer and inflates tallies. With encrypted payloads of 20 bytes, 24 is safe. |
| `muted_gateways` | The gateways whose receptions are tallied, but take no part in a repair or a vote. It's empty unless you set it, and its order and any repeats don't matter. Mute one of two gateways that get nearly the same bits wrong, as when they share an antenna. But read Muting, below, first. |

NOTES.md has the exact rules for grouping.

## Trusting the results
**Check each packet's length and contents.** *Intact* only means that a reception passes the
checksum, and some that nobody sent do. With either built-in CRC-16 or `crc24_ble`, a copy that
gains or loses a last zero byte is delivered as a second, intact packet. With either CRC-16, so is a
reception that's all zeros. A repaired packet is weaker evidence still, and a CRC stops no forger.
If your packets are authenticated, check that afterward as usual.

**A wrong packet can come out beside an intact one.** A muted reception holds back no repair, and
nor does a packet that's further away than a repair may dispute. So muting a gateway, or raising
`min_unspent_bits`, can turn two surplus copies into a wrong packet.

**A tally isn't always a gateway's real errors.** It counts each reception once, with the bits in
which it differs from the packet that it was matched with. Those are its real errors if that packet
is the one that was sent. Two copies with 5 wrong bits can give a wrong packet, and be tallied 1
each.

**`bit_error_rate` can't rank gateways by itself,** since it leaves out lost receptions, which tend
to be the worst. Read it together with `lost`. In one run with voting, a muted gateway that got 6.9
bits wrong a packet showed 4.8, while three that got 6.0 showed 5.4.

## Bursts
Interference can damage the same few bytes at every gateway. The copies then share errors, and a
wrong packet is far likelier than 1 in 2^n, from a repair or a vote. So a high `unspent_bits` is no
assurance. With every copy damaged in the same three bytes, 92 of 400,000 votes gave a wrong
packet with all 16 bits unspent, where the estimate allows 6.

`stet build bench/bursts.stet -o tmp/bursts && tmp/bursts 400000` sends 22-byte packets to four
gateways, which each get about 5 bits wrong. It gives two copies to `repair`, three to `vote`, and
all four to a combiner that doesn't vote. A *bad* group gives a wrong packet or `no_solution`.

| Errors are in | CRC | `min_unspent_bits` | Wrong, of bad repairs | Wrong, of bad votes | Combiner recovers | Wrong, of its deliveries |
|-|-:|-:|-:|-:|-:|-:|
| The whole packet | 16 | 8 | 53 (1 in 370) | 0 | 67% | 150 (0.06%) |
| The whole packet | 16 | 12 | 0 | 0 | 12% | 28 (0.06%) |
| The whole packet | 32 | 24 | 0 | 0 | 67% | 0 |
| The same 6 bytes | 16 | 8 | 605 (1 in 130) | 17 (1 in 18,000) | 49% | 1,621 (0.8%) |
| The same 6 bytes | 16 | 12 | 7 (1 in 1,000) | 2 (1 in 150,000) | 10% | 94 (0.2%) |
| The same 6 bytes | 32 | 24 | 0 | 0 | 50% | 0 |
| The same 3 bytes | 16 | 8 | 3,163 (1 in 53) | 328 (1 in 1,100) | 33% | 6,776 (4.9%) |
| The same 3 bytes | 16 | 12 | 57 (1 in 330) | 45 (1 in 8,400) | 7% | 444 (1.6%) |
| The same 3 bytes | 32 | 24 | 0 | 0 | 34% | 0 |

At such a site, have the sensors use `crc32` if you can, and leave 24 bits unspent. With a CRC-16,
leaving 12 loses most of the packets and still lets wrong ones through. So check each payload
another way, such as by an authentication code, or wait for the sensor to say the same again.

## Plain payloads
Packets that aren't encrypted can be very alike. Of the pairs from "bay 10: taken" to
"bay 99: taken", sealed with `crc16_xmodem`, 12% are only 8 bits apart. One's damaged copies can
then pass for surplus copies of the other. Their own packet never comes out, **no loss is
reported**, and their tallies are inflated.

Errors can bring a copy closer still. Two copies of "bay 17: taken", with 1 wrong bit each, can both
be 7 bits from "bay 11: taken", and then it takes a `max_distance` of 6 to recover it.

But a lower one loses repairs, since two copies differ by both of their errors. Where a damaged copy
has 1 to 5 wrong bits, the benchmark under Speed recovers 78% of the packets at 8, 71% at 6, and 55%
at 4. Encrypting the payloads keeps them apart without that loss.

## Voting
A vote solves for the tied bits, and for as many of the narrowest majorities as `min_unspent_bits`
allows. Those are its *open* bits. The other disputed bits take the majority's value and spend
nothing, and a result or a delivery counts them in `voted_bits`.

With a `vote_distance`, a combiner votes among just the receptions that it would have lost. Their
outcomes take three windows in place of two, so a voted packet may follow a later one. The other
outcomes are the same, and come as soon, but packets are numbered as they come out. A refused vote
leaves each reception with the cause that it already had. A vote is one more chance of a wrong
packet. The estimate for `min_unspent_bits` applies to it too, but again not to bursts.

`stet build bench/votes.stet -o tmp/votes && tmp/votes 200000` sends 200 packets a second, of 20
bytes and a CRC-16, with a 50 ms window and 8 bits unspent. Each bit of a copy is wrong 6 times in
176, so about 1% of the packets have an intact copy:

| Payloads | Gateways | `vote_distance` | Packets a second | Recovered | Wrong, of 200,000 |
|-|-|-:|-:|-:|-:|
| Random | 3 to 5 | 0 | 1,150,000 | 40% | 81 |
| Random | 3 to 5 | 12 | 700,000 | 60% | 81 |
| Random | 3 to 5 | 16 | 650,000 | 81% | 81 |
| Random | 3 to 5 | 24 | 650,000 | 86% | 81 |
| Random | 3 to 5 | 48 | 600,000 | 86% | 81 |
| Random | 5 to 8 | 0 | 650,000 | 62% | 128 |
| Random | 5 to 8 | 24 | 430,000 | 99.9% | 128 |
| Plain | 3 to 5 | 0 | 1,150,000 | 40% | 81 |
| Plain | 3 to 5 | 16 | 650,000 | 80% | 81 |
| Plain | 3 to 5 | 24 | 550,000 | 62% | 92 |

The plain payloads are mostly zeros, and two sensors' packets are about 18 bits apart. So 24 is too
wide for them. It also delivers 6 of their packets twice, over a window apart.

These speeds are from a slower machine than those below. There, the next table's first row is
1,300,000.

## Muting
Two gateways that get the same bits wrong pair off, and their repair fails where a third gateway's
copy would have worked. With `muted_gateways: [2]`, the others are repaired and vote without gateway
2. Keep adding its receptions, and it keeps its tally. Each has its outcome after two windows, with
voting or without. A damaged one is a surplus copy of a close packet that wasn't voted, or else is
lost as `:muted`. Lost receptions add no bit errors, so expect more losses in its tally, and fewer
bits compared. Its `bit_error_rate` can then look the best when it's the worst.

Muting doesn't keep a gateway's packets out. If it hears one intact that the others haven't
delivered after two windows, that reception is delivered by itself, and may follow a later packet.
Damaged copies from before it aren't matched with it, unless they vote, and the others' copies may
already have given a wrong packet. To shut a gateway out, don't add its receptions.

**With voting on, muting a gateway that's merely noisy loses packets.** Its errors are its own, so
its copies still help to make up a panel and a majority. Here's what
`stet build bench/muting.stet -o tmp/muting && tmp/muting 200000` recovers with four gateways, of
which three get about 3 bits in 176 wrong:

| The fourth gateway | `vote_distance` | Not muted | Muted |
|-|-:|-:|-:|
| Shares another's antenna | 0 | 91.9% | 93.5% |
| Shares another's antenna | 24 | 96.0% | 95.3% |
| Is twice as noisy | 0 | 94.7% | 93.5% |
| Is twice as noisy | 24 | 99.7% | 95.3% |

So with voting, measure before you mute even a shared antenna.

## Speed
These figures are without voting, which costs nothing measurable when it's off. No gateway is muted
either, and looking for muted ones adds under 1% to the instructions that these benchmarks run.

`stet build bench/parking.stet -o tmp/parking && tmp/parking 1000000` streams a million packets from
50,000 sensors through one combiner, with a 200 ms window. Their 4.5 million receptions arrive up to
300 ms out of order. On one core, that takes about 1.15 seconds with AVX-512, or 1.45 with AVX2. The
process peaks at 3.5 MB, of which the simulation alone needs 1.2. Looking for repeats accounts for
about 3% of the time. It costs more, about 25% in time and 30% in memory, if `advance` stays over a
second behind the receptions, since each one then has to be kept in a hash set.

`stet build bench/main.stet -o tmp/bench && tmp/bench 200000` scores the deliveries. Its city sends
5,000 packets a second, each heard by one to five gateways, and it advances before every reception:

| Packets | Window | Packets a second | Had an intact copy | Recovered | Wrong |
|-|-|-:|-:|-:|-:|
| 22 bytes, CRC-16, 8 bits unspent | 2 ms | 1,700,000 | 26% | 78% | 16 |
| 22 bytes, CRC-16, 8 bits unspent | 200 ms | 850,000 | 26% | 78% | 16 |
| 255 bytes, CRC-16, 8 bits unspent | 2 ms | 750,000 | 26% | 79% | 8 |
| 24 bytes, CRC-32, 16 bits unspent | 2 ms | 1,700,000 | 26% | 79% | 0 |
| The same, with a `max_distance` of 16 | 2 ms | 1,700,000 | 26% | 81% | 0 |

A packet is compared with the receptions in its window, 64 at a time, so its cost still grows with
their number. A burst of 30,000 packets within one window takes about 0.7 seconds. Payloads that are
nearly alike can take several times as long as random ones. Damaged receptions that are all alike
are compared pair by pair, so 40,000 in one window take 4 to 7 seconds, or up to 20 if they wait for
a vote. A combiner sets no quotas, so limit each gateway's rate, and how far ahead its times may be,
before you call `add`.

`stet build bench/flood.stet -o tmp/flood && tmp/flood` times `add` for a faulty gateway. 40,000
repeats of one reception take under a millisecond, and 400,000 different receptions from a clock
that's stuck take about 50 ms.

package.counts is a profile that saves about 2%. After a change to the busy code, take it again with
`stet build bench/parking.stet -o tmp/parking --profile --for-package -- tmp/parking 50000`.

## What's proved, and what isn't
The proofs cover calls that return, and don't rule out a panic. Nor do they say that a recovered
packet is the one that was sent, since a wrong one can pass the checksum. The odds given for
`min_unspent_bits` are an estimate, and those under Bursts are measured.

Proved, for any series of calls on a combiner, whatever its settings (see proved.stet):
- Each reception that `add` accepts is either still waiting or in exactly one outcome, with the
  gateway, time and bytes that it came with. `pending` counts the waiting ones, and `finish` leaves
  none.
- However often a reception is forwarded, it's accepted at most once, and is in at most one outcome.
  Forwarding it again leaves the combiner just as it was, and so changes no id, outcome or tally.
- A delivery differs from its sources only in bits on which they disagree. It reports how many those
  are. The ones that aren't voted leave at least `min_unspent_bits` check bits unspent.
- A delivery passes the checksum. If it has no voted bits, no other choice of the disputed ones
  does. (*)
- No delivery has voted bits unless `vote_distance` is set. One that does has at least three
  sources, and follows their majority on every bit that isn't open. It's the only such packet that
  passes. (*)
- A delivery's sources come from different gateways within one window, and its time is the
  earliest one's.
- An intact reception is never reported lost. By `finish`, its bytes have been delivered, with its
  time or one up to a window earlier. For a muted gateway, it may also be up to a window later. (*)
- No packet is solved or voted from copies that include a muted gateway's. If a muted reception is
  delivered, it's the only source, and its bytes are unchanged.
- A muted gateway's reception has its outcome once `advance` is more than two windows past it. Its
  losses all have the cause `muted`, and no other gateway's do.
- The same bytes aren't delivered twice within a window.
- A source or a surplus copy names a packet that was delivered, and its `bit_errors` are the bits in
  which it differs from that packet. The tallies add up just what the outcomes say.
- `add` refuses just the receptions that are too short, or are from before a time that was given to
  `advance`, or come after `finish`, or have the gateway, time and bytes of one that it accepted. It
  gives the first reason that applies, and changes nothing. It gives the others ids in order.
- `advance` and `finish` never loop forever.

Proved of the parts:
- A packet from `repair` changes only disputed bits, leaves enough unspent, and is the only choice
  of those bits that passes. If there's such a packet, `repair` returns it. Its refusals for too
  many disputes, for no solution and for several are true. (*)
- A packet from `vote` follows the majority on every bit that isn't open, leaves enough unspent, and
  is the only such packet that passes. The open bits are just those that NOTES.md says, and its
  counts are true. Its refusals for too few copies, too many ties, no solution and several are true,
  and it has no others for copies that can be compared. (*)
- A combiner also finds the packet whenever just one choice passes for the group that it chose to
  repair. (*)
- A combiner's votes change only the receptions that are waiting for a vote. They don't change which
  gateways count as having heard a packet that wasn't voted.
- The search for copies to repair a reception with misses none within the limits that it's given,
  unless it stops at an intact one.
- The search for a reception's packet finds the closest one within its limits that the gateway
  doesn't count as having heard. Packets delivered from muted gateways are searched separately, and
  choosing between the two answers is only tested.
- `passes` agrees with dividing one bit at a time, as core/division.stet defines that. (*)
- `seal` keeps the payload, and makes a packet that passes. That supposes the crc library is right,
  as in (*), for packets of any size.
- `Checksum` accepts just the models that fit their width and have an odd polynomial.

(*) For packets of over 64 bytes, what these say about passing the checksum supposes that Stet's crc
library, as `Checksum` sets it up, divides correctly. That's only tested. The proofs suppose nothing
of it for shorter packets.

Checked at run time, too: each recovered packet is tested against the checksum before it's returned.

Only tested:
- That core/division.stet's CRC is the catalogs' one.
- The rest of NOTES.md's rules for grouping and timing: the order of turns that tie, which limits a
  search is given, when a damaged reception is repaired at all, which neighbors its group takes,
  which gateways have heard a packet, the other causes of a loss, and when each outcome comes out.
  So a combiner that repaired too little would pass the proofs. Its outcomes and tallies are
  compared, in order, with those of the plain one in tests/, and with a slow model. Scripts check
  how many packets it recovers.
- That turning voting on takes nothing away, and changes no loss's cause. tests/model.tests runs
  each of its voting streams both ways, and compares the outcomes.
- Which receptions get a second chance and when, which of them a panel takes, that a vote that
  succeeds is used, and which of two packets its members are copies of. The plain combiner and the
  slow model vote too.
- That a damaged reception, muted or not, becomes a surplus copy whenever it can, and that its
  packet is the closest one within the window and `max_distance`. Both models check that.
- That the other gateways' outcomes are just as if a muted reception hadn't been added, unless it's
  delivered itself. Both models mute too, and tests/model.tests runs streams with the muted
  receptions and without.
- That a reception is matched with the packet that it really came from, and so that a tally has the
  errors that really happened. That's a guess from likeness. tests/truth.tests compares it with what
  a city's sensors sent.
- That a program that adds the package can be released. test/release.sh releases the example above,
  and a program that uses every call. slow/callers.sh, which is run by hand, releases twelve that
  use only a few. test/lemmas.sh looks for lemmas whose proofs pass here but wouldn't for a caller.
- That no input causes a panic, that a steady stream takes no more memory as it goes on, and that
  `add` stays quick when a gateway's clock is stuck.

The proofs take about two minutes from scratch. Their lemmas are in core/proofs/. division.stet,
puzzle.stet and marks.stet in core/ only define words for claims, and are never built.
