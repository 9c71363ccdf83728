# mender

Parking sensors sit under cars, so every rooftop gateway often hears a slightly different broken
packet. This Stet package recovers the packet from those copies. It groups receptions by time and
likeness, and uses the packet's CRC to solve for the bits on which they disagree. You get back the
packets, what became of each reception, and a tally of each gateway's errors. It reads no clock,
file or network.

## First steps
Make a project, and add the package to it:

```sh
stet new parking tool empty
cd parking
stet add PATH_TO_THIS_FOLDER radio/mender
```

Replace src/main.stet with this:

```stet
import radio/mender { Checksum, Combiner, Settings }

fn main() {
  checksum = Checksum(mender.crc16_xmodem)
  var combiner = Combiner(checksum, Settings { min_unspent_bits: 8, window: 5ms })

  // Two gateways hear the same packet, and each gets a different bit wrong.
  var first = checksum.seal("bay 17: taken"), second = copy first
  first[0] ^= 0x08
  second[9] ^= 0x40
  now = Clock.now()
  _ = combiner.add(1, now, first)
  _ = combiner.add(2, now + 1ms, second)

  for outcome in combiner.advance(now + 20ms) {
    if outcome is :delivered(delivery) { Console.print(delivery.payload().utf8_lossy()) }
  }

  for gateway, tally in combiner.tallies { Console.print("{gateway}: {tally.bit_errors} wrong") }
}
```

`stet run` then prints:

```text
bay 17: taken
1: 1 wrong
2: 1 wrong
```

Ship it with `stet release`, which takes about a minute the first time, since it proves the claims
that your program relies on. demo/ has longer examples.

## Using a combiner
`Checksum(model)` prepares the CRC of 8, 16, 24 or 32 bits that ends each packet. Give it
`crc16_xmodem`, `crc16_kermit`, `crc24_ble`, `crc32` or your own `CrcModel`.

- `add(gateway, time, bytes)` takes a reception, in any order, and returns its id. It fails as
  `:too_short` if that's shorter than the checksum, or else as `:late` or `:repeated`.
- `advance(time)` says that everything heard before `time` has been added, and returns the outcomes
  that are now settled. Call it often, with the present time less your network's longest delay.
- `finish()` ends the stream, and returns the remaining outcomes.
- `tallies` has each gateway's intact, damaged and lost receptions, and its bit errors.

Each reception ends up as a source of a `:delivered` packet, as a `:surplus` copy of a packet that
was delivered without it, or as `:lost`, with a cause. A packet comes out once `advance` is more
than one window past its earliest source, and the other outcomes may take two windows.

A gateway forwards a reception again when its acknowledgment goes missing. Such a *repeat* has the
same gateway, time and bytes, and you can pass over it with `catch :repeated { continue }`. Give
`add` the time that the gateway heard it, and not the time that it arrived. With a new time, it's
tallied again, and can be a source of another packet.

If you group the copies yourself, call `mender.repair(checksum, copies, min_unspent_bits)`. It uses
all of them and may refuse although one is intact, so try `checksum.passes` on each first.
`mender.vote` does the same for three or more copies, which may disagree on more bits.

## Settings

### `min_unspent_bits`
A bit is *disputed* if the copies disagree on it. Solving for one *spends* one of the CRC's check
bits, and only the unspent ones are evidence that the packet is right. With n of them, a group that
can't be repaired gives a wrong packet about once in 2^n. So 8 of a CRC-16 allows 8 disputed bits,
and lets about 1 bad group in 256 through. That only holds if each copy's errors are its own and are
spread over the whole packet, so read Bursts, below.

### `window`
This is the most by which two gateways' timestamps for one transmission can differ. Keep it under
half of the time between a sensor's transmissions, or the same bytes sent again can pass for a copy.

### `max_distance`
A reception is only taken for a copy of another, or of a packet, that differs from it in at most
this many bits. Keep it below the distance between the closest two sensors' packets in a window,
less a copy's wrong bits. With encrypted payloads of 10 bytes or more, 16 is safe, and lets a wide
checksum repair more.

**The default of 8 can be too wide for plain payloads.** Of the pairs from "bay 10: taken" to
"bay 99: taken", sealed with `crc16_xmodem`, 12% are only 8 bits apart. One's damaged copies can
then pass for surplus copies of the other. Their own packet never comes out, **no loss is
reported**, and their tallies are inflated. Errors can bring them closer still, so it can take a
distance of 6 to recover "bay 17: taken" beside "bay 11: taken".

But a lower distance loses repairs. Where a damaged copy has 1 to 5 wrong bits, bench/main.stet
recovers 78% of the packets at 8, 71% at 6, and 55% at 4. Encrypting the payloads keeps them apart
without that loss.

### `vote_distance`
Set this if three or more gateways often hear a packet, and many copies are lost. Receptions that
would have been lost then vote with others that are within this many bits. The default is 0, which
means no voting. A vote solves for the tied bits, and for as many of the narrowest majorities as
`min_unspent_bits` allows. Those are its *open* bits. The other disputed bits are *voted*, which
means that they follow the majority and spend nothing.

About four times a copy's usual wrong bits is enough, and 24 is safe for encrypted payloads of 20
bytes. In bench/votes.stet, each copy has about 6 wrong bits. There, 24 raises recovery from 40% to
86% with three to five gateways, and from 62% to 99.9% with five to eight.

Keep it below the distance between two sensors' packets in a window, or they vote together, which
recovers fewer and inflates tallies. With plain payloads about 18 bits apart, 16 recovers 80%, but
24 recovers 62% and delivers 6 of 200,000 packets twice, over a window apart.

A vote is one more chance of a wrong packet, with the same odds as a repair. Its outcomes take three
windows, and packets are numbered as they come out, so a voted packet may follow a later one. The
other outcomes are the same, and come as soon.

### `muted_gateways`
A muted gateway's receptions are tallied, but take no part in a repair or a vote. Mute one of two
gateways that get nearly the same bits wrong, as when they share an antenna. Otherwise they pair
off, and their repair fails where a third gateway's copy would have worked.

A muted reception has its outcome after two windows. A damaged one is a surplus copy of a close
packet that wasn't voted, or else is lost as `:muted`. **An intact one is still delivered** if the
others haven't delivered its packet, and may follow a later packet. Earlier damaged copies aren't
matched with it unless they vote. To shut a gateway out, don't add its receptions.

**Muting can lose packets, especially with voting,** so measure before you mute even a shared
antenna. bench/muting.stet recovers these shares from four gateways, of which three get about 3 bits
in 176 wrong:

| The fourth gateway | `vote_distance` | Not muted | Muted |
|-|-:|-:|-:|
| Shares another's antenna | 0 | 91.9% | 93.5% |
| Shares another's antenna | 24 | 96.0% | 95.3% |
| Is twice as noisy | 0 | 94.7% | 93.5% |
| Is twice as noisy | 24 | 99.7% | 95.3% |

## Trusting the results
**Check each packet's length and contents.** *Intact* only means that a reception passes the
checksum. With either built-in CRC-16 or `crc24_ble`, a copy that gains or loses a last zero byte is
delivered as a second, intact packet. With either CRC-16, so is a reception that's all zeros. A
repaired packet is weaker evidence still, and a CRC stops no forger, so check any authentication
afterward as usual.

**A wrong packet can come out beside an intact one.** A muted reception holds back no repair, and
nor does a packet that's further away than a repair may dispute. So muting a gateway, or raising
`min_unspent_bits`, can make two surplus copies give a wrong packet.

**A tally isn't always a gateway's real errors.** It compares each reception with the packet that it
was matched with. Two copies with 5 wrong bits can give a wrong packet, and be tallied 1 each.

**`bit_error_rate` can't rank gateways by itself,** so read it together with `lost`. It leaves out
lost receptions, which tend to be the worst, and a muted gateway has more of those. In one run with
voting, a muted gateway that got 6.9 bits wrong a packet showed 4.8, while three that got 6.0
showed 5.4.

### Bursts
Interference can damage the same few bytes at every gateway. The copies then share errors, and a
wrong packet is far likelier than 1 in 2^n, so a high `unspent_bits` is no assurance. In three-byte
bursts, 92 of 400,000 votes gave a wrong packet with all 16 bits unspent, where the estimate allows
only 6. With 8 bits unspent, 1 bad repair in 53 got through.

bench/bursts.stet sends 400,000 packets of 22 bytes to four gateways, which each get about 5 bits
wrong. A combiner that doesn't vote gives these results:

| Errors are in | CRC | `min_unspent_bits` | Recovered | Wrong deliveries |
|-|-:|-:|-:|-:|
| The whole packet | 16 | 8 | 67% | 150 (0.06%) |
| The same 6 bytes | 16 | 8 | 49% | 1,621 (0.8%) |
| The same 3 bytes | 16 | 8 | 33% | 6,776 (4.9%) |
| The same 3 bytes | 16 | 12 | 7% | 444 (1.6%) |
| The same 3 bytes | 32 | 24 | 34% | 0 |

At such a site, have the sensors use `crc32` if you can, and leave 24 bits unspent. With a CRC-16,
check each payload another way, such as by an authentication code, or wait for the sensor to say the
same again.

## Speed
These rates and times are from one core of one machine, with AVX-512. A combiner handles about 1.5
million packets of 22 bytes a second with a 2 ms window. A 200 ms window, 255-byte packets or heavy
voting each about halve that. bench/parking.stet streams a million packets from 50,000 sensors in
about a second and 3.5 MB. If `advance` stays over a second behind the receptions, expect about 25%
more time and 30% more memory.

**A combiner sets no quotas,** so limit each gateway's rate, and how far ahead its times may be,
before you call `add`. A packet's cost grows with the receptions in its window, and 30,000 packets
in one take about 0.3 seconds. Payloads that are nearly alike can take several times as long as
random ones. Damaged receptions that are all alike are compared pair by pair, so 40,000 in one
window take seconds, and longer still if they wait for a vote.

## What's proved, and what's only tested
The proofs cover calls that return, and don't rule out a panic. Nor do they say that a recovered
packet is the one that was sent. The odds of a wrong one are only estimated or measured.

These are proved for any series of calls on a combiner, whatever its settings:
- `add` refuses just the receptions that are too short, late or repeats, with the first reason that
  applies, and then changes nothing. A late one is from before a time that was given to `advance`,
  or comes after `finish`. The others get ids in order.
- Each accepted reception is either still waiting or in exactly one outcome, just as it was added.
  `pending()` counts the waiting ones, and `finish` leaves none.
- A delivery's sources come from different gateways within one window, and it has the earliest one's
  time. It changes only the bits that they dispute, and leaves at least `min_unspent_bits` unspent.
- A delivery passes the checksum. If it has no voted bits, no other choice of the disputed ones
  does. (*)
- A delivery only has voted bits if `vote_distance` is set. It then has at least three sources, and
  is the only packet that passes and follows their majority on every bit that isn't open. (*)
- An intact reception is never lost. By `finish`, its bytes have been delivered with a time that's
  within a window of its own. (*)
- The same bytes aren't delivered twice within a window.
- A muted reception is only ever delivered by itself, unchanged, and has its outcome after two
  windows. Just a muted gateway's losses have the cause `muted`.
- A reception's `bit_errors` are the bits in which it differs from the delivered packet that it's
  matched with, and the tallies add up just what the outcomes say.
- `advance` and `finish` never loop forever.

These are proved of the parts:
- A packet from `repair` or `vote` keeps the same rules for its bits as a delivery does. If copies
  of one size have just one such packet, `repair` returns it, and a combiner finds it for any group
  that it chose to repair. A refusal for too few copies to vote, too many disputes, no solution or
  several is true, and `vote` has no others for copies that can be compared. (*)
- `passes` agrees with dividing one bit at a time. (*)
- `seal` keeps the payload and makes a packet that passes, supposing that Stet's crc library is
  right. `Checksum` accepts just the models that fit their width and have an odd polynomial.

(*) For packets of over 64 bytes, what these say about passing the checksum supposes that Stet's crc
library divides correctly, which is only tested. Each recovered packet is also checked against the
checksum as the program runs.

These are only tested:
- Which receptions are repaired or vote together, which packet a surplus copy is matched with, the
  other causes of a loss and when outcomes come out all follow the rules in NOTES.md. So a combiner
  that repaired too little would pass the proofs. Tests compare it with two simpler ones, and
  scripts check how many packets it recovers.
- Voting takes nothing away and changes no loss's cause. A muted reception changes no other
  gateway's outcomes, unless it's delivered itself.
- A reception is nearly always matched with the packet that it really came from. That's a guess from
  likeness, which a test compares with what a simulated city sent.
- The built-in CRCs are the catalogs' ones.
- A program that adds the package can be released.
- No input causes a panic, a steady stream takes no more memory as it goes on, and `add` stays quick
  when a gateway's clock is stuck.

## Working on the package
| Where | What it holds |
|-|-|
| mender.stet | All that callers can import |
| proved.stet | The claims about whole streams |
| core/ | The code, starting from combiner.stet, and tests of its parts |
| core/proofs/ | Lemmas, which are never built |
| tests/ | Tests in Stet, their helpers, and the two simpler combiners |
| test/ | Shell scripts that test built programs, where Stet looks for them |
| slow/ | A script that takes minutes, and is run by hand |
| bench/, demo/ | Benchmarks and examples |
| proofs/found/ | Long proof searches that Stet has saved |

A change has to pass `stet prove --thorough`, which takes about two minutes from scratch, and
`stet test --thorough --scripts`. Run a benchmark with a number of packets, as in
`stet build bench/votes.stet -o tmp/votes && tmp/votes 200000`.

package.counts is a profile that makes the package a little faster. After a change to the busy code,
take it again with
`stet build bench/parking.stet -o tmp/parking --profile --for-package -- tmp/parking 50000`.
