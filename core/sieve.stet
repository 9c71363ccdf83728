// Shows that most receptions are new from their gateway and time alone, which is much quicker than
// keeping them in a Roster. Each of the wheel's buckets can have a Bloom filter of those stamps.
import ./entry { Time }
import ./hashing { golden_multiplier }
import ./outcome { Gateway }
import ./wheel { bucket_bits, bucket_count, chain_of }

// With the number of its bucket, a filter fills one cache line.
const filter_words = 7

const no_bucket = Int.min_value()

data Row { bucket: Int = no_bucket, filter: [u64; filter_words] = [0; filter_words] }

pub type Sieve { rows: List<Row> } where rows.size == bucket_count

pub fn Sieve.new() -> Sieve {
  claim every time: Time { not result.covers(time) }

  Sieve { rows: List.filled(bucket_count, Row {}) }
}

pub inline fn row_of(time: Time) -> Size { chain_of(time >> bucket_bits) }

// A stamp sets up to three bits, in one word of its filter.
inline fn bits_of(gateway: Gateway, time: Time) -> (Size, u64) {
  claim result.0 < filter_words and result.1 != 0

  mixed = (gateway *% golden_multiplier +% u64.wrap(time)) *% golden_multiplier
  bits = bit_at(mixed >> 43) | bit_at(mixed >> 49) | bit_at(mixed >> 55)
  (Int(mixed.mul_high(filter_words)), bits)
}

inline fn bit_at(position: u64) -> u64 { u64(1) << Int(position & 63) }

// Returns whether this time's bucket has a filter.
pub inline fn Sieve.covers(self, time: Time) -> Bool {
  @rows[row_of(time)].bucket == time >> bucket_bits
}

pub inline fn Sieve.may_have(self, gateway: Gateway, time: Time) -> Bool {
  claim result == @has_bits(gateway, time)

  (word, bits) = bits_of(gateway, time)
  @rows[row_of(time)].filter[word] & bits == bits
}

pub spec fn Sieve.has_bits(self, gateway: Gateway, time: Time) -> Bool {
  opaque

  (word, bits) = bits_of(gateway, time)
  @rows[row_of(time)].filter[word] & bits == bits
}

// Gives this time's bucket an empty filter, in place of any from an earlier turn of the wheel.
pub inline fn Sieve.start(edit self, time: Time) {
  claim @covers(time) and every gateway: Gateway { not @has_bits(gateway, time) }
  claim @differs_only_at(old self, time)

  @rows[row_of(time)] = Row { bucket: time >> bucket_bits }
}

pub fn Sieve.stop(edit self, time: Time) {
  claim every other: Time { row_of(other) != row_of(time) or not @covers(other) }
  claim @differs_only_at(old self, time)

  @rows[row_of(time)].bucket = no_bucket
}

pub inline fn Sieve.add(edit self, gateway: Gateway, time: Time) {
  claim @has_bits(gateway, time)
  claim every other: Time {
    @covers(other) == (old self).covers(other) and every sender: Gateway {
      if (old self).has_bits(sender, other) { @has_bits(sender, other) }
    }
  }

  (word, bits) = bits_of(gateway, time)
  @rows[row_of(time)].filter[word] |= bits
}

pub spec fn Sieve.differs_only_at(self, before: Sieve, time: Time) -> Bool {
  every other: Time {
    row_of(other) == row_of(time)
      or (@covers(other) == before.covers(other)
        and every gateway: Gateway { @has_bits(gateway, other) == before.has_bits(gateway, other) })
  }
}
