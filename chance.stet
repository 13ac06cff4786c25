// Random numbers that are looked up by a key and an index, so that any part of a stream can be
// worked out without the parts before it.
import splitmix
import ./version_1

part proofs/chance

// Returns 64 random bits, which can also serve as a key for further lookups.
pub fn bits(key: u64, index: Int) -> u64 {
  claim result == version_1.bits(key, index)

  splitmix.mix(key +% (u64.wrap(index) +% 1) *% splitmix.increment)
}

// Returns a random number from 0 to limit - 1.
pub fn below(key: u64, index: Int, limit: Int) -> Int {
  require limit > 0
  claim never panics
  claim 0 <= result < limit
  claim result == version_1.below(key, index, limit)

  Int((i128(bits(key, index)) * limit) >> 64)
}

// The rest of this file is only for proofs.

// Neither two indexes with one key, nor two keys with one index, ever give the same bits.
pub proof fn indexes_differ(key: u64, a: Int, b: Int) {
  require 0 <= a < b <= Int.max_value()
  claim version_1.bits(key, a) != version_1.bits(key, b)

  spec x = u64.wrap(a) +% 1
  spec y = u64.wrap(b) +% 1
  products_differ(x, y, splitmix.increment, 0xf1de_83e1_9937_733d)
  mix_keeps_apart(key +% x *% splitmix.increment, key +% y *% splitmix.increment)
}

pub proof fn keys_differ(a: u64, b: u64, index: Int) {
  require a != b
  claim version_1.bits(a, index) != version_1.bits(b, index)

  spec offset = (u64.wrap(index) +% 1) *% splitmix.increment
  mix_keeps_apart(a +% offset, b +% offset)
}
