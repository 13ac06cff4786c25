// Random numbers that are looked up by a key and an index, so that any part of a stream can be
// worked out without the parts before it.
import splitmix
import ./version_1

// Returns 64 random bits, which can also serve as a key for further lookups.
pub fn bits(key: u64, index: Int) -> u64 {
  claim result == version_1.bits(key, index)

  splitmix.mix(key +% (u64.wrap(index) +% 1) *% splitmix.increment)
}

// Returns a random number from 0 to limit - 1.
pub fn below(key: u64, index: Int, limit: Int) -> Int {
  require limit > 0
  claim never panics
  claim 0 <= result < limit
  claim result == version_1.below(key, index, limit)

  Int((i128(bits(key, index)) * limit) >> 64)
}
