// Defines what "MIX1" in a checkpoint stands for. This file is only for proofs.
//
// The code is proved to give these answers, so it can be rewritten freely without changing the
// order. Saved checkpoints depend on every line here, so never edit one to get a proof to pass, and
// don't call the code from here. Another order needs another tag in checkpoint.stet.
import crc
import splitmix
import xxh
import ./mixture { Source }

// Whether these bytes are the checkpoint for this position.
pub spec fn is_checkpoint(saved: [u8], sources: [Source], seed: Int, position: Int) -> Bool {
  saved.size == 24
    and saved.load_be32(0) == 0x4d49_5831
    and saved.load_be64(4) == hash(settings(sources, seed))
    and saved.load_be64(12) == position
    and saved.load_be32(20) == crc.crc32_of(0, saved[..20])
}

pub spec fn hash(bytes: [u8]) -> u64 { xxh.xxh64_spec(bytes, 0) }

// What a checkpoint hashes: the seed, and then each source's three numbers, in 8 bytes each.
pub spec fn settings(sources: [Source], seed: Int) -> [u8] {
  claim result.size == 8 + 24 * sources.size

  last = sources.last() else return word(seed)
  settings(sources[..sources.size - 1], seed)
    + word(last.size)
    + word(last.weight)
    + word(last.passes)
}

pub spec fn word(number: Int) -> [u8] { big_endian_bytes(Int(u64.wrap(number)), 8) }

// The record that a source deals at this turn. Its turns count from 0, through all of its passes.
pub spec fn record_of(size: Int, seed: Int, source: Int, turn: Int) -> Int {
  require 0 < size <= Int.max_value(), turn >= 0

  record_at(size, pass_key(seed, source, turn / size), turn % size)
}

// Where that turn is in the stream, which has all the sources' turns in order of time. A tie goes
// to the source that's listed first.
pub spec fn position_of(sources: [Source], seed: Int, source: Int, turn: Int) -> Int {
  require 0 <= source < sources.size

  time = time_of(pace_key(seed, source), sources[source].weight, turn)
  range_list(0, sources.size).sum(other => {
    turns_before(sources, seed, other, if other < source { time + 1 } else { time })
  })
}

// How many of a source's turns are earlier than this time.
pub spec fn turns_before(sources: [Source], seed: Int, source: Int, time: Int) -> Int {
  own = sources.get(source) else return 0
  turns = if own.weight > 0 and own.size > 0 and own.passes > 0 { own.size * own.passes } else { 0 }
  count_before(pace_key(seed, source), own.weight, turns, time)
}

pub spec fn count_before(key: u64, weight: Int, turns: Int, time: Int) -> Int {
  if turns <= 0 { return 0 }
  count_before(key, weight, turns - 1, time)
    + if time_of(key, weight, turns - 1) < time { 1 } else { 0 }
}

// Each 2^63 ticks have `weight` equal slots, and a turn is at a random time in its own slot.
pub spec fn time_of(key: u64, weight: Int, turn: Int) -> Int {
  if weight <= 0 { return 0 }
  ((1 << 63) * turn + below(key, turn, (1 << 63) - weight) + weight - 1) / weight
}

pub spec fn pace_key(seed: Int, source: Int) -> u64 { bits(bits(u64.wrap(seed), 0), source) }

pub spec fn pass_key(seed: Int, source: Int, pass: Int) -> u64 {
  bits(bits(bits(u64.wrap(seed), 1), source), pass)
}

// SplitMix64's numbers, counted from 0, for a generator whose state starts as the key.
pub spec fn bits(key: u64, index: Int) -> u64 {
  splitmix.mix(key +% (u64.wrap(index) +% 1) *% 0x9e37_79b9_7f4a_7c15)
}

pub spec fn below(key: u64, index: Int, limit: Int) -> Int {
  Int(bits(key, index)) * limit / (1 << 64)
}

// The record that a shuffle puts at this place.
pub spec fn record_at(size: Int, key: u64, place: Int) -> Int {
  require 0 <= place < size <= Int.max_value()

  after_rounds(size, width_for(size), key, place, rounds_for(size))
}

pub spec fn rounds_for(size: Int) -> Int {
  if size < 100 { 24 } else { 8 }
}

// Records are laid out in rows of this width, and the last row may be short.
pub spec fn width_for(size: Int) -> Int {
  require 0 <= size <= Int.max_value()
  claim result > 0

  max(size.isqrt() + size.isqrt() % 2, 2)
}

// Each round rotates every row and then every column, by a random amount of its own.
pub spec fn after_rounds(size: Int, width: Int, key: u64, place: Int, rounds: Int) -> Int {
  require width > 0

  if rounds <= 0 { return place }
  before = after_rounds(size, width, key, place, rounds - 1)
  between = along_row(size, width, bits(key, 2 * rounds - 2), before)
  along_column(size, width, bits(key, 2 * rounds - 1), between)
}

pub spec fn along_row(size: Int, width: Int, key: u64, place: Int) -> Int {
  require width > 0

  row = place / width
  length = min(width, size - row * width)
  row * width + rotated(place % width, below(key, row, length), length)
}

pub spec fn along_column(size: Int, width: Int, key: u64, place: Int) -> Int {
  require width > 0

  column = place % width
  length = size / width + if column < size % width { 1 } else { 0 }
  rotated(place / width, below(key, column, length), length) * width + column
}

pub spec fn rotated(index: Int, amount: Int, length: Int) -> Int {
  if index + amount < length { index + amount } else { index + amount - length }
}
