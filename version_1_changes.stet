// Defines the order and the checkpoints of a mixture that has changes. This file is only for
// proofs.
//
// A plan is the first sources, written as a change at 0, and then the changes. Saved checkpoints
// depend on every line here too, so never edit one to get a proof to pass, and don't call the code
// from here. Which record a turn deals is still what version_1.stet says.
import crc
import ./mixture { Change, Source }
import ./version_1 { bits, count_before, hash, time_of, word }
import ./version_1_names

// Whether these bytes are the checkpoint for this position.
pub spec fn is_checkpoint(saved: [u8], plan: [Change], seed: Int, position: Int) -> Bool {
  require plan.size > 0

  saved.size == 24
    and saved.load_be32(0) == 0x4d49_5831
    and saved.load_be64(4) == hash(settings(plan[..latest(plan, position) + 1], seed, true))
    and saved.load_be64(12) == position
    and saved.load_be32(20) == crc.crc32_of(0, saved[..20])
}

// The index of the last change that's strictly before this position, or else of the first sources.
pub spec fn latest(plan: [Change], position: Int) -> Int {
  plan.find_last_where(change => change.position < position) else 0
}

// What a checkpoint hashes. After a change, that's its sources, its position, the hash from before
// it, and a word that's neither a number of passes nor a negated number of sources.
pub spec fn settings(plan: [Change], seed: Int, with_names: Bool) -> [u8] {
  require plan.size > 0

  last = plan[plan.size - 1]
  own = list_settings(last.sources, seed, with_names)
  if plan.size == 1 { return own }
  earlier = hash(settings(plan[..plan.size - 1], seed, with_names))
  own + word(last.position) + word(Int(earlier)) + word(1 << 63)
}

pub spec fn list_settings(sources: [Source], seed: Int, with_names: Bool) -> [u8] {
  if with_names {
    version_1_names.settings(sources, seed)
  } else {
    version_1.settings(sources, seed)
  }
}

// Where a source's turn is in the stream. Its turns count from 0, through every pass and change.
pub spec fn position_of(plan: [Change], seed: Int, source: Int, turn: Int) -> Int {
  require plan.size > 0

  last = stage(plan, seed)
  if plan.size > 1 and turn < last.had(source) {
    position_of(plan[..plan.size - 1], seed, source, turn)
  } else {
    last.position_of(source, turn - last.had(source))
  }
}

// The stream from `start` on, if no later change comes. `dealt` is each source's turns before that.
pub spec data Stage {
  start: Int,
  key: u64,
  weights: List<Int>,
  limits: List<Int>,
  dealt: List<Int>,
}

// The stage that a plan's last change begins.
pub spec fn stage(plan: [Change], seed: Int) -> Stage {
  require plan.size > 0

  last = plan[plan.size - 1]
  Stage {
    start: last.position,
    key: bits(u64.wrap(seed), -last.position),
    weights: last.sources.map(source => source.weight),
    limits: last.sources.map(source => limit(source)),
    dealt: if plan.size == 1 {
      []
    } else {
      stage(plan[..plan.size - 1], seed).counts_at(last.position)
    },
  }
}

pub spec fn limit(source: Source) -> Int {
  if source.weight > 0 and source.size > 0 and source.passes > 0 {
    source.size * source.passes
  } else {
    0
  }
}

pub spec fn Stage.weight(self, source: Int) -> Int { @weights.get(source) else 0 }

pub spec fn Stage.had(self, source: Int) -> Int { @dealt.get(source) else 0 }

pub spec fn Stage.left(self, source: Int) -> Int {
  max((@limits.get(source) else 0) - @had(source), 0)
}

// The length of the stream.
pub spec fn Stage.end(self) -> Int {
  @start + range_list(0, @limits.size).sum(source => @left(source))
}

// The clock starts again at each stage, and the turns that are left are numbered from 0 again.
// They're dealt in order of time, and a tie goes to the source that's listed first.
pub spec fn Stage.position_of(self, source: Int, number: Int) -> Int {
  time = time_of(bits(@key, source), @weight(source), number)
  @start + range_list(0, @limits.size).sum(other => {
    @turns_before(other, if other < source { time + 1 } else { time })
  })
}

pub spec fn Stage.turns_before(self, source: Int, time: Int) -> Int {
  count_before(bits(@key, source), @weight(source), @left(source), time)
}

pub spec fn Stage.counts_at(self, position: Int) -> List<Int> {
  range_list(0, @limits.size).map(source => @had(source) + @count(source, @left(source), position))
}

// How many of a source's first `turns` turns in this stage are before the position.
pub spec fn Stage.count(self, source: Int, turns: Int, position: Int) -> Int {
  if turns <= 0 { return 0 }
  @count(source, turns - 1, position)
    + if @position_of(source, turns - 1) < position { 1 } else { 0 }
}
