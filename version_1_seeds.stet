// Defines the order and the checkpoints of a mixture whose changes may give seeds. This file is
// only for proofs.
//
// Plans and stages are those of version_1_changes.stet, but each change uses the seed in force in
// place of the job's first. Saved checkpoints depend on every line here too, so never edit one to
// get a proof to pass, and don't call the code from here.
import crc
import ./mixture { Change }
import ./version_1 { bits, hash, pass_key, word }
import ./version_1_changes { Stage, latest, limit, list_settings }

// The seed that's in force after a plan's last change, in a job whose first is `seed`.
pub spec fn seed_of(plan: [Change], seed: Int) -> Int {
  if plan.size <= 1 { return seed }
  plan[plan.size - 1].seed else seed_of(plan[..plan.size - 1], seed)
}

// Whether these bytes are the checkpoint for this position.
pub spec fn is_checkpoint(saved: [u8], plan: [Change], seed: Int, position: Int) -> Bool {
  require plan.size > 0

  saved.size == 24
    and saved.load_be32(0) == 0x4d49_5831
    and saved.load_be64(4) == hash(settings(plan[..latest(plan, position) + 1], seed, true))
    and saved.load_be64(12) == position
    and saved.load_be32(20) == crc.crc32_of(0, saved[..20])
}

// What a checkpoint hashes. It has the seed in force, and not whether the change gave it.
pub spec fn settings(plan: [Change], seed: Int, with_names: Bool) -> [u8] {
  require plan.size > 0

  last = plan[plan.size - 1]
  own = list_settings(last.sources, seed_of(plan, seed), with_names)
  if plan.size == 1 { return own }
  earlier = hash(settings(plan[..plan.size - 1], seed, with_names))
  own + word(last.position) + word(Int(earlier)) + word(1 << 63)
}

// Where a source's turn is in the stream. Its turns count from 0, through every pass and change.
pub spec fn position_of(plan: [Change], seed: Int, source: Int, turn: Int) -> Int {
  require plan.size > 0

  last = stage(plan, seed)
  if plan.size > 1 and turn < last.had(source) {
    position_of(plan[..plan.size - 1], seed, source, turn)
  } else {
    last.position_of(source, turn - last.had(source))
  }
}

// The stage that a plan's last change begins.
pub spec fn stage(plan: [Change], seed: Int) -> Stage {
  require plan.size > 0

  last = plan[plan.size - 1]
  Stage {
    start: last.position,
    key: bits(u64.wrap(seed_of(plan, seed)), -last.position),
    weights: last.sources.map(source => source.weight),
    limits: last.sources.map(source => limit(source)),
    dealt: if plan.size == 1 {
      []
    } else {
      stage(plan[..plan.size - 1], seed).counts_at(last.position)
    },
  }
}

// One pass through a source of `size` records.
pub spec data Pass { source: Int, size: Int, number: Int }

// The record that a pass deals at this place. A new seed rearranges the places that the pass has
// yet to deal, in the order that it had until then. If that's all of them, the pass starts afresh.
pub spec fn record_at(plan: [Change], seed: Int, pass: Pass, place: Int) -> Int {
  require plan.size > 0, pass.size <= Int.max_value()

  earlier = plan[..plan.size - 1]
  key = pass_key(seed_of(plan, seed), pass.source, pass.number)
  dealt = stage(plan, seed).had(pass.source) - pass.number * pass.size
  if plan.size > 1 and seed_of(plan, seed) == seed_of(earlier, seed) {
    record_at(earlier, seed, pass, place)
  } else if plan.size > 1 and dealt > 0 {
    record_at(earlier, seed, pass, shuffled_from(dealt, pass.size, key, place))
  } else {
    shuffled_from(0, pass.size, key, place)
  }
}

// Shuffles the places first..size as if they were a source of their own, and leaves the others.
pub spec fn shuffled_from(first: Int, size: Int, key: u64, place: Int) -> Int {
  require first >= 0, size <= Int.max_value()

  if not (first <= place < size) { return place }
  first + version_1.record_at(size - first, key, place - first)
}
