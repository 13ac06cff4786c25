// Which checkpoints a mixture writes and accepts. The claims on `Reader.checkpoint` and
// `Reader.restore` tie the code to `is_checkpoint` and `accepts`, and these say what those mean.
part of mixture

// A position's past has the first sources, and just the changes that are strictly before it.
pub proof fn the_past_is_what_came_before(mixture: Mixture, position: Int, at: Int) {
  require 0 <= at < mixture.plan.size
  claim (at < mixture.past(position).size) == (at == 0 or mixture.plan[at].position < position)

  spec latest = mixture.latest(position)
  phase_is_from_list(mixture, at, 0)
  phase_is_from_list(mixture, latest, 0)
}

// A checkpoint's bytes are the ones that version_1_seeds.stet defines. With no new seed before it,
// they're version_1_changes.stet's. With no change before it, they're version_1_names.stet's, and
// with no names either, version_1.stet's.
pub proof fn checkpoints_never_change(mixture: Mixture, saved: [u8], position: Int) {
  spec first = mixture.plan[0].sources
  claim mixture.is_checkpoint(saved, position)
    == version_1_seeds.is_checkpoint(saved, mixture.plan, mixture.seed, position)
  claim if has_one_seed(mixture.past(position), mixture.seed) {
    mixture.is_checkpoint(saved, position)
      == version_1_changes.is_checkpoint(saved, mixture.plan, mixture.seed, position)
  }

  claim if mixture.past(position).size == 1 {
    mixture.is_checkpoint(saved, position)
      == version_1_names.is_checkpoint(saved, first, mixture.seed, position)
  }

  claim if mixture.past(position).size == 1 and version_1_names.are_unnamed(first) {
    mixture.is_checkpoint(saved, position)
      == version_1.is_checkpoint(saved, first, mixture.seed, position)
  }

  if has_one_seed(mixture.past(position), mixture.seed) {
    one_seed_is_version_1(mixture.past(position), mixture.seed)
  }
}

// A mixture that's made again with the same seed and past has the first one's checkpoint, whatever
// changes come later, and whether or not its own give a seed that's in force already.
pub proof fn a_checkpoint_outlives_its_mixture(
  first: Mixture,
  again: Mixture,
  saved: [u8],
  position: Int,
) {
  require are_same_but_for_names(first.past(position), again.past(position), first.seed)
  require have_same_lists(first.past(position), again.past(position)), first.seed == again.seed
  claim if position <= first.size() { position <= again.size() }
  claim again.is_checkpoint(saved, position) == first.is_checkpoint(saved, position)

  size_is_shared(first, again, position)
  same_plans_hash_alike(first.past(position), again.past(position), first.seed)
}

// If none of the lists before a checkpoint had a name, it's accepted by any mixture with the same
// seed, numbers and earlier changes, whether there are any or not.
pub proof fn a_changed_job_can_take_up_names(
  before: Mixture,
  now: Mixture,
  saved: [u8],
  position: Int,
) {
  require before.is_checkpoint(saved, position), have_no_names(before.past(position))
  require are_same_but_for_names(before.past(position), now.past(position), now.seed)
  require before.seed == now.seed
  claim now.accepts(saved, position)

  same_plans_hash_alike(before.past(position), now.past(position), now.seed)
}

// So are the bytes that version_1.stet defines, which jobs saved before there were names. The law
// above can't say that, since it needs a mixture of today's to have written them.
pub proof fn a_job_can_take_up_names(before: [Source], now: Mixture, saved: [u8], position: Int) {
  require version_1.is_checkpoint(saved, before, now.seed, position)
  require have_same_numbers(before, now.plan[0].sources), now.past(position).size == 1
  claim now.accepts(saved, position)

  fingerprint_is_of_plan(now, now.latest(position))
  settings_ignore_names(before, now.plan[0].sources, now.seed)
}

// Every bit of the seed, and of the past's positions, numbers, seeds and names, is hashed. Say that
// `b` accepts a checkpoint of `a`'s, though they differ in more than `b` having taken up names
// where `a` had none at all. Then the hash has given one answer for two different inputs.
pub proof fn only_a_collision_fools_a_reader(
  a: Mixture,
  b: Mixture,
  saved: [u8],
  a_position: Int,
  b_position: Int,
) {
  spec ours = a.past(a_position)
  spec theirs = b.past(b_position)

  require a.seed != b.seed
    or not are_same_but_for_names(ours, theirs, a.seed)
    or (not have_same_lists(ours, theirs) and not have_no_names(ours))
  require a.is_checkpoint(saved, a_position), b.accepts(saved, b_position)

  claim collide(ours, a.seed, theirs, b.seed, b.is_checkpoint(saved, b_position))

  fingerprint_is_of_plan(a, a.latest(a_position))
  fingerprint_is_of_plan(b, b.latest(b_position))
  hashes_say_everything(ours, a.seed, theirs, b.seed, b.is_checkpoint(saved, b_position))
}

// Short of that, a reader that accepts a checkpoint goes to where it was made, in a stream that has
// every earlier draw in the same place.
pub proof fn an_accepted_checkpoint_has_the_same_past(
  a: Mixture,
  b: Mixture,
  saved: [u8],
  a_position: Int,
  b_position: Int,
  draw: Draw,
) {
  require a.is_checkpoint(saved, a_position), b.accepts(saved, b_position)
  require not collide(
    a.past(a_position),
    a.seed,
    b.past(b_position),
    b.seed,
    b.is_checkpoint(saved, b_position),
  )
  claim a_position == b_position
  claim if a.has(draw) and a.position_of(draw) < a_position {
    b.has(draw) and b.position_of(draw) == a.position_of(draw)
  }

  if a.seed != b.seed
      or not are_same_but_for_names(a.past(a_position), b.past(b_position), a.seed) {
    only_a_collision_fools_a_reader(a, b, saved, a_position, b_position)
  }

  a_change_alters_no_earlier_draw(a, b, a_position, draw)
}
