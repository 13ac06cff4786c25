// What follows from the claim on `Mixture.draws`, which says that a draw is only ever dealt at
// `position_of(draw)`. This file is only for proofs.
part of mixture

// However two callers cut the stream up, they find the same draw at a position.
pub proof fn there_is_one_order(mixture: Mixture, a: Draw, b: Draw) {
  require mixture.has(a), mixture.has(b)
  claim (mixture.position_of(a) == mixture.position_of(b)) == (a == b)

  timeline.turns_are_ordered(
    mixture.timeline,
    a.source,
    mixture.turn_of(a),
    b.source,
    mixture.turn_of(b),
  )
}

// The draw at each position is the one that version_1_seeds.stet defines.
pub proof fn the_order_never_changes(mixture: Mixture, draw: Draw) {
  require mixture.has(draw)

  spec pass = mixture.pass(draw.source, draw.pass)
  spec turn = mixture.turn_of(draw)
  claim mixture.position_of(draw)
    == version_1_seeds.position_of(mixture.plan, mixture.seed, draw.source, turn)
  claim draw.pass == turn / pass.size
  claim draw.record == version_1_seeds.record_at(mixture.plan, mixture.seed, pass, turn % pass.size)

  position_is_version_1(mixture, draw.source, turn, mixture.plan.size - 1)
}

// With no new seed, it's the one that version_1_changes.stet defines. With no changes, it's the one
// that version_1.stet defines.
pub proof fn one_seed_keeps_its_order(mixture: Mixture, draw: Draw) {
  require mixture.has(draw), has_one_seed(mixture.plan, mixture.seed)

  spec size = mixture.sources[draw.source].size
  spec turn = mixture.turn_of(draw)
  claim mixture.position_of(draw)
    == version_1_changes.position_of(mixture.plan, mixture.seed, draw.source, turn)
  claim if mixture.plan.size == 1 {
    mixture.position_of(draw)
      == version_1.position_of(mixture.sources, mixture.seed, draw.source, turn)
  }

  claim draw.record == version_1.record_of(size, mixture.seed, draw.source, turn)

  the_order_never_changes(mixture, draw)
  one_seed_keeps_positions(mixture.plan, mixture.seed, draw.source, turn)
  phase_is_from_list(mixture, 0, 0)
  if mixture.plan.size == 1 {
    first_stage_is_version_1(mixture.plan, mixture.seed, draw.source, turn)
  }

  pass_has_one_seed(mixture, 0, draw)
}

// If no later change gives another seed, a pass that a source begins at or after a change is in the
// order that a job made with that change's seed would give it.
pub proof fn a_new_seed_takes_over(mixture: Mixture, at: Int, draw: Draw) {
  require mixture.has(draw), 0 <= at < mixture.plan.size
  require has_one_seed(mixture.plan[at..], mixture.seed_at(at))
  require 0 <= mixture.plan[at].position <= mixture.size()

  spec size = mixture.sources[draw.source].size
  spec count = mixture.counts_at(mixture.plan[at].position)[draw.source]
  claim if count <= draw.pass * size {
    draw.record
      == version_1.record_of(size, mixture.seed_at(at), draw.source, mixture.turn_of(draw))
  }

  phase_is_from_list(mixture, at, draw.source)
  if draw.source < mixture.plan[at].sources.size {
    timeline.count_at_start(mixture.timeline, at, draw.source, count)
  }

  if count <= draw.pass * size { pass_has_one_seed(mixture, at, draw) }
}

// A mixture that's made again from the same numbers, seeds and changes has each draw in the same
// place, whatever its names are.
pub proof fn it_can_be_made_again(first: Mixture, again: Mixture, draw: Draw) {
  require are_same_but_for_names(first.plan, again.plan, first.seed)
  require first.seed == again.seed, first.has(draw)
  claim again.has(draw) and again.position_of(draw) == first.position_of(draw)

  draw_is_shared(first, again, first.plan.size - 1, draw)
}

// Changes at or after a position alter no draw before it, and nor do they end the stream before it.
pub proof fn a_change_alters_no_earlier_draw(a: Mixture, b: Mixture, position: Int, draw: Draw) {
  require are_same_but_for_names(a.past(position), b.past(position), a.seed), a.seed == b.seed
  claim if a.has(draw) and a.position_of(draw) < position {
    b.has(draw) and b.position_of(draw) == a.position_of(draw)
  }

  claim if position <= a.size() { position <= b.size() }

  spec last = a.latest(position)
  size_is_shared(a, b, position)
  if a.has(draw) and a.position_of(draw) < position {
    spec at = a.timeline.phase_of(draw.source, a.turn_of(draw))
    timeline.turn_is_in_stream(a.timeline, draw.source, a.turn_of(draw))
    phase_is_from_list(a, at, 0)
    draw_is_shared(a, b, last, draw)
  }
}

// A position's past has the first sources, and just the changes that are strictly before it.
pub proof fn the_past_is_what_came_before(mixture: Mixture, position: Int, at: Int) {
  require 0 <= at < mixture.plan.size
  claim (at < mixture.past(position).size) == (at == 0 or mixture.plan[at].position < position)

  spec latest = mixture.latest(position)
  phase_is_from_list(mixture, at, 0)
  phase_is_from_list(mixture, latest, 0)
}

// Names don't change the stream's length, which decides the workers' shares, or any forecast.
pub proof fn names_change_no_forecast(a: Mixture, b: Mixture) {
  require are_same_but_for_names(a.plan, b.plan, a.seed), a.seed == b.seed
  claim a.size() == b.size()
  claim every source in 0..a.sources.size { a.runs_out_at(source) == b.runs_out_at(source) } by {
    ends_are_shared(a, b, source)
  }

  phase_is_shared(a, b, a.plan.size - 1)
}

// With no new seed, no weight, limit on passes, change or other source alters the order of a
// source's own records.
pub proof fn a_source_has_its_own_order(a: Mixture, b: Mixture, draw: Draw) {
  require a.has_record(draw), b.has_record(draw)
  require a.seed == b.seed, a.sources[draw.source].size == b.sources[draw.source].size
  require has_one_seed(a.plan, a.seed), has_one_seed(b.plan, b.seed)
  claim a.turn_of(draw) == b.turn_of(draw)

  spec pass = a.pass(draw.source, draw.pass)
  pass_has_one_seed(a, 0, draw)
  pass_has_one_seed(b, 0, draw)
  shuffled_places_stay_apart(
    0,
    pass.size,
    version_1.pass_key(a.seed, draw.source, draw.pass),
    place_of(a.plan, a.seed, pass, draw.record),
    place_of(b.plan, b.seed, pass, draw.record),
  )
}

// Every record of every pass that the last list calls for is somewhere in the stream.
pub proof fn nothing_is_left_out(mixture: Mixture, draw: Draw) {
  require mixture.has_record(draw)

  spec source = mixture.sources[draw.source]
  claim if source.weight > 0 and draw.pass < source.passes { mixture.has(draw) }
  claim if mixture.has(draw) { 0 <= mixture.position_of(draw) < mixture.size() }

  phase_is_from_list(mixture, mixture.plan.size - 1, draw.source)
  if mixture.has(draw) {
    timeline.turn_is_in_stream(mixture.timeline, draw.source, mixture.turn_of(draw))
  }
}

// Nothing is dealt from a source that's paused or has yet to join, or from a pass beyond its limit.
pub proof fn limits_are_kept(mixture: Mixture, draw: Draw) {
  require mixture.has(draw)

  spec sources = mixture.plan[mixture.latest(mixture.position_of(draw) + 1)].sources
  claim draw.source < sources.size
  claim sources[draw.source].weight > 0 and draw.pass < sources[draw.source].passes

  list_of_turn(mixture, draw.source, mixture.turn_of(draw))
  turn_is_allowed(mixture, draw.source, mixture.turn_of(draw))
}

// Before a record comes again, all of its source's records have come in the earlier pass.
pub proof fn no_early_repeat(mixture: Mixture, first: Draw, again: Draw, other_record: Int) {
  require mixture.has(first), mixture.has(again)
  require first.source == again.source, first.record == again.record
  require mixture.position_of(first) < mixture.position_of(again)
  require 0 <= other_record < mixture.sources[first.source].size

  spec other = Draw { ..first, record: other_record }
  claim first.pass < again.pass
  claim mixture.has(other) and mixture.position_of(other) < mixture.position_of(again)

  turns_count_up(mixture, first, again)
  turns_count_up(mixture, other, again)
}

pub proof fn turns_count_up(mixture: Mixture, a: Draw, b: Draw) {
  require mixture.has(a), mixture.has(b), a.source == b.source
  claim (mixture.position_of(a) < mixture.position_of(b))
    == (mixture.turn_of(a) < mixture.turn_of(b))
  claim if a.pass < b.pass { mixture.position_of(a) < mixture.position_of(b) }

  timeline.turns_are_ordered(
    mixture.timeline,
    a.source,
    mixture.turn_of(a),
    b.source,
    mixture.turn_of(b),
  )
}

// A source is only dealt while its count, divided by its weight, is less than what any other source
// would reach with its own next draw. That holds whichever other sources have run out. The counts
// are from the latest change, and it holds even if the next change comes before that other draw.
pub proof fn weights_are_kept(mixture: Mixture, draw: Draw, other: Int) {
  require mixture.has(draw), 0 <= mixture.position_of(draw) < mixture.size()

  spec change = mixture.plan[mixture.latest(mixture.position_of(draw) + 1)]
  spec before = mixture.counts_at(change.position)
  spec now = mixture.counts_at(mixture.position_of(draw))
  claim if 0 <= other < change.sources.size
      and other != draw.source
      and now[other] < change.sources[other].turns() {
    (now[draw.source] - before[draw.source]) * change.sources[other].weight
      < (now[other] - before[other] + 1) * change.sources[draw.source].weight
  }

  spec turn = mixture.turn_of(draw)
  spec at = mixture.timeline.phase_of(draw.source, turn)
  spec phase = mixture.timeline.phases[at]
  list_of_turn(mixture, draw.source, turn)
  phase_is_from_list(mixture, at, draw.source)
  phase_is_from_list(mixture, at, other)
  if 0 <= other < change.sources.size
      and other != draw.source
      and now[other] < change.sources[other].turns() {
    timeline.count_at_start(mixture.timeline, at, draw.source, before[draw.source])
    timeline.count_at_start(mixture.timeline, at, other, before[other])
    timeline.count_at_turn(mixture.timeline, draw.source, turn, now[draw.source])
    timeline.turn_is_in_proportion(mixture.timeline, draw.source, turn, other, now[other])
  }
}

// A source's count takes in just those of its draws that are before the position.
pub proof fn counts_are_exact(mixture: Mixture, draw: Draw, position: Int) {
  require mixture.has(draw), 0 <= position <= mixture.size()

  spec count = mixture.counts_at(position)[draw.source]
  claim (mixture.position_of(draw) < position) == (mixture.turn_of(draw) < count)

  timeline.count_is_exact(mixture.timeline, draw.source, position, count, mixture.turn_of(draw))
}

// None of a source's draws is at or after the forecast.
pub proof fn forecast_is_not_early(mixture: Mixture, draw: Draw) {
  require mixture.has(draw)
  claim mixture.position_of(draw) < mixture.runs_out_at(draw.source)

  spec last = mixture.timeline.turns(draw.source) - 1
  timeline.turns_are_ordered(
    mixture.timeline,
    draw.source,
    last,
    draw.source,
    mixture.turn_of(draw),
  )
}

// The draw just before the forecast is that source's, unless it has none.
pub proof fn forecast_is_not_late(mixture: Mixture, source: Int, draw: Draw) {
  require 0 <= source < mixture.sources.size

  spec end = mixture.runs_out_at(source)
  claim 0 <= end <= mixture.size()
  claim if mixture.has(draw) and mixture.position_of(draw) == end - 1 { draw.source == source }

  spec last = mixture.timeline.turns(source) - 1
  if mixture.has(draw) { nothing_is_left_out(mixture, draw) }
  if last >= 0 { timeline.turn_is_in_stream(mixture.timeline, source, last) }
  if last >= 0 and mixture.has(draw) {
    timeline.turns_are_ordered(mixture.timeline, source, last, draw.source, mixture.turn_of(draw))
  }
}

// A checkpoint's bytes are the ones that version_1_seeds.stet defines. With no new seed before it,
// they're version_1_changes.stet's. With no change before it, they're version_1_names.stet's, and
// with no names either, version_1.stet's.
pub proof fn checkpoints_never_change(mixture: Mixture, saved: [u8], position: Int) {
  spec first = mixture.plan[0].sources
  claim mixture.is_checkpoint(saved, position)
    == version_1_seeds.is_checkpoint(saved, mixture.plan, mixture.seed, position)
  claim if has_one_seed(mixture.past(position), mixture.seed) {
    mixture.is_checkpoint(saved, position)
      == version_1_changes.is_checkpoint(saved, mixture.plan, mixture.seed, position)
  }

  claim if mixture.past(position).size == 1 {
    mixture.is_checkpoint(saved, position)
      == version_1_names.is_checkpoint(saved, first, mixture.seed, position)
  }

  claim if mixture.past(position).size == 1 and version_1_names.are_unnamed(first) {
    mixture.is_checkpoint(saved, position)
      == version_1.is_checkpoint(saved, first, mixture.seed, position)
  }

  if has_one_seed(mixture.past(position), mixture.seed) {
    one_seed_is_version_1(mixture.past(position), mixture.seed)
  }
}

// If none of the lists before a checkpoint had a name, it's accepted by any mixture with the same
// seed, numbers and earlier changes, whether there are any or not.
pub proof fn a_changed_job_can_take_up_names(
  before: Mixture,
  now: Mixture,
  saved: [u8],
  position: Int,
) {
  require before.is_checkpoint(saved, position), have_no_names(before.past(position))
  require are_same_but_for_names(before.past(position), now.past(position), now.seed)
  require before.seed == now.seed
  claim now.accepts(saved, position)

  same_plans_hash_alike(before.past(position), now.past(position), now.seed)
}

// So are the bytes that version_1.stet defines, which jobs saved before there were names. The law
// above can't say that, since it needs a mixture of today's to have written them.
pub proof fn a_job_can_take_up_names(before: [Source], now: Mixture, saved: [u8], position: Int) {
  require version_1.is_checkpoint(saved, before, now.seed, position)
  require have_same_numbers(before, now.plan[0].sources), now.past(position).size == 1
  claim now.accepts(saved, position)

  fingerprint_is_of_plan(now, now.latest(position))
  settings_ignore_names(before, now.plan[0].sources, now.seed)
}

// A mixture that's made again with the same seed and past has the first one's checkpoint, whatever
// changes come later, and whether or not its own give a seed that's in force already.
pub proof fn a_checkpoint_outlives_its_mixture(
  first: Mixture,
  again: Mixture,
  saved: [u8],
  position: Int,
) {
  require are_same_but_for_names(first.past(position), again.past(position), first.seed)
  require have_same_lists(first.past(position), again.past(position)), first.seed == again.seed
  claim if position <= first.size() { position <= again.size() }
  claim again.is_checkpoint(saved, position) == first.is_checkpoint(saved, position)

  size_is_shared(first, again, position)
  same_plans_hash_alike(first.past(position), again.past(position), first.seed)
}

// Every bit of the seed, and of the past's positions, numbers, seeds and names, is hashed. Say that
// `b` accepts a checkpoint of `a`'s, though they differ in more than `b` having taken up names
// where `a` had none at all. Then the hash has given one answer for two different inputs.
pub proof fn only_a_collision_fools_a_reader(
  a: Mixture,
  b: Mixture,
  saved: [u8],
  a_position: Int,
  b_position: Int,
) {
  spec ours = a.past(a_position)
  spec theirs = b.past(b_position)

  require a.seed != b.seed
    or not are_same_but_for_names(ours, theirs, a.seed)
    or (not have_same_lists(ours, theirs) and not have_no_names(ours))
  require a.is_checkpoint(saved, a_position), b.accepts(saved, b_position)

  claim collide(ours, a.seed, theirs, b.seed, b.is_checkpoint(saved, b_position))

  fingerprint_is_of_plan(a, a.latest(a_position))
  fingerprint_is_of_plan(b, b.latest(b_position))
  hashes_say_everything(ours, a.seed, theirs, b.seed, b.is_checkpoint(saved, b_position))
}

// Short of that, a reader that accepts a checkpoint goes to where it was made, in a stream that has
// every earlier draw in the same place.
pub proof fn an_accepted_checkpoint_has_the_same_past(
  a: Mixture,
  b: Mixture,
  saved: [u8],
  a_position: Int,
  b_position: Int,
  draw: Draw,
) {
  require a.is_checkpoint(saved, a_position), b.accepts(saved, b_position)
  require not collide(
    a.past(a_position),
    a.seed,
    b.past(b_position),
    b.seed,
    b.is_checkpoint(saved, b_position),
  )
  claim a_position == b_position
  claim if a.has(draw) and a.position_of(draw) < a_position {
    b.has(draw) and b.position_of(draw) == a.position_of(draw)
  }

  if a.seed != b.seed
      or not are_same_but_for_names(a.past(a_position), b.past(b_position), a.seed) {
    only_a_collision_fools_a_reader(a, b, saved, a_position, b_position)
  }

  a_change_alters_no_earlier_draw(a, b, a_position, draw)
}

// Whether two readers differ in nothing but their workers' numbers, and in whether their changes
// give a seed that's in force already.
pub spec fn agree(a: Reader, b: Reader) -> Bool {
  a.mixture.seed == b.mixture.seed
    and are_same_but_for_names(a.mixture.plan, b.mixture.plan, a.mixture.seed)
    and have_same_lists(a.mixture.plan, b.mixture.plan)
    and a.assignment.workers == b.assignment.workers
    and a.assignment.global_batch_size == b.assignment.global_batch_size
    and a.position == b.position
}

pub proof fn readers_that_agree_have_one_token(a: Reader, b: Reader) {
  require agree(a, b)
  claim a.token() == b.token()

  fingerprint_is_of_plan(a.mixture, a.mixture.plan.size - 1)
  fingerprint_is_of_plan(b.mixture, b.mixture.plan.size - 1)
  same_plans_hash_alike(a.mixture.plan, b.mixture.plan, a.mixture.seed)
}

pub proof fn only_a_collision_fools_a_team(a: Reader, b: Reader) {
  require a.token() == b.token()
  claim agree(a, b) or tokens_collide(a, b)

  if a.team_settings() == b.team_settings() {
    fingerprint_is_of_plan(a.mixture, a.mixture.plan.size - 1)
    fingerprint_is_of_plan(b.mixture, b.mixture.plan.size - 1)
    hashes_say_everything(a.mixture.plan, a.mixture.seed, b.mixture.plan, b.mixture.seed, true)
  }
}

// Short of that, workers with equal tokens have one stream, take the same steps through it, and
// give each draw of a step the same owner, who is the one that `Reader.next` deals it to.
pub proof fn equal_tokens_divide_one_stream(a: Reader, b: Reader, draw: Draw) {
  require a.token() == b.token(), not tokens_collide(a, b)
  claim a.position == b.position and a.mixture.size() == b.mixture.size()
  claim a.assignment.global_batch_size == b.assignment.global_batch_size
  claim a.assignment.workers == b.assignment.workers
  claim if a.mixture.has(draw) {
    b.mixture.has(draw) and b.mixture.position_of(draw) == a.mixture.position_of(draw)
  }

  only_a_collision_fools_a_team(a, b)
  names_change_no_forecast(a.mixture, b.mixture)
  if a.mixture.has(draw) { it_can_be_made_again(a.mixture, b.mixture, draw) }
}

// Whether two different inputs get the same hash, for these readers' tokens or for their plans.
pub spec fn tokens_collide(a: Reader, b: Reader) -> Bool {
  (a.team_settings() != b.team_settings()
      and xxh.xxh64_spec(a.team_settings(), 0) == xxh.xxh64_spec(b.team_settings(), 0))
    or collide(a.mixture.plan, a.mixture.seed, b.mixture.plan, b.mixture.seed, true)
}

// No seed shuffles two passes of a source by the same key, however many there are.
pub proof fn each_pass_has_its_own_key(seed: Int, source: Int, early: Int, late: Int) {
  require 0 <= early < late <= Int.max_value()
  claim version_1.pass_key(seed, source, early) != version_1.pass_key(seed, source, late)

  chance.indexes_differ(version_1.bits(version_1.bits(u64.wrap(seed), 1), source), early, late)
}

// Nor does it give two sources the same key for a pass.
pub proof fn each_source_has_its_own_key(seed: Int, a: Int, b: Int, pass: Int) {
  require 0 <= a < b <= Int.max_value()
  claim version_1.pass_key(seed, a, pass) != version_1.pass_key(seed, b, pass)

  spec key = version_1.bits(u64.wrap(seed), 1)
  chance.indexes_differ(key, a, b)
  chance.keys_differ(version_1.bits(key, a), version_1.bits(key, b), pass)
}

// Any change of seed changes the key of every pass.
pub proof fn each_seed_has_its_own_keys(a: Int, b: Int, source: Int, pass: Int) {
  require Int.min_value() <= a < b <= Int.max_value()
  claim version_1.pass_key(a, source, pass) != version_1.pass_key(b, source, pass)

  spec a_key = version_1.bits(u64.wrap(a), 1)
  spec b_key = version_1.bits(u64.wrap(b), 1)
  chance.keys_differ(u64.wrap(a), u64.wrap(b), 1)
  chance.keys_differ(a_key, b_key, source)
  chance.keys_differ(version_1.bits(a_key, source), version_1.bits(b_key, source), pass)
}
