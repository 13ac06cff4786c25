// What follows from the claim on `Mixture.draws`, which says that a draw is only ever dealt at
// `position_of(draw)`. This file is only for proofs.
part of mixture

// However two callers cut the stream up, they find the same draw at a position.
pub proof fn there_is_one_order(mixture: Mixture, a: Draw, b: Draw) {
  require mixture.has(a), mixture.has(b)
  claim (mixture.position_of(a) == mixture.position_of(b)) == (a == b)

  schedule.turns_are_ordered(
    mixture.timeline.last().schedule,
    a.source,
    mixture.turn_of(a),
    b.source,
    mixture.turn_of(b),
  )
}

// The draw at each position is the one that version_1.stet defines.
pub proof fn the_order_never_changes(mixture: Mixture, draw: Draw) {
  require mixture.has(draw)

  spec size = mixture.sources[draw.source].size
  spec turn = mixture.turn_of(draw)
  claim mixture.position_of(draw)
    == version_1.position_of(mixture.sources, mixture.seed, draw.source, turn)
  claim draw.pass == turn / size
  claim draw.record == version_1.record_of(size, mixture.seed, draw.source, turn)

  position_is_version_1(mixture, draw.source, turn)
  spec place = turn - draw.pass * size
  shuffle.order_is_version_1(
    mixture.decks[draw.source],
    mixture.key_for(draw.source, draw.pass),
    place,
  )
}

// A mixture that's made again from the same numbers and seed has each draw in the same place,
// whatever its names are.
pub proof fn it_can_be_made_again(first: Mixture, again: Mixture, draw: Draw) {
  require have_same_numbers(first.sources, again.sources), first.seed == again.seed, first.has(draw)
  claim again.has(draw) and again.position_of(draw) == first.position_of(draw)

  a_source_has_its_own_order(first, again, draw)
  the_order_never_changes(first, draw)  // Both mixtures put this turn
  the_order_never_changes(again, draw)  // where version 1 does.
}

// Nor do names change the stream's length, which decides the workers' shares, or any forecast.
pub proof fn names_change_no_forecast(a: Mixture, b: Mixture) {
  require have_same_numbers(a.sources, b.sources), a.seed == b.seed
  claim a.size() == b.size()
  claim every source in 0..a.sources.size { a.runs_out_at(source) == b.runs_out_at(source) }

  prove a.timeline.last().schedule.paces == b.timeline.last().schedule.paces
}

// No weight, limit on passes or other source changes the order of a source's own records.
pub proof fn a_source_has_its_own_order(a: Mixture, b: Mixture, draw: Draw) {
  require a.has(draw), b.has(draw)
  require a.seed == b.seed, a.sources[draw.source].size == b.sources[draw.source].size
  claim a.turn_of(draw) == b.turn_of(draw)

  spec key = a.key_for(draw.source, draw.pass)
  spec place = place_of(a.decks[draw.source], key, draw.record)
  shuffle.order_is_version_1(a.decks[draw.source], key, place)
  shuffle.order_is_version_1(b.decks[draw.source], key, place)
  place_is_found(b.decks[draw.source], key, place)
}

// Every record of every pass is somewhere in the stream.
pub proof fn nothing_is_left_out(mixture: Mixture, draw: Draw) {
  require mixture.has(draw)
  claim 0 <= mixture.position_of(draw) < mixture.size()

  schedule.turn_is_in_stream(mixture.timeline.last().schedule, draw.source, mixture.turn_of(draw))
}

// Before a record comes again, all of its source's records have come in the earlier pass.
pub proof fn no_early_repeat(mixture: Mixture, first: Draw, again: Draw, other_record: Int) {
  require mixture.has(first), mixture.has(again)
  require first.source == again.source, first.record == again.record
  require mixture.position_of(first) < mixture.position_of(again)
  require 0 <= other_record < mixture.sources[first.source].size

  spec other = Draw { ..first, record: other_record }
  claim first.pass < again.pass
  claim mixture.position_of(other) < mixture.position_of(again)

  turns_count_up(mixture, first, again)
  turns_count_up(mixture, other, again)
}

pub proof fn turns_count_up(mixture: Mixture, a: Draw, b: Draw) {
  require mixture.has(a), mixture.has(b), a.source == b.source
  claim (mixture.position_of(a) < mixture.position_of(b))
    == (mixture.turn_of(a) < mixture.turn_of(b))
  claim if a.pass < b.pass { mixture.position_of(a) < mixture.position_of(b) }

  schedule.turns_are_ordered(
    mixture.timeline.last().schedule,
    a.source,
    mixture.turn_of(a),
    b.source,
    mixture.turn_of(b),
  )
}

// A source is only dealt while its count, divided by its weight, is less than what any other source
// would reach with its own next draw. That holds whichever other sources have run out.
pub proof fn weights_are_kept(mixture: Mixture, early: Draw, late: Draw) {
  require mixture.has(early), mixture.has(late)
  require mixture.position_of(early) < mixture.position_of(late)
  claim mixture.turn_of(early) * mixture.sources[late.source].weight
    < (mixture.turn_of(late) + 1) * mixture.sources[early.source].weight

  schedule.turns_are_ordered(
    mixture.timeline.last().schedule,
    early.source,
    mixture.turn_of(early),
    late.source,
    mixture.turn_of(late),
  )
}

// None of a source's draws is at or after the forecast.
pub proof fn forecast_is_not_early(mixture: Mixture, draw: Draw) {
  require mixture.has(draw)
  claim mixture.position_of(draw) < mixture.runs_out_at(draw.source)

  spec last = mixture.timeline.last().schedule.paces[draw.source].turns - 1
  schedule.turns_are_ordered(
    mixture.timeline.last().schedule,
    draw.source,
    last,
    draw.source,
    mixture.turn_of(draw),
  )
}

// The draw just before the forecast is that source's, unless it has none.
pub proof fn forecast_is_not_late(mixture: Mixture, source: Int, draw: Draw) {
  require 0 <= source < mixture.sources.size

  spec end = mixture.runs_out_at(source)
  claim 0 <= end <= mixture.size()
  claim if mixture.has(draw) and mixture.position_of(draw) == end - 1 { draw.source == source }

  spec last = mixture.timeline.last().schedule.paces[source].turns - 1
  if last >= 0 {
    schedule.turn_is_in_stream(mixture.timeline.last().schedule, source, last)
  }

  if last >= 0 and mixture.has(draw) {
    schedule.turns_are_ordered(
      mixture.timeline.last().schedule,
      source,
      last,
      draw.source,
      mixture.turn_of(draw),
    )
  }
}

// A checkpoint's bytes are the ones that version_1_names.stet defines. With no names, they're the
// ones that version_1.stet defines.
pub proof fn checkpoints_never_change(mixture: Mixture, saved: [u8], position: Int) {
  claim mixture.is_checkpoint(saved, position)
    == version_1_names.is_checkpoint(saved, mixture.sources, mixture.seed, position)
  claim if version_1_names.are_unnamed(mixture.sources) {
    mixture.is_checkpoint(saved, position)
      == version_1.is_checkpoint(saved, mixture.sources, mixture.seed, position)
  }
}

// A checkpoint that was made with no names, as all of the first version's were, is accepted by any
// mixture with the same numbers and seed.
pub proof fn a_job_can_take_up_names(before: [Source], now: Mixture, saved: [u8], position: Int) {
  require version_1.is_checkpoint(saved, before, now.seed, position)
  require have_same_numbers(before, now.sources)
  claim now.accepts(saved, position)

  settings_ignore_names(before, now.sources, now.seed)
}

// A mixture that's made again from the same sources and seed has the first one's checkpoints.
pub proof fn a_checkpoint_outlives_its_mixture(
  first: Mixture,
  again: Mixture,
  saved: [u8],
  position: Int,
) {
  require first.sources == again.sources, first.seed == again.seed
  claim again.size() == first.size()
  claim again.is_checkpoint(saved, position) == first.is_checkpoint(saved, position)
}

// Every bit of the seed, the numbers and the names is hashed. Say that `b` accepts a checkpoint of
// `a`'s, though they differ in more than `b` having taken up names where `a` had none at all. Then
// the hash has given one answer for two different inputs.
pub proof fn only_a_collision_fools_a_reader(
  a: Mixture,
  b: Mixture,
  saved: [u8],
  a_position: Int,
  b_position: Int,
) {
  require a.seed != b.seed
    or not have_same_numbers(a.sources, b.sources)
    or (a.sources != b.sources and any source in a.sources { source.name != "" })
  require a.is_checkpoint(saved, a_position), b.accepts(saved, b_position)

  spec a_input = version_1_names.settings(a.sources, a.seed)
  spec b_input = if b.is_checkpoint(saved, b_position) {
    version_1_names.settings(b.sources, b.seed)
  } else {
    version_1.settings(b.sources, b.seed)
  }

  claim a_input != b_input and xxh.xxh64_spec(a_input, 0) == xxh.xxh64_spec(b_input, 0)

  spec a_has_names = not version_1_names.are_unnamed(a.sources)
  spec b_has_names =
    not version_1_names.are_unnamed(b.sources) and b.is_checkpoint(saved, b_position)

  // If just one input has names, it ends in a negative number where the other has its passes.
  if a_input == b_input {
    if a_has_names and b_has_names {
      named_settings_say_everything(a.sources, a.seed, b.sources, b.seed)
    } else if not a_has_names and not b_has_names {
      settings_say_every_number(a.sources, a.seed, b.sources, b.seed)
    }
  }
}

// No two passes of a source are shuffled by the same key, however many there are.
pub proof fn each_pass_has_its_own_key(mixture: Mixture, source: Int, early: Int, late: Int) {
  require 0 <= source < mixture.sources.size, 0 <= early < late < mixture.sources[source].passes
  claim mixture.key_for(source, early) != mixture.key_for(source, late)

  chance.indexes_differ(version_1.bits(mixture.shuffle_key, source), early, late)
}

// Nor do two sources have the same key for a pass.
pub proof fn each_source_has_its_own_key(mixture: Mixture, a: Int, b: Int, pass: Int) {
  require 0 <= a < b < mixture.sources.size, 0 <= pass < mixture.sources[a].passes
  claim mixture.key_for(a, pass) != mixture.key_for(b, pass)

  chance.indexes_differ(mixture.shuffle_key, a, b)
  chance.keys_differ(
    version_1.bits(mixture.shuffle_key, a),
    version_1.bits(mixture.shuffle_key, b),
    pass,
  )
}

// Any change of seed changes the key of every pass.
pub proof fn each_seed_has_its_own_keys(a: Mixture, b: Mixture, source: Int, pass: Int) {
  require a.seed != b.seed, 0 <= source < a.sources.size, 0 <= pass < a.sources[source].passes
  claim a.key_for(source, pass) != b.key_for(source, pass)

  chance.keys_differ(u64.wrap(a.seed), u64.wrap(b.seed), 1)
  chance.keys_differ(a.shuffle_key, b.shuffle_key, source)
  chance.keys_differ(
    version_1.bits(a.shuffle_key, source),
    version_1.bits(b.shuffle_key, source),
    pass,
  )
}
