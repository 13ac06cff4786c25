// Where each draw is in the stream. These follow from the claims on `Mixture.draws` and
// `Reader.next`, which say that a draw is only ever dealt at `position_of(draw)`.
part of mixture

// However two callers cut the stream up, they find the same draw at a position.
pub proof fn there_is_one_order(mixture: Mixture, a: Draw, b: Draw) {
  require mixture.has(a), mixture.has(b)
  claim (mixture.position_of(a) == mixture.position_of(b)) == (a == b)

  timeline.turns_are_ordered(
    mixture.timeline,
    a.source,
    mixture.turn_of(a),
    b.source,
    mixture.turn_of(b),
  )
}

pub proof fn turns_count_up(mixture: Mixture, a: Draw, b: Draw) {
  require mixture.has(a), mixture.has(b), a.source == b.source
  claim (mixture.position_of(a) < mixture.position_of(b))
    == (mixture.turn_of(a) < mixture.turn_of(b))
  claim if a.pass < b.pass { mixture.position_of(a) < mixture.position_of(b) }

  timeline.turns_are_ordered(
    mixture.timeline,
    a.source,
    mixture.turn_of(a),
    b.source,
    mixture.turn_of(b),
  )
}

// Before a record comes again, all of its source's records have come in the earlier pass.
pub proof fn no_early_repeat(mixture: Mixture, first: Draw, again: Draw, other_record: Int) {
  require mixture.has(first), mixture.has(again)
  require first.source == again.source, first.record == again.record
  require mixture.position_of(first) < mixture.position_of(again)
  require 0 <= other_record < mixture.sources[first.source].size

  spec other = Draw { ..first, record: other_record }
  claim first.pass < again.pass
  claim mixture.has(other) and mixture.position_of(other) < mixture.position_of(again)

  turns_count_up(mixture, first, again)
  turns_count_up(mixture, other, again)
}

// The draw at each position is the one that version_1_seeds.stet defines.
pub proof fn the_order_never_changes(mixture: Mixture, draw: Draw) {
  require mixture.has(draw)

  spec pass = mixture.pass(draw.source, draw.pass)
  spec turn = mixture.turn_of(draw)
  claim mixture.position_of(draw)
    == version_1_seeds.position_of(mixture.plan, mixture.seed, draw.source, turn)
  claim draw.pass == turn / pass.size
  claim draw.record == version_1_seeds.record_at(mixture.plan, mixture.seed, pass, turn % pass.size)

  position_is_version_1(mixture, draw.source, turn, mixture.plan.size - 1)
}

// With no new seed, it's the one that version_1_changes.stet defines. With no changes, it's the one
// that version_1.stet defines.
pub proof fn one_seed_keeps_its_order(mixture: Mixture, draw: Draw) {
  require mixture.has(draw), has_one_seed(mixture.plan, mixture.seed)

  spec size = mixture.sources[draw.source].size
  spec turn = mixture.turn_of(draw)
  claim mixture.position_of(draw)
    == version_1_changes.position_of(mixture.plan, mixture.seed, draw.source, turn)
  claim if mixture.plan.size == 1 {
    mixture.position_of(draw)
      == version_1.position_of(mixture.sources, mixture.seed, draw.source, turn)
  }

  claim draw.record == version_1.record_of(size, mixture.seed, draw.source, turn)

  the_order_never_changes(mixture, draw)
  one_seed_keeps_positions(mixture.plan, mixture.seed, draw.source, turn)
  phase_is_from_list(mixture, 0, 0)
  if mixture.plan.size == 1 {
    first_stage_is_version_1(mixture.plan, mixture.seed, draw.source, turn)
  }

  pass_has_one_seed(mixture, 0, draw)
}

// If no later change gives another seed, a pass that a source begins at or after a change is in the
// order that a job made with that change's seed would give it.
pub proof fn a_new_seed_takes_over(mixture: Mixture, at: Int, draw: Draw) {
  require mixture.has(draw), 0 <= at < mixture.plan.size
  require has_one_seed(mixture.plan[at..], mixture.seed_at(at))
  require 0 <= mixture.plan[at].position <= mixture.size()

  spec size = mixture.sources[draw.source].size
  spec count = mixture.counts_at(mixture.plan[at].position)[draw.source]
  claim if count <= draw.pass * size {
    draw.record
      == version_1.record_of(size, mixture.seed_at(at), draw.source, mixture.turn_of(draw))
  }

  phase_is_from_list(mixture, at, draw.source)
  if draw.source < mixture.plan[at].sources.size {
    timeline.count_at_start(mixture.timeline, at, draw.source, count)
  }

  if count <= draw.pass * size { pass_has_one_seed(mixture, at, draw) }
}

// With no new seed, no weight, limit on passes, change or other source alters the order of a
// source's own records.
pub proof fn a_source_has_its_own_order(a: Mixture, b: Mixture, draw: Draw) {
  require a.has_record(draw), b.has_record(draw)
  require a.seed == b.seed, a.sources[draw.source].size == b.sources[draw.source].size
  require has_one_seed(a.plan, a.seed), has_one_seed(b.plan, b.seed)
  claim a.turn_of(draw) == b.turn_of(draw)

  spec pass = a.pass(draw.source, draw.pass)
  pass_has_one_seed(a, 0, draw)
  pass_has_one_seed(b, 0, draw)
  shuffled_places_stay_apart(
    0,
    pass.size,
    version_1.pass_key(a.seed, draw.source, draw.pass),
    place_of(a.plan, a.seed, pass, draw.record),
    place_of(b.plan, b.seed, pass, draw.record),
  )
}

// A mixture that's made again from the same numbers, seeds and changes has each draw in the same
// place, whatever its names are.
pub proof fn it_can_be_made_again(first: Mixture, again: Mixture, draw: Draw) {
  require are_same_but_for_names(first.plan, again.plan, first.seed)
  require first.seed == again.seed, first.has(draw)
  claim again.has(draw) and again.position_of(draw) == first.position_of(draw)

  draw_is_shared(first, again, first.plan.size - 1, draw)
}

// Changes at or after a position alter no draw before it, and nor do they end the stream before it.
pub proof fn a_change_alters_no_earlier_draw(a: Mixture, b: Mixture, position: Int, draw: Draw) {
  require are_same_but_for_names(a.past(position), b.past(position), a.seed), a.seed == b.seed
  claim if a.has(draw) and a.position_of(draw) < position {
    b.has(draw) and b.position_of(draw) == a.position_of(draw)
  }

  claim if position <= a.size() { position <= b.size() }

  spec last = a.latest(position)
  size_is_shared(a, b, position)
  if a.has(draw) and a.position_of(draw) < position {
    spec at = a.timeline.phase_of(draw.source, a.turn_of(draw))
    timeline.turn_is_in_stream(a.timeline, draw.source, a.turn_of(draw))
    phase_is_from_list(a, at, 0)
    draw_is_shared(a, b, last, draw)
  }
}
