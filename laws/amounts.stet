// How much of each source is dealt, and by when. These follow from the claims on `Mixture.draws`,
// `counts_at` and `runs_out_at`.
part of mixture

// Every record of every pass that the last list calls for is somewhere in the stream.
pub proof fn nothing_is_left_out(mixture: Mixture, draw: Draw) {
  require mixture.has_record(draw)

  spec source = mixture.sources[draw.source]
  claim if source.weight > 0 and draw.pass < source.passes { mixture.has(draw) }
  claim if mixture.has(draw) { 0 <= mixture.position_of(draw) < mixture.size() }

  phase_is_from_list(mixture, mixture.plan.size - 1, draw.source)
  if mixture.has(draw) {
    timeline.turn_is_in_stream(mixture.timeline, draw.source, mixture.turn_of(draw))
  }
}

// Nothing is dealt from a source that's paused or has yet to join, or from a pass beyond its limit.
pub proof fn limits_are_kept(mixture: Mixture, draw: Draw) {
  require mixture.has(draw)

  spec sources = mixture.plan[mixture.latest(mixture.position_of(draw) + 1)].sources
  claim draw.source < sources.size
  claim sources[draw.source].weight > 0 and draw.pass < sources[draw.source].passes

  list_of_turn(mixture, draw.source, mixture.turn_of(draw))
  turn_is_allowed(mixture, draw.source, mixture.turn_of(draw))
}

// A source is only dealt while its count, divided by its weight, is less than what any other source
// would reach with its own next draw. That holds whichever other sources have run out. The counts
// are from the latest change, and it holds even if the next change comes before that other draw.
pub proof fn weights_are_kept(mixture: Mixture, draw: Draw, other: Int) {
  require mixture.has(draw), 0 <= mixture.position_of(draw) < mixture.size()

  spec change = mixture.plan[mixture.latest(mixture.position_of(draw) + 1)]
  spec before = mixture.counts_at(change.position)
  spec now = mixture.counts_at(mixture.position_of(draw))
  claim if 0 <= other < change.sources.size
      and other != draw.source
      and now[other] < change.sources[other].turns() {
    (now[draw.source] - before[draw.source]) * change.sources[other].weight
      < (now[other] - before[other] + 1) * change.sources[draw.source].weight
  }

  spec turn = mixture.turn_of(draw)
  spec at = mixture.timeline.phase_of(draw.source, turn)
  spec phase = mixture.timeline.phases[at]
  list_of_turn(mixture, draw.source, turn)
  phase_is_from_list(mixture, at, draw.source)
  phase_is_from_list(mixture, at, other)
  if 0 <= other < change.sources.size
      and other != draw.source
      and now[other] < change.sources[other].turns() {
    timeline.count_at_start(mixture.timeline, at, draw.source, before[draw.source])
    timeline.count_at_start(mixture.timeline, at, other, before[other])
    timeline.count_at_turn(mixture.timeline, draw.source, turn, now[draw.source])
    timeline.turn_is_in_proportion(mixture.timeline, draw.source, turn, other, now[other])
  }
}

// A source's count takes in just those of its draws that are before the position.
pub proof fn counts_are_exact(mixture: Mixture, draw: Draw, position: Int) {
  require mixture.has(draw), 0 <= position <= mixture.size()

  spec count = mixture.counts_at(position)[draw.source]
  claim (mixture.position_of(draw) < position) == (mixture.turn_of(draw) < count)

  timeline.count_is_exact(mixture.timeline, draw.source, position, count, mixture.turn_of(draw))
}

// None of a source's draws is at or after the forecast.
pub proof fn forecast_is_not_early(mixture: Mixture, draw: Draw) {
  require mixture.has(draw)
  claim mixture.position_of(draw) < mixture.runs_out_at(draw.source)

  spec last = mixture.timeline.turns(draw.source) - 1
  timeline.turns_are_ordered(
    mixture.timeline,
    draw.source,
    last,
    draw.source,
    mixture.turn_of(draw),
  )
}

// The draw just before the forecast is that source's, unless it has none.
pub proof fn forecast_is_not_late(mixture: Mixture, source: Int, draw: Draw) {
  require 0 <= source < mixture.sources.size

  spec end = mixture.runs_out_at(source)
  claim 0 <= end <= mixture.size()
  claim if mixture.has(draw) and mixture.position_of(draw) == end - 1 { draw.source == source }

  spec last = mixture.timeline.turns(source) - 1
  if mixture.has(draw) { nothing_is_left_out(mixture, draw) }
  if last >= 0 { timeline.turn_is_in_stream(mixture.timeline, source, last) }
  if last >= 0 and mixture.has(draw) {
    timeline.turns_are_ordered(mixture.timeline, source, last, draw.source, mixture.turn_of(draw))
  }
}

// Names don't change the stream's length, which decides the workers' shares, or any forecast.
pub proof fn names_change_no_forecast(a: Mixture, b: Mixture) {
  require are_same_but_for_names(a.plan, b.plan, a.seed), a.seed == b.seed
  claim a.size() == b.size()
  claim every source in 0..a.sources.size { a.runs_out_at(source) == b.runs_out_at(source) } by {
    ends_are_shared(a, b, source)
  }

  phase_is_shared(a, b, a.plan.size - 1)
}
