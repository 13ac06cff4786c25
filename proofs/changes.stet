part of mixture

// Whether a phase is the one that version_1_seeds.stet calls for.
spec fn is_stage(phase: Phase, stage: Stage) -> Bool {
  opaque

  phase.start == stage.start
    and phase.schedule.paces.size == stage.limits.size
    and every source, pace in phase.schedule.paces {
      pace.key == version_1.bits(stage.key, source)
        and pace.weight == stage.weight(source)
        and pace.turns == stage.left(source)
        and phase.dealt_by(source) == stage.had(source)
    }
}

spec fn Mixture.stage(self, at: Int) -> Stage {
  require 0 <= at < @plan.size

  version_1_seeds.stage(@plan[..at + 1], @seed)
}

// What a phase has from its own list of sources.
proof fn phase_is_from_list(mixture: Mixture, at: Int, source: Int) {
  require 0 <= at < mixture.plan.size

  spec phase = mixture.timeline.phases[at]
  spec sources = mixture.plan[at].sources
  claim is_stage(phase, mixture.stage(at))
  claim phase.start == mixture.plan[at].position
  claim phase.schedule.paces.size == sources.size <= mixture.sources.size
  claim if 0 <= source < sources.size {
    phase.schedule.paces[source].weight == sources[source].weight
      and phase.schedule.paces[source].turns
        == max(sources[source].turns() - phase.dealt_by(source), 0)
      and sources[source].size == mixture.sources[source].size
  }

  prove is_stage(phase, mixture.stage(at))
  prove keeps(mixture.plan[at].sources, mixture.sources)
}

// A turn is only dealt if the list at its position allows it.
proof fn turn_is_allowed(mixture: Mixture, source: Int, number: Int) {
  require mixture.timeline.has(source, number)

  spec sources = mixture.plan[mixture.timeline.phase_of(source, number)].sources
  claim 0 <= source < sources.size <= mixture.sources.size
  claim number < sources[source].turns()
  claim mixture.sources[source].size == sources[source].size > 0

  phase_is_from_list(mixture, mixture.timeline.phase_of(source, number), source)
}

proof fn position_is_in_stage(phase: Phase, stage: Stage, source: Int, number: Int) {
  require is_stage(phase, stage), phase.schedule.has(source, number)
  claim phase.start + phase.schedule.position_of(source, number)
    == stage.position_of(source, number)

  pace.time_is_version_1(phase.schedule.paces[source], number)
  spec time = phase.schedule.paces[source].time(number)
  turns_are_in_stage(phase, stage, time)
  turns_are_in_stage(phase, stage, time + 1)
}

proof fn turns_are_in_stage(phase: Phase, stage: Stage, time: Int) {
  require is_stage(phase, stage)

  spec paces = phase.schedule.paces
  claim every source in 0..paces.size {
    paces[source].taken(time) == stage.turns_before(source, time)
  } by {
    pace.taken_is_version_1(paces[source], paces[source].turns, time)
  }
}

proof fn end_is_in_stage(phase: Phase, stage: Stage) {
  require is_stage(phase, stage)
  claim phase.end() == stage.end()
}

proof fn count_is_in_stage(
  phase: Phase,
  stage: Stage,
  source: Int,
  position: Int,
  count: Int,
  turns: Int,
) {
  require is_stage(phase, stage), phase.schedule.is_count(source, position - phase.start, count)
  require 0 <= turns <= phase.schedule.paces[source].turns
  claim stage.count(source, turns, position) == min(count, turns)

  if turns > 0 {
    count_is_in_stage(phase, stage, source, position, count, turns - 1)
    position_is_in_stage(phase, stage, source, turns - 1)
    schedule.count_divides_turns(phase.schedule, source, position - phase.start, count, turns - 1)
  }
}

// The stage that a change begins takes each source on from where the last phase has got to.
proof fn next_stage(mixture: Mixture, change: Change) {
  spec last = mixture.timeline.last()
  spec stage = version_1_seeds.stage(mixture.plan + [change], mixture.seed)
  claim stage.start == change.position and stage.limits.size == change.sources.size
  claim stage.key
    == version_1.bits(u64.wrap(seed_of(mixture.plan + [change], mixture.seed)), -change.position)
  claim every i, source in change.sources {
    stage.weight(i) == source.weight
      and stage.had(i) == last.count(i, change.position)
      and stage.left(i) == max(source.turns() - last.count(i, change.position), 0)
  }

  spec earlier = mixture.stage(mixture.plan.size - 1)
  phase_is_from_list(mixture, mixture.plan.size - 1, 0)
  prove stage.dealt == earlier.counts_at(change.position)
  prove every i in 0..last.schedule.paces.size {
    stage.had(i) == last.count(i, change.position)
  } by {
    count_is_in_stage(
      last,
      earlier,
      i,
      change.position,
      last.count(i, change.position) - last.dealt_by(i),
      earlier.left(i),
    )
  }
}

// No source's limit is more than the length of the stream.
proof fn limits_fit(mixture: Mixture, change: Change) {
  require mixture.timeline.last().start <= change.position <= mixture.size()

  spec stage = version_1_seeds.stage(mixture.plan + [change], mixture.seed)
  claim every i, source in change.sources { source.turns() <= stage.end() } by {
    timeline.count_is_at_most_position(mixture.timeline, i, change.position)
  }

  next_stage(mixture, change)
}

proof fn size_is_from_list(mixture: Mixture) {
  spec last = mixture.timeline.last()
  claim last.schedule.size == range_list(0, mixture.sources.size)
    .sum(source => max(mixture.sources[source].turns() - last.dealt_by(source), 0))

  prove every source in 0..mixture.sources.size {
    last.schedule.paces[source].turns
      == max(mixture.sources[source].turns() - last.dealt_by(source), 0)
  } by {
    phase_is_from_list(mixture, mixture.plan.size - 1, source)
  }
}

// The last phase to start before a position is that of the last change before it.
proof fn latest_is_phase(mixture: Mixture, position: Int) {
  require 0 <= position <= Int.max_value()
  claim version_1_changes.latest(mixture.plan, position)
    == if position > 0 { mixture.timeline.phase_at(position - 1) } else { 0 }

  spec latest = version_1_changes.latest(mixture.plan, position)
  phase_is_from_list(mixture, latest, 0)
  if position > 0 {
    spec at = mixture.timeline.phase_at(position - 1)
    phase_is_from_list(mixture, at, 0)
  }
}

// A turn's phase is that of the last change at or before its position.
proof fn list_of_turn(mixture: Mixture, source: Int, number: Int) {
  require mixture.timeline.has(source, number)

  spec position = mixture.timeline.position_of(source, number)
  claim mixture.latest(position + 1) == mixture.timeline.phase_of(source, number)

  timeline.turn_is_in_stream(mixture.timeline, source, number)
  latest_is_phase(mixture, position + 1)
  timeline.position_tells_phase(
    mixture.timeline,
    mixture.timeline.phase_at(position),
    source,
    number,
  )
}

proof fn earlier_plans_agree(a: [Change], b: [Change], seed: Int) {
  require a.size > 0, a.size == b.size

  spec last = a.size - 1
  claim are_same_but_for_names(a, b, seed)
    == (are_same_but_for_names(a[..last], b[..last], seed)
      and a[last].position == b[last].position
      and have_same_numbers(a[last].sources, b[last].sources)
      and seed_of(a, seed) == seed_of(b, seed))
}

proof fn stages_ignore_names(a: [Change], b: [Change], seed: Int) {
  require a.size > 0, are_same_but_for_names(a, b, seed)
  claim version_1_seeds.stage(a, seed) == version_1_seeds.stage(b, seed)

  spec last = a.size - 1
  earlier_plans_agree(a, b, seed)
  if last > 0 { stages_ignore_names(a[..last], b[..last], seed) }
}

// Whether two mixtures have the same seed, and the same plan up to this index, but for its names.
spec fn begin_alike(a: Mixture, b: Mixture, at: Int) -> Bool {
  a.seed == b.seed
    and 0 <= at < min(a.plan.size, b.plan.size)
    and are_same_but_for_names(a.plan[..at + 1], b.plan[..at + 1], a.seed)
}

proof fn phase_is_shared(a: Mixture, b: Mixture, at: Int) {
  require begin_alike(a, b, at)
  claim is_stage(a.timeline.phases[at], a.stage(at))
    and is_stage(b.timeline.phases[at], a.stage(at))
  claim a.timeline.phases[at].end() == b.timeline.phases[at].end()

  stages_ignore_names(a.plan[..at + 1], b.plan[..at + 1], a.seed)
  end_is_in_stage(a.timeline.phases[at], a.stage(at))
  end_is_in_stage(b.timeline.phases[at], a.stage(at))
}

// A turn from the phases that two mixtures share is in both, unless the next change of `b`'s has
// cut it off.
proof fn turn_is_shared(a: Mixture, b: Mixture, last: Int, source: Int, number: Int) {
  require begin_alike(a, b, last), a.timeline.has(source, number)
  require a.timeline.phase_of(source, number) <= last

  spec position = a.timeline.position_of(source, number)

  require last == b.plan.size - 1 or position < b.plan[last + 1].position

  claim b.timeline.has(source, number) and b.timeline.position_of(source, number) == position
  claim source < a.sources.size
    and source < b.sources.size
    and a.sources[source].size == b.sources[source].size

  spec at = a.timeline.phase_of(source, number)
  spec ours = a.timeline.phases[at]
  spec theirs = b.timeline.phases[at]
  spec own = number - ours.dealt_by(source)
  timeline.turn_is_in_stream(a.timeline, source, number)
  phase_is_shared(a, b, at)
  prove theirs.schedule.has(source, own) and theirs.dealt_by(source) == ours.dealt_by(source)
  position_is_in_stage(ours, a.stage(at), source, own)
  position_is_in_stage(theirs, a.stage(at), source, own)
  schedule.turn_is_in_stream(theirs.schedule, source, own)
  prove position < b.timeline.stop_of(at)
  timeline.phase_deals(b.timeline, at, source, own)
  phase_is_from_list(a, at, source)
  phase_is_from_list(b, at, source)
}

proof fn draw_is_shared(a: Mixture, b: Mixture, last: Int, draw: Draw) {
  require begin_alike(a, b, last), a.has(draw)
  require a.timeline.phase_of(draw.source, a.turn_of(draw)) <= last
  require last == b.plan.size - 1 or a.position_of(draw) < b.plan[last + 1].position
  claim b.has(draw) and b.position_of(draw) == a.position_of(draw)

  spec turn = a.turn_of(draw)
  spec pass = a.pass(draw.source, draw.pass)
  spec place = place_of(a.plan, a.seed, pass, draw.record)
  turn_is_shared(a, b, last, draw.source, turn)
  record_is_settled(a, last, pass, place)
  timeline.position_tells_phase(b.timeline, last, draw.source, turn)
  record_is_settled(b, last, pass, place)
  orders_ignore_names(a.plan[..last + 1], b.plan[..last + 1], a.seed, pass, place)
  place_is_found(b.plan, b.seed, pass, place)
}

proof fn ends_are_shared(a: Mixture, b: Mixture, source: Int) {
  require a.plan.size == b.plan.size,
    begin_alike(a, b, a.plan.size - 1),
    0 <= source < a.sources.size
  claim source < b.sources.size and a.runs_out_at(source) == b.runs_out_at(source)

  spec last = a.plan.size - 1
  phase_is_shared(a, b, last)
  phase_is_from_list(a, last, source)
  phase_is_from_list(b, last, source)
  spec turns = a.timeline.turns(source)
  prove b.timeline.turns(source) == turns
  if turns > 0 { turn_is_shared(a, b, last, source, turns - 1) }
}

proof fn size_is_shared(a: Mixture, b: Mixture, position: Int) {
  require a.latest(position) == b.latest(position), begin_alike(a, b, a.latest(position))
  claim if position <= a.size() { position <= b.size() }

  spec at = a.latest(position)
  phase_is_shared(a, b, at)
  timeline.phase_stops(a.timeline, at, 0)
}
