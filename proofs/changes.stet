// Each of a mixture's phases is the stage that version_1_seeds.stet defines for its change.
part of mixture

// Whether a phase is the one that version_1_seeds.stet calls for.
spec fn is_stage(phase: Phase, stage: Stage) -> Bool {
  opaque

  phase.start == stage.start
    and phase.schedule.paces.size == stage.limits.size
    and every source, pace in phase.schedule.paces {
      pace.key == version_1.bits(stage.key, source)
        and pace.weight == stage.weight(source)
        and pace.turns == stage.left(source)
        and phase.dealt_by(source) == stage.had(source)
    }
}

spec fn Mixture.stage(self, at: Int) -> Stage {
  require 0 <= at < @plan.size

  version_1_seeds.stage(@plan[..at + 1], @seed)
}

// What a phase has from its own list of sources.
proof fn phase_is_from_list(mixture: Mixture, at: Int, source: Int) {
  require 0 <= at < mixture.plan.size

  spec phase = mixture.timeline.phases[at]
  spec sources = mixture.plan[at].sources
  claim is_stage(phase, mixture.stage(at))
  claim phase.start == mixture.plan[at].position
  claim phase.schedule.paces.size == sources.size <= mixture.sources.size
  claim if 0 <= source < sources.size {
    phase.schedule.paces[source].weight == sources[source].weight
      and phase.schedule.paces[source].turns
        == max(sources[source].turns() - phase.dealt_by(source), 0)
      and sources[source].size == mixture.sources[source].size
  }

  prove is_stage(phase, mixture.stage(at))
  prove keeps(mixture.plan[at].sources, mixture.sources)
}

// A turn is only dealt if the list at its position allows it.
proof fn turn_is_allowed(mixture: Mixture, source: Int, number: Int) {
  require mixture.timeline.has(source, number)

  spec sources = mixture.plan[mixture.timeline.phase_of(source, number)].sources
  claim 0 <= source < sources.size <= mixture.sources.size
  claim number < sources[source].turns()
  claim mixture.sources[source].size == sources[source].size > 0

  phase_is_from_list(mixture, mixture.timeline.phase_of(source, number), source)
}

proof fn position_is_in_stage(phase: Phase, stage: Stage, source: Int, number: Int) {
  require is_stage(phase, stage), phase.schedule.has(source, number)
  claim phase.start + phase.schedule.position_of(source, number)
    == stage.position_of(source, number)

  pace.time_is_version_1(phase.schedule.paces[source], number)
  spec time = phase.schedule.paces[source].time(number)
  turns_are_in_stage(phase, stage, time)
  turns_are_in_stage(phase, stage, time + 1)
}

proof fn turns_are_in_stage(phase: Phase, stage: Stage, time: Int) {
  require is_stage(phase, stage)

  spec paces = phase.schedule.paces
  claim every source in 0..paces.size {
    paces[source].taken(time) == stage.turns_before(source, time)
  } by {
    pace.taken_is_version_1(paces[source], paces[source].turns, time)
  }
}

proof fn end_is_in_stage(phase: Phase, stage: Stage) {
  require is_stage(phase, stage)
  claim phase.end() == stage.end()
}

proof fn count_is_in_stage(
  phase: Phase,
  stage: Stage,
  source: Int,
  position: Int,
  count: Int,
  turns: Int,
) {
  require is_stage(phase, stage), phase.schedule.is_count(source, position - phase.start, count)
  require 0 <= turns <= phase.schedule.paces[source].turns
  claim stage.count(source, turns, position) == min(count, turns)

  if turns > 0 {
    count_is_in_stage(phase, stage, source, position, count, turns - 1)
    position_is_in_stage(phase, stage, source, turns - 1)
    schedule.count_divides_turns(phase.schedule, source, position - phase.start, count, turns - 1)
  }
}

// The stage that a change begins takes each source on from where the last phase has got to.
proof fn next_stage(mixture: Mixture, change: Change) {
  spec last = mixture.timeline.last()
  spec stage = version_1_seeds.stage(mixture.plan + [change], mixture.seed)
  claim stage.start == change.position and stage.limits.size == change.sources.size
  claim stage.key
    == version_1.bits(u64.wrap(seed_of(mixture.plan + [change], mixture.seed)), -change.position)
  claim every i, source in change.sources {
    stage.weight(i) == source.weight
      and stage.had(i) == last.count(i, change.position)
      and stage.left(i) == max(source.turns() - last.count(i, change.position), 0)
  }

  spec earlier = mixture.stage(mixture.plan.size - 1)
  phase_is_from_list(mixture, mixture.plan.size - 1, 0)
  prove stage.dealt == earlier.counts_at(change.position)
  prove every i in 0..last.schedule.paces.size {
    stage.had(i) == last.count(i, change.position)
  } by {
    count_is_in_stage(
      last,
      earlier,
      i,
      change.position,
      last.count(i, change.position) - last.dealt_by(i),
      earlier.left(i),
    )
  }
}

// No source's limit is more than the length of the stream.
proof fn limits_fit(mixture: Mixture, change: Change) {
  require mixture.timeline.last().start <= change.position <= mixture.size()

  spec stage = version_1_seeds.stage(mixture.plan + [change], mixture.seed)
  claim every i, source in change.sources { source.turns() <= stage.end() } by {
    timeline.count_is_at_most_position(mixture.timeline, i, change.position)
  }

  next_stage(mixture, change)
}

proof fn size_is_from_list(mixture: Mixture) {
  spec last = mixture.timeline.last()
  claim last.schedule.size == range_list(0, mixture.sources.size)
    .sum(source => max(mixture.sources[source].turns() - last.dealt_by(source), 0))

  prove every source in 0..mixture.sources.size {
    last.schedule.paces[source].turns
      == max(mixture.sources[source].turns() - last.dealt_by(source), 0)
  } by {
    phase_is_from_list(mixture, mixture.plan.size - 1, source)
  }
}

// The last phase to start before a position is that of the last change before it.
proof fn latest_is_phase(mixture: Mixture, position: Int) {
  require 0 <= position <= Int.max_value()
  claim version_1_changes.latest(mixture.plan, position)
    == if position > 0 { mixture.timeline.phase_at(position - 1) } else { 0 }

  spec latest = version_1_changes.latest(mixture.plan, position)
  phase_is_from_list(mixture, latest, 0)
  if position > 0 {
    spec at = mixture.timeline.phase_at(position - 1)
    phase_is_from_list(mixture, at, 0)
  }
}

// A turn's phase is that of the last change at or before its position.
proof fn list_of_turn(mixture: Mixture, source: Int, number: Int) {
  require mixture.timeline.has(source, number)

  spec position = mixture.timeline.position_of(source, number)
  claim mixture.latest(position + 1) == mixture.timeline.phase_of(source, number)

  timeline.turn_is_in_stream(mixture.timeline, source, number)
  latest_is_phase(mixture, position + 1)
  timeline.position_tells_phase(
    mixture.timeline,
    mixture.timeline.phase_at(position),
    source,
    number,
  )
}

proof fn position_is_version_1(mixture: Mixture, source: Int, turn: Int, at: Int) {
  require mixture.timeline.has(source, turn)
  require mixture.timeline.phase_of(source, turn) <= at < mixture.plan.size
  decreases at
  claim mixture.timeline.position_of(source, turn)
    == version_1_seeds.position_of(mixture.plan[..at + 1], mixture.seed, source, turn)

  spec own = mixture.timeline.phase_of(source, turn)
  spec phase = mixture.timeline.phases[at]
  timeline.phases_rise(mixture.timeline, own, at, source)
  phase_is_from_list(mixture, at, source)
  if at == own {
    position_is_in_stage(phase, mixture.stage(at), source, turn - phase.dealt_by(source))
  } else {
    position_is_version_1(mixture, source, turn, at - 1)
  }
}

// With no changes, version_1_changes.stet says what version_1.stet does.
proof fn first_stage_is_version_1(plan: [Change], seed: Int, source: Int, turn: Int) {
  require plan.size == 1, plan[0].position == 0, 0 <= source < plan[0].sources.size
  claim version_1_changes.position_of(plan, seed, source, turn)
    == version_1.position_of(plan[0].sources, seed, source, turn)

  spec sources = plan[0].sources
  spec stage = version_1_changes.stage(plan, seed)
  spec time = version_1.time_of(version_1.pace_key(seed, source), sources[source].weight, turn)
  prove every other in 0..sources.size {
    stage.turns_before(other, time) == version_1.turns_before(sources, seed, other, time)
      and stage.turns_before(other, time + 1)
        == version_1.turns_before(sources, seed, other, time + 1)
  }
}
