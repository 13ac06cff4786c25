part of mixture

proof fn position_is_version_1(mixture: Mixture, source: Int, turn: Int, at: Int) {
  require mixture.timeline.has(source, turn)
  require mixture.timeline.phase_of(source, turn) <= at < mixture.plan.size
  decreases at
  claim mixture.timeline.position_of(source, turn)
    == version_1_seeds.position_of(mixture.plan[..at + 1], mixture.seed, source, turn)

  spec own = mixture.timeline.phase_of(source, turn)
  spec phase = mixture.timeline.phases[at]
  timeline.phases_rise(mixture.timeline, own, at, source)
  phase_is_from_list(mixture, at, source)
  if at == own {
    position_is_in_stage(phase, mixture.stage(at), source, turn - phase.dealt_by(source))
  } else {
    position_is_version_1(mixture, source, turn, at - 1)
  }
}

// With no changes, version_1_changes.stet says what version_1.stet does.
proof fn first_stage_is_version_1(plan: [Change], seed: Int, source: Int, turn: Int) {
  require plan.size == 1, plan[0].position == 0, 0 <= source < plan[0].sources.size
  claim version_1_changes.position_of(plan, seed, source, turn)
    == version_1.position_of(plan[0].sources, seed, source, turn)

  spec sources = plan[0].sources
  spec stage = version_1_changes.stage(plan, seed)
  spec time = version_1.time_of(version_1.pace_key(seed, source), sources[source].weight, turn)
  prove every other in 0..sources.size {
    stage.turns_before(other, time) == version_1.turns_before(sources, seed, other, time)
      and stage.turns_before(other, time + 1)
        == version_1.turns_before(sources, seed, other, time + 1)
  }
}
