part of mixture

proof fn position_is_version_1(mixture: Mixture, source: Int, turn: Int, at: Int) {
  require mixture.timeline.has(source, turn)
  require mixture.timeline.phase_of(source, turn) <= at < mixture.plan.size
  decreases at
  claim mixture.timeline.position_of(source, turn)
    == version_1_seeds.position_of(mixture.plan[..at + 1], mixture.seed, source, turn)

  spec own = mixture.timeline.phase_of(source, turn)
  spec phase = mixture.timeline.phases[at]
  timeline.phases_rise(mixture.timeline, own, at, source)
  phase_is_from_list(mixture, at, source)
  if at == own {
    position_is_in_stage(phase, mixture.stage(at), source, turn - phase.dealt_by(source))
  } else {
    position_is_version_1(mixture, source, turn, at - 1)
  }
}

// With no changes, version_1_changes.stet says what version_1.stet does.
proof fn first_stage_is_version_1(plan: [Change], seed: Int, source: Int, turn: Int) {
  require plan.size == 1, plan[0].position == 0, 0 <= source < plan[0].sources.size
  claim version_1_changes.position_of(plan, seed, source, turn)
    == version_1.position_of(plan[0].sources, seed, source, turn)

  spec sources = plan[0].sources
  spec stage = version_1_changes.stage(plan, seed)
  spec time = version_1.time_of(version_1.pace_key(seed, source), sources[source].weight, turn)
  prove every other in 0..sources.size {
    stage.turns_before(other, time) == version_1.turns_before(sources, seed, other, time)
      and stage.turns_before(other, time + 1)
        == version_1.turns_before(sources, seed, other, time + 1)
  }
}

proof fn settings_say_every_number(a: [Source], a_seed: Int, b: [Source], b_seed: Int) {
  require Int.min_value() <= a_seed <= Int.max_value(), Int.min_value() <= b_seed <= Int.max_value()
  require version_1.settings(a, a_seed) == version_1.settings(b, b_seed)
  claim have_same_numbers(a, b) and a_seed == b_seed

  if a.size > 0 {
    spec last = a.size - 1
    settings_say_every_number(a[..last], a_seed, b[..last], b_seed)
    words_differ(a[last].size, b[last].size)
    words_differ(a[last].weight, b[last].weight)
    words_differ(a[last].passes, b[last].passes)  // Each of the three numbers has its own word.
  }
}

proof fn words_differ(a: Int, b: Int) {
  require Int.min_value() <= a <= Int.max_value(), Int.min_value() <= b <= Int.max_value()
  claim if a != b { version_1.word(a) != version_1.word(b) }
}

proof fn settings_ignore_names(a: [Source], b: [Source], seed: Int) {
  require have_same_numbers(a, b)
  claim version_1.settings(a, seed) == version_1.settings(b, seed)

  if a.size > 0 {
    settings_ignore_names(a[..a.size - 1], b[..a.size - 1], seed)
  }
}

proof fn named_settings_say_everything(a: [Source], a_seed: Int, b: [Source], b_seed: Int) {
  require Int.min_value() <= a_seed <= Int.max_value(), Int.min_value() <= b_seed <= Int.max_value()
  require a.size <= Int.max_value(), b.size <= Int.max_value()
  require not version_1_names.are_unnamed(a), not version_1_names.are_unnamed(b)
  require version_1_names.settings(a, a_seed) == version_1_names.settings(b, b_seed)
  claim a == b and a_seed == b_seed

  prove a.size == b.size  // The last word says so, and so the names begin at the same byte.

  settings_say_every_number(a, a_seed, b, b_seed)
  names_say_every_name(a, b)
}

proof fn names_say_every_name(a: [Source], b: [Source]) {
  require a.size == b.size, version_1_names.names(a) == version_1_names.names(b)
  claim every i in 0..a.size { a[i].name == b[i].name }

  if a.size > 0 {
    spec last = a.size - 1
    names_say_every_name(a[..last], b[..last])
  }
}
