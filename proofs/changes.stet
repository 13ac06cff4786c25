part of mixture

// Whether a phase is the one that version_1_seeds.stet calls for.
spec fn is_stage(phase: Phase, stage: Stage) -> Bool {
  opaque

  phase.start == stage.start
    and phase.schedule.paces.size == stage.limits.size
    and every source, pace in phase.schedule.paces {
      pace.key == version_1.bits(stage.key, source)
        and pace.weight == stage.weight(source)
        and pace.turns == stage.left(source)
        and phase.dealt_by(source) == stage.had(source)
    }
}

spec fn Fingerprint.is_of(self, plan: [Change], seed: Int) -> Bool {
  opaque

  plan.size > 0
    and @named == version_1.hash(version_1_seeds.settings(plan, seed, true))
    and @unnamed == version_1.hash(version_1_seeds.settings(plan, seed, false))
}

spec fn linked(settings: [u8], position: Int, earlier: u64) -> [u8] {
  settings + version_1.word(position) + version_1.word(Int(earlier)) + version_1.word(1 << 63)
}

spec fn Mixture.stage(self, at: Int) -> Stage {
  require 0 <= at < @plan.size

  version_1_seeds.stage(@plan[..at + 1], @seed)
}

// What a phase has from its own list of sources.
proof fn phase_is_from_list(mixture: Mixture, at: Int, source: Int) {
  require 0 <= at < mixture.plan.size

  spec phase = mixture.timeline.phases[at]
  spec sources = mixture.plan[at].sources
  claim is_stage(phase, mixture.stage(at))
  claim phase.start == mixture.plan[at].position
  claim phase.schedule.paces.size == sources.size <= mixture.sources.size
  claim if 0 <= source < sources.size {
    phase.schedule.paces[source].weight == sources[source].weight
      and phase.schedule.paces[source].turns
        == max(sources[source].turns() - phase.dealt_by(source), 0)
      and sources[source].size == mixture.sources[source].size
  }

  prove is_stage(phase, mixture.stage(at))
  prove keeps(mixture.plan[at].sources, mixture.sources)
}

// A turn is only dealt if the list at its position allows it.
proof fn turn_is_allowed(mixture: Mixture, source: Int, number: Int) {
  require mixture.timeline.has(source, number)

  spec sources = mixture.plan[mixture.timeline.phase_of(source, number)].sources
  claim 0 <= source < sources.size <= mixture.sources.size
  claim number < sources[source].turns()
  claim mixture.sources[source].size == sources[source].size > 0

  phase_is_from_list(mixture, mixture.timeline.phase_of(source, number), source)
}

proof fn position_is_in_stage(phase: Phase, stage: Stage, source: Int, number: Int) {
  require is_stage(phase, stage), phase.schedule.has(source, number)
  claim phase.start + phase.schedule.position_of(source, number)
    == stage.position_of(source, number)

  pace.time_is_version_1(phase.schedule.paces[source], number)
  spec time = phase.schedule.paces[source].time(number)
  turns_are_in_stage(phase, stage, time)
  turns_are_in_stage(phase, stage, time + 1)
}

proof fn turns_are_in_stage(phase: Phase, stage: Stage, time: Int) {
  require is_stage(phase, stage)

  spec paces = phase.schedule.paces
  claim every source in 0..paces.size {
    paces[source].taken(time) == stage.turns_before(source, time)
  } by {
    pace.taken_is_version_1(paces[source], paces[source].turns, time)
  }
}

proof fn end_is_in_stage(phase: Phase, stage: Stage) {
  require is_stage(phase, stage)
  claim phase.end() == stage.end()
}

proof fn count_is_in_stage(
  phase: Phase,
  stage: Stage,
  source: Int,
  position: Int,
  count: Int,
  turns: Int,
) {
  require is_stage(phase, stage), phase.schedule.is_count(source, position - phase.start, count)
  require 0 <= turns <= phase.schedule.paces[source].turns
  claim stage.count(source, turns, position) == min(count, turns)

  if turns > 0 {
    count_is_in_stage(phase, stage, source, position, count, turns - 1)
    position_is_in_stage(phase, stage, source, turns - 1)
    schedule.count_divides_turns(phase.schedule, source, position - phase.start, count, turns - 1)
  }
}

// The stage that a change begins takes each source on from where the last phase has got to.
proof fn next_stage(mixture: Mixture, change: Change) {
  spec last = mixture.timeline.last()
  spec stage = version_1_seeds.stage(mixture.plan + [change], mixture.seed)
  claim stage.start == change.position and stage.limits.size == change.sources.size
  claim stage.key
    == version_1.bits(u64.wrap(seed_of(mixture.plan + [change], mixture.seed)), -change.position)
  claim every i, source in change.sources {
    stage.weight(i) == source.weight
      and stage.had(i) == last.count(i, change.position)
      and stage.left(i) == max(source.turns() - last.count(i, change.position), 0)
  }

  spec earlier = mixture.stage(mixture.plan.size - 1)
  phase_is_from_list(mixture, mixture.plan.size - 1, 0)
  prove stage.dealt == earlier.counts_at(change.position)
  prove every i in 0..last.schedule.paces.size {
    stage.had(i) == last.count(i, change.position)
  } by {
    count_is_in_stage(
      last,
      earlier,
      i,
      change.position,
      last.count(i, change.position) - last.dealt_by(i),
      earlier.left(i),
    )
  }
}

// No source's limit is more than the length of the stream.
proof fn limits_fit(mixture: Mixture, change: Change) {
  require mixture.timeline.last().start <= change.position <= mixture.size()

  spec stage = version_1_seeds.stage(mixture.plan + [change], mixture.seed)
  claim every i, source in change.sources { source.turns() <= stage.end() } by {
    timeline.count_is_at_most_position(mixture.timeline, i, change.position)
  }

  next_stage(mixture, change)
}

proof fn next_fingerprint(
  plan: [Change],
  seed: Int,
  change: Change,
  earlier: Fingerprint,
  next: Fingerprint,
) {
  spec in_force = seed_of(plan + [change], seed)

  require earlier.is_of(plan, seed)
  require next.named == version_1.hash(
    linked(version_1_names.settings(change.sources, in_force), change.position, earlier.named)
  )
  require next.unnamed == version_1.hash(
    linked(version_1.settings(change.sources, in_force), change.position, earlier.unnamed)
  )

  claim next.is_of(plan + [change], seed)
}

proof fn size_is_from_list(mixture: Mixture) {
  spec last = mixture.timeline.last()
  claim last.schedule.size == range_list(0, mixture.sources.size)
    .sum(source => max(mixture.sources[source].turns() - last.dealt_by(source), 0))

  prove every source in 0..mixture.sources.size {
    last.schedule.paces[source].turns
      == max(mixture.sources[source].turns() - last.dealt_by(source), 0)
  } by {
    phase_is_from_list(mixture, mixture.plan.size - 1, source)
  }
}

// The last phase to start before a position is that of the last change before it.
proof fn latest_is_phase(mixture: Mixture, position: Int) {
  require 0 <= position <= Int.max_value()
  claim version_1_changes.latest(mixture.plan, position)
    == if position > 0 { mixture.timeline.phase_at(position - 1) } else { 0 }

  spec latest = version_1_changes.latest(mixture.plan, position)
  phase_is_from_list(mixture, latest, 0)
  if position > 0 {
    spec at = mixture.timeline.phase_at(position - 1)
    phase_is_from_list(mixture, at, 0)
  }
}

// A turn's phase is that of the last change at or before its position.
proof fn list_of_turn(mixture: Mixture, source: Int, number: Int) {
  require mixture.timeline.has(source, number)

  spec position = mixture.timeline.position_of(source, number)
  claim mixture.latest(position + 1) == mixture.timeline.phase_of(source, number)

  timeline.turn_is_in_stream(mixture.timeline, source, number)
  latest_is_phase(mixture, position + 1)
  timeline.position_tells_phase(
    mixture.timeline,
    mixture.timeline.phase_at(position),
    source,
    number,
  )
}

proof fn earlier_plans_agree(a: [Change], b: [Change], seed: Int) {
  require a.size > 0, a.size == b.size

  spec last = a.size - 1
  claim are_same_but_for_names(a, b, seed)
    == (are_same_but_for_names(a[..last], b[..last], seed)
      and a[last].position == b[last].position
      and have_same_numbers(a[last].sources, b[last].sources)
      and seed_of(a, seed) == seed_of(b, seed))
}

proof fn stages_ignore_names(a: [Change], b: [Change], seed: Int) {
  require a.size > 0, are_same_but_for_names(a, b, seed)
  claim version_1_seeds.stage(a, seed) == version_1_seeds.stage(b, seed)

  spec last = a.size - 1
  earlier_plans_agree(a, b, seed)
  if last > 0 { stages_ignore_names(a[..last], b[..last], seed) }
}

// Whether two mixtures have the same seed, and the same plan up to this index, but for its names.
spec fn agree_up_to(a: Mixture, b: Mixture, at: Int) -> Bool {
  a.seed == b.seed and 0 <= at < a.plan.size and at < b.plan.size and every i in 0..at + 1 {
    a.plan[i].position == b.plan[i].position
      and have_same_numbers(a.plan[i].sources, b.plan[i].sources)
      and a.seed_at(i) == b.seed_at(i)
  }
}

proof fn phase_is_shared(a: Mixture, b: Mixture, at: Int) {
  require agree_up_to(a, b, at)
  claim is_stage(a.timeline.phases[at], a.stage(at))
    and is_stage(b.timeline.phases[at], a.stage(at))
  claim a.timeline.phases[at].end() == b.timeline.phases[at].end()

  stages_ignore_names(a.plan[..at + 1], b.plan[..at + 1], a.seed)
  end_is_in_stage(a.timeline.phases[at], a.stage(at))
  end_is_in_stage(b.timeline.phases[at], a.stage(at))
}

// A turn from the phases that two mixtures share is in both, unless the next change of `b`'s has
// cut it off.
proof fn turn_is_shared(a: Mixture, b: Mixture, last: Int, source: Int, number: Int) {
  require agree_up_to(a, b, last), a.timeline.has(source, number)
  require a.timeline.phase_of(source, number) <= last

  spec position = a.timeline.position_of(source, number)

  require last == b.plan.size - 1 or position < b.plan[last + 1].position

  claim b.timeline.has(source, number) and b.timeline.position_of(source, number) == position
  claim source < a.sources.size
    and source < b.sources.size
    and a.sources[source].size == b.sources[source].size

  spec at = a.timeline.phase_of(source, number)
  spec ours = a.timeline.phases[at]
  spec theirs = b.timeline.phases[at]
  spec own = number - ours.dealt_by(source)
  timeline.turn_is_in_stream(a.timeline, source, number)
  phase_is_shared(a, b, at)
  prove theirs.schedule.has(source, own) and theirs.dealt_by(source) == ours.dealt_by(source)
  position_is_in_stage(ours, a.stage(at), source, own)
  position_is_in_stage(theirs, a.stage(at), source, own)
  schedule.turn_is_in_stream(theirs.schedule, source, own)
  prove position < b.timeline.stop_of(at)
  timeline.phase_deals(b.timeline, at, source, own)
  phase_is_from_list(a, at, source)
  phase_is_from_list(b, at, source)
}

proof fn draw_is_shared(a: Mixture, b: Mixture, last: Int, draw: Draw) {
  require agree_up_to(a, b, last), a.has(draw)
  require a.timeline.phase_of(draw.source, a.turn_of(draw)) <= last
  require last == b.plan.size - 1 or a.position_of(draw) < b.plan[last + 1].position
  claim b.has(draw) and b.position_of(draw) == a.position_of(draw)

  spec turn = a.turn_of(draw)
  spec pass = a.pass(draw.source, draw.pass)
  spec place = place_of(a.plan, a.seed, pass, draw.record)
  turn_is_shared(a, b, last, draw.source, turn)
  record_is_settled(a, last, pass, place)
  timeline.position_tells_phase(b.timeline, last, draw.source, turn)
  record_is_settled(b, last, pass, place)
  orders_ignore_names(a.plan[..last + 1], b.plan[..last + 1], a.seed, pass, place)
  place_is_found(b.plan, b.seed, pass, place)
}

proof fn ends_are_shared(a: Mixture, b: Mixture, source: Int) {
  require a.plan.size == b.plan.size,
    agree_up_to(a, b, a.plan.size - 1),
    0 <= source < a.sources.size
  claim source < b.sources.size and a.runs_out_at(source) == b.runs_out_at(source)

  spec last = a.plan.size - 1
  phase_is_shared(a, b, last)
  phase_is_from_list(a, last, source)
  phase_is_from_list(b, last, source)
  spec turns = a.timeline.turns(source)
  prove b.timeline.turns(source) == turns
  if turns > 0 { turn_is_shared(a, b, last, source, turns - 1) }
}

proof fn size_is_shared(a: Mixture, b: Mixture, position: Int) {
  require a.latest(position) == b.latest(position), agree_up_to(a, b, a.latest(position))
  claim if position <= a.size() { position <= b.size() }

  spec at = a.latest(position)
  phase_is_shared(a, b, at)
  timeline.phase_stops(a.timeline, at, 0)
}

proof fn fingerprint_is_of_past(mixture: Mixture, position: Int) {
  spec past = mixture.past(position)
  spec fingerprint = mixture.fingerprints[mixture.latest(position)]
  claim past[0].position == 0
  claim fingerprint.named == version_1.hash(version_1_seeds.settings(past, mixture.seed, true))
  claim fingerprint.unnamed == version_1.hash(version_1_seeds.settings(past, mixture.seed, false))
  claim every change in past {
    not has_negative(change.sources) and change.sources.size <= Int.max_value()
  }

  prove fingerprint.is_of(past, mixture.seed)
}

proof fn fingerprint_is_of_plan(mixture: Mixture) {
  spec plan = mixture.plan
  spec fingerprint = mixture.fingerprints[plan.size - 1]
  claim plan[0].position == 0
  claim fingerprint.named == version_1.hash(version_1_seeds.settings(plan, mixture.seed, true))
  claim every change in plan {
    not has_negative(change.sources) and change.sources.size <= Int.max_value()
  }

  prove fingerprint.is_of(plan, mixture.seed)
}

proof fn unnamed_plans_hash_alike(a: [Change], b: [Change], seed: Int) {
  require a.size > 0, have_no_names(a), are_same_but_for_names(a, b, seed)
  claim version_1_seeds.settings(a, seed, true) == version_1_seeds.settings(b, seed, false)

  spec last = a.size - 1
  if last > 0 { unnamed_plans_hash_alike(a[..last], b[..last], seed) }
  settings_ignore_names(a[last].sources, b[last].sources, seed_of(a, seed))
}

proof fn same_plans_hash_alike(a: [Change], b: [Change], seed: Int) {
  require a.size > 0, have_same_lists(a, b), are_same_but_for_names(a, b, seed)
  claim version_1_seeds.settings(a, seed, true) == version_1_seeds.settings(b, seed, true)

  spec last = a.size - 1
  if last > 0 { same_plans_hash_alike(a[..last], b[..last], seed) }
}

proof fn list_settings_say_everything(
  a: [Source],
  a_seed: Int,
  b: [Source],
  b_seed: Int,
  with_names: Bool,
) {
  require Int.min_value() <= a_seed <= Int.max_value(), Int.min_value() <= b_seed <= Int.max_value()
  require a.size <= Int.max_value(),
    b.size <= Int.max_value(),
    not has_negative(a),
    not has_negative(b)
  require version_1_changes.list_settings(a, a_seed, true)
    == version_1_changes.list_settings(b, b_seed, with_names)
  claim a_seed == b_seed and have_same_numbers(a, b)
  claim if with_names { a == b } else { version_1_names.are_unnamed(a) }

  spec a_has_names = not version_1_names.are_unnamed(a)
  spec b_has_names = not version_1_names.are_unnamed(b) and with_names

  // If just one input has names, it ends in a negative number where the other has its passes.
  prove a_has_names == b_has_names
  if a_has_names {
    named_settings_say_everything(a, a_seed, b, b_seed)
  } else {
    settings_say_every_number(a, a_seed, b, b_seed)
  }
}

// What's hashed after a change is never what's hashed for some first sources.
proof fn a_change_shows(
  first: [Source],
  seed: Int,
  with_names: Bool,
  settings: [u8],
  position: Int,
  earlier: u64,
) {
  require first.size <= Int.max_value(), not has_negative(first)
  claim version_1_changes.list_settings(first, seed, with_names)
    != linked(settings, position, earlier)
}

proof fn links_say_everything(
  a: [u8],
  a_position: Int,
  a_earlier: u64,
  b: [u8],
  b_position: Int,
  b_earlier: u64,
) {
  require Int.min_value() <= a_position <= Int.max_value(),
    Int.min_value() <= b_position <= Int.max_value()
  require linked(a, a_position, a_earlier) == linked(b, b_position, b_earlier)
  claim a == b and a_position == b_position and a_earlier == b_earlier
}

proof fn hashes_say_everything(
  a: [Change],
  a_seed: Int,
  b: [Change],
  b_seed: Int,
  with_names: Bool,
) {
  require Int.min_value() <= a_seed <= Int.max_value(), Int.min_value() <= b_seed <= Int.max_value()
  require a.size > 0, b.size > 0, a[0].position == b[0].position
  require every change in a {
    not has_negative(change.sources) and change.sources.size <= Int.max_value()
  }

  require every change in b {
    not has_negative(change.sources) and change.sources.size <= Int.max_value()
  }

  spec a_input = version_1_seeds.settings(a, a_seed, true)
  spec b_input = version_1_seeds.settings(b, b_seed, with_names)

  require version_1.hash(a_input) == version_1.hash(b_input)

  claim collide(a, a_seed, b, b_seed, with_names)
    or (a_seed == b_seed
      and are_same_but_for_names(a, b, a_seed)
      and if with_names { have_same_lists(a, b) } else { have_no_names(a) })

  if a_input == b_input {
    spec ours = a[a.size - 1]
    spec theirs = b[b.size - 1]
    spec our_seed = seed_of(a, a_seed)
    spec their_seed = seed_of(b, b_seed)
    spec a_own = version_1_changes.list_settings(ours.sources, our_seed, true)
    spec b_own = version_1_changes.list_settings(theirs.sources, their_seed, with_names)
    if a.size > 1 and b.size > 1 {
      spec a_earlier = version_1.hash(version_1_seeds.settings(a[..a.size - 1], a_seed, true))
      spec b_earlier = version_1.hash(version_1_seeds.settings(b[..b.size - 1], b_seed, with_names))
      links_say_everything(a_own, ours.position, a_earlier, b_own, theirs.position, b_earlier)
      hashes_say_everything(a[..a.size - 1], a_seed, b[..b.size - 1], b_seed, with_names)
    } else if a.size > 1 {
      spec earlier = version_1.hash(version_1_seeds.settings(a[..a.size - 1], a_seed, true))
      a_change_shows(theirs.sources, their_seed, with_names, a_own, ours.position, earlier)
    } else if b.size > 1 {
      spec earlier = version_1.hash(version_1_seeds.settings(b[..b.size - 1], b_seed, with_names))

      // Either plan may be the one that has a change.
      a_change_shows(ours.sources, our_seed, true, b_own, theirs.position, earlier)
    }

    seed_fits(a, a_seed)
    seed_fits(b, b_seed)  // Each seed is hashed as one word, so it has to fit in one.
    list_settings_say_everything(ours.sources, our_seed, theirs.sources, their_seed, with_names)
  }
}
