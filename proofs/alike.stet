// Two mixtures whose plans begin alike have the same stream, for as long as that lasts.
part of mixture

proof fn alike_up_to_last(a: [Change], b: [Change], seed: Int) {
  require a.size > 0, a.size == b.size

  spec last = a.size - 1
  claim are_same_but_for_names(a, b, seed)
    == (are_same_but_for_names(a[..last], b[..last], seed)
      and a[last].position == b[last].position
      and have_same_numbers(a[last].sources, b[last].sources)
      and seed_of(a, seed) == seed_of(b, seed))
}

proof fn stages_ignore_names(a: [Change], b: [Change], seed: Int) {
  require a.size > 0, are_same_but_for_names(a, b, seed)
  claim version_1_seeds.stage(a, seed) == version_1_seeds.stage(b, seed)

  spec last = a.size - 1
  alike_up_to_last(a, b, seed)
  if last > 0 { stages_ignore_names(a[..last], b[..last], seed) }
}

proof fn orders_ignore_names(a: [Change], b: [Change], seed: Int, pass: Pass, place: Int) {
  require a.size > 0, are_same_but_for_names(a, b, seed), pass.size <= Int.max_value()
  claim record_at(a, seed, pass, place) == record_at(b, seed, pass, place)

  spec last = a.size - 1
  stages_ignore_names(a, b, seed)
  alike_up_to_last(a, b, seed)
  if last > 0 {
    alike_up_to_last(a[..last], b[..last], seed)
    spec key = version_1.pass_key(seed_of(a, seed), pass.source, pass.number)
    spec dealt = version_1_seeds.stage(a, seed).had(pass.source) - pass.number * pass.size
    orders_ignore_names(a[..last], b[..last], seed, pass, place)
    if dealt > 0 {
      spec moved = shuffled_from(dealt, pass.size, key, place)
      orders_ignore_names(a[..last], b[..last], seed, pass, moved)
    }
  }
}

// Whether two mixtures have the same seed, and the same plan up to this index, but for its names.
spec fn begin_alike(a: Mixture, b: Mixture, at: Int) -> Bool {
  a.seed == b.seed
    and 0 <= at < min(a.plan.size, b.plan.size)
    and are_same_but_for_names(a.plan[..at + 1], b.plan[..at + 1], a.seed)
}

proof fn phase_is_shared(a: Mixture, b: Mixture, at: Int) {
  require begin_alike(a, b, at)
  claim is_stage(a.timeline.phases[at], a.stage(at))
    and is_stage(b.timeline.phases[at], a.stage(at))
  claim a.timeline.phases[at].end() == b.timeline.phases[at].end()

  stages_ignore_names(a.plan[..at + 1], b.plan[..at + 1], a.seed)
  end_is_in_stage(a.timeline.phases[at], a.stage(at))
  end_is_in_stage(b.timeline.phases[at], a.stage(at))
}

// A turn from the phases that two mixtures share is in both, unless the next change of `b`'s has
// cut it off.
proof fn turn_is_shared(a: Mixture, b: Mixture, last: Int, source: Int, number: Int) {
  require begin_alike(a, b, last), a.timeline.has(source, number)
  require a.timeline.phase_of(source, number) <= last

  spec position = a.timeline.position_of(source, number)

  require last == b.plan.size - 1 or position < b.plan[last + 1].position

  claim b.timeline.has(source, number) and b.timeline.position_of(source, number) == position
  claim source < a.sources.size
    and source < b.sources.size
    and a.sources[source].size == b.sources[source].size

  spec at = a.timeline.phase_of(source, number)
  spec ours = a.timeline.phases[at]
  spec theirs = b.timeline.phases[at]
  spec own = number - ours.dealt_by(source)
  timeline.turn_is_in_stream(a.timeline, source, number)
  phase_is_shared(a, b, at)
  prove theirs.schedule.has(source, own) and theirs.dealt_by(source) == ours.dealt_by(source)
  position_is_in_stage(ours, a.stage(at), source, own)
  position_is_in_stage(theirs, a.stage(at), source, own)
  schedule.turn_is_in_stream(theirs.schedule, source, own)
  prove position < b.timeline.stop_of(at)
  timeline.phase_deals(b.timeline, at, source, own)
  phase_is_from_list(a, at, source)
  phase_is_from_list(b, at, source)
}

proof fn draw_is_shared(a: Mixture, b: Mixture, last: Int, draw: Draw) {
  require begin_alike(a, b, last), a.has(draw)
  require a.timeline.phase_of(draw.source, a.turn_of(draw)) <= last
  require last == b.plan.size - 1 or a.position_of(draw) < b.plan[last + 1].position
  claim b.has(draw) and b.position_of(draw) == a.position_of(draw)

  spec turn = a.turn_of(draw)
  spec pass = a.pass(draw.source, draw.pass)
  spec place = place_of(a.plan, a.seed, pass, draw.record)
  turn_is_shared(a, b, last, draw.source, turn)
  record_is_settled(a, last, pass, place)
  timeline.position_tells_phase(b.timeline, last, draw.source, turn)
  record_is_settled(b, last, pass, place)
  orders_ignore_names(a.plan[..last + 1], b.plan[..last + 1], a.seed, pass, place)
  place_is_found(b.plan, b.seed, pass, place)
}

proof fn ends_are_shared(a: Mixture, b: Mixture, source: Int) {
  require a.plan.size == b.plan.size,
    begin_alike(a, b, a.plan.size - 1),
    0 <= source < a.sources.size
  claim source < b.sources.size and a.runs_out_at(source) == b.runs_out_at(source)

  spec last = a.plan.size - 1
  phase_is_shared(a, b, last)
  phase_is_from_list(a, last, source)
  phase_is_from_list(b, last, source)
  spec turns = a.timeline.turns(source)
  prove b.timeline.turns(source) == turns
  if turns > 0 { turn_is_shared(a, b, last, source, turns - 1) }
}

proof fn size_is_shared(a: Mixture, b: Mixture, position: Int) {
  require a.latest(position) == b.latest(position), begin_alike(a, b, a.latest(position))
  claim if position <= a.size() { position <= b.size() }

  spec at = a.latest(position)
  phase_is_shared(a, b, at)
  timeline.phase_stops(a.timeline, at, 0)
}
