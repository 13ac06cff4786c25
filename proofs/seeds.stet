// Whatever the seeds, a pass has each record once, in the order that version_1_seeds.stet defines.
part of mixture

// The index in the plan of the last new seed, or 0 if there's none.
spec fn since_of(plan: [Change], seed: Int) -> Int {
  require plan.size > 0
  claim 0 <= result < plan.size

  last = plan.size - 1
  if last > 0 and seed_of(plan, seed) == seed_of(plan[..last], seed) {
    since_of(plan[..last], seed)
  } else {
    last
  }
}

spec fn Seeding.is_of(self, plan: [Change], seed: Int) -> Bool {
  opaque

  plan.size > 0 and @seed == seed_of(plan, seed) and @since == since_of(plan, seed)
}

proof fn seeding_is_from_plan(mixture: Mixture, at: Int) {
  require 0 <= at < mixture.plan.size
  claim mixture.seedings[at].seed == mixture.seed_at(at)
  claim mixture.seedings[at].since == since_of(mixture.plan[..at + 1], mixture.seed)
}

proof fn seed_fits(plan: [Change], seed: Int) {
  require Int.min_value() <= seed <= Int.max_value()
  claim Int.min_value() <= seed_of(plan, seed) <= Int.max_value()

  if plan.size > 1 { seed_fits(plan[..plan.size - 1], seed) }
}

// With one seed, version_1_seeds.stet says what version_1_changes.stet does.
proof fn one_seed_is_version_1(plan: [Change], seed: Int) {
  require plan.size > 0, has_one_seed(plan, seed)
  claim seed_of(plan, seed) == seed
  claim version_1_seeds.stage(plan, seed) == version_1_changes.stage(plan, seed)
  claim version_1_seeds.settings(plan, seed, true) == version_1_changes.settings(plan, seed, true)

  if plan.size > 1 { one_seed_is_version_1(plan[..plan.size - 1], seed) }
}

proof fn one_seed_keeps_positions(plan: [Change], seed: Int, source: Int, turn: Int) {
  require plan.size > 0, has_one_seed(plan, seed)
  claim version_1_seeds.position_of(plan, seed, source, turn)
    == version_1_changes.position_of(plan, seed, source, turn)

  one_seed_is_version_1(plan, seed)
  if plan.size > 1 {
    one_seed_keeps_positions(plan[..plan.size - 1], seed, source, turn)
  }
}

// If no later change gives another seed, the last new one is no later than this.
proof fn seed_lasts(plan: [Change], seed: Int, at: Int) {
  require 0 <= at < plan.size, has_one_seed(plan[at..], seed_of(plan[..at + 1], seed))
  claim seed_of(plan, seed) == seed_of(plan[..at + 1], seed) and since_of(plan, seed) <= at

  spec earlier = plan[..plan.size - 1]
  if at < earlier.size { seed_lasts(earlier, seed, at) }
}

// The changes since the last new seed do nothing to a pass's order.
proof fn order_is_from_new_seed(plan: [Change], seed: Int, pass: Pass, place: Int) {
  require plan.size > 0, pass.size <= Int.max_value(), pass.number * pass.size >= 0

  spec since = since_of(plan, seed)
  spec key = version_1.pass_key(seed_of(plan, seed), pass.source, pass.number)
  spec dealt =
    version_1_seeds.stage(plan[..since + 1], seed).had(pass.source) - pass.number * pass.size
  claim if dealt > 0 {
    since > 0
      and record_at(plan, seed, pass, place)
        == record_at(plan[..since], seed, pass, shuffled_from(dealt, pass.size, key, place))
  } else {
    record_at(plan, seed, pass, place) == shuffled_from(0, pass.size, key, place)
  }

  spec earlier = plan[..plan.size - 1]
  if since < earlier.size { order_is_from_new_seed(earlier, seed, pass, place) }
}

proof fn had_is_dealt(mixture: Mixture, at: Int, source: Int) {
  require 0 <= at < mixture.plan.size, 0 <= source <= Int.max_value()
  claim mixture.stage(at).had(source) == mixture.timeline.phases[at].dealt_by(source) >= 0

  if at > 0 { phase_is_from_list(mixture, at - 1, source) }
}

// That's what `slot_of` works out for each seed.
proof fn order_is_from_seeding(mixture: Mixture, at: Int, pass: Pass, place: Int) {
  require 0 <= at < mixture.plan.size, 0 <= pass.source <= Int.max_value()
  require 0 <= pass.size <= Int.max_value(), pass.number >= 0

  spec seeding = mixture.seedings[at]
  spec phases = mixture.timeline.phases
  claim 0 <= seeding.since <= at
  claim phases[seeding.since].dealt_by(pass.source) <= phases[at].dealt_by(pass.source)

  spec key = version_1.pass_key(seeding.seed, pass.source, pass.number)
  spec dealt = phases[seeding.since].dealt_by(pass.source) - pass.number * pass.size
  claim if dealt > 0 {
    seeding.since > 0
      and phases[seeding.since - 1].dealt_by(pass.source)
        <= phases[seeding.since].dealt_by(pass.source)
      and mixture.record_at(at, pass, place)
        == mixture.record_at(seeding.since - 1, pass, shuffled_from(dealt, pass.size, key, place))
  } else {
    mixture.record_at(at, pass, place) == shuffled_from(0, pass.size, key, place)
  }

  spec plan = mixture.plan[..at + 1]
  seeding_is_from_plan(mixture, at)
  order_is_from_new_seed(plan, mixture.seed, pass, place)
  had_is_dealt(mixture, seeding.since, pass.source)
  timeline.phases_rise(mixture.timeline, seeding.since, at, pass.source)
}

// No seed moves a record that was dealt before it.
proof fn dealt_records_stay(mixture: Mixture, at: Int, later: Int, pass: Pass, place: Int) {
  require 0 <= pass.source <= Int.max_value(), 0 <= place < pass.size <= Int.max_value()
  require 0 <= at <= later < mixture.plan.size
  require at == later
    or pass.number * pass.size + place < mixture.timeline.phases[at + 1].dealt_by(pass.source)
  decreases later
  claim mixture.record_at(later, pass, place) == mixture.record_at(at, pass, place)

  if at < later {
    dealt_records_stay(mixture, at, later - 1, pass, place)
    timeline.phases_rise(mixture.timeline, at + 1, later, pass.source)
    had_is_dealt(mixture, later, pass.source)
  }
}

// So the plan up to a turn's phase, or any later one, says which record it deals.
proof fn record_is_settled(mixture: Mixture, at: Int, pass: Pass, place: Int) {
  spec turn = pass.number * pass.size + place

  require 0 <= place < pass.size <= Int.max_value(), mixture.timeline.has(pass.source, turn)
  require mixture.timeline.phase_of(pass.source, turn) <= at < mixture.plan.size

  claim record_at(mixture.plan, mixture.seed, pass, place) == mixture.record_at(at, pass, place)

  spec own = mixture.timeline.phase_of(pass.source, turn)
  dealt_records_stay(mixture, own, at, pass, place)
  dealt_records_stay(mixture, own, mixture.plan.size - 1, pass, place)
}

// A pass that begins under the last seed is in that seed's own order.
proof fn pass_has_one_seed(mixture: Mixture, at: Int, draw: Draw) {
  require mixture.has_record(draw), 0 <= at < mixture.plan.size
  require has_one_seed(mixture.plan[at..], mixture.seed_at(at))

  spec pass = mixture.pass(draw.source, draw.pass)

  require mixture.timeline.phases[at].dealt_by(draw.source) <= draw.pass * pass.size

  spec key = version_1.pass_key(mixture.seed_at(at), draw.source, draw.pass)
  spec place = place_of(mixture.plan, mixture.seed, pass, draw.record)
  claim draw.record == version_1.record_at(pass.size, key, place)
  claim draw.record
    == version_1.record_of(pass.size, mixture.seed_at(at), draw.source, mixture.turn_of(draw))

  spec last = mixture.plan.size - 1
  seed_lasts(mixture.plan, mixture.seed, at)
  seeding_is_from_plan(mixture, last)
  order_is_from_seeding(mixture, last, pass, place)
  timeline.phases_rise(mixture.timeline, mixture.seedings[last].since, at, draw.source)
}

proof fn shuffled_places_stay_apart(first: Int, size: Int, key: u64, a: Int, b: Int) {
  require first >= 0, size <= Int.max_value(), 0 <= a < size, 0 <= b < size
  claim 0 <= shuffled_from(first, size, key, a) < size
  claim if a != b {
    shuffled_from(first, size, key, a) != shuffled_from(first, size, key, b)
  }

  if first < size {
    spec deck = Deck.new(size - first)
    if a >= first { shuffle.order_is_version_1(deck, key, a - first) }
    if b >= first { shuffle.order_is_version_1(deck, key, b - first) }
    if a >= first and b >= first and a != b {
      shuffle.no_record_is_repeated(deck, key, a - first, b - first)
    }
  }
}

// However many seeds a pass has had, each of its places has a record of its own.
proof fn records_stay_apart(plan: [Change], seed: Int, pass: Pass, a: Int, b: Int) {
  require plan.size > 0, pass.size <= Int.max_value(), 0 <= a < pass.size, 0 <= b < pass.size
  claim 0 <= record_at(plan, seed, pass, a) < pass.size
  claim if a != b {
    record_at(plan, seed, pass, a) != record_at(plan, seed, pass, b)
  }

  spec earlier = plan[..plan.size - 1]
  spec key = version_1.pass_key(seed_of(plan, seed), pass.source, pass.number)
  spec dealt = version_1_seeds.stage(plan, seed).had(pass.source) - pass.number * pass.size
  if plan.size > 1 and seed_of(plan, seed) == seed_of(earlier, seed) {
    records_stay_apart(earlier, seed, pass, a, b)
  } else if plan.size > 1 and dealt > 0 {
    shuffled_places_stay_apart(dealt, pass.size, key, a, b)
    shuffled_places_stay_apart(dealt, pass.size, key, b, a)
    records_stay_apart(
      earlier,
      seed,
      pass,
      shuffled_from(dealt, pass.size, key, a),
      shuffled_from(dealt, pass.size, key, b),
    )
  } else {
    shuffled_places_stay_apart(0, pass.size, key, a, b)
  }
}

// Lists a pass's records in the order that it deals them.
spec fn order_of(plan: [Change], seed: Int, pass: Pass) -> List<Int> {
  require plan.size > 0, 0 <= pass.size <= Int.max_value()

  range_list(0, pass.size).map(place => record_at(plan, seed, pass, place))
}

proof fn no_record_is_missed(plan: [Change], seed: Int, pass: Pass, record: Int) {
  require plan.size > 0, 0 <= record < pass.size <= Int.max_value()
  claim order_of(plan, seed, pass).has(record)

  spec order = order_of(plan, seed, pass)
  prove every a in 0..pass.size { 0 <= order[a] < pass.size } by {
    records_stay_apart(plan, seed, pass, a, a)
  }

  prove every a in 0..pass.size {
    every b in 0..a { order[a] != order[b] }
  } by {
    records_stay_apart(plan, seed, pass, a, b)
  }

  pigeonhole_in_range(order, each_record => each_record, 0, pass.size)
}

// Where a record is in a pass's order.
spec fn place_of(plan: [Change], seed: Int, pass: Pass, record: Int) -> Int {
  opaque

  require plan.size > 0, 0 <= record < pass.size <= Int.max_value()
  claim 0 <= result < pass.size and record_at(plan, seed, pass, result) == record

  proof no_record_is_missed(plan, seed, pass, record)

  order_of(plan, seed, pass).find(record) else 0
}

proof fn place_is_found(plan: [Change], seed: Int, pass: Pass, place: Int) {
  require plan.size > 0, 0 <= place < pass.size <= Int.max_value()

  spec record = record_at(plan, seed, pass, place)
  claim 0 <= record < pass.size and place_of(plan, seed, pass, record) == place

  records_stay_apart(plan, seed, pass, place, place)
  records_stay_apart(plan, seed, pass, place, place_of(plan, seed, pass, record))
}
