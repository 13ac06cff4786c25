// Plans that are alike have the same fingerprint, and any others only do by a collision.
part of mixture

// What the fingerprint at this index hashes, and what else is known of the plan up to there.
proof fn fingerprint_is_of_plan(mixture: Mixture, at: Int) {
  require 0 <= at < mixture.plan.size

  spec plan = mixture.plan[..at + 1]
  spec fingerprint = mixture.fingerprints[at]
  claim plan[0].position == 0
  claim fingerprint.named == version_1.hash(version_1_seeds.settings(plan, mixture.seed, true))
  claim fingerprint.unnamed == version_1.hash(version_1_seeds.settings(plan, mixture.seed, false))
  claim every change in plan {
    not has_negative(change.sources) and change.sources.size <= Int.max_value()
  }
}

// Names are all that can tell apart the fingerprints of two such plans.
proof fn same_plans_hash_alike(a: [Change], b: [Change], seed: Int) {
  require a.size > 0, are_same_but_for_names(a, b, seed)

  spec named = version_1_seeds.settings(a, seed, true)
  spec unnamed = version_1_seeds.settings(a, seed, false)
  claim unnamed == version_1_seeds.settings(b, seed, false)
  claim if have_same_lists(a, b) { named == version_1_seeds.settings(b, seed, true) }
  claim if have_no_names(a) { named == unnamed }

  spec last = a.size - 1
  if last > 0 { same_plans_hash_alike(a[..last], b[..last], seed) }
  settings_ignore_names(a[last].sources, b[last].sources, seed_of(a, seed))
}

proof fn settings_ignore_names(a: [Source], b: [Source], seed: Int) {
  require have_same_numbers(a, b)
  claim version_1.settings(a, seed) == version_1.settings(b, seed)

  if a.size > 0 {
    settings_ignore_names(a[..a.size - 1], b[..a.size - 1], seed)
  }
}

// The rest shows that what's hashed can be read back, from one word up to a whole plan.

proof fn words_differ(a: Int, b: Int) {
  require Int.min_value() <= a <= Int.max_value(), Int.min_value() <= b <= Int.max_value()
  claim if a != b { version_1.word(a) != version_1.word(b) }
}

proof fn settings_say_every_number(a: [Source], a_seed: Int, b: [Source], b_seed: Int) {
  require Int.min_value() <= a_seed <= Int.max_value(), Int.min_value() <= b_seed <= Int.max_value()
  require version_1.settings(a, a_seed) == version_1.settings(b, b_seed)
  claim have_same_numbers(a, b) and a_seed == b_seed

  if a.size > 0 {
    spec last = a.size - 1
    settings_say_every_number(a[..last], a_seed, b[..last], b_seed)
    words_differ(a[last].size, b[last].size)
    words_differ(a[last].weight, b[last].weight)
    words_differ(a[last].passes, b[last].passes)  // Each of the three numbers has its own word.
  }
}

proof fn names_say_every_name(a: [Source], b: [Source]) {
  require a.size == b.size, version_1_names.names(a) == version_1_names.names(b)
  claim every i in 0..a.size { a[i].name == b[i].name }

  if a.size > 0 {
    spec last = a.size - 1
    names_say_every_name(a[..last], b[..last])
  }
}

proof fn named_settings_say_everything(a: [Source], a_seed: Int, b: [Source], b_seed: Int) {
  require Int.min_value() <= a_seed <= Int.max_value(), Int.min_value() <= b_seed <= Int.max_value()
  require a.size <= Int.max_value(), b.size <= Int.max_value()
  require not version_1_names.are_unnamed(a), not version_1_names.are_unnamed(b)
  require version_1_names.settings(a, a_seed) == version_1_names.settings(b, b_seed)
  claim a == b and a_seed == b_seed

  prove a.size == b.size  // The last word says so, and so the names begin at the same byte.

  settings_say_every_number(a, a_seed, b, b_seed)
  names_say_every_name(a, b)
}

proof fn list_settings_say_everything(
  a: [Source],
  a_seed: Int,
  b: [Source],
  b_seed: Int,
  with_names: Bool,
) {
  require Int.min_value() <= a_seed <= Int.max_value(), Int.min_value() <= b_seed <= Int.max_value()
  require a.size <= Int.max_value(),
    b.size <= Int.max_value(),
    not has_negative(a),
    not has_negative(b)
  require version_1_changes.list_settings(a, a_seed, true)
    == version_1_changes.list_settings(b, b_seed, with_names)
  claim a_seed == b_seed and have_same_numbers(a, b)
  claim if with_names { a == b } else { version_1_names.are_unnamed(a) }

  spec a_has_names = not version_1_names.are_unnamed(a)
  spec b_has_names = not version_1_names.are_unnamed(b) and with_names

  // If just one input has names, it ends in a negative number where the other has its passes.
  prove a_has_names == b_has_names
  if a_has_names {
    named_settings_say_everything(a, a_seed, b, b_seed)
  } else {
    settings_say_every_number(a, a_seed, b, b_seed)
  }
}

// What's hashed after a change is never what's hashed for some first sources.
proof fn a_change_shows(
  first: [Source],
  seed: Int,
  with_names: Bool,
  settings: [u8],
  position: Int,
  earlier: u64,
) {
  require first.size <= Int.max_value(), not has_negative(first)
  claim version_1_changes.list_settings(first, seed, with_names)
    != linked(settings, position, earlier)
}

proof fn links_say_everything(
  a: [u8],
  a_position: Int,
  a_earlier: u64,
  b: [u8],
  b_position: Int,
  b_earlier: u64,
) {
  require Int.min_value() <= a_position <= Int.max_value(),
    Int.min_value() <= b_position <= Int.max_value()
  require linked(a, a_position, a_earlier) == linked(b, b_position, b_earlier)
  claim a == b and a_position == b_position and a_earlier == b_earlier
}

proof fn hashes_say_everything(
  a: [Change],
  a_seed: Int,
  b: [Change],
  b_seed: Int,
  with_names: Bool,
) {
  require Int.min_value() <= a_seed <= Int.max_value(), Int.min_value() <= b_seed <= Int.max_value()
  require a.size > 0, b.size > 0, a[0].position == b[0].position
  require every change in a {
    not has_negative(change.sources) and change.sources.size <= Int.max_value()
  }

  require every change in b {
    not has_negative(change.sources) and change.sources.size <= Int.max_value()
  }

  spec a_input = version_1_seeds.settings(a, a_seed, true)
  spec b_input = version_1_seeds.settings(b, b_seed, with_names)

  require version_1.hash(a_input) == version_1.hash(b_input)

  claim collide(a, a_seed, b, b_seed, with_names)
    or (a_seed == b_seed
      and are_same_but_for_names(a, b, a_seed)
      and if with_names { have_same_lists(a, b) } else { have_no_names(a) })

  if a_input == b_input {
    spec ours = a[a.size - 1]
    spec theirs = b[b.size - 1]
    spec our_seed = seed_of(a, a_seed)
    spec their_seed = seed_of(b, b_seed)
    spec a_own = version_1_changes.list_settings(ours.sources, our_seed, true)
    spec b_own = version_1_changes.list_settings(theirs.sources, their_seed, with_names)
    if a.size > 1 and b.size > 1 {
      spec a_earlier = version_1.hash(version_1_seeds.settings(a[..a.size - 1], a_seed, true))
      spec b_earlier = version_1.hash(version_1_seeds.settings(b[..b.size - 1], b_seed, with_names))
      links_say_everything(a_own, ours.position, a_earlier, b_own, theirs.position, b_earlier)
      hashes_say_everything(a[..a.size - 1], a_seed, b[..b.size - 1], b_seed, with_names)
    } else if a.size > 1 {
      spec earlier = version_1.hash(version_1_seeds.settings(a[..a.size - 1], a_seed, true))

      // A plan that has a change can't be mistaken for one that has none.
      a_change_shows(theirs.sources, their_seed, with_names, a_own, ours.position, earlier)
    } else if b.size > 1 {
      spec earlier = version_1.hash(version_1_seeds.settings(b[..b.size - 1], b_seed, with_names))

      // Either plan may be the one that has a change.
      a_change_shows(ours.sources, our_seed, true, b_own, theirs.position, earlier)
    }

    seed_fits(a, a_seed)
    seed_fits(b, b_seed)  // Each seed is hashed as one word, so it has to fit in one.
    list_settings_say_everything(ours.sources, our_seed, theirs.sources, their_seed, with_names)
  }
}
