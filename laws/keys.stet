// Which passes have different keys for their shuffles. These are about the keys that version_1.stet
// defines, which `Seeding.key_for` is proved to give.
part of mixture

// No seed shuffles two passes of a source by the same key, however many there are.
pub proof fn each_pass_has_its_own_key(seed: Int, source: Int, early: Int, late: Int) {
  require 0 <= early < late <= Int.max_value()
  claim version_1.pass_key(seed, source, early) != version_1.pass_key(seed, source, late)

  chance.indexes_differ(version_1.bits(version_1.bits(u64.wrap(seed), 1), source), early, late)
}

// Nor does it give two sources the same key for a pass.
pub proof fn each_source_has_its_own_key(seed: Int, a: Int, b: Int, pass: Int) {
  require 0 <= a < b <= Int.max_value()
  claim version_1.pass_key(seed, a, pass) != version_1.pass_key(seed, b, pass)

  spec key = version_1.bits(u64.wrap(seed), 1)
  chance.indexes_differ(key, a, b)
  chance.keys_differ(version_1.bits(key, a), version_1.bits(key, b), pass)
}

// Any change of seed changes the key of every pass.
pub proof fn each_seed_has_its_own_keys(a: Int, b: Int, source: Int, pass: Int) {
  require Int.min_value() <= a < b <= Int.max_value()
  claim version_1.pass_key(a, source, pass) != version_1.pass_key(b, source, pass)

  spec a_key = version_1.bits(u64.wrap(a), 1)
  spec b_key = version_1.bits(u64.wrap(b), 1)
  chance.keys_differ(u64.wrap(a), u64.wrap(b), 1)
  chance.keys_differ(a_key, b_key, source)
  chance.keys_differ(version_1.bits(a_key, source), version_1.bits(b_key, source), pass)
}
