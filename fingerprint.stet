// Hashes all that a stream depends on, so that a checkpoint or a token can say which one it's from.
part of mixture

// A hash of all that a phase and those before it depend on, and what that would be with no names.
type Fingerprint { named: u64, unnamed: u64 }

// Returns the fingerprint of a job's first phase.
fn Fingerprint.new(sources: [Source], seed: Int) -> Fingerprint {
  claim result.is_of([Change { position: 0, sources }], seed)

  var settings = encode_numbers(sources, seed)
  unnamed = xxh.xxh64(settings)
  settings.extend(encode_names(sources))
  Fingerprint { named: xxh.xxh64(settings), unnamed }
}

// Returns the fingerprint of the phase that this change begins, with this seed in force. It takes
// in the one before it, so a long list of changes is only hashed once.
fn Mixture.fingerprint_after(self, change: Change, seed: Int) -> Fingerprint {
  proved require seed == seed_of(@plan + [change], @seed)
  claim result.is_of(@plan + [change], @seed)

  earlier = @last_fingerprint()
  numbers = encode_numbers(change.sources, seed)
  Fingerprint {
    named: hash_change(numbers + encode_names(change.sources), change.position, earlier.named),
    unnamed: hash_change(numbers, change.position, earlier.unnamed),
  }
}

// Returns the one that takes in every change, past or planned.
fn Mixture.last_fingerprint(self) -> Fingerprint { @fingerprints[@fingerprints.size - 1] }

// Only the changes strictly before a position count, so that a job can add one where it stopped.
fn Mixture.fingerprint_at(self, position: Int) -> Fingerprint {
  require position >= 0
  claim result == @fingerprints[@latest(position)]

  proof latest_is_phase(self, position)
  @fingerprints[if position > 0 { @timeline.phase_at(position - 1) } else { 0 }]
}

// Lists the seed, and then each source's three numbers.
fn encode_numbers(sources: [Source], seed: Int) -> List<u8> {
  claim result == version_1.settings(sources, seed)

  var settings = List<u8>()
  settings.put_be64(u64.wrap(seed))
  for source in sources {
    for number in [source.size, source.weight, source.passes] {
      settings.put_be64(u64.wrap(number))
    }
  }

  settings
}

// Lists the name at each place, or nothing if no source has one. version_1_names.stet explains the
// layout.
fn encode_names(sources: [Source]) -> List<u8> {
  claim result == version_1_names.suffix(sources)

  if sources.all(source => source.name.is_empty()) { return [] }
  var names = List<u8>()
  for at, source in sources {
    invariant names == version_1_names.names(sources[..at])

    names.extend(source.name)
    names.put_be64(u64(source.name.size))
  }

  names.put_be64(u64.wrap(-sources.size))
  names
}

// The last word is one that the first sources' settings never end in.
fn hash_change(settings: [u8], position: Int, earlier: u64) -> u64 {
  claim result == version_1.hash(linked(settings, position, earlier))

  var bytes = copy settings
  bytes.put_be64(u64.wrap(position))
  bytes.put_be64(earlier)
  bytes.put_be64(1 << 63)
  xxh.xxh64(bytes)
}

// The claims above are written in terms of these definitions.

// Whether these are the hashes that version_1_seeds.stet defines for this plan.
spec fn Fingerprint.is_of(self, plan: [Change], seed: Int) -> Bool {
  opaque

  plan.size > 0
    and @named == version_1.hash(version_1_seeds.settings(plan, seed, true))
    and @unnamed == version_1.hash(version_1_seeds.settings(plan, seed, false))
}

// What's hashed for a change, whose own sources and seed have these settings.
spec fn linked(settings: [u8], position: Int, earlier: u64) -> [u8] {
  settings + version_1.word(position) + version_1.word(Int(earlier)) + version_1.word(1 << 63)
}

// Whether these bytes are the checkpoint that this mixture writes at this position.
pub spec fn Mixture.is_checkpoint(self, saved: [u8], position: Int) -> Bool {
  checkpoint.holds(saved, @fingerprints[@latest(position)].named, position)
}

// It also resumes from the one that it would write with no names, so a job can take them up.
pub spec fn Mixture.accepts(self, saved: [u8], position: Int) -> Bool {
  @is_checkpoint(saved, position)
    or checkpoint.holds(saved, @fingerprints[@latest(position)].unnamed, position)
}

// Whether two different inputs get the same hash, for these plans or for those that are left when
// as many changes are taken off the end of each.
pub spec fn collide(a: [Change], a_seed: Int, b: [Change], b_seed: Int, b_has_names: Bool) -> Bool {
  if a.size == 0 or b.size == 0 { return false }
  a_input = version_1_seeds.settings(a, a_seed, true)
  b_input = version_1_seeds.settings(b, b_seed, b_has_names)
  (a_input != b_input and xxh.xxh64_spec(a_input, 0) == xxh.xxh64_spec(b_input, 0))
    or collide(a[..a.size - 1], a_seed, b[..b.size - 1], b_seed, b_has_names)
}
