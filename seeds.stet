// Which seed is in force in each phase.
part of mixture

// The seed that's in force in a phase. `since` is the number of the phase where it took over.
type Seeding { seed: Int, shuffle_key: u64, since: Int }
  claim @shuffle_key == version_1.bits(u64.wrap(@seed), 1)

fn Seeding.new(seed: Int, since: Int) -> Seeding {
  Seeding { seed, shuffle_key: chance.bits(u64.wrap(seed), 1), since }
}

fn Seeding.key_for(self, source: Int, pass: Int) -> u64 {
  claim result == version_1.pass_key(@seed, source, pass)

  chance.bits(chance.bits(@shuffle_key, source), pass)
}

// Returns the seeding for the phase that this change begins. Giving the seed in force mustn't start
// a new one, or it would shuffle the rest of each pass again.
fn Mixture.seeding_after(self, change: Change) -> Seeding {
  claim result.seed == seed_of(@plan + [change], @seed) and result.is_of(@plan + [change], @seed)

  earlier = @last_seeding()
  seed = change.seed else earlier.seed
  if seed == earlier.seed { earlier } else { Seeding.new(seed, @seedings.size) }
}

fn Mixture.last_seeding(self) -> Seeding { @seedings[@seedings.size - 1] }

// Whether any change, past or planned, gives a seed other than the job's first. That's so even if a
// later one goes back to it.
fn Mixture.has_new_seed(self) -> Bool { @last_seeding().since != 0 }
