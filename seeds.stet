// Which seed is in force, and where it puts each of a source's turns in the shuffle.
part of mixture

// The seed that's in force in a phase. `since` is the number of the phase where it took over.
type Seeding { seed: Int, shuffle_key: u64, since: Int }

fn Seeding.new(seed: Int, since: Int) -> Seeding {
  Seeding { seed, shuffle_key: chance.bits(u64.wrap(seed), 1), since }
}

fn Seeding.key_for(self, source: Int, pass: Int) -> u64 {
  chance.bits(chance.bits(@shuffle_key, source), pass)
}

// Returns the seeding for the phase that this change begins. Giving the seed in force mustn't start
// a new one, or it would shuffle the rest of each pass again.
fn Mixture.seeding_after(self, change: Change) -> Seeding {
  latest = @seedings[@seedings.size - 1]
  seed = change.seed else latest.seed
  if seed == latest.seed { latest } else { Seeding.new(seed, @seedings.size) }
}

// A turn, as a place in the shuffle that began its pass.
type Slot { source: Int, pass: Int, key: u64, place: Int }

// Does what `slot_of` does, but faster, for a mixture that has no new seed.
fn Mixture.first_seed_slot(self, turn: Turn) -> Slot {
  size = @decks[turn.source].size
  pass = turn.number / size
  key = @seedings[0].key_for(turn.source, pass)
  Slot { source: turn.source, pass, key, place: turn.number % size }
}

// A seed that takes over partway through a pass can't shuffle the whole deck, since some records
// would come again and others never would. It shuffles the places that the earlier order had yet to
// reach. So this works back, a seed at a time, to the one that began the pass.
fn Mixture.slot_of(self, turn: Turn) -> Slot {
  source = turn.source
  size = @decks[source].size
  pass = turn.number / size
  var place = turn.number % size, at = @timeline.phase_of(source, turn.number)
  loop {
    seeding = @seedings[at]
    key = seeding.key_for(source, pass)
    dealt = @timeline.phases[seeding.since].dealt_by(source) - pass * size
    if dealt <= 0 { return Slot { source, pass, key, place } }
    place = dealt + Deck.new(size - dealt).record_at(key, place - dealt)
    at = seeding.since - 1
  }
}
