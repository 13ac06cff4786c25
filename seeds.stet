// Which seed is in force, and which record it gives each of a source's turns.
part of mixture

// The seed that's in force in a phase. `since` is the number of the phase where it took over.
type Seeding { seed: Int, shuffle_key: u64, since: Int }

fn Seeding.new(seed: Int, since: Int) -> Seeding {
  Seeding { seed, shuffle_key: chance.bits(u64.wrap(seed), 1), since }
}

fn Seeding.key_for(self, source: Int, pass: Int) -> u64 {
  chance.bits(chance.bits(@shuffle_key, source), pass)
}

// Returns the seeding for the phase that this change begins. Giving the seed in force mustn't start
// a new one, or it would shuffle the rest of each pass again.
fn Mixture.seeding_after(self, change: Change) -> Seeding {
  latest = @seedings[@seedings.size - 1]
  seed = change.seed else latest.seed
  if seed == latest.seed { latest } else { Seeding.new(seed, @seedings.size) }
}

// Returns the seeding that deals this turn. Only a turn from before the latest needs a search.
fn Mixture.seeding_of(self, source: Int, turn: Int) -> Seeding {
  latest = @seedings[@seedings.size - 1]
  if @dealt_before(latest, source) <= turn { return latest }
  @seedings[@timeline.phase_of(source, turn)]
}

// Returns how many turns a source had had when this seed took over.
fn Mixture.dealt_before(self, seeding: Seeding, source: Int) -> Int {
  @timeline.phases[seeding.since].dealt_by(source)
}

// Returns the record that a source deals at this turn.
//
// A seed that takes over partway through a pass can't shuffle the whole deck, since some records
// would come again and others never would. It shuffles the places that the earlier order had yet to
// reach. So this works back, a seed at a time, to the one that began the pass.
fn Mixture.record_of(self, source: Int, turn: Int) -> Int {
  deck = @decks[source]
  pass = turn / deck.size
  var place = turn % deck.size, seeding = @seeding_of(source, turn)
  loop {
    key = seeding.key_for(source, pass)
    dealt = @dealt_before(seeding, source) - pass * deck.size
    if dealt <= 0 { return deck.record_at(key, place) }
    place = dealt + Deck.new(deck.size - dealt).record_at(key, place - dealt)
    seeding = @seedings[seeding.since - 1]
  }
}
