// Which seed is in force, and where it puts each of a source's turns in the shuffle.
part of mixture

// The seed that's in force in a phase. `since` is the number of the phase where it took over.
type Seeding { seed: Int, shuffle_key: u64, since: Int }
  claim @shuffle_key == version_1.bits(u64.wrap(@seed), 1)

fn Seeding.new(seed: Int, since: Int) -> Seeding {
  Seeding { seed, shuffle_key: chance.bits(u64.wrap(seed), 1), since }
}

fn Seeding.key_for(self, source: Int, pass: Int) -> u64 {
  claim result == version_1.pass_key(@seed, source, pass)

  chance.bits(chance.bits(@shuffle_key, source), pass)
}

// Returns the seeding for the phase that this change begins. Giving the seed in force mustn't start
// a new one, or it would shuffle the rest of each pass again.
fn Mixture.seeding_after(self, change: Change) -> Seeding {
  claim result.seed == seed_of(@plan + [change], @seed) and result.is_of(@plan + [change], @seed)

  latest = @seedings[@seedings.size - 1]
  seed = change.seed else latest.seed
  if seed == latest.seed { latest } else { Seeding.new(seed, @seedings.size) }
}

// A turn, as a place in the shuffle that began its pass.
type Slot { source: Int, pass: Int, key: u64, place: Int, turn: ProofOnly<Int> }

// Does what `slot_of` does, but faster, for a mixture that has no new seed.
fn Mixture.first_seed_slot(self, turn: Turn) -> Slot {
  proved require @timeline.has(turn.source, turn.number)
  proved require @seedings[@seedings.size - 1].since == 0
  claim result.source == turn.source and result.turn == turn.number and @has_slot(result)

  proof turn_is_allowed(self, turn.source, turn.number)
  size = @decks[turn.source].size
  pass = turn.number / size
  place = turn.number % size
  proof order_is_from_seeding(self, @plan.size - 1, @pass(turn.source, pass), place)
  key = @seedings[@seedings.size - 1].key_for(turn.source, pass)
  Slot { source: turn.source, pass, key, place, turn: proof_only(turn.number) }
}

// A seed that takes over partway through a pass can't shuffle the whole deck, since some records
// would come again and others never would. It shuffles the places that the earlier order had yet to
// reach. So this works back, a seed at a time, to the one that began the pass.
fn Mixture.slot_of(self, turn: Turn) -> Slot {
  proved require @timeline.has(turn.source, turn.number)
  claim result.source == turn.source and result.turn == turn.number and @has_slot(result)

  source = turn.source
  proof turn_is_allowed(self, source, turn.number)
  size = @decks[source].size
  pass = turn.number / size
  var place = turn.number % size, at = @timeline.phase_of(source, turn.number)
  spec record = @record_at(@plan.size - 1, @pass(source, pass), place)
  proof dealt_records_stay(self, at, @plan.size - 1, @pass(source, pass), place)
  loop {
    invariant 0 <= at < @plan.size and 0 <= place < size
    invariant @timeline.phases[at].dealt_by(source) <= pass * size + place
    invariant @record_at(at, @pass(source, pass), place) == record
    decreases at

    proof order_is_from_seeding(self, at, @pass(source, pass), place)
    seeding = @seedings[at]
    key = seeding.key_for(source, pass)
    dealt = @timeline.phases[seeding.since].dealt_by(source) - pass * size
    if dealt <= 0 {
      return Slot { source, pass, key, place, turn: proof_only(turn.number) }
    }

    rest = Deck.new(size - dealt)
    proof shuffle.order_is_version_1(rest, key, place - dealt)
    place = dealt + rest.record_at(key, place - dealt)
    at = seeding.since - 1
  }
}

// The claims above are written in terms of these definitions.

// Whether the stream has this slot's turn, and deals the record that's at the slot's place.
spec fn Mixture.has_slot(self, slot: Slot) -> Bool {
  opaque

  if not (0 <= slot.source < @sources.size) { return false }
  size = @sources[slot.source].size
  @timeline.has(slot.source, slot.turn)
    and 0 <= slot.place < size
    and slot.pass == slot.turn / size
    and version_1.record_at(size, slot.key, slot.place)
      == @record_at(@plan.size - 1, @pass(slot.source, slot.pass), slot.turn % size)
}

// The record that a pass would deal at this place, if the plan ended at this index.
spec fn Mixture.record_at(self, at: Int, pass: Pass, place: Int) -> Int {
  require 0 <= at < @plan.size, pass.size <= Int.max_value()

  version_1_seeds.record_at(@plan[..at + 1], @seed, pass, place)
}
