// Works out which record each of the timeline's turns deals.
part of mixture

// A turn, as a place in the shuffle that began its pass.
type Slot { source: Int, pass: Int, key: u64, place: Int, turn: ProofOnly<Int> }

fn Mixture.deal(self, edit cursor: Cursor, start: Int, end: Int) -> List<Draw> {
  require 0 <= start <= end <= @size()
  proved require @timeline.has_cursor(cursor) and @timeline.is_near(cursor, start)
  claim @timeline.has_cursor(cursor) and @timeline.place_of(cursor) == end
  claim result.size == end - start
  claim every i, draw in result { @has(draw) and @position_of(draw) == start + i }

  turns = @timeline.deal(edit cursor, start, end)
  if not @has_new_seed() { return turns.map(turn => @draw_for(@first_seed_slot(turn))) }

  // In a loop of their own, the compiler runs several draws' shuffles side by side. Calling
  // `slot_of` in that same loop takes 30% longer.
  slots = turns.map(turn => @slot_of(turn))
  slots.map(slot => @draw_for(slot))
}

// Does what `slot_of` does, but faster. With no new seed, the job's first shuffles every pass, so
// there's no need to find the turn's phase.
fn Mixture.first_seed_slot(self, turn: Turn) -> Slot {
  proved require @timeline.has(turn.source, turn.number)
  proved require not @has_new_seed()
  claim result.source == turn.source and result.turn == turn.number and @has_slot(result)

  proof turn_is_allowed(self, turn.source, turn.number)
  size = @decks[turn.source].size
  pass = turn.number / size
  place = turn.number % size
  proof order_is_from_seeding(self, @plan.size - 1, @pass(turn.source, pass), place)
  key = @last_seeding().key_for(turn.source, pass)
  Slot { source: turn.source, pass, key, place, turn: proof_only(turn.number) }
}

// A seed that takes over partway through a pass can't shuffle the whole deck, since some records
// would come again and others never would. It shuffles the places that the earlier order had yet to
// reach. So this works back, a seed at a time, to the one that began the pass.
fn Mixture.slot_of(self, turn: Turn) -> Slot {
  proved require @timeline.has(turn.source, turn.number)
  claim result.source == turn.source and result.turn == turn.number and @has_slot(result)

  source = turn.source
  proof turn_is_allowed(self, source, turn.number)
  size = @decks[source].size
  pass = turn.number / size
  var place = turn.number % size, at = @timeline.phase_of(source, turn.number)
  spec record = @record_at(@plan.size - 1, @pass(source, pass), place)
  proof dealt_records_stay(self, at, @plan.size - 1, @pass(source, pass), place)
  loop {
    invariant 0 <= at < @plan.size and 0 <= place < size
    invariant @timeline.phases[at].dealt_by(source) <= pass * size + place
    invariant @record_at(at, @pass(source, pass), place) == record
    decreases at

    proof order_is_from_seeding(self, at, @pass(source, pass), place)
    seeding = @seedings[at]
    key = seeding.key_for(source, pass)
    dealt = @timeline.phases[seeding.since].dealt_by(source) - pass * size
    if dealt <= 0 {
      return Slot { source, pass, key, place, turn: proof_only(turn.number) }
    }

    rest = Deck.new(size - dealt)
    proof shuffle.order_is_version_1(rest, key, place - dealt)
    place = dealt + rest.record_at(key, place - dealt)
    at = seeding.since - 1
  }
}

fn Mixture.draw_for(self, slot: Slot) -> Draw {
  proved require @has_slot(slot)
  claim result.source == slot.source and @has(result) and @turn_of(result) == slot.turn

  proof shuffle.order_is_version_1(@decks[slot.source], slot.key, slot.place)
  proof place_is_found(
    @plan,
    @seed,
    @pass(slot.source, slot.pass),
    slot.turn % @decks[slot.source].size,
  )
  record = @decks[slot.source].record_at(slot.key, slot.place)
  Draw { source: slot.source, record, pass: slot.pass }
}

// The claims above are written in terms of these definitions.

// Whether the stream has this slot's turn, and deals the record that's at the slot's place.
spec fn Mixture.has_slot(self, slot: Slot) -> Bool {
  opaque

  if not (0 <= slot.source < @sources.size) { return false }
  size = @sources[slot.source].size
  @timeline.has(slot.source, slot.turn)
    and 0 <= slot.place < size
    and slot.pass == slot.turn / size
    and version_1.record_at(size, slot.key, slot.place)
      == @record_at(@plan.size - 1, @pass(slot.source, slot.pass), slot.turn % size)
}

// The record that a pass would deal at this place, if the plan ended at this index.
spec fn Mixture.record_at(self, at: Int, pass: Pass, place: Int) -> Int {
  require 0 <= at < @plan.size, pass.size <= Int.max_value()

  version_1_seeds.record_at(@plan[..at + 1], @seed, pass, place)
}
