// Merges the sources' turns into one stream, in order of time. If two turns have the same time, the
// source with the lower number goes first.
import ./pace {
  Pace, cycle, earlier_is_in_proportion, is_taken, taken_is_bounded, taken_is_turns_before,
  taken_is_near_ideal, taken_keeps_up, taken_never_falls, times_rise,
}

part proofs/schedule

// A source's turns are numbered from 0, straight through all its passes.
pub data Turn { source: Int, number: Int, time: i128 }

pub type Schedule { pub readonly paces: List<Pace>, pub readonly size: Int }
  claim @size == @paces.sum(pace => pace.turns), @size >= 0

// Returns none if there are more turns than an Int can count.
pub fn Schedule.new(take paces: List<Pace>) -> Schedule? {
  claim (result is none) == ((old paces).sum(pace => pace.turns) > Int.max_value())
  claim if result is some(schedule) { identical(schedule.paces, old paces) }

  var size = 0
  for pace in paces { size = try size.checked_add(pace.turns) }
  Schedule { paces, size }
}

// A place in the stream, from which turns can be dealt without looking at every source. The heap
// holds the next turn of each source that has one.
pub type Cursor { pub readonly position: Int, waiting: Heap<Turn>, cut: ProofOnly<Cut> }

// Jumps to a place that's at or shortly before this position. It has to look at every source.
pub fn Schedule.cursor_near(self, position: Int) -> Cursor {
  require 0 <= position <= @size
  claim @has_cursor(result) and @is_near(result, position)

  time = @time_shortly_before(position)
  var waiting = Heap<Turn>(), passed = 0
  for source, pace in @paces {
    invariant passed == range_list(0, source).sum(j => @taken(j, Cut { time, source: 0 }))
    invariant is_heap(waiting.items(), is_earlier)
    invariant @are_next(waiting.items(), Cut { time, source: 0 }, source)

    proof taken_is_turns_before(pace, time)
    taken = pace.turns_before(time)
    @enqueue(edit waiting, source, taken)
    passed += taken
  }

  Cursor { position: passed, waiting, cut: proof_only(Cut { time, source: 0 }) }
}

// Gets a cursor ready to deal from this position. A jump costs about as much as dealing one turn
// for each source, so a cursor that's no further behind than that stays where it is.
pub fn Schedule.bring_near(self, edit cursor: Cursor, position: Int) {
  require 0 <= position <= @size
  proved require @has_cursor(cursor)
  claim @has_cursor(cursor) and @is_near(cursor, position)

  if not (position - @paces.size <= cursor.position <= position) { cursor = @cursor_near(position) }
}

// Returns the turns at the positions start..end of the stream, and leaves the cursor at `end`.
pub fn Schedule.deal(self, edit cursor: Cursor, start: Int, end: Int) -> List<Turn> {
  require 0 <= start <= end <= @size
  proved require @has_cursor(cursor) and @is_near(cursor, start)
  claim @has_cursor(cursor) and cursor.position == end
  claim result.size == end - start
  claim every i, turn in result {
    @has(turn.source, turn.number) and @position_of(turn.source, turn.number) == start + i
  }

  var turns = List<Turn>()
  while cursor.position < end {
    invariant turns.size == max(cursor.position - start, 0)

    decreases end - cursor.position

    turn = @next_turn(edit cursor)
    if cursor.position > start { turns.push(turn) }
  }

  turns
}

fn Schedule.next_turn(self, edit cursor: Cursor) -> Turn {
  proved require @has_cursor(cursor) and cursor.position < @size
  claim @has_cursor(cursor) and cursor.position == old cursor.position + 1
  claim @has(result.source, result.number)
    and @position_of(result.source, result.number) == old cursor.position

  spec before = cursor.waiting.items()
  proof some_turn_waits(self, before, cursor.cut)  // So the panic below is never reached.
  turn = cursor.waiting.pop(is_earlier) else panic("a stream has as many turns as its size says")
  proof earliest_is_next(self, before, cursor.cut, turn)
  spec rest = cursor.waiting.items()
  @enqueue(edit cursor.waiting, turn.source, turn.number + 1)
  proof still_next(self, before, rest, cursor.waiting.items(), cursor.cut, turn)
  cursor.cut = proof_only(Cut { time: turn.time, source: turn.source + 1 })
  cursor.position += 1
  turn
}

// Returns how many turns each source has before this position.
pub fn Schedule.counts_at(self, position: Int) -> List<Int> {
  require 0 <= position <= @size
  claim result.size == @paces.size
  claim every source, count in result { @is_count(source, position, count) }

  var cursor = @cursor_near(position)
  _ = @deal(edit cursor, position, position)

  // A source that isn't waiting for a turn has had them all.
  var counts = @paces.map(pace => pace.turns)
  waiting = cursor.waiting.unordered()
  for at, turn in waiting {
    invariant every j in 0..@paces.size {
      counts[j]
        == if waiting[..at].count(turn => turn.source == j) > 0 {
          @taken(j, cursor.cut)
        } else {
          @paces[j].turns
        }
    }

    counts[turn.source] = turn.number
  }

  prove every j in 0..@paces.size { counts[j] == @taken(j, cursor.cut) }
  prove every j in 0..@paces.size { @is_count(j, position, counts[j]) } by {
    taken_is_count(self, cursor.cut, j)
  }

  counts
}

// Returns the position just after one of a source's turns.
pub fn Schedule.position_after(self, source: Int, number: Int) -> Int {
  require 0 <= source < @paces.size, 0 <= number < @paces[source].turns
  claim result == @position_of(source, number) + 1

  time = @paces[source].time_of(number)
  var taken = 0
  for other, pace in @paces {
    invariant taken == range_list(0, other).sum(j => @taken(j, Cut { time, source: source + 1 }))

    proof taken_is_turns_before(pace, time)
    proof taken_is_turns_before(pace, time + 1)
    proof total_is_in_range(self, Cut { time, source: source + 1 }, other + 1)
    proof turns_fit(self, other + 1)
    taken += pace.turns_before(if other <= source { time + 1 } else { time })
  }

  proof one_more_after(self, source, number)
  taken
}

// The most estimates that a jump makes of the time to land at. proofs/schedule.stet shows that this
// many always get close enough, whatever the sources are.
const max_estimates = 128

// Returns a time by which no more than `position` turns have been taken, and at most three fewer
// for each source.
//
// Each estimate supposes that the sources that are still running never stop. If some do, it falls
// short, and the next one leaves them out. That's Newton's method, which is always close enough
// after `max_estimates` rounds. It may not have settled by then, but from there it can creep on by
// just one source in each round, so it's quicker to deal the turns that are left.
fn Schedule.time_shortly_before(self, position: Int) -> i128 {
  require position >= 0
  claim terminates
  claim result >= 0 and @total(Cut { time: result, source: 0 }) <= position
  claim @is_close(result, position)

  var time: i128 = 0
  proof first_distance_fits(self, position)
  for round in 0..max_estimates {
    invariant time >= 0 and @total(Cut { time, source: 0 }) <= position
    invariant @distance(time, position) < power_of_4(max_estimates - round)

    estimate = @estimate_time(position, time)
    if estimate <= time { return time }
    proof distance_is_quartered(self, position, time, estimate)
    time = estimate
  }

  proof no_distance_is_close(self, position, time)
  time
}

fn Schedule.estimate_time(self, position: Int, now: i128) -> i128 {
  require position >= 0, now >= 0
  claim result < cycle * cycle
  claim result == 0 or @total(Cut { time: result, source: 0 }) <= position
  claim if result <= now { @is_close(now, position) } else { @makes_up(now, result, position) }

  var spare = position, running_weight: i128 = 0
  for at, pace in @paces {
    invariant spare == position - @reserved(now, at) and spare <= position
    invariant running_weight == @running_weight(now, at) and running_weight >= 0

    proof reserved_fits(self, now, at + 1)
    if pace.end <= now {
      spare -= pace.turns
    } else {
      spare -= 1  // It may already have had the turn of a slot that has only begun.
      running_weight += pace.weight
    }
  }

  proof total_keeps_up(self, now, @paces.size)
  if spare <= 0 or running_weight == 0 { return 0 }
  time = cycle * spare / running_weight
  proof total_is_bounded(self, now, time, @paces.size)
  proof ideal_is_close(self, now, @paces.size)
  time
}

fn Schedule.enqueue(self, edit waiting: Heap<Turn>, source: Int, number: Int) {
  require 0 <= source < @paces.size, number >= 0
  claim if is_heap(old waiting.items(), is_earlier) { is_heap(waiting.items(), is_earlier) }
  claim is_permutation(waiting.items(), old waiting.items() + @turn_if_any(source, number))

  pace = @paces[source]
  if number < pace.turns {
    waiting.push(Turn { source, number, time: pace.time_of(number) }, is_earlier)
  }
}

fn is_earlier(a: Turn, b: Turn) -> Bool {
  a.time < b.time or (a.time == b.time and a.source < b.source)
}

// The rest of this file is only for proofs.

pub spec fn Schedule.has(self, source: Int, number: Int) -> Bool {
  0 <= source < @paces.size and 0 <= number < @paces[source].turns
}

// Whether this is a true place in this schedule's stream.
pub spec fn Schedule.has_cursor(self, cursor: Cursor) -> Bool {
  cursor.position == @total(cursor.cut)
    and is_heap(cursor.waiting.items(), is_earlier)
    and @are_next(cursor.waiting.items(), cursor.cut, @paces.size)
}

// Whether few turns would be dealt just to be thrown away, on the way to this position.
pub spec fn Schedule.is_near(self, cursor: Cursor, position: Int) -> Bool {
  0 <= position - cursor.position <= 3 * @paces.size
}

// A turn's position is the number of turns that come before it.
pub spec fn Schedule.position_of(self, source: Int, number: Int) -> Int {
  require @has(source, number)

  @total(Cut { time: @paces[source].time(number), source })
}

// Whether just this many of a source's turns are before the position.
pub spec fn Schedule.is_count(self, source: Int, position: Int, count: Int) -> Bool {
  0 <= source < @paces.size
    and 0 <= count <= @paces[source].turns
    and (count == 0 or @position_of(source, count - 1) < position)
    and (count == @paces[source].turns or position <= @position_of(source, count))
}

// That count, among a source's first `turns` turns.
pub spec fn Schedule.count(self, source: Int, turns: Int, position: Int) -> Int {
  require 0 <= source < @paces.size, 0 <= turns <= @paces[source].turns
  claim 0 <= result <= turns
  claim result == 0 or @position_of(source, result - 1) < position
  claim result == turns or position <= @position_of(source, result)

  if turns == 0 or @position_of(source, turns - 1) < position { return turns }
  @count(source, turns - 1, position)
}
