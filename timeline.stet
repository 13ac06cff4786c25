// Joins schedules end to end into one stream. Each is followed from the position of a change until
// the next change cuts it short, and a source's turns are numbered straight through them all.
import ./pace { Pace }
import ./schedule { Schedule, Turn }

part proofs/timeline

// The stream from `start` on, as it would be if no later change came. Its schedule counts positions
// and turns from 0, so `dealt` says how many turns each source has had already.
pub type Phase { pub readonly start: Int, dealt: List<Int>, pub readonly schedule: Schedule }
  claim 0 <= @start <= Int.max_value() - @schedule.size
  claim @dealt.size <= @schedule.paces.size
  claim every source, count in @dealt {
    0 <= count <= Int.max_value() - @schedule.paces[source].turns
  }

// A source that joins in this phase, or later, isn't in the list.
pub fn Phase.dealt_by(self, source: Int) -> Int { @dealt.get(source) else 0 }

pub fn Phase.end(self) -> Int { @start + @schedule.size }

// Returns how many turns each of this phase's sources has before this position.
pub fn Phase.counts_at(self, position: Int) -> List<Int> {
  require @start <= position <= @end()
  claim result.size == @schedule.paces.size
  claim every source, count in result { count == @count(source, position) }

  counts = @schedule.counts_at(position - @start)
  prove every source, count in counts { @dealt_by(source) + count == @count(source, position) } by {
    count_is_unique(self, source, position, count)
  }

  List.filled_by(counts.size, source => @dealt_by(source) + counts[source])
}

pub type Timeline { pub readonly phases: List<Phase> }
  claim @phases.size > 0 and @phases[0].start == 0 and @phases[0].dealt.is_empty()
  claim every at in 1..@phases.size { @phases[at].follows(@phases[at - 1]) }

pub fn Timeline.new(take first: Schedule) -> Timeline {
  claim result.phases.size == 1 and identical(result.phases[0].schedule, old first)

  Timeline { phases: [Phase { start: 0, dealt: [], schedule: first }] }
}

pub fn Timeline.last(self) -> read Phase { @phases[@phases.size - 1] }

pub fn Timeline.size(self) -> Int {
  claim result >= 0

  @last().end()
}

// Returns the phase that would start here, or none if the stream would be too long. `dealt` is the
// last phase's counts at that position, and the paces have the turns that are left after those.
pub fn Timeline.next_phase(
  self,
  start: Int,
  take dealt: List<Int>,
  take paces: List<Pace>,
) -> Phase? {
  require @last().start <= start <= @size(), paces.size >= dealt.size
  proved require dealt.size == @last().schedule.paces.size
  proved require every source, count in dealt { count == @last().count(source, start) }
  proved require every source, count in dealt { count + paces[source].turns <= Int.max_value() }
  claim (result is none) == (start + (old paces).sum(pace => pace.turns) > Int.max_value())
  claim if result is some(phase) { phase.start == start and phase.follows(@last()) }
  claim if result is some(phase) { identical(phase.schedule.paces, old paces) }
  claim if result is some(phase) {
    every source in 0..phase.schedule.paces.size {
      phase.dealt_by(source) == @last().count(source, start)
    }
  }

  rest = try Schedule.new(paces)
  if rest.size > Int.max_value() - start { return none }
  Phase { start, dealt, schedule: rest }
}

pub fn Timeline.add(edit self, take phase: Phase) {
  proved require phase.follows(@last())
  claim identical(@phases, old @phases + [old phase])

  @phases.push(phase)
}

// Returns the number of the last phase to start at or before this position.
pub fn Timeline.phase_at(self, position: Int) -> Int {
  require position >= 0
  claim 0 <= result < @phases.size and @phases[result].start <= position
  claim result == @phases.size - 1 or position < @phases[result + 1].start

  @phases.partition_point(phase => phase.start <= position) - 1
}

// Returns the position where the next change cuts a phase short, or else the end of the stream.
pub fn Timeline.stop_of(self, at: Int) -> Int {
  require 0 <= at < @phases.size

  if at + 1 < @phases.size { @phases[at + 1].start } else { @size() }
}

// Returns how many turns each of the last phase's sources has before this position.
pub fn Timeline.counts_at(self, position: Int) -> List<Int> {
  require 0 <= position <= @size()
  claim result.size == @last().schedule.paces.size
  claim every source, count in result { @is_count(source, position, count) }

  at = @phase_at(position)
  proof phases_rise(self, at, @phases.size - 1, 0)
  var counts = @phases[at].counts_at(position)
  counts.grow_to(@last().schedule.paces.size, 0)
  prove every source in 0..counts.size { @is_count(source, position, counts[source]) } by {
    counts_add_up(self, at, source, position, counts[source] - @phases[at].dealt_by(source))
  }

  counts
}

// A place in one phase's schedule.
pub type Cursor { phase: Int, place: schedule.Cursor }

// Jumps to a place that's at or shortly before this position. It has to look at every source.
pub fn Timeline.cursor_near(self, position: Int) -> Cursor {
  require 0 <= position <= @size()
  claim @has_cursor(result) and @is_near(result, position)
  claim result.phase == @phase_at(position)

  at = @phase_at(position)
  Cursor { phase: at, place: @phases[at].schedule.cursor_near(position - @phases[at].start) }
}

// Gets a cursor ready to deal from this position.
pub fn Timeline.bring_near(self, edit cursor: Cursor, position: Int) {
  require 0 <= position <= @size()
  proved require @has_cursor(cursor)
  claim @has_cursor(cursor) and @is_near(cursor, position)

  phase = @phases[cursor.phase]
  if phase.start <= position <= @stop_of(cursor.phase) {
    phase.schedule.bring_near(edit cursor.place, position - phase.start)
  } else {
    cursor = @cursor_near(position)
  }
}

// Returns the turns at the positions start..end of the stream, and leaves the cursor at `end`.
pub fn Timeline.deal(self, edit cursor: Cursor, start: Int, end: Int) -> List<Turn> {
  require 0 <= start <= end <= @size()
  proved require @has_cursor(cursor) and @is_near(cursor, start)
  claim @has_cursor(cursor) and @place_of(cursor) == end
  claim result.size == end - start
  claim every i, turn in result {
    @has(turn.source, turn.number) and @position_of(turn.source, turn.number) == start + i
  }

  var turns = @deal_in_phase(edit cursor, start, end)
  while turns.size < end - start {
    // A phase has stopped, and the one that has this position gives at least one more turn.
    invariant @has_cursor(cursor) and @place_of(cursor) == start + turns.size
    decreases end - start - turns.size

    position = start + turns.size
    cursor = @cursor_near(position)
    turns.append(@deal_in_phase(edit cursor, position, end))
  }

  turns
}

// Does the same, but stops early if the cursor's phase does.
fn Timeline.deal_in_phase(self, edit cursor: Cursor, start: Int, end: Int) -> List<Turn> {
  require 0 <= start <= end
  proved require @has_cursor(cursor) and @is_near(cursor, start)
  claim result.size == min(end, @stop_of(old cursor.phase)) - start
  claim @has_cursor(cursor) and @place_of(cursor) == start + result.size
  claim every i, turn in result {
    @has(turn.source, turn.number) and @position_of(turn.source, turn.number) == start + i
  }

  phase = @phases[cursor.phase]
  stop = min(end, @stop_of(cursor.phase))
  var turns = phase.schedule.deal(edit cursor.place, start - phase.start, stop - phase.start)
  spec own = turns
  prove every i, turn in own {
    @has(turn.source, turn.number + phase.dealt_by(turn.source))
      and @position_of(turn.source, turn.number + phase.dealt_by(turn.source)) == start + i
  } by {
    phase_deals(self, cursor.phase, turn.source, turn.number)
  }

  for edit turn in turns { turn.number += phase.dealt_by(turn.source) }
  turns
}

// Returns the position just after a source's last turn in any phase, or 0 if it has no turns.
pub fn Timeline.end_of(self, source: Int) -> Int {
  require 0 <= source < @last().schedule.paces.size
  claim result >= 0
  claim result == if @has(source, 0) { @position_of(source, @turns(source) - 1) + 1 } else { 0 }

  turns = @last().dealt_by(source) + @last().schedule.paces[source].turns
  if turns == 0 { return 0 }
  proof turn_is_in_stream(self, source, turns - 1)
  phase = @phases[@phase_of(source, turns - 1)]
  phase.start + phase.schedule.position_after(source, turns - 1 - phase.dealt_by(source))
}

// Returns the number of the phase that deals this turn.
pub fn Timeline.phase_of(self, source: Int, number: Int) -> Int {
  require number >= 0
  claim 0 <= result < @phases.size and @phases[result].dealt_by(source) <= number
  claim result == @phases.size - 1 or number < @phases[result + 1].dealt_by(source)

  @phases.partition_point(phase => phase.dealt_by(source) <= number) - 1
}

// The rest of this file is only for proofs.

// Whether this phase starts within the earlier one, with each source just where that one left it.
pub spec fn Phase.follows(self, earlier: Phase) -> Bool {
  earlier.start <= @start <= earlier.end()
    and @dealt.size == earlier.schedule.paces.size
    and every source, count in @dealt {
      earlier.schedule.is_count(source, @start - earlier.start, count - earlier.dealt_by(source))
    }
}

// How many turns a source will have had by the end of this phase, if no change cuts it short.
pub spec fn Phase.turns(self, source: Int) -> Int {
  if 0 <= source < @schedule.paces.size {
    @dealt_by(source) + @schedule.paces[source].turns
  } else {
    0
  }
}

// How many of those are before this position.
pub spec fn Phase.count(self, source: Int, position: Int) -> Int {
  opaque

  claim if 0 <= source < @schedule.paces.size {
    @schedule.is_count(source, position - @start, result - @dealt_by(source))
  } else {
    result == 0
  }

  if not (0 <= source < @schedule.paces.size) { return 0 }
  @dealt_by(source) + @schedule.count(source, @schedule.paces[source].turns, position - @start)
}

pub spec fn Timeline.turns(self, source: Int) -> Int { @last().turns(source) }

pub spec fn Timeline.has(self, source: Int, number: Int) -> Bool { 0 <= number < @turns(source) }

// A turn's position is the one that it has in the phase that deals it.
pub spec fn Timeline.position_of(self, source: Int, number: Int) -> Int {
  opaque

  require @has(source, number)

  proof phase_stops(self, @phase_of(source, number), source)

  phase = @phases[@phase_of(source, number)]
  phase.start + phase.schedule.position_of(source, number - phase.dealt_by(source))
}

// Whether just this many of a source's turns are before the position.
pub spec fn Timeline.is_count(self, source: Int, position: Int, count: Int) -> Bool {
  0 <= count <= @turns(source)
    and (count == 0 or @position_of(source, count - 1) < position)
    and (count == @turns(source) or position <= @position_of(source, count))
}

// Whether this is a true place in one of this timeline's phases.
pub spec fn Timeline.has_cursor(self, cursor: Cursor) -> Bool {
  0 <= cursor.phase < @phases.size and @phases[cursor.phase].schedule.has_cursor(cursor.place)
}

pub spec fn Timeline.place_of(self, cursor: Cursor) -> Int {
  require @has_cursor(cursor)

  @phases[cursor.phase].start + cursor.place.position
}

// Whether the cursor's phase gets to this position, and few turns would be thrown away on the way.
pub spec fn Timeline.is_near(self, cursor: Cursor, position: Int) -> Bool {
  require @has_cursor(cursor)

  phase = @phases[cursor.phase]
  phase.start <= position <= @stop_of(cursor.phase)
    and phase.schedule.is_near(cursor.place, position - phase.start)
}
