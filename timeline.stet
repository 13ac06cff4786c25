// Joins schedules end to end into one stream. Each is followed from the position of a change until
// the next change cuts it short, and a source's turns are numbered straight through them all.
import ./pace { Pace }
import ./schedule { Schedule, Turn }

// The stream from `start` on, as it would be if no later change came. Its schedule counts positions
// and turns from 0, so `dealt` says how many turns each source has had already.
pub type Phase { pub readonly start: Int, dealt: List<Int>, pub readonly schedule: Schedule }
  claim 0 <= @start <= Int.max_value() - @schedule.size
  claim @dealt.size <= @schedule.paces.size
  claim every source, count in @dealt {
    0 <= count <= Int.max_value() - @schedule.paces[source].turns
  }

// A source that joins in this phase, or later, isn't in the list.
pub fn Phase.dealt_by(self, source: Int) -> Int { @dealt.get(source) else 0 }

pub fn Phase.end(self) -> Int { @start + @schedule.size }

pub type Timeline { pub readonly phases: List<Phase> }
  claim @phases.size > 0 and @phases[0].start == 0 and @phases[0].dealt.is_empty()
  claim every at in 1..@phases.size { @phases[at].follows(@phases[at - 1]) }

pub fn Timeline.new(take first: Schedule) -> Timeline {
  Timeline { phases: [Phase { start: 0, dealt: [], schedule: first }] }
}

pub fn Timeline.last(self) -> read Phase { @phases[@phases.size - 1] }

pub fn Timeline.size(self) -> Int { @last().end() }

// Returns the phase that would start here, or none if the stream would be too long. Each limit's
// `turns` counts from the start of the stream, so the phase only has those that are left.
pub fn Timeline.next_phase(self, start: Int, limits: [Pace]) -> Phase? {
  require @last().start <= start <= @size(), limits.size >= @last().schedule.paces.size

  dealt = @counts_at(start)
  paces = List.filled_by(limits.size, source => {
    limit = limits[source]
    Pace.new(limit.key, limit.weight, max(limit.turns - (dealt.get(source) else 0), 0))
  })

  rest = try Schedule.new(paces)
  if rest.size > Int.max_value() - start { return none }
  Phase { start, dealt, schedule: rest }
}

pub fn Timeline.add(edit self, take phase: Phase) {
  proved require phase.follows(@last())

  @phases.push(phase)
}

// Returns the number of the last phase to start at or before this position.
pub fn Timeline.phase_at(self, position: Int) -> Int {
  require position >= 0

  @phases.partition_point(phase => phase.start <= position) - 1
}

// Returns the position where the next change cuts a phase short, or else the end of the stream.
pub fn Timeline.stop_of(self, at: Int) -> Int {
  require 0 <= at < @phases.size

  if at + 1 < @phases.size { @phases[at + 1].start } else { @size() }
}

// Returns how many turns each of the last phase's sources has before this position.
pub fn Timeline.counts_at(self, position: Int) -> List<Int> {
  require 0 <= position <= @size()

  phase = @phases[@phase_at(position)]
  counts = phase.schedule.counts_at(position - phase.start)
  List.filled_by(@last().schedule.paces.size, source => {
    phase.dealt_by(source) + (counts.get(source) else 0)
  })
}

// A place in one phase's schedule.
pub type Cursor { phase: Int, place: schedule.Cursor }

// Jumps to a place that's at or shortly before this position. It has to look at every source.
pub fn Timeline.cursor_near(self, position: Int) -> Cursor {
  require 0 <= position <= @size()

  at = @phase_at(position)
  Cursor { phase: at, place: @phases[at].schedule.cursor_near(position - @phases[at].start) }
}

// Gets a cursor ready to deal from this position.
pub fn Timeline.bring_near(self, edit cursor: Cursor, position: Int) {
  require 0 <= position <= @size()

  phase = @phases[cursor.phase]
  if phase.start <= position <= @stop_of(cursor.phase) {
    phase.schedule.bring_near(edit cursor.place, position - phase.start)
  } else {
    cursor = @cursor_near(position)
  }
}

// Returns the turns at the positions start..end of the stream, and leaves the cursor at `end`.
pub fn Timeline.deal(self, edit cursor: Cursor, start: Int, end: Int) -> List<Turn> {
  require 0 <= start <= end <= @size()

  var turns = @deal_in_phase(edit cursor, start, end)
  while turns.size < end - start {
    position = start + turns.size
    cursor = @cursor_near(position)
    turns.append(@deal_in_phase(edit cursor, position, end))
  }

  turns
}

// Does the same, but stops early if the cursor's phase does.
fn Timeline.deal_in_phase(self, edit cursor: Cursor, start: Int, end: Int) -> List<Turn> {
  phase = @phases[cursor.phase]
  stop = min(end, @stop_of(cursor.phase))
  var turns = phase.schedule.deal(edit cursor.place, start - phase.start, stop - phase.start)
  for edit turn in turns { turn.number += phase.dealt_by(turn.source) }
  turns
}

// Returns the position just after a source's last turn in any phase, or 0 if it has no turns.
pub fn Timeline.end_of(self, source: Int) -> Int {
  require 0 <= source < @last().schedule.paces.size

  turns = @last().dealt_by(source) + @last().schedule.paces[source].turns
  if turns == 0 { return 0 }
  phase = @phases[@phase_of(source, turns - 1)]
  phase.start + phase.schedule.position_after(source, turns - 1 - phase.dealt_by(source))
}

// Returns the number of the phase that deals this turn.
fn Timeline.phase_of(self, source: Int, number: Int) -> Int {
  require number >= 0

  @phases.partition_point(phase => phase.dealt_by(source) <= number) - 1
}

// The rest of this file is only for proofs.

// Whether this phase starts within the earlier one, with each source just where that one left it.
pub spec fn Phase.follows(self, earlier: Phase) -> Bool {
  earlier.start <= @start <= earlier.end()
    and @dealt.size == earlier.schedule.paces.size
    and every source, count in @dealt {
      earlier.schedule.is_count(source, @start - earlier.start, count - earlier.dealt_by(source))
    }
}
