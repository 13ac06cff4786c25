part of timeline

// How many turns a source has had when this phase stops.
spec fn Timeline.dealt_after(self, at: Int, source: Int) -> Int {
  require 0 <= at < @phases.size

  if at + 1 < @phases.size { @phases[at + 1].dealt_by(source) } else { @turns(source) }
}

proof fn count_is_unique(phase: Phase, source: Int, position: Int, count: Int) {
  require phase.schedule.is_count(source, position - phase.start, count)
  claim phase.count(source, position) == phase.dealt_by(source) + count

  spec own = phase.count(source, position) - phase.dealt_by(source)
  if own != count {
    schedule.count_divides_turns(
      phase.schedule,
      source,
      position - phase.start,
      max(own, count),
      min(own, count),
    )
  }
}

// A phase stops somewhere in its own schedule, with each source's count for that place.
pub proof fn phase_stops(timeline: Timeline, at: Int, source: Int) {
  require 0 <= at < timeline.phases.size, 0 <= source <= Int.max_value()

  spec phase = timeline.phases[at]
  spec count = timeline.dealt_after(at, source) - phase.dealt_by(source)
  claim phase.start <= timeline.stop_of(at) <= phase.end()
  claim 0 <= phase.dealt_by(source) <= timeline.dealt_after(at, source) <= phase.turns(source)
  claim if source < phase.schedule.paces.size {
    phase.schedule.is_count(source, timeline.stop_of(at) - phase.start, count)
  }

  if at + 1 == timeline.phases.size and phase.schedule.has(source, count - 1) {
    schedule.turn_is_in_stream(phase.schedule, source, count - 1)
  }
}

// No later phase starts before this one stops, or has fewer sources, or takes a source back.
pub proof fn phases_rise(timeline: Timeline, early: Int, late: Int, source: Int) {
  require 0 <= early <= late < timeline.phases.size, 0 <= source <= Int.max_value()
  decreases late - early
  claim timeline.phases[early].start <= timeline.phases[late].start
  claim timeline.stop_of(early) <= timeline.stop_of(late)
  claim timeline.phases[early].schedule.paces.size <= timeline.phases[late].schedule.paces.size
  claim timeline.phases[early].dealt_by(source) <= timeline.phases[late].dealt_by(source)
  claim timeline.dealt_after(early, source) <= timeline.dealt_after(late, source)
  claim if early < late {
    timeline.stop_of(early) <= timeline.phases[late].start
      and timeline.dealt_after(early, source) <= timeline.phases[late].dealt_by(source)
  }

  if early < late { phases_rise(timeline, early, late - 1, source) }
}

// A turn that a phase's schedule has before the phase stops is a turn of the whole stream.
pub proof fn phase_deals(timeline: Timeline, at: Int, source: Int, number: Int) {
  require 0 <= at < timeline.phases.size, timeline.phases[at].schedule.has(source, number)

  spec phase = timeline.phases[at]
  spec position = phase.start + phase.schedule.position_of(source, number)
  spec turn = phase.dealt_by(source) + number
  claim if position < timeline.stop_of(at) {
    timeline.has(source, turn) and timeline.position_of(source, turn) == position
  }

  if position < timeline.stop_of(at) {
    phase_stops(timeline, at, source)
    spec count = timeline.dealt_after(at, source) - phase.dealt_by(source)
    schedule.count_divides_turns(
      phase.schedule,
      source,
      timeline.stop_of(at) - phase.start,
      count,
      number,
    )
    phases_rise(timeline, at, timeline.phases.size - 1, source)
    spec found = timeline.phase_of(source, turn)
    phases_rise(timeline, min(at, found), max(at, found), source)
  }
}

// Each turn is in the part of the stream that its phase covers.
pub proof fn turn_is_in_stream(timeline: Timeline, source: Int, number: Int) {
  require timeline.has(source, number)

  spec at = timeline.phase_of(source, number)
  spec phase = timeline.phases[at]
  spec position = timeline.position_of(source, number)
  claim phase.schedule.has(source, number - phase.dealt_by(source))
  claim position
    == phase.start + phase.schedule.position_of(source, number - phase.dealt_by(source))
  claim 0 <= phase.start <= position < timeline.stop_of(at) <= timeline.size()

  phase_stops(timeline, at, source)
  spec count = timeline.dealt_after(at, source) - phase.dealt_by(source)
  spec own = number - phase.dealt_by(source)
  schedule.turn_is_in_stream(phase.schedule, source, own)
  schedule.count_divides_turns(
    phase.schedule,
    source,
    timeline.stop_of(at) - phase.start,
    count,
    own,
  )
}

// A turn whose position is in a phase's part of the stream is one of that phase's.
pub proof fn position_tells_phase(timeline: Timeline, at: Int, source: Int, number: Int) {
  require timeline.has(source, number), 0 <= at < timeline.phases.size

  spec position = timeline.position_of(source, number)
  claim (timeline.phase_of(source, number) < at) == (position < timeline.phases[at].start)
  claim (timeline.phase_of(source, number) <= at) == (position < timeline.stop_of(at))

  spec own = timeline.phase_of(source, number)
  turn_is_in_stream(timeline, source, number)
  phases_rise(timeline, min(at, own), max(at, own), source)
}

pub proof fn turns_are_ordered(timeline: Timeline, a: Int, a_number: Int, b: Int, b_number: Int) {
  require timeline.has(a, a_number), timeline.has(b, b_number)

  spec a_position = timeline.position_of(a, a_number)
  spec b_position = timeline.position_of(b, b_number)
  claim if a_position == b_position { a == b and a_number == b_number }
  claim if a == b { (a_position < b_position) == (a_number < b_number) }

  spec a_at = timeline.phase_of(a, a_number)
  spec b_at = timeline.phase_of(b, b_number)
  turn_is_in_stream(timeline, a, a_number)
  turn_is_in_stream(timeline, b, b_number)
  if a_at == b_at {
    spec phase = timeline.phases[a_at]
    schedule.turns_are_ordered(
      phase.schedule,
      a,
      a_number - phase.dealt_by(a),
      b,
      b_number - phase.dealt_by(b),
    )
  } else {
    phases_rise(timeline, min(a_at, b_at), max(a_at, b_at), a)
  }
}

// A phase's count, added to what came before it, is the whole stream's.
pub proof fn counts_add_up(timeline: Timeline, at: Int, source: Int, position: Int, count: Int) {
  require 0 <= at < timeline.phases.size, 0 <= source <= Int.max_value()

  spec phase = timeline.phases[at]

  require phase.start <= position <= timeline.stop_of(at)
  require if source < phase.schedule.paces.size {
    phase.schedule.is_count(source, position - phase.start, count)
  } else {
    count == 0
  }

  spec total = phase.dealt_by(source) + count
  claim timeline.is_count(source, position, total)

  phases_rise(timeline, at, timeline.phases.size - 1, source)

  // The last turn that the phase has counted is one of the whole stream's.
  if count > 0 { phase_deals(timeline, at, source, count - 1) }
  if total > 0 {
    count_divides_turns(timeline, at, source, position, count, total - 1)
  }

  if total < timeline.turns(source) {
    count_divides_turns(timeline, at, source, position, count, total)
  }
}

proof fn count_divides_turns(
  timeline: Timeline,
  at: Int,
  source: Int,
  position: Int,
  count: Int,
  number: Int,
) {
  require 0 <= at < timeline.phases.size, timeline.has(source, number)

  spec phase = timeline.phases[at]

  require phase.start <= position <= timeline.stop_of(at)
  require if source < phase.schedule.paces.size {
    phase.schedule.is_count(source, position - phase.start, count)
  } else {
    count == 0
  }

  claim (timeline.position_of(source, number) < position)
    == (number < phase.dealt_by(source) + count)

  spec own = timeline.phase_of(source, number)
  turn_is_in_stream(timeline, source, number)
  phases_rise(timeline, min(at, own), max(at, own), source)
  if own == at {
    schedule.count_divides_turns(
      phase.schedule,
      source,
      position - phase.start,
      count,
      number - phase.dealt_by(source),
    )
  } else if own > at and count > 0 {
    spec last = timeline.dealt_after(at, source) - phase.dealt_by(source)
    schedule.count_divides_turns(
      phase.schedule,
      source,
      timeline.stop_of(at) - phase.start,
      last,
      count - 1,
    )
  }
}

pub proof fn count_is_exact(
  timeline: Timeline,
  source: Int,
  position: Int,
  count: Int,
  number: Int,
) {
  require timeline.is_count(source, position, count), timeline.has(source, number)
  claim (timeline.position_of(source, number) < position) == (number < count)

  if number < count {
    turns_are_ordered(timeline, source, count - 1, source, number)
  } else {
    turns_are_ordered(timeline, source, number, source, count)
  }
}

pub proof fn count_at_turn(timeline: Timeline, source: Int, number: Int, count: Int) {
  require timeline.has(source, number)
  require timeline.is_count(source, timeline.position_of(source, number), count)
  claim count == number

  count_is_exact(timeline, source, timeline.position_of(source, number), count, number)
  if count < number { turns_are_ordered(timeline, source, count, source, number) }
}

// A position's count is the one that its phase has for it.
proof fn count_is_from_phase(timeline: Timeline, at: Int, source: Int, position: Int, count: Int) {
  require 0 <= at < timeline.phases.size, timeline.is_count(source, position, count)

  spec phase = timeline.phases[at]

  require 0 <= source < phase.schedule.paces.size
  require phase.start <= position <= timeline.stop_of(at)

  claim phase.schedule.is_count(source, position - phase.start, count - phase.dealt_by(source))

  spec own = phase.count(source, position)
  counts_add_up(timeline, at, source, position, own - phase.dealt_by(source))
  if own != count {
    count_is_exact(timeline, source, position, max(own, count), min(own, count))
  }
}

pub proof fn count_at_start(timeline: Timeline, at: Int, source: Int, count: Int) {
  require 0 <= at < timeline.phases.size

  spec phase = timeline.phases[at]

  require 0 <= source < phase.schedule.paces.size, timeline.is_count(source, phase.start, count)

  claim count == phase.dealt_by(source)

  count_is_from_phase(timeline, at, source, phase.start, count)
  spec own = count - phase.dealt_by(source)
  if own > 0 { schedule.turn_is_in_stream(phase.schedule, source, own - 1) }
}

// Since its phase began, a turn's source hasn't got ahead of any other that has turns left there.
pub proof fn turn_is_in_proportion(
  timeline: Timeline,
  source: Int,
  number: Int,
  other: Int,
  count: Int,
) {
  require timeline.has(source, number), other != source

  spec phase = timeline.phases[timeline.phase_of(source, number)]

  require 0 <= other < phase.schedule.paces.size, count < phase.turns(other)
  require timeline.is_count(other, timeline.position_of(source, number), count)

  claim 0 <= source < phase.schedule.paces.size
  claim (number - phase.dealt_by(source)) * phase.schedule.paces[other].weight
    < (count - phase.dealt_by(other) + 1) * phase.schedule.paces[source].weight

  turn_is_in_stream(timeline, source, number)
  count_is_from_phase(
    timeline,
    timeline.phase_of(source, number),
    other,
    timeline.position_of(source, number),
    count,
  )
  schedule.turns_are_ordered(
    phase.schedule,
    source,
    number - phase.dealt_by(source),
    other,
    count - phase.dealt_by(other),
  )
}

// A source's turns are at different positions, so it can't have had more than there were.
proof fn number_is_at_most_position(timeline: Timeline, source: Int, number: Int) {
  require timeline.has(source, number)
  claim number <= timeline.position_of(source, number)

  if number > 0 {
    number_is_at_most_position(timeline, source, number - 1)
    turns_are_ordered(timeline, source, number - 1, source, number)
  }
}

pub proof fn count_is_at_most_position(timeline: Timeline, source: Int, position: Int) {
  require timeline.last().start <= position <= timeline.size(), 0 <= source <= Int.max_value()

  spec count = timeline.last().count(source, position)
  claim count <= position

  counts_add_up(
    timeline,
    timeline.phases.size - 1,
    source,
    position,
    count - timeline.last().dealt_by(source),
  )
  if count > 0 { number_is_at_most_position(timeline, source, count - 1) }
}
