part of schedule

// A point in the stream. What's before it is every turn with an earlier time, and those at this
// time whose sources have lower numbers.
spec data Cut { time: Int, source: Int }

// How many of a source's turns are before the cut.
spec fn Schedule.taken(self, source: Int, cut: Cut) -> Int {
  if not (0 <= source < @paces.size) { return 0 }
  @paces[source].taken(if source < cut.source { cut.time + 1 } else { cut.time })
}

spec fn Schedule.total(self, cut: Cut) -> Int {
  range_list(0, @paces.size).sum(j => @taken(j, cut))
}

spec fn Schedule.turn_if_any(self, source: Int, number: Int) -> List<Turn> {
  if @has(source, number) {
    [Turn { source, number, time: @paces[source].time(number) }]
  } else {
    []
  }
}

// Whether `turns` has just the first turn after the cut, for each of the first `sources` sources.
spec fn Schedule.are_next(self, turns: [Turn], cut: Cut, sources: Int) -> Bool {
  (every turn in turns {
    @has(turn.source, turn.number)
      and turn.number == @taken(turn.source, cut)
      and turn.time == @paces[turn.source].time(turn.number)
  })
    and every j in 0..@paces.size {
      turns.count(turn => turn.source == j)
        == if j < sources and @has(j, @taken(j, cut)) { 1 } else { 0 }
    }
}

// The cut just after a turn has that turn before it, and no other new one.
proof fn one_more_after(schedule: Schedule, source: Int, number: Int) {
  require schedule.has(source, number)

  spec time = schedule.paces[source].time(number)
  spec at = Cut { time, source }
  spec after = Cut { time, source: source + 1 }
  claim schedule.taken(source, at) == number and schedule.taken(source, after) == number + 1
  claim schedule.total(after) == schedule.position_of(source, number) + 1

  spec pace = schedule.paces[source]
  is_taken(pace, number, time)
  is_taken(pace, number, time + 1)
  if number > 0 { is_taken(pace, number - 1, time) }

  if number + 1 < pace.turns {
    times_rise(pace, number, number + 1)
    is_taken(pace, number + 1, time + 1)
  }

  sum_differs_at(
    range_list(0, schedule.paces.size),
    source,
    j => schedule.taken(j, at),
    j => schedule.taken(j, after),
  )
}

// No turn is between a cut and the earliest of the turns that are waiting there.
proof fn earliest_is_next(schedule: Schedule, waiting: [Turn], cut: Cut, turn: Turn) {
  require schedule.are_next(waiting, cut, schedule.paces.size)
  require waiting.has(turn), every other in waiting { not is_earlier(other, turn) }

  spec at = Cut { time: turn.time, source: turn.source }
  spec after = Cut { time: turn.time, source: turn.source + 1 }
  claim schedule.has(turn.source, turn.number)
  claim schedule.position_of(turn.source, turn.number) == schedule.total(cut)
  claim schedule.total(after) == schedule.total(cut) + 1
  claim every j in 0..schedule.paces.size {
    schedule.taken(j, after) == schedule.taken(j, cut) + if j == turn.source { 1 } else { 0 }
  }

  prove every j in 0..schedule.paces.size { schedule.taken(j, at) == schedule.taken(j, cut) } by {
    nothing_between(schedule, waiting, cut, turn, j)
  }

  one_more_after(schedule, turn.source, turn.number)
}

proof fn nothing_between(schedule: Schedule, waiting: [Turn], cut: Cut, turn: Turn, j: Int) {
  require schedule.are_next(waiting, cut, schedule.paces.size), 0 <= j < schedule.paces.size
  require waiting.has(turn), every other in waiting { not is_earlier(other, turn) }
  claim schedule.taken(j, Cut { time: turn.time, source: turn.source }) == schedule.taken(j, cut)

  spec pace = schedule.paces[j]
  spec taken = schedule.taken(j, cut)
  spec time = if j < turn.source { turn.time + 1 } else { turn.time }
  if taken > 0 { is_taken(pace, taken - 1, time) }
  if taken < pace.turns { is_taken(pace, taken, time) }
}

// Swapping the earliest turn for its source's next one moves the cut past it.
proof fn still_next(
  schedule: Schedule,
  before: [Turn],
  rest: [Turn],
  now: [Turn],
  cut: Cut,
  turn: Turn,
) {
  require schedule.are_next(before, cut, schedule.paces.size)
  require is_permutation(rest + [turn], before)
  require is_permutation(now, rest + schedule.turn_if_any(turn.source, turn.number + 1))

  spec after = Cut { time: turn.time, source: turn.source + 1 }

  require every j in 0..schedule.paces.size {
    schedule.taken(j, after) == schedule.taken(j, cut) + if j == turn.source { 1 } else { 0 }
  }

  claim schedule.are_next(now, after, schedule.paces.size)
}

// These are the two sums that `estimate_time` makes, over the first `sources` sources.
spec fn Schedule.reserved(self, now: Int, sources: Int) -> Int {
  require 0 <= sources <= @paces.size

  @paces[..sources].sum(pace => if pace.end <= now { pace.turns } else { 1 })
}

spec fn Schedule.running_weight(self, now: Int, sources: Int) -> Int {
  require 0 <= sources <= @paces.size

  @paces[..sources].sum(pace => if pace.end <= now { 0 } else { pace.weight })
}

proof fn total_is_bounded(schedule: Schedule, now: Int, time: Int, sources: Int) {
  require time >= 0, 0 <= sources <= schedule.paces.size
  claim cycle * range_list(0, sources).sum(j => schedule.taken(j, Cut { time, source: 0 }))
    <= cycle * schedule.reserved(now, sources) + time * schedule.running_weight(now, sources)

  if sources > 0 {
    total_is_bounded(schedule, now, time, sources - 1)
    taken_is_bounded(schedule.paces[sources - 1], time)
  }
}

// Whether this time leaves at most three turns for each source to be skipped before the position.
spec fn Schedule.is_close(self, time: Int, position: Int) -> Bool {
  @total(Cut { time, source: 0 }) >= min(position, @size) - 3 * @paces.size
}

proof fn total_keeps_up(schedule: Schedule, now: Int, sources: Int) {
  require now >= 0, 0 <= sources <= schedule.paces.size

  spec taken = range_list(0, sources).sum(j => schedule.taken(j, Cut { time: now, source: 0 }))
  spec weight = schedule.running_weight(now, sources)
  claim cycle * schedule.reserved(now, sources) + (now + 1) * weight
    <= cycle * (taken + 3 * sources)
  claim weight >= 0
  claim if weight == 0 { taken == schedule.paces[..sources].sum(pace => pace.turns) }

  if sources > 0 {
    total_keeps_up(schedule, now, sources - 1)
    taken_keeps_up(schedule.paces[sources - 1], now)
  }
}

spec fn Schedule.ideal(self, time: Int, sources: Int) -> Int {
  require 0 <= sources <= @paces.size

  @paces[..sources].sum(pace => pace.ideal(time))
}

// How far a steady flow is from being within two turns for each source of the position.
spec fn Schedule.shortfall(self, time: Int, position: Int) -> Int {
  cycle * (position - 2 * @paces.size) - @ideal(time, @paces.size)
}

// Whether the shortfall would be made up by `later`, if no source stopped after `now`.
spec fn Schedule.makes_up(self, now: Int, later: Int, position: Int) -> Bool {
  (later - now) * @running_weight(now, @paces.size) >= @shortfall(now, position)
}

// An estimate only leaves much of the shortfall if much of the weight stops. So their product falls
// to a quarter or less in each round. It starts below 4^128, which is why `max_estimates` is 128.
spec fn Schedule.distance(self, time: Int, position: Int) -> Int {
  max(@shortfall(time, position), 0) * @running_weight(time, @paces.size)
}

spec fn power_of_4(exponent: Int) -> Int {
  claim result >= 1

  if exponent <= 0 { 1 } else { 4 * power_of_4(exponent - 1) }
}

proof fn ideal_is_close(schedule: Schedule, now: Int, sources: Int) {
  require now >= 0, 0 <= sources <= schedule.paces.size

  spec taken = range_list(0, sources).sum(j => schedule.taken(j, Cut { time: now, source: 0 }))
  spec weight = schedule.running_weight(now, sources)
  spec ideal = schedule.ideal(now, sources)
  claim 0 <= ideal <= cycle * (taken + sources)
  claim cycle * schedule.reserved(now, sources) + (now + 1) * weight <= ideal + 2 * cycle * sources
  claim 0 <= weight <= cycle * sources

  if sources > 0 {
    ideal_is_close(schedule, now, sources - 1)
    taken_is_near_ideal(schedule.paces[sources - 1], now)
  }
}

// The sources that are still running later have been flowing all the while.
proof fn ideal_rises(schedule: Schedule, now: Int, later: Int, sources: Int) {
  require 0 <= now <= later, 0 <= sources <= schedule.paces.size
  claim schedule.ideal(later, sources)
    >= schedule.ideal(now, sources) + (later - now) * schedule.running_weight(later, sources)

  if sources > 0 { ideal_rises(schedule, now, later, sources - 1) }
}

proof fn first_distance_fits(schedule: Schedule, position: Int) {
  require position <= Int.max_value(), schedule.paces.size <= Int.max_value()
  claim schedule.distance(0, position) < power_of_4(max_estimates)

  ideal_is_close(schedule, 0, schedule.paces.size)
  prove power_of_4(max_estimates) == 1 << 256
}

proof fn distance_is_quartered(schedule: Schedule, position: Int, now: Int, later: Int) {
  require 0 <= now <= later, schedule.makes_up(now, later, position)
  claim 4 * schedule.distance(later, position) <= schedule.distance(now, position)

  spec sources = schedule.paces.size
  ideal_rises(schedule, now, later, sources)
  product_is_quartered(
    later - now,
    schedule.shortfall(now, position),
    schedule.running_weight(now, sources),
    schedule.shortfall(later, position),
    schedule.running_weight(later, sources),
  )
}

proof fn product_is_quartered(step: Int, gap: Int, weight: Int, next_gap: Int, next_weight: Int) {
  require step >= 0, weight >= 0, next_weight >= 0
  require gap <= step * weight, next_gap <= gap - step * next_weight
  claim 4 * (max(next_gap, 0) * next_weight) <= max(gap, 0) * weight

  if next_gap > 0 {
    spec made_up = step * next_weight
    prove (gap - 2 * made_up) * (gap - 2 * made_up) >= 0  // A square is never negative.

    // Two parts of the gap have the largest product when each is half of it.
    prove 4 * next_gap * made_up <= gap * gap
    prove gap * gap <= gap * weight * step
  }
}

proof fn no_distance_is_close(schedule: Schedule, position: Int, time: Int) {
  require time >= 0, schedule.distance(time, position) < 1
  claim schedule.is_close(time, position)

  ideal_is_close(schedule, time, schedule.paces.size)
  total_keeps_up(schedule, time, schedule.paces.size)
}

// Positions are in order of time, and then of source.
proof fn earlier_comes_first(schedule: Schedule, a: Int, a_number: Int, b: Int, b_number: Int) {
  require schedule.has(a, a_number), schedule.has(b, b_number)

  spec a_time = schedule.paces[a].time(a_number)
  spec b_time = schedule.paces[b].time(b_number)
  claim if a_time < b_time or (a_time == b_time and a < b) {
    schedule.position_of(a, a_number) < schedule.position_of(b, b_number)
  }

  if a_time < b_time or (a_time == b_time and a < b) {
    one_more_after(schedule, a, a_number)
    totals_rise(schedule, Cut { time: a_time, source: a + 1 }, Cut { time: b_time, source: b })
  }
}

proof fn totals_rise(schedule: Schedule, early: Cut, late: Cut) {
  require early.time < late.time or (early.time == late.time and early.source <= late.source)
  claim schedule.total(early) <= schedule.total(late)

  prove every j in 0..schedule.paces.size { schedule.taken(j, early) <= schedule.taken(j, late) }
}

// The turns that are before a cut are those whose positions are before the cut's.
proof fn taken_is_count(schedule: Schedule, cut: Cut, source: Int) {
  require 0 <= source < schedule.paces.size
  claim schedule.is_count(source, schedule.total(cut), schedule.taken(source, cut))

  spec pace = schedule.paces[source]
  spec taken = schedule.taken(source, cut)
  if taken > 0 {
    one_more_after(schedule, source, taken - 1)
    totals_rise(schedule, Cut { time: pace.time(taken - 1), source: source + 1 }, cut)
  }

  if taken < pace.turns {
    totals_rise(schedule, cut, Cut { time: pace.time(taken), source })
  }
}

pub proof fn count_divides_turns(
  schedule: Schedule,
  source: Int,
  position: Int,
  count: Int,
  number: Int,
) {
  require schedule.is_count(source, position, count), schedule.has(source, number)
  claim (schedule.position_of(source, number) < position) == (number < count)

  if number >= count { turns_are_ordered(schedule, source, number, source, count) }
}

pub proof fn turns_are_ordered(schedule: Schedule, a: Int, a_number: Int, b: Int, b_number: Int) {
  require schedule.has(a, a_number), schedule.has(b, b_number)

  spec a_position = schedule.position_of(a, a_number)
  spec b_position = schedule.position_of(b, b_number)
  claim if a_position == b_position { a == b and a_number == b_number }
  claim if a == b { (a_position < b_position) == (a_number < b_number) }
  claim if a_position < b_position {
    a_number * schedule.paces[b].weight < (b_number + 1) * schedule.paces[a].weight
  }

  earlier_comes_first(schedule, a, a_number, b, b_number)  // Either turn may be the earlier one,
  earlier_comes_first(schedule, b, b_number, a, a_number)  // so this is needed both ways round.
  if a == b and a_number < b_number { times_rise(schedule.paces[a], a_number, b_number) }
  if a_position < b_position {
    earlier_is_in_proportion(schedule.paces[a], a_number, schedule.paces[b], b_number)
  }
}

pub proof fn turn_is_in_stream(schedule: Schedule, source: Int, number: Int) {
  require schedule.has(source, number)
  claim 0 <= schedule.position_of(source, number) < schedule.size

  spec time = schedule.paces[source].time(number)
  one_more_after(schedule, source, number)
  total_is_in_range(schedule, Cut { time, source }, schedule.paces.size)
}

proof fn total_is_in_range(schedule: Schedule, cut: Cut, sources: Int) {
  require 0 <= sources <= schedule.paces.size
  claim 0
    <= range_list(0, sources).sum(j => schedule.taken(j, cut))
    <= schedule.paces[..sources].sum(pace => pace.turns)

  if sources > 0 { total_is_in_range(schedule, cut, sources - 1) }
}

proof fn turns_fit(schedule: Schedule, sources: Int) {
  require 0 <= sources <= schedule.paces.size
  decreases schedule.paces.size - sources
  claim schedule.paces[..sources].sum(pace => pace.turns) <= schedule.size

  if sources < schedule.paces.size { turns_fit(schedule, sources + 1) }
}

proof fn reserved_fits(schedule: Schedule, now: Int, sources: Int) {
  require now >= 0, 0 <= sources <= schedule.paces.size
  claim schedule.reserved(now, sources) <= schedule.size

  turns_fit(schedule, sources)
}

proof fn some_turn_waits(schedule: Schedule, waiting: [Turn], cut: Cut) {
  require schedule.are_next(waiting, cut, schedule.paces.size), schedule.total(cut) < schedule.size
  claim waiting.size > 0
}
