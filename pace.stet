// Gives each of a source's turns a time on an imaginary clock that all the sources share.
//
// A source of weight w has w equal slots in each cycle of the clock, and takes one turn at a random
// time in each slot until it has no turns left. Its times don't depend on any other source. So when
// one source stops, the rest keep their proportions, and nothing has to be shared out again.
import ./chance
import ./version_1

// The ticks in a cycle. It's more than any weight, so that every slot has a tick in it.
pub const cycle: i128 = 1 << 63

// `turns` is how many the source has left when the clock starts. `end` is the first tick after the
// last slot.
pub type Pace {
  pub readonly key: u64,
  pub readonly weight: Int,
  pub readonly turns: Int,
  pub readonly end: i128,
}
  claim @weight >= 0, @turns >= 0, @end >= 0
  claim if @turns == 0 { @end == 0 } else { @weight > 0 }
  claim if @turns > 0 { (@end - 1) * @weight < cycle * @turns <= @end * @weight }

pub fn Pace.new(key: u64, weight: Int, turns: Int) -> Pace {
  require weight >= 0, turns >= 0, weight > 0 or turns == 0
  claim result.key == key and result.weight == weight and result.turns == turns

  end = if turns == 0 { 0 } else { (cycle * turns + weight - 1) / weight }
  Pace { key, weight, turns, end }
}

pub fn Pace.time_of(self, turn: Int) -> i128 {
  require 0 <= turn < @turns
  claim never panics
  claim 0 <= result < cycle * cycle
  claim cycle * turn <= result * @weight < cycle * (turn + 1)
  claim result == version_1.time_of(@key, @weight, turn)

  // The offset stops short of a whole cycle, so that rounding up can't reach the next slot.
  offset = chance.below(@key, turn, Int(cycle - @weight))
  (cycle * turn + offset + @weight - 1) / @weight
}

// Returns how many turns have a time that's earlier than this one.
pub fn Pace.turns_before(self, time: i128) -> Int {
  require time >= 0
  claim never panics
  claim 0 <= result <= @turns
  claim result == 0 or @time_of(result - 1) < time
  claim result == @turns or time <= @time_of(result)

  if time >= @end { return @turns }
  slot = Int(time * @weight / cycle)
  if @time_of(slot) < time { slot + 1 } else { slot }
}

// The rest of this file is only for proofs, whose numbers have no limits.

pub spec fn Pace.time(self, turn: Int) -> Int {
  opaque

  claim 0 <= result < cycle * cycle
  claim if 0 <= turn < @turns { result == @time_of(turn) }

  if 0 <= turn < @turns { @time_of(turn) } else { 0 }
}

pub spec fn Pace.taken(self, time: Int) -> Int {
  opaque

  claim 0 <= result <= @turns
  claim result == 0 or @time(result - 1) < time
  claim result == @turns or time <= @time(result)

  @turns_before(time.clamp(0, cycle * cycle))
}

pub proof fn times_rise(pace: Pace, a: Int, b: Int) {
  require 0 <= a < b < pace.turns
  claim pace.time(a) < pace.time(b)
}

pub proof fn is_taken(pace: Pace, turn: Int, time: Int) {
  require 0 <= turn < pace.turns
  claim (turn < pace.taken(time)) == (pace.time(turn) < time)
}

pub proof fn taken_never_falls(pace: Pace, early: Int, late: Int) {
  require early <= late
  claim pace.taken(early) <= pace.taken(late)
}

pub proof fn taken_is_turns_before(pace: Pace, time: i128) {
  require time >= 0
  claim pace.turns_before(time) == pace.taken(time)
}

// A source is never more than one turn ahead of its weight.
pub proof fn taken_is_bounded(pace: Pace, time: Int) {
  require time >= 0
  claim cycle * (pace.taken(time) - 1) <= time * pace.weight
}

// Nor does it fall behind, until it ends.
pub proof fn taken_keeps_up(pace: Pace, time: Int) {
  require time >= 0
  claim if time < pace.end { (time + 1) * pace.weight <= cycle * (pace.taken(time) + 2) }
  claim if time >= pace.end { pace.taken(time) == pace.turns }
}

// The turns that a source would have had by this time, times `cycle`, if they came in a steady
// flow.
pub spec fn Pace.ideal(self, time: Int) -> Int {
  if @end <= time { cycle * @turns } else { time * @weight }
}

pub proof fn taken_is_near_ideal(pace: Pace, time: Int) {
  require time >= 0
  claim pace.ideal(time) <= cycle * (pace.taken(time) + 1)
}

pub proof fn earlier_is_in_proportion(a: Pace, a_turn: Int, b: Pace, b_turn: Int) {
  require 0 <= a_turn < a.turns, 0 <= b_turn < b.turns, a.time(a_turn) <= b.time(b_turn)
  claim a_turn * b.weight < (b_turn + 1) * a.weight

  spec time = a.time(a_turn)
  prove cycle * a_turn <= time * a.weight
  prove time * b.weight < cycle * (b_turn + 1)
}

pub proof fn time_is_version_1(pace: Pace, turn: Int) {
  require 0 <= turn < pace.turns
  claim pace.time(turn) == version_1.time_of(pace.key, pace.weight, turn)
}

pub proof fn taken_is_version_1(pace: Pace, turns: Int, time: Int) {
  require 0 <= turns <= pace.turns
  claim min(pace.taken(time), turns) == version_1.count_before(pace.key, pace.weight, turns, time)

  if turns > 0 {
    taken_is_version_1(pace, turns - 1, time)
    is_taken(pace, turns - 1, time)
  }
}
