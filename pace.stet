// Gives each of a source's turns a time on an imaginary clock that all the sources share.
//
// A source of weight w has w equal slots in each cycle of the clock, and takes one turn at a random
// time in each slot until it has no turns left. Its times don't depend on any other source. So when
// one source stops, the rest keep their proportions, and nothing has to be shared out again.
import ./chance

// The ticks in a cycle. It's more than any weight, so that every slot has a tick in it.
pub const cycle: i128 = 1 << 63

// `end` is the first tick after the last slot.
pub type Pace {
  key: u64,
  pub readonly weight: Int,
  pub readonly turns: Int,
  pub readonly end: i128,
}

pub fn Pace.new(key: u64, weight: Int, turns: Int) -> Pace {
  require weight >= 0, turns >= 0, weight > 0 or turns == 0

  end = if turns == 0 { 0 } else { (cycle * turns + weight - 1) / weight }
  Pace { key, weight, turns, end }
}

pub fn Pace.time_of(self, turn: Int) -> i128 {
  require 0 <= turn < @turns

  // The offset stops short of a whole cycle, so that rounding up can't reach the next slot.
  offset = chance.below(@key, turn, Int(cycle - @weight))
  (cycle * turn + offset + @weight - 1) / @weight
}

// Returns how many turns have a time that's earlier than this one.
pub fn Pace.turns_before(self, time: i128) -> Int {
  require time >= 0

  if time >= @end { return @turns }
  slot = Int(time * @weight / cycle)
  if @time_of(slot) < time { slot + 1 } else { slot }
}
