// Merges the sources' turns into one stream, in order of time. If two turns have the same time, the
// source with the lower number goes first.
import ./pace { Pace, cycle }

// A source's turns are numbered from 0, straight through all its passes.
pub data Turn { source: Int, number: Int, time: i128 }

pub type Schedule { paces: List<Pace>, pub readonly size: Int }

// Returns none if there are more turns than an Int can count.
pub fn Schedule.new(take paces: List<Pace>) -> Schedule? {
  var size = 0
  for pace in paces { size = try size.checked_add(pace.turns) }
  Schedule { paces, size }
}

// Returns the turns at the positions start..end of the stream.
pub fn Schedule.turns(self, start: Int, end: Int) -> List<Turn> {
  require 0 <= start <= end <= @size

  // The heap holds the next turn of each source that has one.
  time = @time_shortly_before(start)
  var waiting = Heap<Turn>(), skipped = 0
  for source, pace in @paces {
    taken = pace.turns_before(time)
    @enqueue(edit waiting, source, taken)
    skipped += taken
  }

  var turns = List<Turn>()
  for position in skipped..end {
    turn = waiting.pop(is_earlier) else panic("a stream has as many turns as its size says")
    @enqueue(edit waiting, turn.source, turn.number + 1)
    if position >= start { turns.push(turn) }
  }

  turns
}

// Returns the position just after a source's last turn, or 0 if it has no turns.
pub fn Schedule.end_of(self, source: Int) -> Int {
  require 0 <= source < @paces.size

  own = @paces[source]
  if own.turns == 0 { return 0 }
  time = own.time_of(own.turns - 1)
  var taken = 0
  for other, pace in @paces {
    taken += pace.turns_before(if other <= source { time + 1 } else { time })
  }

  taken
}

// Returns a time by which no more than `position` turns have been taken, and at most three fewer
// for each source.
//
// Each estimate supposes that the sources that are still running never stop. If some do, it falls
// short, and the next one leaves them out. That's Newton's method, so it takes few rounds.
fn Schedule.time_shortly_before(self, position: Int) -> i128 {
  var time: i128 = 0
  loop {
    estimate = @estimate_time(position, time)
    if estimate <= time { return time }
    time = estimate
  }
}

fn Schedule.estimate_time(self, position: Int, now: i128) -> i128 {
  var spare = position, running_weight: i128 = 0
  for pace in @paces {
    if pace.end <= now {
      spare -= pace.turns
    } else {
      spare -= 1  // It may already have had the turn of a slot that has only begun.
      running_weight += pace.weight
    }
  }

  if spare <= 0 or running_weight == 0 { 0 } else { cycle * spare / running_weight }
}

fn Schedule.enqueue(self, edit waiting: Heap<Turn>, source: Int, number: Int) {
  pace = @paces[source]
  if number < pace.turns {
    waiting.push(Turn { source, number, time: pace.time_of(number) }, is_earlier)
  }
}

fn is_earlier(a: Turn, b: Turn) -> Bool {
  a.time < b.time or (a.time == b.time and a.source < b.source)
}
