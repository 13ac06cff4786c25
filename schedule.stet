// Merges the sources' turns into one stream, in order of time. If two turns have the same time, the
// source with the lower number goes first.
import ./pace { Pace }

// A source's turns are numbered from 0, straight through all its passes.
pub data Turn { source: Int, number: Int, time: i128 }

pub type Schedule { paces: List<Pace>, pub readonly size: Int }

// Returns none if there are more turns than an Int can count.
pub fn Schedule.new(take paces: List<Pace>) -> Schedule? {
  var size = 0
  for pace in paces { size = try size.checked_add(pace.turns) }
  Schedule { paces, size }
}

// Returns the turns at the positions start..end of the stream.
pub fn Schedule.turns(self, start: Int, end: Int) -> List<Turn> {
  require 0 <= start <= end <= @size

  // This holds the next turn of each source that has one.
  var waiting = Heap<Turn>()
  for source in 0..@paces.size { @enqueue(edit waiting, source, 0) }

  var turns = List<Turn>()
  for position in 0..end {
    turn = waiting.pop(is_earlier) else panic("a stream has as many turns as its size says")
    @enqueue(edit waiting, turn.source, turn.number + 1)
    if position >= start { turns.push(turn) }
  }

  turns
}

fn Schedule.enqueue(self, edit waiting: Heap<Turn>, source: Int, number: Int) {
  pace = @paces[source]
  if number < pace.turns {
    waiting.push(Turn { source, number, time: pace.time_of(number) }, is_earlier)
  }
}

fn is_earlier(a: Turn, b: Turn) -> Bool {
  a.time < b.time or (a.time == b.time and a.source < b.source)
}
