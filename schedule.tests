import ./chance
import ./tests/helpers/ranges { Positive, UpTo20 }

type Shapes = List<(Positive, UpTo20)> where it.size <= 6

// Each shape is a source's weight and its number of turns.
fn schedule_of(seed: u64, shapes: [(Int, Int)]) -> Schedule {
  paces = List.filled_by(shapes.size, i => Pace.new(chance.bits(seed, i), shapes[i].0, shapes[i].1))
  Schedule.new(paces) else panic("the test has too many turns")
}

fn Schedule.turns(self, start: Int, end: Int) -> List<Turn> {
  var cursor = @cursor_near(start)
  @deal(edit cursor, start, end)
}

// The plain version lists every turn, and sorts them.
fn Schedule.sorted_turns(self) -> List<Turn> {
  var turns = List<Turn>()
  for source, pace in @paces {
    for number in 0..pace.turns {
      turns.push(Turn { source, number, time: pace.time_of(number) })
    }
  }

  turns.sort_with((a, b) => a.time < b.time)
  turns
}

test "any stretch agrees with sorting all the turns" (seed: u64, shapes: Shapes, length: UpTo20) {
  schedule = schedule_of(seed, shapes.map(shape => (Int(shape.0), Int(shape.1))))
  all = schedule.sorted_turns()
  expect schedule.size == all.size
  for start in 0..=all.size {
    end = min(start + length, all.size)
    expect schedule.turns(start, end) == all[start..end]
  }
}

test "a cursor deals the right turns wherever it was left" (
  seed: u64,
  shapes: Shapes,
  moves: List<(u8, UpTo20)>,
) {
  schedule = schedule_of(seed, shapes.map(shape => (Int(shape.0), Int(shape.1))))
  all = schedule.sorted_turns()
  var cursor = schedule.cursor_near(0)
  for (pick, length) in moves {
    start = Int(pick) % (all.size + 1)
    end = min(start + length, all.size)
    schedule.bring_near(edit cursor, start)
    expect schedule.deal(edit cursor, start, end) == all[start..end]
  }
}

test "a tie goes to the lower source" {
  // The largest weight leaves one tick in a slot, so these sources always tie.
  schedule = schedule_of(1, [(Int.max_value(), 2), (Int.max_value(), 3), (Int.max_value(), 2)])
  expect schedule.turns(0, 7).map(turn => turn.source) == [0, 1, 2, 0, 1, 2, 1]
}

test "a stream's size has to fit in an Int" {
  longest = Pace.new(0, 1, Int.max_value())
  expect Schedule.new([longest]) is not none
  expect Schedule.new([longest, Pace.new(0, 1, 1)]) is none
}

type Many = Int where 0 <= it <= Int.max_value() / 6
type LongShapes = List<(Positive, Many)> where it.size <= 6

test "a jump lands close, however long the stream is" (seed: u64, shapes: LongShapes, pick: u64) {
  schedule = schedule_of(seed, shapes.map(shape => (Int(shape.0), Int(shape.1))))
  position = each(0, chance.below(pick, 0, schedule.size + 1), schedule.size)
  time = schedule.time_shortly_before(position)
  taken = schedule.paces.sum(pace => pace.turns_before(time))
  expect position - 3 * shapes.size <= taken <= position
}

test "overlapping stretches of a long stream agree" (seed: u64, shapes: LongShapes, pick: u64) {
  schedule = schedule_of(seed, shapes.map(shape => (Int(shape.0), Int(shape.1))))
  end = each(chance.below(pick, 0, schedule.size + 1), schedule.size)
  start = max(end - 40, 0)
  for offset, turn in schedule.turns(start, end) {
    expect schedule.turns(start + offset, start + offset + 1) == [turn]
  }
}
