import ./tests/helpers/ranges { Positive }

type TurnNumber = Int where 0 <= it < Int.max_value()

test "each turn is in its own slot" (key: u64, weight: Positive, turn: TurnNumber) {
  time = Pace.new(key, weight, Int.max_value()).time_of(turn)
  expect time * weight / cycle == turn
}

test "a turn counts from the tick after its time" (key: u64, weight: Positive, turn: TurnNumber) {
  pace = Pace.new(key, weight, each(turn + 1, Int.max_value()))
  expect pace.turns_before(pace.time_of(turn)) == turn
  expect pace.turns_before(pace.time_of(turn) + 1) == turn + 1
  expect pace.turns_before(i128.max_value()) == pace.turns
}
