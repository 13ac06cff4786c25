type Weight = Int where it > 0
type TurnNumber = Int where 0 <= it < Int.max_value()

test "each turn is in its own slot" (key: u64, weight: Weight, turn: TurnNumber) {
  time = Pace.new(key, weight, Int.max_value()).time_of(turn)
  expect time * weight / cycle == turn
}
