fn order(size: Int, key: u64) -> List<Int> {
  deck = Deck.new(size)
  List.filled_by(size, place => deck.record_at(key, place))
}

// Whether the counts look like fair throws of a die that has this many sides. The limit is five
// standard deviations above the mean of Pearson's chi-squared statistic.
fn looks_fair(counts: [Int], sides: Int) -> Bool {
  expected = F64(counts.sum()) / F64(sides)
  var statistic = 0.0
  for count in counts { statistic += (F64(count) - expected).powi(2) / expected }
  counts.size == sides and statistic < F64(sides - 1) + 5.0 * F64(2 * (sides - 1)).sqrt()
}

test "an order has each record once" (size: u8, key: u64) {
  expect order(size, key).sorted() == List.filled_by(size, record => record)
}

test "the largest deck stays in range" (key: u64) {
  size = Int.max_value()
  deck = Deck.new(size)
  records = [0, 1, size / 2, size - 2, size - 1].map(place => deck.record_at(key, place))
  expect records.all(record => 0 <= record < size) and Set.of(records).size == 5
}

test "every order of a small deck is equally likely" {
  (size, orders) = each((2, 2), (3, 6), (4, 24), (5, 120), (6, 720))
  var seen = Map<List<Int>, Int>()
  for trial in 0..20_000 { seen.increment(order(size, chance.bits(1, trial))) }
  expect looks_fair(seen.values(), orders)
}

test "any two records are equally likely to be dealt one after the other" {
  size = each(8, 17, 30)
  deck = Deck.new(size)
  place = each(0, size - 2)
  var seen = Map<(Int, Int), Int>()
  for trial in 0..20_000 {
    key = chance.bits(2, trial)
    seen.increment((deck.record_at(key, place), deck.record_at(key, place + 1)))
  }

  expect looks_fair(seen.values(), size * (size - 1))
}

test "a huge deck's first records come from all over it, in no pattern" {
  size = 1_000_000_000_039
  deck = Deck.new(size)
  var seen = Map<(Int, Int), Int>()
  for pair in 0..20_000 {
    first = deck.record_at(3, 2 * pair)
    second = deck.record_at(3, 2 * pair + 1)
    seen.increment((first * 16 / size, second * 16 / size))
  }

  expect looks_fair(seen.values(), 16 * 16)
}
