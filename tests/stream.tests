// The order of a job with no changes, and which sources are refused.
import mixture { Mixture, Source }
import ./helpers/examples { three_sources }
import ./helpers/plain_jobs { PlainJob }
import ./helpers/reading { everything, records_of }

test "each source is dealt in whole passes, up to its limit" (job: PlainJob) {
  stream = everything(job.blend())
  expect stream.all(draw => 0 <= draw.source < job.sources.size)
  for number, source in job.sources {
    dealt = stream.filter(draw => draw.source == number)
    passes = if source.weight == 0 { 0 } else { source.passes }
    expect dealt.size == source.size * passes
    for pass in 0..passes {
      whole = dealt[pass * source.size..(pass + 1) * source.size]
      expect whole.all(draw => draw.pass == pass)
      expect whole.map(draw => draw.record).sorted() == List.filled_by(source.size, i => i)
    }
  }
}

test "no source gets ahead of another that still has records" (job: PlainJob) {
  var dealt = List.filled(job.sources.size, 0)
  for draw in everything(job.blend()) {
    for number, other in job.sources {
      if dealt[number] < other.size * other.passes {
        weight = job.sources[draw.source].weight
        expect i128(dealt[draw.source]) * other.weight < i128(dealt[number] + 1) * weight
      }
    }

    dealt[draw.source] += 1
  }
}

test "a used-up source's share passes proportionally to the rest" {
  blend = Mixture.new(three_sources, 1)
  shares = [(0, 2000), (2000, 3000), (5000, 5100)].map(((start, end)) => {
    draws = blend.draws(start, end)
    [0, 1, 2].map(source => records_of(draws, source).size)
  })

  expect shares == [[1000, 600, 400], [0, 600, 400], [0, 0, 100]]
}

test "each pass, source and seed has its own shuffle" {
  twins = [Source { size: 30, weight: 1, passes: 2 }; 2]
  var orders = Set<List<Int>>()
  for seed in [0, 1, -1] {
    stream = everything(Mixture.new(twins, seed))
    for source in 0..2 {
      for pass in records_of(stream, source).chunks(30) { orders.add(copy pass) }
    }
  }

  expect orders.size == 3 * 2 * 2
}

// Thirty records have so many orders that two fair shuffles of them would never match.
const thirty = Source { size: 30, weight: 1 }

test "no pass has an earlier one's shuffle, however late it is" (seed: Int) {
  blend = Mixture.new([Source { ..thirty, passes: Int.max_value() / 30 }], seed)

  // If passes repeated with any period up to 20, or one that divides a power of 2 or of 10, two of
  // these would match.
  passes = List.filled_by(21, pass => pass)
    + List.filled_by(54, n => 32 << n)
    + List.filled_by(16, n => 100 * Int(10).pow(n))
  orders = passes.map(pass => records_of(blend.draws(pass * 30, (pass + 1) * 30), 0))
  expect Set.of(orders).size == passes.size
}

test "thousands of passes of many sources all have their own shuffles" {
  (sources, passes) = each((1, 5000), (70, 70), (5000, 1))
  var orders = Map<(Int, Int), List<Int>>()
  for draw in everything(Mixture.new(List.filled(sources, Source { ..thirty, passes }), 1)) {
    orders.get_or_insert((draw.source, draw.pass), []).push(draw.record)
  }

  expect Set.of(orders.values()).size == sources * passes
}

test "each bit of the seed changes both the shuffles and the blend" {
  seeds = [0] + List.filled_by(64, bit => Int(1) <<% bit)
  streams = seeds.map(seed => everything(Mixture.new([thirty; 4], seed)))
  expect Set.of(streams.map(stream => records_of(stream, 0))).size == seeds.size
  expect Set.of(streams.map(stream => stream.map(draw => draw.source))).size == seeds.size
}

test "a source's own order doesn't depend on the other sources" (job: PlainJob) {
  stream = everything(job.blend())
  for number, source in job.blend().sources {
    others = List.filled(number, thirty)
    expect records_of(everything(Mixture.new(others + [source], job.seed)), number)
      == records_of(stream, number)
  }
}

test "the sources don't just take turns" {
  stream = everything(Mixture.new([Source { size: 1000, weight: 1 }; 2], 1))
  leads = stream.chunks(2).list().count(pair => pair[0].source == 0)
  expect 430 < leads < 570
}

test "a source's own order doesn't depend on the weights" {
  reweighted = three_sources.map(source => Source { ..source, weight: 1 })
  expect records_of(everything(Mixture.new(reweighted, 1)), 1)
    == records_of(everything(Mixture.new(three_sources, 1)), 1)
}

test "no sources make an empty stream" { expect everything(Mixture.new([], 1)).is_empty() }

test "sources that make no sense are refused" {
  good = Source { size: 1, weight: 1 }
  expect Mixture.new([good, Source { ..good, size: -1 }], 1) fails :negative_size(1)
  expect Mixture.new([good, Source { ..good, weight: -1 }], 1) fails :negative_weight(1)
  expect Mixture.new([Source { ..good, passes: -1 }, good], 1) fails :negative_passes(0)
  expect Mixture.new([Source { size: 1 << 32, weight: 1, passes: 1 << 31 }], 1) fails :too_long
  expect Mixture.new([good, Source { ..good, size: Int.max_value() }], 1) fails :too_long
}

test "the longest stream can be read at its end" {
  sources = [
    Source { size: Int.max_value() - 6, weight: 7 },
    Source { size: 3, weight: 1, passes: 2 },
  ]
  blend = Mixture.new(sources, 1)
  expect blend.size() == Int.max_value()
  last = blend.draws(Int.max_value() - 100, Int.max_value())
  expect Set.of(records_of(last, 0)).size == 100
}

test "a jump is right even where the search for it is stopped before it settles" (seed: Int) {
  small = List.filled_by(600, n => Source { size: 2, weight: n + 1 })
  blend = Mixture.new(small + [Source { size: 1000, weight: 1 }], seed)
  stream = everything(blend)
  for start in 1200..1210 {
    expect blend.draws(start, start + 1) == stream[start..start + 1]
  }
}
