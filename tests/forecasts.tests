// The counts and the forecasts of a job with no changes.
import mixture { Mixture, Source }
import random
import ./helpers/examples { three_sources }
import ./helpers/plain_jobs { PlainJob }
import ./helpers/ranges { OneTo7 }
import ./helpers/reading { alone, everything, records_of }

test "the counts at each position are those of the draws before it" (job: PlainJob) {
  blend = job.blend()
  var counts = List.filled(job.sources.size, 0)
  for position, draw in everything(blend) {
    expect blend.counts_at(position) == counts
    counts[draw.source] += 1
  }

  expect blend.counts_at(blend.size()) == counts
}

test "the counts are exact in a stream that's too long to deal" (seed: Int, pick: u64) {
  blend = Mixture.new(three_sources.map(source => Source { ..source, passes: 1 << 50 }), seed)
  var rng = random.new(pick)
  start = rng.below(blend.size() - 100)
  var counts = blend.counts_at(start)
  expect counts.sum() == start
  for draw in blend.draws(start, start + 100) { counts[draw.source] += 1 }
  expect blend.counts_at(start + 100) == counts
}

test "each source runs out where the forecast says" (job: PlainJob) {
  var ends = List.filled(job.sources.size, 0)
  for position, draw in everything(job.blend()) { ends[draw.source] = position + 1 }
  expect job.blend().forecast() == ends
}

test "the forecast is exact for a stream that's too long to deal" (seed: Int) {
  sources = [
    Source { size: 3_000_000_000_000, weight: 700, passes: 2 },
    Source { size: 40_000_000_001, weight: 299, passes: 5 },
    Source { size: 977, weight: 1, passes: 1_000_000 },
  ]

  blend = Mixture.new(sources, seed)
  for number, end in blend.forecast() {
    [last] = blend.draws(end - 1, end) else panic("one draw was asked for")
    expect last.source == number and last.pass == sources[number].passes - 1
    expect records_of(blend.draws(end, min(end + 2000, blend.size())), number).is_empty()
  }
}

test "a reader's forecast counts down the steps" (job: PlainJob, batch_size: OneTo7) {
  var reader = job.blend().reader(alone(batch_size))
  loop {
    var steps = List.filled(job.sources.size, 0)
    for step, batch in (copy reader).list() {
      for draw in batch.draws { steps[draw.source] = step + 1 }
    }

    expect reader.forecast() == steps
    if reader.next() is none { break }
  }
}
