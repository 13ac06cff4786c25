import ./tests/helpers/examples { three_sources }
import ./tests/helpers/ranges { NonNegative, OneTo7, Positive, UpTo12, UpTo3 }
import ./tests/helpers/reading {
  alone, checkpoint_at, everything, expect_other_mixture, records_of, team_of,
}
import ./tests/helpers/shifts { Shift, deal_in_shifts }

data PlainSource { size: UpTo12, weight: NonNegative, passes: UpTo3 }
data PlainJob { sources: List<PlainSource>, seed: Int } where sources.size <= 5

fn PlainJob.blend(self) -> Mixture {
  sources = @sources.map(s => Source { size: s.size, weight: s.weight, passes: s.passes })
  Mixture.new(sources, @seed)
}

test "each source is dealt in whole passes, up to its limit" (job: PlainJob) {
  stream = everything(job.blend())
  expect stream.all(draw => 0 <= draw.source < job.sources.size)
  for number, source in job.sources {
    dealt = stream.filter(draw => draw.source == number)
    passes = if source.weight == 0 { 0 } else { source.passes }
    expect dealt.size == source.size * passes
    for pass in 0..passes {
      whole = dealt[pass * source.size..(pass + 1) * source.size]
      expect whole.all(draw => draw.pass == pass)
      expect whole.map(draw => draw.record).sorted() == List.filled_by(source.size, i => i)
    }
  }
}

test "no source gets ahead of another that still has records" (job: PlainJob) {
  var dealt = List.filled(job.sources.size, 0)
  for draw in everything(job.blend()) {
    for number, other in job.sources {
      if dealt[number] < other.size * other.passes {
        weight = job.sources[draw.source].weight
        expect i128(dealt[draw.source]) * other.weight < i128(dealt[number] + 1) * weight
      }
    }

    dealt[draw.source] += 1
  }
}

test "a used-up source's share passes proportionally to the rest" {
  mixture = Mixture.new(three_sources, 1)
  shares = [(0, 2000), (2000, 3000), (5000, 5100)].map(((start, end)) => {
    draws = mixture.draws(start, end)
    [0, 1, 2].map(source => records_of(draws, source).size)
  })

  expect shares == [[1000, 600, 400], [0, 600, 400], [0, 0, 100]]
}

test "each pass, source and seed has its own shuffle" {
  twins = [Source { size: 30, weight: 1, passes: 2 }; 2]
  var orders = Set<List<Int>>()
  for seed in [0, 1, -1] {
    stream = everything(Mixture.new(twins, seed))
    for source in 0..2 {
      for pass in records_of(stream, source).chunks(30) { orders.add(copy pass) }
    }
  }

  expect orders.size == 3 * 2 * 2
}

// Thirty records have so many orders that two fair shuffles of them would never match.
const thirty = Source { size: 30, weight: 1 }

test "no pass has an earlier one's shuffle, however late it is" (seed: Int) {
  mixture = Mixture.new([Source { ..thirty, passes: Int.max_value() / 30 }], seed)

  // If passes repeated with any period up to 20, or one that divides a power of 2 or of 10, two of
  // these would match.
  passes = List.filled_by(21, pass => pass)
    + List.filled_by(54, n => 32 << n)
    + List.filled_by(16, n => 100 * Int(10).pow(n))
  orders = passes.map(pass => records_of(mixture.draws(pass * 30, (pass + 1) * 30), 0))
  expect Set.of(orders).size == passes.size
}

test "thousands of passes of many sources all have their own shuffles" {
  (sources, passes) = each((1, 5000), (70, 70), (5000, 1))
  var orders = Map<(Int, Int), List<Int>>()
  for draw in everything(Mixture.new(List.filled(sources, Source { ..thirty, passes }), 1)) {
    orders.get_or_insert((draw.source, draw.pass), []).push(draw.record)
  }

  expect Set.of(orders.values()).size == sources * passes
}

test "each bit of the seed changes both the shuffles and the blend" {
  seeds = [0] + List.filled_by(64, bit => Int(1) <<% bit)
  streams = seeds.map(seed => everything(Mixture.new([thirty; 4], seed)))
  expect Set.of(streams.map(stream => records_of(stream, 0))).size == seeds.size
  expect Set.of(streams.map(stream => stream.map(draw => draw.source))).size == seeds.size
}

test "a source's own order doesn't depend on the other sources" (job: PlainJob) {
  stream = everything(job.blend())
  for number, source in job.blend().sources {
    others = List.filled(number, thirty)
    expect records_of(everything(Mixture.new(others + [source], job.seed)), number)
      == records_of(stream, number)
  }
}

test "the sources don't just take turns" {
  stream = everything(Mixture.new([Source { size: 1000, weight: 1 }; 2], 1))
  leads = stream.chunks(2).list().count(pair => pair[0].source == 0)
  expect 430 < leads < 570
}

test "a source's own order doesn't depend on the weights" {
  reweighted = three_sources.map(source => Source { ..source, weight: 1 })
  expect records_of(everything(Mixture.new(reweighted, 1)), 1)
    == records_of(everything(Mixture.new(three_sources, 1)), 1)
}

test "no sources make an empty stream" { expect everything(Mixture.new([], 1)).is_empty() }

test "sources that make no sense are refused" {
  good = Source { size: 1, weight: 1 }
  expect Mixture.new([good, Source { ..good, size: -1 }], 1) fails :negative_size(1)
  expect Mixture.new([good, Source { ..good, weight: -1 }], 1) fails :negative_weight(1)
  expect Mixture.new([Source { ..good, passes: -1 }, good], 1) fails :negative_passes(0)
  expect Mixture.new([Source { size: 1 << 32, weight: 1, passes: 1 << 31 }], 1) fails :too_long
  expect Mixture.new([good, Source { ..good, size: Int.max_value() }], 1) fails :too_long
}

test "the longest stream can be read at its end" {
  sources = [
    Source { size: Int.max_value() - 6, weight: 7 },
    Source { size: 3, weight: 1, passes: 2 },
  ]
  mixture = Mixture.new(sources, 1)
  expect mixture.size() == Int.max_value()
  last = mixture.draws(Int.max_value() - 100, Int.max_value())
  expect Set.of(records_of(last, 0)).size == 100
}

data Team { workers: OneTo7, global_batch_size: Positive }

test "a team's batches join up into the stream, step by step" (job: PlainJob, team: Team) {
  mixture = job.blend()
  var readers = team_of(mixture, team.workers, team.global_batch_size)
  for whole_step in everything(mixture).chunks(min(team.global_batch_size, 1000)) {
    start = readers[0].position
    var joined = List<Draw>()
    for edit reader in readers {
      batch = reader.next() else panic("a worker stopped early")
      expect batch.start == start + joined.size
      expect (batch.draws.size * team.workers - whole_step.size).abs() < team.workers
      joined.extend(batch.draws)
    }

    expect joined == whole_step
  }

  for edit reader in readers { expect reader.next() is none and reader.next() is none }
}

test "a worker with no share of the last step still gets a batch" {
  mixture = Mixture.new([Source { size: 7, weight: 1 }], 1)
  readers = team_of(mixture, 3, 6)
  sizes = readers.map(reader => (copy reader).map(batch => batch.draws.size))
  expect sizes == [[2, 0], [2, 0], [2, 1]]
}

test "the largest team can share the largest step" {
  most = Int.max_value()
  mixture = Mixture.new([Source { size: most, weight: 1 }], 1)
  reader = mixture.reader(Assignment { worker: most - 1, workers: most, global_batch_size: most })
  expect reader.map(batch => batch.draws) == [mixture.draws(most - 1, most)]
}

test "an assignment that makes no sense is refused" {
  mixture = Mixture.new(three_sources, 1)
  good = Assignment { worker: 0, workers: 2, global_batch_size: 8 }
  expect mixture.reader(Assignment { ..good, workers: each(0, -1) }) fails :no_workers
  expect mixture.reader(Assignment { ..good, worker: each(2, -1) }) fails :no_such_worker
  expect mixture.reader(Assignment { ..good, global_batch_size: each(0, -1) }) fails :empty_batch
}

test "the order survives any restarts, with any teams" (job: PlainJob, shifts: List<Shift>) {
  expect deal_in_shifts(shifts, alone(10), _ => job.blend()) == everything(job.blend())
}

test "a batch's checkpoint isn't moved by reading ahead" {
  var reader = Mixture.new(three_sources, 1).reader(alone(10))
  ahead = (copy reader).list()
  reader.restore(ahead[2].checkpoint)
  expect reader.next() == ahead[3]
}

test "a reader that has finished can go back to a checkpoint" {
  var reader = Mixture.new([Source { size: 25, weight: 1 }], 1).reader(alone(10))
  batches = (copy reader).list()
  reader.restore(batches[2].checkpoint)
  expect reader.next() is none
  reader.restore(batches[0].checkpoint)
  expect (take reader).list() == batches[1..]
}

test "a restored reader gives the same batch wherever it had got to" (
  job: PlainJob,
  team: Team,
  picks: List<u8>,
) {
  for reader in team_of(job.blend(), team.workers, team.global_batch_size) {
    batches = (copy reader).list()
    saved = [reader.checkpoint()] + batches.map(batch => batch.checkpoint)
    var wanderer = copy reader
    for pick in picks {
      step = Int(pick) % saved.size
      wanderer.restore(saved[step])
      expect wanderer.next() == batches.get(step)
    }
  }
}

test "a checkpoint is refused if the sources or the seed have changed" {
  [a, b, c] = three_sources else panic("there are three")
  (sources, seed): (List<Source>, Int) = each(
    ([a, b, c], 2),
    ([a, c, b], 1),
    ([a, b], 1),
    ([a, b, Source { ..c, size: 8 }], 1),
    ([a, b, Source { ..c, weight: 3 }], 1),
    ([a, b, Source { ..c, passes: 301 }], 1),
  )

  expect_other_mixture(Mixture.new(sources, seed), checkpoint_at(0, Mixture.new(three_sources, 1)))
}

type Field = size | weight | passes

fn source_with(field: Field, amount: Int) -> Source {
  match field {
    :size => Source { size: amount, weight: 1 }
    :weight => Source { size: 1, weight: amount }
    :passes => Source { size: 1, weight: 1, passes: amount }
  }
}

test "a checkpoint is refused if any one bit of a source has changed" (amount: NonNegative) {
  for field in Field.all {
    saved = checkpoint_at(0, Mixture.new([source_with(field, amount)], 1))
    for bit in 0..63 {
      expect_other_mixture(Mixture.new([source_with(field, amount ^ (1 << bit))], 1), saved)
    }
  }
}

test "a checkpoint is refused if any one bit of the seed has changed" (seed: Int) {
  saved = checkpoint_at(0, Mixture.new(three_sources, seed))
  for bit in 0..64 {
    expect_other_mixture(Mixture.new(three_sources, seed ^ (1 <<% bit)), saved)
  }
}

test "a checkpoint is refused if one of many sources has changed" {
  var sources = List.filled(5000, Source { size: 10, weight: 1 })
  saved = checkpoint_at(0, Mixture.new(sources, 1))
  sources[each(0, 1, 2500, 4999)].size += 1
  expect_other_mixture(Mixture.new(sources, 1), saved)
}

test "a checkpoint is refused after a change that keeps the length and the proportions" {
  (a, b) = (Source { size: 6, weight: 2, passes: 3 }, Source { size: 9, weight: 5 })
  changed: List<Source> = each(
    [Source { ..a, weight: 4 }, Source { ..b, weight: 10 }],
    [Source { ..a, size: 3, passes: 6 }, b],
    [a, b, Source { size: 0, weight: 0, passes: 0 }],
  )

  expect_other_mixture(Mixture.new(changed, 1), checkpoint_at(0, Mixture.new([a, b], 1)))
}

test "the counts at each position are those of the draws before it" (job: PlainJob) {
  mixture = job.blend()
  var counts = List.filled(job.sources.size, 0)
  for position, draw in everything(mixture) {
    expect mixture.counts_at(position) == counts
    counts[draw.source] += 1
  }

  expect mixture.counts_at(mixture.size()) == counts
}

test "the counts are exact in a stream that's too long to deal" (seed: Int, pick: u64) {
  mixture = Mixture.new(three_sources.map(source => Source { ..source, passes: 1 << 50 }), seed)
  start = chance.below(pick, 0, mixture.size() - 100)
  var counts = mixture.counts_at(start)
  expect counts.sum() == start
  for draw in mixture.draws(start, start + 100) { counts[draw.source] += 1 }
  expect mixture.counts_at(start + 100) == counts
}

test "each source runs out where the forecast says" (job: PlainJob) {
  var ends = List.filled(job.sources.size, 0)
  for position, draw in everything(job.blend()) { ends[draw.source] = position + 1 }
  expect job.blend().forecast() == ends
}

test "the forecast is exact for a stream that's too long to deal" (seed: Int) {
  sources = [
    Source { size: 3_000_000_000_000, weight: 700, passes: 2 },
    Source { size: 40_000_000_001, weight: 299, passes: 5 },
    Source { size: 977, weight: 1, passes: 1_000_000 },
  ]

  mixture = Mixture.new(sources, seed)
  for number, end in mixture.forecast() {
    [last] = mixture.draws(end - 1, end) else panic("one draw was asked for")
    expect last.source == number and last.pass == sources[number].passes - 1
    expect records_of(mixture.draws(end, min(end + 2000, mixture.size())), number).is_empty()
  }
}

test "a reader's forecast counts down the steps" (job: PlainJob, batch_size: OneTo7) {
  var reader = job.blend().reader(alone(batch_size))
  loop {
    var steps = List.filled(job.sources.size, 0)
    for step, batch in (copy reader).list() {
      for draw in batch.draws { steps[draw.source] = step + 1 }
    }

    expect reader.forecast() == steps
    if reader.next() is none { break }
  }
}

test "a refusal says what's wrong" {
  expect "{SourceError.negative_size(0)}" == "source 0 has a negative size"
  expect "{SourceError.negative_weight(1)}" == "source 1 has a negative weight"
  expect "{SourceError.negative_passes(2)}" == "source 2 has a negative number of passes"
  expect "{SourceError.too_long}".contains("more than 9223372036854775807 records")
  expect "{SourceError.repeated_name(2, 1)}" == "source 2 has the same name as source 1"
  expect "{AssignmentError.no_workers}".starts_with("workers must")
  expect "{AssignmentError.no_such_worker}".starts_with("worker must")
  expect "{AssignmentError.empty_batch}".starts_with("global_batch_size must")
  expect "{CheckpointError.damaged}".contains("damaged")
  expect "{CheckpointError.other_version}".contains("another version")
  expect "{CheckpointError.other_mixture}".contains("other sources or another seed")
  expect "{CheckpointError.other_mixture}".contains("earlier changes")
}

test "a jump is right even where the search for it is stopped before it settles" (seed: Int) {
  small = List.filled_by(600, n => Source { size: 2, weight: n + 1 })
  mixture = Mixture.new(small + [Source { size: 1000, weight: 1 }], seed)
  stream = everything(mixture)
  for start in 1200..1210 {
    expect mixture.draws(start, start + 1) == stream[start..start + 1]
  }
}
