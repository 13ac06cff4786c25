// Resuming a job with no names and no changes, and which checkpoints it refuses.
import mixture { Mixture, Source }
import ./helpers/examples { three_sources }
import ./helpers/plain_jobs { PlainJob, Team }
import ./helpers/ranges { NonNegative }
import ./helpers/reading { alone, checkpoint_at, everything, expect_other_mixture, team_of }
import ./helpers/shifts { Shift, deal_in_shifts }

test "the order survives any restarts, with any teams" (job: PlainJob, shifts: List<Shift>) {
  expect deal_in_shifts(shifts, alone(10), _ => job.blend()) == everything(job.blend())
}

test "a batch's checkpoint isn't moved by reading ahead" {
  var reader = Mixture.new(three_sources, 1).reader(alone(10))
  ahead = (copy reader).list()
  reader.restore(ahead[2].checkpoint)
  expect reader.next() == ahead[3]
}

test "a reader that has finished can go back to a checkpoint" {
  var reader = Mixture.new([Source { size: 25, weight: 1 }], 1).reader(alone(10))
  batches = (copy reader).list()
  reader.restore(batches[2].checkpoint)
  expect reader.next() is none
  reader.restore(batches[0].checkpoint)
  expect (take reader).list() == batches[1..]
}

test "a restored reader gives the same batch wherever it had got to" (
  job: PlainJob,
  team: Team,
  picks: List<u8>,
) {
  for reader in team_of(job.blend(), team.workers, team.global_batch_size) {
    batches = (copy reader).list()
    saved = [reader.checkpoint()] + batches.map(batch => batch.checkpoint)
    var wanderer = copy reader
    for pick in picks {
      step = Int(pick) % saved.size
      wanderer.restore(saved[step])
      expect wanderer.next() == batches.get(step)
    }
  }
}

test "a checkpoint is refused if the sources or the seed have changed" {
  [a, b, c] = three_sources else panic("there are three")
  (sources, seed): (List<Source>, Int) = each(
    ([a, b, c], 2),
    ([a, c, b], 1),
    ([a, b], 1),
    ([a, b, Source { ..c, size: 8 }], 1),
    ([a, b, Source { ..c, weight: 3 }], 1),
    ([a, b, Source { ..c, passes: 301 }], 1),
  )

  expect_other_mixture(Mixture.new(sources, seed), checkpoint_at(0, Mixture.new(three_sources, 1)))
}

type Field = size | weight | passes

fn source_with(field: Field, amount: Int) -> Source {
  match field {
    :size => Source { size: amount, weight: 1 }
    :weight => Source { size: 1, weight: amount }
    :passes => Source { size: 1, weight: 1, passes: amount }
  }
}

test "a checkpoint is refused if any one bit of a source has changed" (amount: NonNegative) {
  for field in Field.all {
    saved = checkpoint_at(0, Mixture.new([source_with(field, amount)], 1))
    for bit in 0..63 {
      expect_other_mixture(Mixture.new([source_with(field, amount ^ (1 << bit))], 1), saved)
    }
  }
}

test "a checkpoint is refused if any one bit of the seed has changed" (seed: Int) {
  saved = checkpoint_at(0, Mixture.new(three_sources, seed))
  for bit in 0..64 {
    expect_other_mixture(Mixture.new(three_sources, seed ^ (1 <<% bit)), saved)
  }
}

test "a checkpoint is refused if one of many sources has changed" {
  var sources = List.filled(5000, Source { size: 10, weight: 1 })
  saved = checkpoint_at(0, Mixture.new(sources, 1))
  sources[each(0, 1, 2500, 4999)].size += 1
  expect_other_mixture(Mixture.new(sources, 1), saved)
}

test "a checkpoint is refused after a change that keeps the length and the proportions" {
  (a, b) = (Source { size: 6, weight: 2, passes: 3 }, Source { size: 9, weight: 5 })
  changed: List<Source> = each(
    [Source { ..a, weight: 4 }, Source { ..b, weight: 10 }],
    [Source { ..a, size: 3, passes: 6 }, b],
    [a, b, Source { size: 0, weight: 0, passes: 0 }],
  )

  expect_other_mixture(Mixture.new(changed, 1), checkpoint_at(0, Mixture.new([a, b], 1)))
}
