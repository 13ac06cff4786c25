// How a team's workers divide the stream.
import mixture { Assignment, Draw, Mixture, Source }
import ./helpers/examples { three_sources }
import ./helpers/plain_jobs { PlainJob, Team }
import ./helpers/reading { everything, team_of }

test "a team's batches join up into the stream, step by step" (job: PlainJob, team: Team) {
  blend = job.blend()
  var readers = team_of(blend, team.workers, team.global_batch_size)
  for whole_step in everything(blend).chunks(min(team.global_batch_size, 1000)) {
    start = readers[0].position
    var joined = List<Draw>()
    for edit reader in readers {
      batch = reader.next() else panic("a worker stopped early")
      expect batch.start == start + joined.size
      expect (batch.draws.size * team.workers - whole_step.size).abs() < team.workers
      joined.extend(batch.draws)
    }

    expect joined == whole_step
  }

  for edit reader in readers { expect reader.next() is none and reader.next() is none }
}

test "a worker with no share of the last step still gets a batch" {
  blend = Mixture.new([Source { size: 7, weight: 1 }], 1)
  readers = team_of(blend, 3, 6)
  sizes = readers.map(reader => (copy reader).map(batch => batch.draws.size))
  expect sizes == [[2, 0], [2, 0], [2, 1]]
}

test "the largest team can share the largest step" {
  most = Int.max_value()
  blend = Mixture.new([Source { size: most, weight: 1 }], 1)
  reader = blend.reader(Assignment { worker: most - 1, workers: most, global_batch_size: most })
  expect reader.map(batch => batch.draws) == [blend.draws(most - 1, most)]
}

test "an assignment that makes no sense is refused" {
  blend = Mixture.new(three_sources, 1)
  good = Assignment { worker: 0, workers: 2, global_batch_size: 8 }
  expect blend.reader(Assignment { ..good, workers: each(0, -1) }) fails :no_workers
  expect blend.reader(Assignment { ..good, worker: each(2, -1) }) fails :no_such_worker
  expect blend.reader(Assignment { ..good, global_batch_size: each(0, -1) }) fails :empty_batch
}
