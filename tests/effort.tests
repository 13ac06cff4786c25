// How the work of reading a stream grows. Each test is quick, but would go far over its time limit
// if the work grew in the wrong way, so don't lift that limit.
import mixture { Assignment, Mixture, Source }

test "a reader's small steps aren't slowed by many sources" {
  blend = Mixture.new(List.filled(10_000, Source { size: 10, weight: 1 }), 1)
  reader = blend.reader(Assignment { worker: 0, workers: 1, global_batch_size: 4 })
  expect reader.map(batch => batch.draws).join([]) == blend.draws(0, blend.size())
}
