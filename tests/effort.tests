// How the work of reading a stream grows. Each test is quick, but would go far over its time limit
// if the work grew in the wrong way, so don't lift that limit.
import mixture { Assignment, Mixture, Source }

test "a reader's small steps aren't slowed by many sources" {
  blend = Mixture.new(List.filled(10_000, Source { size: 10, weight: 1 }), 1)
  reader = blend.reader(Assignment { worker: 0, workers: 1, global_batch_size: 4 })
  expect reader.map(batch => batch.draws).join([]) == blend.draws(0, blend.size())
}

// Resumes halfway through the stream, and expects each of many steps to give the worker its share.
fn expect_many_steps(blend: Mixture, assignment: Assignment) {
  var first_half = blend.reader(Assignment {
    worker: 0,
    workers: Int.max_value(),
    global_batch_size: blend.size() / 2,
  })

  _ = first_half.next()
  var reader = blend.reader(assignment)
  reader.restore(first_half.checkpoint())
  for _ in 0..10_000 {
    batch = reader.next() else panic("the stream is longer than that")
    expect batch.draws.size == assignment.global_batch_size / assignment.workers
  }
}

const endless = Source { size: 1_000_000, weight: 1, passes: 1_000_000 }

test "no worker's step costs more for there being many sources" {
  // The others may be running, used up, or have never had anything to deal.
  other = each(endless, Source { size: 1, weight: 1 }, Source { ..endless, weight: 0 })
  (worker, workers) = each((0, 1), (0, 4), (2, 4), (3, 4))
  blend = Mixture.new([endless] + List.filled(100_000, other), 1)
  expect_many_steps(blend, Assignment { worker, workers, global_batch_size: 4 })
}

test "no worker's step costs more for there being many workers" {
  workers = 10_000_000
  worker = each(0, workers / 2, workers - 1)
  blend = Mixture.new([endless; 3], 1)
  expect_many_steps(blend, Assignment { worker, workers, global_batch_size: 4 * workers })
}

fn many_named() -> List<Source> {
  List.filled_by(100_000, number => Source { ..endless, name: "shard {number}" })
}

test "finding a repeated name doesn't compare every pair" {
  sources = many_named() + [Source { ..endless, name: "shard 99999" }]
  expect Mixture.new(sources, 1) fails :repeated_name(100_000, 99_999)
}

test "no worker's step costs more for there being many names" {
  blend = Mixture.new(many_named(), 1)
  expect_many_steps(blend, Assignment { worker: 0, workers: 1, global_batch_size: 4 })
}
