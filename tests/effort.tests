// How the work of reading a stream grows. Each test is quick, but would go far over its time limit
// if the work grew in the wrong way, so don't lift that limit.
import mixture { Assignment, Change, Mixture, Source }
import ./helpers/examples { staircase, trillion }
import ./helpers/reading { alone, checkpoint_at }

test "a reader's small steps aren't slowed by many sources" {
  blend = Mixture.new(List.filled(10_000, Source { size: 10, weight: 1 }), 1)
  reader = blend.reader(alone(4))
  expect reader.map(batch => batch.draws).join([]) == blend.draws(0, blend.size())
}

// Resumes halfway through the stream, and expects each of many steps to give the worker its share.
fn expect_many_steps(blend: Mixture, assignment: Assignment) {
  var reader = blend.reader(assignment)
  reader.restore(checkpoint_at(blend.size() / 2, blend))
  for _ in 0..10_000 {
    batch = reader.next() else panic("the stream is longer than that")
    expect batch.draws.size == assignment.global_batch_size / assignment.workers
  }
}

const endless = Source { size: 1_000_000, weight: 1, passes: 1_000_000 }

test "no worker's step costs more for there being many sources" {
  // The others may be running, used up, or have never had anything to deal.
  other = each(endless, Source { size: 1, weight: 1 }, Source { ..endless, weight: 0 })
  (worker, workers) = each((0, 1), (0, 4), (2, 4), (3, 4))
  blend = Mixture.new([endless] + List.filled(100_000, other), 1)
  expect_many_steps(blend, Assignment { worker, workers, global_batch_size: 4 })
}

test "no worker's step costs more for there being many workers" {
  workers = 10_000_000
  worker = each(0, workers / 2, workers - 1)
  blend = Mixture.new([endless; 3], 1)
  expect_many_steps(blend, Assignment { worker, workers, global_batch_size: 4 * workers })
}

fn many_named() -> List<Source> {
  List.filled_by(100_000, number => Source { ..endless, name: "shard {number}" })
}

test "finding a repeated name doesn't compare every pair" {
  sources = many_named() + [Source { ..endless, name: "shard 99999" }]
  expect Mixture.new(sources, 1) fails :repeated_name(100_000, 99_999)
}

test "no worker's step costs more for there being many names" {
  blend = Mixture.new(many_named(), 1)
  expect_many_steps(blend, alone(4))
}

fn weighted(weights: [Int]) -> List<Source> {
  weights.map(weight => Source { size: trillion, weight })
}

// Changes the weights every `gap` draws, from 5, 3 and 2 to 2, 3 and 5 and back by turns.
fn seesaw(changes: Int, gap: Int) -> Mixture {
  lists = [weighted([2, 3, 5]), weighted([5, 3, 2])]
  plan = List.filled_by(changes, n => Change { position: (n + 1) * gap, sources: lists[n % 2] })
  Mixture.with_changes(lists[1], 42, plan)
}

test "nothing is replayed to make, count or read a mixture whose changes are far apart" {
  billion = 1_000_000_000
  blend = seesaw(100, billion)
  for source, count in blend.counts_at(100 * billion) {
    expect (count - [35, 30, 35][source] * billion).abs() <= 300
  }

  expect blend.draws(100 * billion, 100 * billion + 1024).size == 1024
}

test "neither a change nor a worker's step costs more for there being many changes" {
  blend = seesaw(100_000, 1000)
  expect_many_steps(blend, alone(4))
}

test "a step after a change doesn't cost more for there being many sources" {
  sources = List.filled(100_000, endless)
  blend = Mixture.with_changes(sources, 1, [Change { position: 1000, sources }])
  expect_many_steps(blend, Assignment { worker: each(0, 3), workers: 4, global_batch_size: 4 })
}

test "a token doesn't cost more for there being many sources or changes" {
  blend = if each(true, false) { Mixture.new(many_named(), 1) } else { seesaw(100_000, 1000) }
  var reader = blend.reader(alone(1))
  var tokens = Set<List<u8>>()
  for _ in 0..50_000 {
    tokens.add(reader.token())
    _ = reader.next()
  }

  expect tokens.size == 50_000
}

// Gives a new seed every `gap` draws.
fn reseeded(sources: [Source], changes: Int, gap: Int) -> Mixture {
  plan = List.filled_by(changes, n => Change { position: (n + 1) * gap, sources, seed: n })
  Mixture.with_changes(sources, 42, plan)
}

test "nothing is replayed to read a pass that has had many new seeds" {
  billion = 1_000_000_000
  blend = reseeded(weighted([5, 3, 2]), 100, billion)
  expect Set.of(blend.draws(100 * billion - 512, 100 * billion + 512)).size == 1024
}

test "a worker's step doesn't cost more for the seeds of earlier passes" {
  blend = reseeded([Source { size: 700, weight: 1, passes: 200_000 }], 100_000, 1000)
  expect_many_steps(blend, alone(4))
}

test "a job resumes quickly just after many sources have run out, one by one" {
  blend = Mixture.new(staircase(100_000), 42)
  var reader = blend.reader(alone(64))
  reader.restore(checkpoint_at(200_003, blend))
  batch = reader.next() else panic("the stream is longer than that")
  expect batch.draws == blend.draws(200_003, 200_067)
}

test "the counts are quick there too, and so is a change" {
  sources = staircase(100_000)
  changes: List<Change> = each([], [Change { position: 200_003, sources }])
  expect Mixture.with_changes(sources, 42, changes).counts_at(200_003)
    == List.filled(100_000, 2) + [3]
}

// With these weights, each source that runs out lets the search for where to jump get just past the
// next one. That's the worst case for a search that goes on until it settles.
test "no jump is slow around the point where many small sources have run out" {
  size = each(2, 3, 4)
  small = List.filled_by(100_000, n => {
    weight = (1e6 * F64(n + 1).pow(1.0 / F64(size - 1))).to_int() else panic("it's under 2^63")
    Source { size, weight }
  })

  blend = Mixture.new(small + [Source { size: 1_000_000, weight: 1 }], 42)
  for past in [-1, 0, 1, 2, 3, 5, 10, 100, 1000] {
    counts = blend.counts_at(size * small.size + past)
    expect counts.sum() == size * small.size + past and counts[small.size] == max(past, 0)
  }
}
