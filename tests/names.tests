// What naming the sources does, and what it leaves alone.
import mixture { Assignment, Mixture, Source }
import random
import ./helpers/examples { blend_of_shards, shards }
import ./helpers/ranges { OneTo7, UpTo6 }
import ./helpers/reading { alone, checkpoint_at, expect_any_damage_shows, expect_other_mixture }

data NamedSource { size: UpTo6, weight: UpTo6, passes: UpTo6, name: Text }

data NamedJob { sources: List<NamedSource>, seed: Int, workers: OneTo7, global_batch_size: OneTo7 }
  where sources.size <= 5

fn NamedJob.unnamed(self) -> Mixture {
  sources = @sources.map(s => Source { size: s.size, weight: s.weight, passes: s.passes })
  Mixture.new(sources, @seed)
}

// Each name ends in its source's number, so that no two are the same.
fn NamedJob.named(self) -> Mixture {
  var sources = @unnamed().sources
  for number, source in @sources {
    if not source.name.is_empty() { sources[number].name = "{source.name}{number}" }
  }

  Mixture.new(sources, @seed)
}

fn NamedJob.assignment(self, worker: Int) -> Assignment {
  Assignment { worker, workers: @workers, global_batch_size: @global_batch_size }
}

test "names change no draw, share or forecast" (job: NamedJob) {
  (named, unnamed) = (job.named(), job.unnamed())
  expect named.draws(0, named.size()) == unnamed.draws(0, unnamed.size())
  expect named.forecast() == unnamed.forecast()
  for worker in 0..job.workers {
    assignment = job.assignment(worker)
    expect named.reader(assignment).forecast() == unnamed.reader(assignment).forecast()
    expect named.reader(assignment).map(batch => (batch.start, batch.draws))
      == unnamed.reader(assignment).map(batch => (batch.start, batch.draws))
  }
}

test "the first source to repeat a name is refused, even if it deals nothing" {
  var sources = shards(["a", "b", "b", "a"])
  sources[each(1, 2)].weight = each(1, 0)
  expect Mixture.new(sources, 42) fails :repeated_name(2, 1)
  expect blend_of_shards(["", "a", "", "b", "a", "a"]) fails :repeated_name(4, 1)
}

test "any other reason for a refusal comes before a repeated name" {
  first = shards(["a", "b", "b"])
  last = Source { name: "a", size: 1000, weight: 1 }
  expect Mixture.new(first + [Source { ..last, size: -1 }], 42) fails :negative_size(3)
  expect Mixture.new(first + [Source { ..last, weight: -1 }], 42) fails :negative_weight(3)
  expect Mixture.new(first + [Source { ..last, passes: -1 }], 42) fails :negative_passes(3)
  expect Mixture.new(first + [Source { ..last, passes: Int.max_value() }], 42) fails :too_long
  expect Mixture.new(first + [Source { ..last, size: Int.max_value() }], 42) fails :too_long
}

test "several sources may have no name" { expect blend_of_shards(["", "a", ""]).size() == 3000 }

// Any trimming, folding of case or Unicode normalization would make two of these the same.
const lookalikes: List<Text> = ["", " ", "\0", "web", "Web", "web ", "web\0", "\u{e9}", "e\u{301}"]

test "names that differ by any byte aren't repeats" {
  expect blend_of_shards(lookalikes).sources.map(source => source.name) == lookalikes
}

test "a checkpoint is refused when named datasets have swapped places" {
  swapped = blend_of_shards(["books", "web"])
  var reader = swapped.reader(alone(100))
  for _ in 0..2 { _ = reader.next() }
  expect reader.restore(checkpoint_at(1000, blend_of_shards(["web", "books"]))) fails :other_mixture
  expect reader.position == 200
  expect reader.next()?.draws == swapped.draws(200, 300)
}

test "a checkpoint is refused when a name has changed, moved, come or gone" {
  long = "a".repeat(9999)
  (from, to): (List<Text>, List<Text>) = each(
    (["web", "books"], ["Web", "books"]),
    (["web", "books"], ["web ", "books"]),
    (["web", "books"], ["web", ""]),
    (["web", "books"], ["", ""]),
    (["ab", "c"], ["a", "bc"]),
    (["web", ""], ["", "web"]),
    (["web", ""], ["web", "books"]),
    (["{long}a", ""], ["{long}b", ""]),
  )

  expect_other_mixture(blend_of_shards(to), checkpoint_at(1000, blend_of_shards(from)))
}

// Every way to give these names, or none, to three sources.
fn namings(names: [Text]) -> List<List<Text>> {
  names
    .flat_map(a => names.flat_map(b => names.map(c => List<Text>() + [a, b, c])))
    .filter(naming => naming.all(name => name == "" or naming.count(other => other == name) == 1))
}

test "a checkpoint is accepted only if it was made with the same names, or with none" {
  names: List<Text> = each(["", "a", "b", "ab", "\0"], ["", "a", "A", "a ", "a\0"])
  readers = namings(names).map(naming => (naming, blend_of_shards(naming).reader(alone(100))))
  for from in namings(names) {
    saved = checkpoint_at(100, blend_of_shards(from))
    for (to, fresh) in readers {
      var reader = copy fresh
      if from == to or from == ["", "", ""] {
        reader.restore(saved)
        expect reader.position == 100
      } else {
        expect reader.restore(saved) fails :other_mixture
        expect reader.position == 0
      }
    }
  }
}

test "a checkpoint tells apart names that only look alike" {
  (from, to) = (each(lookalikes), each(lookalikes))
  if from != to {
    expect_other_mixture(
      blend_of_shards(["books", to]),
      checkpoint_at(1000, blend_of_shards(["books", from])),
    )
  }
}

test "however a folder lists named shards, a resumed job reads each record once" (
  seed: Int,
  count: OneTo7,
  steps: UpTo6,
  listing_seed: Int,
) {
  var sources = List.filled_by(count, i => Source { name: "shard {i}", size: 100, weight: 1 })
  before = Mixture.new(sources, seed)
  var first = before.reader(alone(100)), done = List<(Text, Int)>()
  for _ in 0..steps {
    batch = first.next() else break
    done.extend(batch.draws.map(draw => (sources[draw.source].name, draw.record)))
  }

  var rng = random.new(listing_seed)
  rng.shuffle(edit sources)
  var second = Mixture.new(sources, seed).reader(alone(100))
  second.restore(first.checkpoint()) catch :other_mixture {
    expect sources != before.sources
    return
  }

  for batch in take second {
    done.extend(batch.draws.map(draw => (sources[draw.source].name, draw.record)))
  }

  expect done.size == 100 * count and Set.of(done).size == done.size
}

test "a named job resumes at any step, from its own checkpoint or one with no names" (
  job: NamedJob,
) {
  assignment = job.assignment(0)
  var reader = job.named().reader(assignment)
  batches = (copy reader).list()
  for step, batch in each(job.named(), job.unnamed()).reader(assignment).list() {
    reader.restore(batch.checkpoint)
    expect reader.checkpoint() == batches[step].checkpoint
    expect reader.next() == batches.get(step + 1)
    _ = reader.next()  // This leaves it somewhere other than the next checkpoint.
  }
}

test "a named mixture refuses another seed or other numbers, with its names or with none" {
  [a, b] = shards(["web", "books"]) else panic("there are two")
  (sources, seed): (List<Source>, Int) = each(
    ([a, b], 43),
    ([a, Source { ..b, size: 1001 }], 42),
    ([a, Source { ..b, weight: 2 }], 42),
    ([a, Source { ..b, passes: 2 }], 42),
    ([a, b, Source { size: 0, weight: 0 }], 42),
  )

  expect_other_mixture(
    Mixture.new(sources, seed),
    checkpoint_at(1000, blend_of_shards(each(["web", "books"], ["", ""]))),
  )
}

test "a checkpoint knows the name of a source that deals nothing" {
  idle = Source { name: "old", size: 1000, weight: 0 }
  expect_other_mixture(
    Mixture.new(shards([""]) + [Source { ..idle, name: each("new", "") }], 42),
    checkpoint_at(1000, Mixture.new(shards([""]) + [idle], 42)),
  )
}

test "a named checkpoint that's changed or cut short is refused as damaged" {
  blend = blend_of_shards(["web", "books"])
  expect_any_damage_shows(blend, checkpoint_at(1000, blend))
}
