// What naming the sources does, and what it leaves alone.
import codec
import mixture { Assignment, Mixture, Reader, Source }

const alone = Assignment { worker: 0, workers: 1, global_batch_size: 100 }

// Sources that only their names can tell apart.
fn shards(names: [Text]) -> List<Source> {
  names.map(name => Source { name, size: 1000, weight: 1 })
}

fn blend_of(names: [Text]) -> Mixture { Mixture.new(shards(names), 42) }

fn reader_after(steps: Int, blend: Mixture) -> Reader {
  var reader = blend.reader(alone)
  for _ in 0..steps { _ = reader.next() }
  reader
}

type Few = Int where 0 <= it <= 6
type Count = Int where 1 <= it <= 7
data SmallSource { size: Few, weight: Few, passes: Few, name: Text }

data Job { sources: List<SmallSource>, seed: Int, workers: Count, global_batch_size: Count }
  where sources.size <= 5

fn Job.unnamed(self) -> Mixture {
  sources = @sources.map(s => Source { size: s.size, weight: s.weight, passes: s.passes })
  Mixture.new(sources, @seed)
}

// Each name ends in its source's number, so that no two are the same.
fn Job.named(self) -> Mixture {
  var sources = @unnamed().sources
  for number, source in @sources {
    if not source.name.is_empty() { sources[number].name = "{source.name}{number}" }
  }

  Mixture.new(sources, @seed)
}

fn Job.team(self) -> List<Assignment> {
  List.filled_by(@workers, worker => {
    Assignment { worker, workers: @workers, global_batch_size: @global_batch_size }
  })
}

test "names change no draw, share or forecast" (job: Job) {
  (named, unnamed) = (job.named(), job.unnamed())
  expect named.draws(0, named.size()) == unnamed.draws(0, unnamed.size())
  expect named.forecast() == unnamed.forecast()
  for assignment in job.team() {
    expect named.reader(assignment).forecast() == unnamed.reader(assignment).forecast()
    expect named.reader(assignment).map(batch => (batch.start, batch.draws))
      == unnamed.reader(assignment).map(batch => (batch.start, batch.draws))
  }
}

// Two shards' checkpoint after ten steps, which was saved before sources had names.
const unnamed_checkpoint = "4d49583156afc01736092d4a00000000000003e8d41a2fcb"

test "a mixture with no names writes the checkpoints that it always has" {
  blend = each(Mixture.new([Source { size: 1000, weight: 1 }; 2], 42), blend_of(["", ""]))
  expect codec.hex(reader_after(10, blend).checkpoint()) == unnamed_checkpoint
}
