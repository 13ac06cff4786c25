// Times a mixture of huge sources, for several numbers of sources. None has run out at the points
// that are timed, since a source that has costs almost nothing.
import mixture { Assignment, Mixture, Source }

const batch_size = 1024
const steps = 200

fn main() {
  for count in [3, 100, 1000, 10_000] {
    // Sizes are in proportion to the weights, so all the sources last until near the end.
    sources = List.filled_by(count, i => {
      Source { size: 10_000_000_000 * (1 + i % 97), weight: 1 + i % 97, passes: 2 }
    })

    blend = Mixture.new(sources, 1)
    var reader = blend.reader(Assignment { worker: 0, workers: 1, global_batch_size: batch_size })
    var started = Clock.monotonic(), total = 0
    for _ in 0..steps {
      batch = reader.next() else panic("the stream is longer than that")
      total += batch.draws.sum(draw => draw.record % 2)
    }

    next = (Clock.monotonic() - started) / steps
    started = Clock.monotonic()
    for step in 0..steps {
      start = blend.size() / steps * step
      total += blend.draws(start, start + batch_size).sum(draw => draw.record % 2)
    }

    jump = (Clock.monotonic() - started) / steps
    started = Clock.monotonic()
    total += blend.forecast().sum(end => end % 2)
    forecast = Clock.monotonic() - started

    // The total is printed so that the compiler can't drop the work.
    Console.print("{count} sources: {next} next, {jump} a jump, {forecast} a forecast ({total})")
  }
}
