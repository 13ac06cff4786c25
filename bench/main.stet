// Times a mixture of huge sources, halfway through its stream, for several numbers of sources.
import mixture { Mixture, Source }

const batch_size = 1024
const steps = 200

fn main() {
  for count in [3, 100, 1000, 10_000] {
    sources = List.filled_by(count, i => {
      Source { size: 1_000_000_000_000 / (i + 1), weight: 1 + i % 97, passes: 1 + i % 5 }
    })

    blend = Mixture.new(sources, 1)
    middle = blend.size() / 2
    var started = Clock.monotonic(), total = 0
    for step in 0..steps {
      start = middle + step * batch_size
      total += blend.draws(start, start + batch_size).sum(draw => draw.record % 2)
    }

    per_batch = (Clock.monotonic() - started) / steps
    started = Clock.monotonic()
    total += blend.forecast().sum(end => end % 2)
    forecast = Clock.monotonic() - started

    // The total is printed so that the compiler can't drop the work.
    Console.print("{count} sources: {per_batch} a batch, {forecast} a forecast (total {total})")
  }
}
