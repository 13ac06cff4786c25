// Jumps to the slowest position that's known, among a million sources.
import mixture { Change, Mixture, Source }

const count = 1_000_000
const position = 2 * count + 3

fn check(question: Str, is_right: fn() -> Bool) {
  started = Clock.monotonic()
  if not is_right() { panic("{question}: the answer is wrong") }
  took = Clock.monotonic() - started
  Console.print("{question}: {took}")
  if took >= 10s { panic("{question}: that's too slow") }
}

fn main() {
  sources = List.filled_by(count, n => Source { size: 2, weight: n + 1 })
    + [Source { size: 1_000_000, weight: 1 }]
  blend = Mixture.new(sources, 42)
  check("the counts", () => blend.counts_at(position) == List.filled(count, 2) + [3])
  check("the draw", () => {
    blend.draws(position, position + 1).map(draw => (draw.source, draw.record))
      == [(count, 449_865)]
  })

  check("a change", () => {
    changed = Mixture.with_changes(sources, 42, [Change { position, sources }]) catch _ {
      return false
    }

    changed.size() == blend.size()
  })
}
