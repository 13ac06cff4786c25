// What a new seed does to the stream and to checkpoints.
import mixture { Change, Draw, Mixture, Source }
import ./helpers/examples { blend_with, books, doubling, seed_at, trillion, web }
import ./helpers/reading {
  checkpoint_at, everything, expect_other_mixture, expect_resume, steps_of, team_of,
}

test "a new seed at 0 gives the stream of a job that's made with it" {
  seed = each(7, 0)
  blend = blend_with([seed_at(0, seed)])
  expect blend.size() == 1200 and everything(blend) == everything(Mixture.new([web, books], seed))
}

test "a change may give any seed that a mixture takes" (seed: Int) {
  given = each(seed, Int.min_value(), Int.max_value())
  expect blend_with([seed_at(0, given)]).draws(0, 50)
    == Mixture.new([web, books], given).draws(0, 50)
}

test "a new seed interleaves and shuffles the passes after it, and none before" {
  blend = blend_with([doubling(7)])
  expect blend.draws(0, 1200) == everything(blend_with([]))
  expect blend.draws(1200, 2400)
    == Mixture.with_changes([web, books], 7, [doubling(none)]).draws(1200, 2400)
  expect blend.size() == 2400 and blend.counts_at(1300) == [1070, 230]
  expect blend.forecast() == [2400, 1865]
}

test "a new seed isn't part of the checkpoint at its own position" {
  saved = checkpoint_at(1200, blend_with([]))
  expect_resume(blend_with([doubling(7)]), saved, 1200)
  expect checkpoint_at(1200, blend_with([doubling(7)])) == saved
}

test "a team resumes after a new seed, and gets the rest of the stream" {
  blend = blend_with([doubling(7)])
  var team = team_of(blend, 5, 64)
  for edit reader in team { reader.restore(checkpoint_at(1300, blend)) }
  expect steps_of(team).join([]) == blend.draws(1300, 2400)
}

test "a checkpoint is refused if an earlier seed is edited or removed" {
  seed: Int? = each(8, none)
  expect_other_mixture(blend_with([doubling(seed)]), checkpoint_at(1300, blend_with([doubling(7)])))
}

test "a checkpoint depends on a seed that's no longer in force" {
  saved = checkpoint_at(300, blend_with([seed_at(100, 7), seed_at(200, 9)]))
  seed: Int? = each(8, 9, none)
  expect_other_mixture(blend_with([seed_at(100, seed), seed_at(200, 9)]), saved)
}

test "a new seed partway through a pass brings other records next, and loses none" {
  (before, after) = (blend_with([]), blend_with([seed_at(320, 7)]))
  expect after.draws(0, 320) == before.draws(0, 320)
  expect after.size() == 1200 and Set.of(everything(after)) == Set.of(everything(before))

  // By chance, about 7 of the next 70 from "web" are the same, and 14 of the next 30 from "books".
  expect Set.of(after.draws(320, 420)).intersection(Set.of(before.draws(320, 420))).size < 35
}

test "a job of seven huge sources gets none of the records that would have come next" {
  sources = List.filled_by(7, n => Source { size: (n + 1) * trillion, weight: n + 1 })
  streams = [42, 7, 8].map(seed => {
    blend = Mixture.with_changes(sources, 42, [Change { position: 5000, sources, seed }])
    blend.draws(5000, 5000 + 10_240)
  })

  expect Set.of(streams.join([])).size == 3 * 10_240
  expect Set.of(streams.map(draws => draws.map(draw => draw.source))).size == 3
}

test "each order of the records that a pass has left is as likely as another" {
  sources = [Source { size: 1000, weight: 1 }]
  var times = Map<List<Draw>, Int>()
  for seed in 0..2400 {
    times.increment(
      Mixture.with_changes(sources, -1, [Change { position: 996, sources, seed }]).draws(996, 1000)
    )
  }

  expect times.size == 24 and times.values().all(count => 60 <= count <= 140)
}

test "a source that's paused at a new seed comes back to the rest of its pass, in a new order" {
  pause = Change { position: 50, sources: [web, Source { ..books, weight: 0 }] }
  seed: Int? = 7
  passes = [none, seed].map(given => {
    blend = blend_with([pause, Change { ..pause, position: 60, seed: given }, seed_at(70, none)])
    everything(blend).filter(draw => draw.source == 1 and draw.pass == 0)
  })

  expect passes[0][..15] == passes[1][..15] and passes[0][15..20] != passes[1][15..20]
  expect Set.of(passes[0]) == Set.of(passes[1])
}

test "two seeds that take turns at every position lose no record, and don't go in step" {
  sources = [Source { size: 300, weight: 1 }]
  changes = List.filled_by(300, position => Change { position, sources, seed: position % 2 })
  records = everything(Mixture.with_changes(sources, 42, changes)).map(draw => draw.record)
  expect records.sorted() == List.filled_by(300, record => record)
  expect Set.of(List.filled_by(299, at => records[at + 1] - records[at])).size > 180
}
