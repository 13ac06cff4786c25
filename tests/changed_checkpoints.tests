// Which checkpoints a mixture with changes accepts.
import mixture { Change, Mixture, Source }
import ./helpers/examples {
  blend_with, books, change_at, code, equal_weights_at, extension, web, without_names,
}
import ./helpers/reading {
  alone, checkpoint_at, expect_any_damage_shows, expect_other_mixture, expect_resume,
}

test "a change at 0 isn't before the checkpoint at 0" {
  expect checkpoint_at(0, blend_with([equal_weights_at(0)])) == checkpoint_at(0, blend_with([]))
  expect_other_mixture(blend_with([change_at(0, [web, books])]), checkpoint_at(1, blend_with([])))
}

test "a finished job resumes into its extension" {
  expect_resume(blend_with([extension()]), checkpoint_at(1200, blend_with([])), 1200)
}

test "a stopped job finds its position, adds a change there and resumes, as in README.md" {
  saved = checkpoint_at(320, blend_with([]))
  var reader = blend_with([]).reader(alone(1))
  reader.restore(saved)
  expect blend_with([]).counts_at(reader.position) == [224, 96]

  blend = blend_with([
    change_at(reader.position, [web, Source { ..books, weight: 0 }, code]),
    change_at(800, [web, Source { ..books, passes: 5 }, code]),
  ])

  expect_resume(blend, saved, 320)
  expect blend.counts_at(800) == [684, 96, 20] and blend.size() == 1270
}

fn saved_at_200() -> List<u8> { checkpoint_at(200, blend_with([equal_weights_at(100)])) }

test "a checkpoint is accepted whatever changes come at or after it" {
  changes = [equal_weights_at(100), change_at(each(200, 500), [web, books, code])]
  expect_resume(blend_with(changes), saved_at_200(), 200)
  expect_resume(blend_with(changes[..1]), checkpoint_at(200, blend_with(changes)), 200)
}

test "a checkpoint is refused if an earlier change is edited, moved, added or left out" {
  same = equal_weights_at(100)
  changes: List<Change> = each(
    [],
    [equal_weights_at(101)],
    [change_at(100, same.sources.map(source => Source { ..source, weight: 2 }))],
    [change_at(100, same.sources + [Source { size: 0, weight: 0 }])],
    [same, equal_weights_at(199)],
    [change_at(0, [web, books]), same],
    // This stream ends before the checkpoint's position.
    [change_at(100, same.sources.map(source => Source { ..source, weight: 0 }))],
  )

  expect_other_mixture(blend_with(changes), saved_at_200())
}

test "a checkpoint after a change still depends on the seed and the first sources" {
  changes = [equal_weights_at(100)]
  expect_other_mixture(Mixture.with_changes([web, books], 43, changes), saved_at_200())
  expect_other_mixture(
    Mixture.with_changes([web, Source { ..books, passes: 5 }], 42, changes),
    saved_at_200(),
  )
}

test "a checkpoint after a change is refused as damaged if any byte has changed" {
  expect_any_damage_shows(blend_with([equal_weights_at(100)]), saved_at_200())
}

test "a job that has had changes can take up names, but can't drop them" {
  change = change_at(100, without_names(equal_weights_at(100).sources))
  unnamed = Mixture.with_changes(without_names([web, books]), 42, [change])
  expect_resume(blend_with([equal_weights_at(100)]), checkpoint_at(200, unnamed), 200)
  expect_other_mixture(unnamed, saved_at_200())
}

test "a name that joins in a change counts only in the checkpoints after it" {
  first = without_names([web, books])
  before = Mixture.with_changes(first, 42, [change_at(100, first + [code])])
  named = blend_with([change_at(100, [web, books, code])])
  renamed =
    Mixture.with_changes(first, 42, [change_at(100, first + [Source { ..code, name: "x" }])])
  expect_resume(each(named, renamed), checkpoint_at(100, before), 100)
  expect_other_mixture(each(named, renamed), checkpoint_at(101, before))
}
