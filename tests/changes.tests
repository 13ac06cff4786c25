// What a change does to the stream, and which changes are refused.
import mixture { Change, ChangeError, ChangeReason, Mixture, Source }
import ./helpers/examples {
  blend_with, books, change_at, code, equal_weights_at, extension, pause_books_then_web, seed_at,
  web,
}
import ./helpers/reading { alone, everything, records_of, steps_of, team_of }

test "with no changes, it's the mixture that the sources alone make" {
  blend = blend_with([])
  expect blend.size() == 1200
  expect blend.draws(0, 1200) == Mixture.new([web, books], 42).draws(0, 1200)
  expect [0, 100, 200, 1200].map(position => blend.counts_at(position))
    == [[0, 0], [70, 30], [140, 60], [1000, 200]]
}

test "new weights hold from their position on, and each source keeps its own order" {
  (before, after) = (blend_with([]), blend_with([equal_weights_at(100)]))
  expect after.draws(0, 100) == before.draws(0, 100)
  expect after.size() == 1200
  for source in 0..2 {
    expect 49 <= records_of(after.draws(100, 200), source).size <= 51
    expect records_of(after.draws(0, 1200), source) == records_of(before.draws(0, 1200), source)
  }
}

test "a team's steps run straight across a change" {
  blend = blend_with([equal_weights_at(100)])
  steps = steps_of(team_of(blend, 3, 64))
  expect steps.join([]) == blend.draws(0, 1200)
  expect steps[1].size == 64
}

test "a paused source comes back with its next record" {
  blend = blend_with(pause_books_then_web())
  expect records_of(everything(blend), 1) == records_of(everything(blend_with([])), 1)
  expect blend.counts_at(300) == [270, 30]
  expect blend.size() == 470 and blend.forecast() == [300, 470]
  expect blend.reader(alone(64)).forecast() == [5, 8]
}

test "a finished job can be given another pass and a new source" {
  blend = blend_with([extension()])
  expect blend.size() == 1270 and blend.sources == extension().sources
  expect blend.counts_at(1270) == [1000, 250, 20]
  expect blend.counts_at(100) == [70, 30, 0]
}

test "a source that has reached a lowered limit stops at once" {
  one_pass = blend_with([change_at(200, [web, Source { ..books, passes: 1 }])])
  expect one_pass.size() == 1060 and one_pass.runs_out_at(1) == 198
  expect blend_with([change_at(200, [web, Source { ..books, passes: 2 }])]).size() == 1100
}

test "a change that leaves out a source's passes lowers its limit to one" {
  blend = blend_with([change_at(320, [web, Source { name: "books", size: 50, weight: 5 }])])
  expect blend.size() == 1096 and blend.counts_at(1096) == [1000, 96]
  expect blend.forecast() == [1096, 318]
}

test "a change at 0 gives the stream of its own sources" {
  first = equal_weights_at(0)
  expect blend_with([first]).draws(0, 1200) == Mixture.new(first.sources, 42).draws(0, 1200)
}

test "frequent changes don't starve a small source" {
  pair = [999, 1].map(weight => Source { size: 1_000_000, weight })
  doubled = pair.map(source => Source { ..source, weight: 2 * source.weight })
  changes =
    List.filled_by(999, n => change_at(100 * (n + 1), if n % 2 == 0 { doubled } else { pair }))
  expect 60 <= Mixture.with_changes(pair, each(40..50), changes).counts_at(100_000)[1] <= 140
}

fn expect_bad_change(changes: [Change], change: Int, reason: ChangeReason) {
  _ = blend_with(changes) catch ChangeError(error) {
    expect error == ChangeError { change, reason }
    return
  }

  panic("the changes were accepted")
}

test "positions must rise strictly, from 0 up to the length under the earlier changes" {
  expect_bad_change([equal_weights_at(each(-1, 1201, Int.min_value()))], 0, :wrong_position)
  expect_bad_change([equal_weights_at(100), equal_weights_at(each(100, 99))], 1, :wrong_position)
  expect_bad_change([equal_weights_at(0), equal_weights_at(0)], 1, :wrong_position)
  expect_bad_change(pause_books_then_web() + [equal_weights_at(471)], 2, :wrong_position)
  expect blend_with(pause_books_then_web() + [equal_weights_at(470)]).size() == 1200
}

test "a new seed can alter the length, and so get a planned change refused" {
  pause = change_at(505, [web, Source { ..books, weight: 0 }])
  comeback = change_at(1152, [web, books])
  expect blend_with([pause]).size() == 1152 and blend_with([pause, comeback]).size() == 1200
  expect blend_with([seed_at(320, 1), pause]).size() == 1151
  expect_bad_change([seed_at(320, 1), pause, comeback], 2, :wrong_position)
}

test "a change is refused for its sources, and says which is at fault" {
  (sources, reason): (List<Source>, ChangeReason) = each(
    ([web], :missing_source(1)),
    ([web, Source { ..books, size: 51 }], :other_size(1)),
    ([web, Source { ..books, name: "Books" }], :other_name(1)),
    ([web, Source { ..books, name: "" }], :other_name(1)),
    ([books, web], :other_size(0)),
    ([web, Source { ..books, weight: -1 }], :bad_sources(:negative_weight(1))),
    ([web, Source { ..books, passes: -1 }], :bad_sources(:negative_passes(1))),
    ([web, books, Source { ..code, size: -1 }], :bad_sources(:negative_size(2))),
    ([web, books, web], :bad_sources(:repeated_name(2, 0))),
    ([web, Source { ..books, passes: 1 << 62 }], :bad_sources(:too_long)),
  )

  // The next change has a fault of its own, and only the first is given.
  expect_bad_change([change_at(100, sources), equal_weights_at(50)], 0, reason)
}

test "a change that has several faults is refused for the first" {
  renamed = Source { ..web, name: "Web" }
  (change, reason): (Change, ChangeReason) = each(
    (change_at(1201, [web]), :wrong_position),
    (change_at(100, [renamed]), :other_name(0)),
    (change_at(100, [Source { ..renamed, size: 999 }, books]), :other_size(0)),
    (change_at(100, [Source { ..web, weight: -1 }, Source { ..books, size: 51 }]), :other_size(1)),
  )

  expect_bad_change([change], 0, reason)
}

test "a source that joined must stay too" {
  expect_bad_change([change_at(5, [web, books, code]), equal_weights_at(9)], 1, :missing_source(2))
}

test "too long counts the draws before a change and those that are left, and no later change" {
  most = Int.max_value()
  idle = [Source { ..web, weight: 0 }, Source { ..books, weight: 0 }]
  longest = change_at(100, idle + [Source { size: most - 100, weight: 1 }])
  expect_bad_change(
    [Change { ..longest, position: 101 }, change_at(102, idle)],
    0,
    :bad_sources(:too_long),
  )

  blend = blend_with([longest, Change { ..longest, position: most }])
  expect blend.size() == most and blend.counts_at(most) == [70, 30, most - 100]
  expect blend.draws(most - 1, most)[0].source == 2 and blend.runs_out_at(2) == most
}

test "the first sources are refused as they always were, whatever changes follow" {
  expect Mixture.with_changes([web, web], 42, [change_at(0, [])]) fails :repeated_name(1, 0)
}
