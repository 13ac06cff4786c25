// Naming, in a change, the sources that have had no name.
import mixture { ChangeError }
import ./helpers/examples { joined_shards, names_at }
import ./helpers/reading { checkpoint_at, expect_other_mixture, expect_resume }

test "a job names its old sources after a named one has joined, and keeps its checkpoint" {
  blend = joined_shards([names_at(101, ["a", "b"])])
  expect_resume(blend, checkpoint_at(101, joined_shards([])), 101)
  expect blend.size() == 2020 and blend.counts_at(200) == [91, 89, 20]
}

test "a later checkpoint is refused if a name from a change is changed, moved or removed" {
  saved = checkpoint_at(200, joined_shards([names_at(101, ["a", "b"])]))
  names: List<Text> = each(["b", "a"], ["", ""], ["a", ""], ["a", "c"])
  expect_other_mixture(joined_shards([names_at(101, names)]), saved)

  // Giving the same names later isn't enough.
  expect_other_mixture(joined_shards([names_at(102, ["a", "b"])]), saved)
}

test "a change may name one source, and leave another for later" {
  blend = joined_shards([names_at(101, ["a", ""]), names_at(150, ["a", "b"])])
  expect blend.sources.map(source => source.name) == ["a", "b", "code"]
}

test "a change can't give an old source a name that's taken" {
  expect joined_shards([names_at(101, ["code", ""])]) fails ChangeError {
    change: 1,
    reason: :bad_sources(:repeated_name(2, 0)),
  }
}

test "a change can't give two old sources one name" {
  changes = [names_at(101, ["a", "a"])]
  expect joined_shards(changes) fails ChangeError { reason: :bad_sources(:repeated_name(1, 0)), .. }
}

test "a name from a change can't be altered, dropped or moved by a later one" {
  later: List<Text> = each(["c", "b"], ["", "b"], ["b", "a"])
  changes = [names_at(101, ["a", "b"]), names_at(150, later)]
  expect joined_shards(changes) fails ChangeError { change: 2, reason: :other_name(0) }
}
