// Naming, in a change, the sources that have had no name.
import codec
import mixture { Change, ChangeError, Mixture }
import ./helpers/examples { change_at, code, shards }
import ./helpers/reading {
  checkpoint_at, expect_other_mixture, expect_resume, from_hex, sources_and_records,
}

fn names_at(position: Int, names: [Text]) -> Change { change_at(position, shards(names) + [code]) }

// The shards have no names when "code" joins them at 100.
fn joined_shards(changes: [Change]) -> Mixture {
  Mixture.with_changes(shards(["", ""]), 42, [names_at(100, ["", ""])] + changes)
}

const saved_at_101 = "4d495831d52fe1e45a6495b30000000000000065b1dfc261"
const named_at_200 = "4d495831a4b464dbdaef7ec800000000000000c8128d3996"

test "a job names its old sources after a named one has joined, and keeps its checkpoint" {
  expect codec.hex(checkpoint_at(101, joined_shards([]))) == saved_at_101

  blend = joined_shards([names_at(101, ["a", "b"])])
  expect_resume(blend, from_hex(saved_at_101), 101)
  expect sources_and_records(blend.draws(101, 104)) == [(2, 7), (0, 197), (1, 442)]
  expect blend.size() == 2020 and blend.counts_at(200) == [91, 89, 20]
  expect codec.hex(checkpoint_at(200, blend)) == named_at_200
}

test "a later checkpoint is refused if a name from a change is changed, moved or removed" {
  names: List<Text> = each(["b", "a"], ["", ""], ["a", ""], ["a", "c"])
  expect_other_mixture(joined_shards([names_at(101, names)]), from_hex(named_at_200))

  // Giving the same names later isn't enough.
  expect_other_mixture(joined_shards([names_at(102, ["a", "b"])]), from_hex(named_at_200))
}

test "a change may name one source, and leave another for later" {
  blend = joined_shards([names_at(101, ["a", ""]), names_at(150, ["a", "b"])])
  expect blend.sources.map(source => source.name) == ["a", "b", "code"]
}

test "a change can't give an old source a name that's taken" {
  expect joined_shards([names_at(101, ["code", ""])]) fails ChangeError {
    change: 1,
    reason: :bad_sources(:repeated_name(2, 0)),
  }
}

test "a change can't give two old sources one name" {
  changes = [names_at(101, ["a", "a"])]
  expect joined_shards(changes) fails ChangeError { reason: :bad_sources(:repeated_name(1, 0)), .. }
}

test "a name from a change can't be altered, dropped or moved by a later one" {
  later: List<Text> = each(["c", "b"], ["", "b"], ["b", "a"])
  changes = [names_at(101, ["a", "b"]), names_at(150, later)]
  expect joined_shards(changes) fails ChangeError { change: 2, reason: :other_name(0) }
}
