// How a team finds out that its workers disagree.
import mixture { Assignment, Change, Reader }
import ./helpers/examples { blend_of_shards, blend_with, books, change_at, seed_at, web }
import ./helpers/reading { checkpoint_at, everything }

// Resumes from a checkpoint of the job with no changes.
fn resumed(position: Int, assignment: Assignment, changes: [Change] = []) -> Reader {
  var reader = blend_with(changes).reader(assignment)
  reader.restore(checkpoint_at(position, blend_with([])))
  reader
}

fn one_of(workers: Int, worker: Int) -> Assignment {
  Assignment { worker, workers, global_batch_size: 64 }
}

test "a team that agrees has one token when it resumes, and after each step" {
  var team = List.filled_by(3, worker => resumed(320, one_of(3, worker)))
  loop {
    expect team.all(reader => reader.token() == team[0].token())
    expect team[0].token().size <= 24
    if team[0].position == 1200 { break }
    for edit reader in team { _ = reader.next() }
  }
}

test "a worker that stepped to a position has the token of one that resumed there" {
  var stepped = blend_with([]).reader(one_of(2, 0)), restored = resumed(320, one_of(2, 1))
  for _ in 0..5 { _ = stepped.next() }
  expect stepped.token() == restored.token()

  var damaged = checkpoint_at(384, blend_with([]))
  damaged[each(0..24)] ^= 1
  expect restored.restore(damaged) fails :damaged
  expect stepped.token() == restored.token()
}

test "a worker with another team size, batch size or position has another token" {
  (position, assignment) = each(
    (320, one_of(4, 2)),
    (320, Assignment { ..one_of(3, 2), global_batch_size: 32 }),
    (0, one_of(3, 2)),
    (384, one_of(3, 2)),
  )

  expect resumed(position, assignment).token() != resumed(320, one_of(3, 0)).token()
}

test "a worker with another team size still accepts the checkpoint, and writes the same bytes" {
  expect resumed(320, one_of(4, 2)).checkpoint() == checkpoint_at(320, blend_with([]))
}

test "a worker that lacks a change has another token, even if it's only planned" {
  change = seed_at(each(320, 800, 1200), 7)
  expect resumed(320, one_of(2, 0)).token() != resumed(320, one_of(2, 1), [change]).token()
}

test "a change that alters no draw still alters the token" {
  (plain, changed) = (blend_with([]), blend_with([change_at(0, [web, books])]))
  expect everything(changed) == everything(plain)
  expect changed.reader(one_of(2, 0)).token() != plain.reader(one_of(2, 0)).token()
}

test "giving the seed in force gives the same token as giving none" {
  expect resumed(320, one_of(2, 0), [seed_at(320, 42)]).token()
    == resumed(320, one_of(2, 1), [seed_at(320, none)]).token()
}

fn token_of_shards(names: [Text]) -> List<u8> {
  blend_of_shards(names).reader(one_of(2, 0)).token()
}

test "a worker whose equal shards are swapped, or have no names, has another token" {
  expect token_of_shards(["a", "b"]) != token_of_shards(each(["b", "a"], ["", ""]))
}
