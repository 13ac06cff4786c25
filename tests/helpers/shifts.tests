// Stops a job and restarts it from its checkpoint, with one team after another.
import mixture { Assignment, Draw, Mixture }
import ./ranges { OneTo7, UpTo12 }
import ./reading { checkpoint_at, team_of }

// A shift is a run of the job, by one team for some number of steps.
pub data Shift { workers: OneTo7, global_batch_size: OneTo7, steps: UpTo12 }

pub type ShortShift = Shift where it.workers <= 5 and it.global_batch_size <= 5 and it.steps <= 8

// Returns all that's dealt by the shifts, and then by a last worker who finishes the job. Each gets
// its mixture from `blend_for`, which is told the furthest position that it could get to.
pub fn deal_in_shifts(
  shifts: [Shift],
  last_worker: Assignment,
  blend_for: fn(Int) -> Mixture,
) -> List<Draw> {
  var saved = checkpoint_at(0, blend_for(0)), done = List<Draw>()
  for shift in shifts {
    blend = blend_for(done.size + shift.steps * shift.global_batch_size)
    var team = team_of(blend, shift.workers, shift.global_batch_size)
    for edit reader in team { reader.restore(saved) }
    for _ in 0..shift.steps {
      for edit reader in team {
        batch = reader.next() else continue
        done.extend(batch.draws)
        saved = batch.checkpoint
      }

      expect team.all(reader => reader.checkpoint() == saved)
    }
  }

  var last = blend_for(Int.max_value()).reader(last_worker)
  last.restore(saved)
  for batch in take last { done.extend(batch.draws) }
  done
}
