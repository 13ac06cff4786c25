// What programs rely on a reader's own copy of its mixture for, and how to get by with one reader.
import mixture { Mixture, Reader }
import ./helpers/examples { blend_with, pause_books_then_web }
import ./helpers/ranges { OneTo100, OneTo8 }
import ./helpers/reading { alone, steps_of, team_of }

// These wouldn't compile if readers shared their mixture through a Frozen.
const constant_blend: Mixture = blend_with(pause_books_then_web())
const constant_reader: Reader = constant_blend.reader(alone(64))

// And this wouldn't if they borrowed it.
fn new_reader() -> Reader { blend_with(pause_books_then_web()).reader(alone(64)) }

test "a mixture and a reader can be constants, and a reader can outlive its mixture" {
  expect (copy constant_reader).list() == new_reader().list()
  expect new_reader().map(batch => batch.draws).join([]) == constant_blend.draws(0, 470)
}

test "one reader for a process gets the draws of all that process's workers" (
  processes: OneTo8,
  workers_each: OneTo8,
  global_batch_size: OneTo100,
) {
  workers = team_of(constant_blend, processes * workers_each, global_batch_size)
  for process, reader in team_of(constant_blend, processes, global_batch_size) {
    own = workers[process * workers_each..(process + 1) * workers_each]
    expect (copy reader).map(batch => batch.draws) == steps_of(own)
  }
}
