// Ways to read a mixture, and what's expected of a reader that's given a checkpoint.
import codec
import mixture { Assignment, Draw, Mixture, Reader }

pub fn everything(blend: Mixture) -> List<Draw> { blend.draws(0, blend.size()) }

pub fn records_of(draws: [Draw], source: Int) -> List<Int> {
  draws.filter(draw => draw.source == source).map(draw => draw.record)
}

pub fn sources_and_records(draws: [Draw]) -> List<(Int, Int)> {
  draws.map(draw => (draw.source, draw.record))
}

// The assignment of a team's only worker.
pub fn alone(global_batch_size: Int) -> Assignment {
  Assignment { worker: 0, workers: 1, global_batch_size }
}

// Returns each worker's reader, at the start of the stream.
pub fn team_of(blend: Mixture, workers: Int, global_batch_size: Int) -> List<Reader> {
  List.filled_by(workers, worker => blend.reader(Assignment { worker, workers, global_batch_size }))
}

// Returns the draws of each step that these readers have left, joined in their order.
pub fn steps_of(readers: [Reader]) -> List<List<Draw>> {
  all = readers.map(reader => (copy reader).list())
  List.filled_by(all[0].size, step => all.flat_map(batches => batches[step].draws))
}

// Returns the checkpoint at this position, or at the end of the stream if that comes first. It gets
// there in one step, of which this worker has no share, so any position is quick.
pub fn checkpoint_at(position: Int, blend: Mixture) -> List<u8> {
  var reader = blend.reader(Assignment { ..alone(max(position, 1)), workers: Int.max_value() })
  if position > 0 { _ = reader.next() }
  reader.checkpoint()
}

// Returns a reader that has already dealt a few draws, so that it shows if it's moved.
fn reader_under_way(blend: Mixture) -> Reader {
  var reader = blend.reader(alone(1))
  for _ in 0..7 { _ = reader.next() }
  reader
}

fn expect_goes_on_from(take reader: Reader, blend: Mixture, position: Int) {
  expect reader.position == position
  expect (reader.next()?.draws else []) == blend.draws(position, min(position + 1, blend.size()))
}

pub fn expect_resume(blend: Mixture, saved: [u8], position: Int) {
  var reader = reader_under_way(blend)
  reader.restore(saved)
  expect position < blend.size()
  expect_goes_on_from(reader, blend, position)
}

pub fn expect_other_mixture(blend: Mixture, saved: [u8]) {
  var reader = reader_under_way(blend)
  expect reader.restore(saved) fails :other_mixture
  expect_goes_on_from(reader, blend, min(7, blend.size()))
}

// Tries every way to cut a good checkpoint short, or to change one of its bytes.
pub fn expect_any_damage_shows(blend: Mixture, saved: [u8]) {
  var reader = reader_under_way(blend)
  for at in 0..24 {
    expect reader.restore(saved[..at]) fails :damaged
    for change in 1..=255 {
      var changed = copy saved
      changed[at] ^= u8(change)
      expect reader.restore(changed) fails :damaged
    }
  }

  expect_goes_on_from(reader, blend, 7)
}

pub fn from_hex(hex: Str) -> List<u8> { codec.from_hex(hex) else panic("it's hex") }
