// The helpers that the tests of checkpoints after changes share.
import codec
import mixture { Assignment, Mixture, Reader }

pub fn from_hex(hex: Str) -> List<u8> { codec.from_hex(hex) else panic("it's hex") }

pub fn reader_at(position: Int, blend: Mixture) -> Reader {
  var reader = blend.reader(Assignment { worker: 0, workers: 1, global_batch_size: 1 })
  for _ in 0..position { _ = reader.next() }
  reader
}

pub fn checkpoint_at(position: Int, blend: Mixture) -> List<u8> {
  reader_at(position, blend).checkpoint()
}

pub fn expect_resume(blend: Mixture, saved: [u8], position: Int) {
  var reader = reader_at(7, blend)
  reader.restore(saved)
  expect reader.position == position
  expect reader.next()?.draws == blend.draws(position, position + 1)
}

pub fn expect_refusal(blend: Mixture, saved: [u8]) {
  var reader = reader_at(7, blend)
  expect reader.restore(saved) fails :other_mixture
  expect reader.position == 7
  expect reader.next()?.draws == blend.draws(7, 8)
}
