import ./tests/helpers/ranges { NonNegative }

test "a changed byte is refused" (change: u8) {
  var saved = write(7, 1000)
  saved[each(0..24)] ^= max(change, 1)
  expect read(saved, 7, Int.max_value()) fails :damaged
}

test "any two flipped bits are refused" {
  for first in 0..24 * 8 {
    for second in 0..first {
      var saved = write(7, 1000)
      for bit in [first, second] { saved[bit / 8] ^= 1 << (bit % 8) }
      expect read(saved, 7, Int.max_value()) fails :damaged
    }
  }
}

test "any position reads back" (fingerprint: u64, position: NonNegative) {
  expect read(write(fingerprint, position), fingerprint, position) == position
}

test "a checkpoint that's cut short or added to is refused" {
  saved = write(7, 1000)
  expect read(saved[..each(0..24)], 7, 1000) fails :damaged
  expect read(saved + [0], 7, 1000) fails :damaged
}

test "a position past the end is refused" { expect read(write(7, 1001), 7, 1000) fails :damaged }

test "another version's checkpoint is refused" {
  var saved = copy write(7, 1000)[..20]
  saved[3] = '2'
  saved.put_be32(crc.crc32(0, saved))
  expect read(saved, 7, 1000) fails :other_version
}
