test "a key's bits are SplitMix64's published sequence" {
  expect bits(1234567, 0) == 6457827717110365317
  expect bits(1234567, 1) == 3203168211198807973
  expect bits(1234567, 2) == 9817491932198370423
}
