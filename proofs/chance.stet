part of chance

proof fn mix_keeps_apart(a: u64, b: u64) {
  require a != b
  claim splitmix.mix(a) != splitmix.mix(b)

  mix_is_undone(a)
  mix_is_undone(b)
}

// SplitMix64's steps in reverse. Each factor is the inverse, modulo 2^64, of one of its own.
spec fn unmix(n: u64) -> u64 {
  unfold_bits(
    unfold_bits(unfold_bits(n, 31) *% 0x3196_42b2_d24d_8ec3, 27) *% 0x96de_1b17_3f11_9089,
    30,
  )
}

spec fn unfold_bits(n: u64, shift: Int) -> u64 {
  require 0 <= shift < 32

  n ^ (n >> shift) ^ (n >> (2 * shift))
}

proof fn mix_is_undone(n: u64) {
  claim unmix(splitmix.mix(n)) == n

  spec first = (n ^ (n >> 30)) *% 0xbf58_476d_1ce4_e5b9
  spec second = (first ^ (first >> 27)) *% 0x94d0_49bb_1331_11eb
  fold_is_undone(n)  // There are five steps, which fold and multiply in turn.
  product_is_undone(n ^ (n >> 30), 0xbf58_476d_1ce4_e5b9, 0x96de_1b17_3f11_9089)
  fold_is_undone(first)
  product_is_undone(first ^ (first >> 27), 0x94d0_49bb_1331_11eb, 0x3196_42b2_d24d_8ec3)
  fold_is_undone(second)
}

proof fn fold_is_undone(n: u64) {
  claim unfold_bits(n ^ (n >> 27), 27) == n
  claim unfold_bits(n ^ (n >> 30), 30) == n
  claim unfold_bits(n ^ (n >> 31), 31) == n
}

proof fn products_differ(a: u64, b: u64, factor: u64, inverse: u64) {
  require a != b, Int(factor) * Int(inverse) % (1 << 64) == 1
  claim a *% factor != b *% factor

  product_is_undone(a, factor, inverse)  // Equal products would be undone to equal numbers.
  product_is_undone(b, factor, inverse)
}

proof fn product_is_undone(n: u64, factor: u64, inverse: u64) {
  require Int(factor) * Int(inverse) % (1 << 64) == 1
  claim (n *% factor) *% inverse == n
}
