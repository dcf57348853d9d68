// A helper for vectors of up to 16 lanes.

// Bit k says whether lane k passes the test.
pub inline fn mask_of<n>(is_set: fn(Int) -> Bool) -> u16 {
  claim every k in 0..n { has_bit(result, k) == is_set(k) }
  claim result < 1 << n
  claim result.count_ones() == range_list(0, n).count(is_set)

  var mask: u16 = 0
  for k in 0..n {
    invariant mask < 1 << k and mask.count_ones() == range_list(0, k).count(is_set)
    invariant every j in 0..k { has_bit(mask, j) == is_set(j) }

    proof a_higher_bit_adds_one(mask, k)

    mask |= if is_set(k) { u16(1) << k } else { 0 }
  }

  mask
}

proof fn a_higher_bit_adds_one(mask: u16, k: Int) {
  require 0 <= k < 16, mask < 1 << k
  claim (mask | (u16(1) << k)).count_ones() == mask.count_ones() + 1 by bits
  claim mask | (u16(1) << k) < 1 << (k + 1) by bits
  claim every j in 0..16 {
    has_bit(mask | (u16(1) << k), j) == (j == k or has_bit(mask, j))
  } by bits
}
