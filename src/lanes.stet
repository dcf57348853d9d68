// A helper for vectors of up to 16 lanes.

// Bit k says whether lane k passes the test.
pub inline fn mask_of<n>(is_set: fn(Int) -> Bool) -> u16 {
  var mask: u16 = 0
  for k in 0..n {
    mask |= if is_set(k) { u16(1) << k } else { 0 }
  }

  mask
}
