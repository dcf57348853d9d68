// A helper for vectors of eight lanes.

pub type Lane = Int where 0 <= it < 8

// Bit k says whether lane k passes the test.
pub inline fn mask_of(is_set: fn(Lane) -> Bool) -> u8 {
  var mask: u8 = 0
  for k in 0..8 {
    mask |= if is_set(k) { u8(1) << k } else { 0 }
  }

  mask
}
