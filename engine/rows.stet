// The shape of the vector code. A row holds one number for each of 16 voices, which is one AVX-512
// register or two of AVX2's.

pub const lanes = 16

// Faint tones are silenced once in this many samples, and no run goes past the end of a tick.
pub const tick = 64

// A sample's position in its run, or in its tick.
pub type Offset = u8 where it < tick

pub type Lane = Int where 0 <= it < lanes
pub type Row = [F32; lanes]

pub const zeros: Row = [0.0; lanes]

// Adds up a row by halves, so that the additions don't each wait for the last.
pub inline fn total(row: Row) -> F32 {
  var sums = row
  for k in 0..8 { sums[k] += sums[k + 8] }
  for k in 0..4 { sums[k] += sums[k + 4] }
  (sums[0] + sums[2]) + (sums[1] + sums[3])
}

// These are one instruction each, where `min` and `max` take more to pass a NaN on.
pub inline fn lesser(a: F32, b: F32) -> F32 {
  if a < b { a } else { b }
}

pub inline fn greater(a: F32, b: F32) -> F32 {
  if a > b { a } else { b }
}
