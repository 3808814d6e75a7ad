// The glides of one row of modes, laid out for the vector code. Each lane has a copy of the glide
// of the voice whose mode is there.

import ./glides { Glide }
import ./rows { Lane, Row, greater, lanes, zeros }

// One gain in each lane, which is `to + slope * samples_left`.
pub data GainRow { to: Row = zeros, slope: Row = zeros }

pub data Pans {
  samples_left: Row = zeros,
  mono: GainRow = GainRow {},
  left: GainRow = GainRow {},
  right: GainRow = GainRow {},
}

pub inline fn put_all(edit rows: [Pans], lane: Lane, glide: Glide) {
  slopes = glide.slopes()
  for edit row in rows {
    row.samples_left[lane] = F32(glide.samples_left)
    row.mono.put(lane, glide.to.mono, slopes.mono)
    row.left.put(lane, glide.to.left, slopes.left)
    row.right.put(lane, glide.to.right, slopes.right)
  }
}

inline fn GainRow.put(edit self, lane: Lane, to: F32, slope: F32) {
  @to[lane] = to
  @slope[lane] = slope
}

// A gain of 1 that isn't gliding leaves a mode's own gain as it was, to the bit.
pub inline fn GainRow.times(self, gain: Row) -> GainRow {
  var product = GainRow {}
  for k in 0..lanes {
    product.to[k] = @to[k] * gain[k]
    product.slope[k] = @slope[k] * gain[k]
  }

  product
}

// These are small whole numbers, so nothing is rounded.
pub inline fn count_down(edit samples_left: Row) {
  for k in 0..lanes { samples_left[k] = greater(samples_left[k] - 1.0, 0.0) }
}

// Adds one sample of a row's sound to a mix.
pub inline fn GainRow.mix_into(self, edit sum: Row, sound: Row, samples_left: Row) {
  for k in 0..lanes {
    sum[k] = sound[k].mul_add(@slope[k].mul_add(samples_left[k], @to[k]), sum[k])
  }
}
