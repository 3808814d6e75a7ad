// The tones that slips ring, with one object in each lane.
//
// Each mode is a complex number that turns and shrinks at every sample. That takes one more
// multiply than a two-pole filter, but stays in tune and stable in F32, even for a low tone at a
// high rate.

import masks
import ./materials { Mode, max_tones }
import ./rows { Lane, Row, lanes, zeros }

// A mode that's fallen below this, which is -120 dB, is set to zero. Left alone it would never get
// there, and would end in subnormal numbers, which make the vector code up to 200 times slower.
const faintest: F32 = 0.000001

type Rows = [Row; max_tones]

const silence: Rows = [zeros; max_tones]

// The state of each mode, by lane.
pub type Ringing { real: Rows = silence, imaginary: Rows = silence }

// The fields of each Mode, by lane.
pub type Tuning { cosine: Rows = silence, sine: Rows = silence, gain: Rows = silence }

pub fn Ringing.new() -> Ringing { Ringing {} }
pub fn Tuning.new() -> Tuning { Tuning {} }

pub fn Tuning.put(edit self, lane: Lane, modes: [Mode; max_tones]) {
  for m, mode in modes {
    @cosine[m][lane] = mode.cosine
    @sine[m][lane] = mode.sine
    @gain[m][lane] = mode.gain
  }
}

// Runs every lane for one sample, and adds its sound to `mix`. A strike is heard in that same
// sample, where it adds itself times each mode's gain.
pub inline fn Ringing.step(edit self, tuning: Tuning, strikes: Row, edit mix: Row) {
  for m in 0..max_tones {
    for k in 0..lanes {
      (real, imaginary) = (@real[m][k], @imaginary[m][k])
      (cosine, sine) = (tuning.cosine[m][k], tuning.sine[m][k])
      @real[m][k] = real.mul_add(cosine, (-imaginary).mul_add(sine, strikes[k]))
      @imaginary[m][k] = imaginary.mul_add(cosine, real * sine)
      mix[k] = @real[m][k].mul_add(tuning.gain[m][k], mix[k])
    }
  }
}

// Silences the modes that are too faint to hear. Returns a bit for each lane that's still ringing.
pub simd fn Ringing.silence_faint_modes(edit self) -> u16 {
  var ringing: u16 = 0
  for m in 0..max_tones {
    var sizes = zeros
    for k in 0..lanes {
      sizes[k] = @real[m][k].abs() + @imaginary[m][k].abs()
      @real[m][k] = if sizes[k] < faintest { 0.0 } else { @real[m][k] }
      @imaginary[m][k] = if sizes[k] < faintest { 0.0 } else { @imaginary[m][k] }
    }

    ringing |= masks.bitmask_x16(k => sizes[k] >= faintest)
  }

  ringing
}

// What a lane added to the last sample.
pub fn Ringing.last_sample(self, tuning: Tuning, lane: Lane) -> F32 {
  var sample: F32 = 0.0
  for m in 0..max_tones { sample += @real[m][lane] * tuning.gain[m][lane] }
  sample
}

// The sum of the squares of a lane's amplitudes.
pub fn Ringing.power(self, tuning: Tuning, lane: Lane) -> F32 {
  var power: F32 = 0.0
  for m in 0..max_tones {
    (real, imaginary, gain) = (@real[m][lane], @imaginary[m][lane], tuning.gain[m][lane])
    power += gain * gain * (real * real + imaginary * imaginary)
  }

  power
}

pub fn Ringing.clear(edit self, lane: Lane) {
  for m in 0..max_tones {
    @real[m][lane] = 0.0
    @imaginary[m][lane] = 0.0
  }
}
