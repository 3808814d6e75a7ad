// The plain version of the tones, for claims to use: one tone, one sample at a time. It's never
// built.

import ./materials { Mode }

// A tone, and how it's ringing.
pub spec data Ring { mode: Mode, real: F32 = 0.0, imaginary: F32 = 0.0 }

pub spec fn Ring.is_silent(self) -> Bool { @real == 0.0 and @imaginary == 0.0 }

// What it is at the end of a tick.
pub spec fn Ring.unless_faint(self) -> Ring {
  if @real.abs() + @imaginary.abs() < 0.000001 { Ring { mode: @mode } } else { self }
}

// The square of its amplitude in the audio.
pub spec fn Ring.power(self) -> F32 {
  @mode.gain * @mode.gain * (@real * @real + @imaginary * @imaginary)
}

// What it is one sample later, if it's struck this hard in that sample.
pub spec fn Ring.next(self, strike: F32) -> Ring {
  Ring {
    mode: @mode,
    real: @real.mul_add(@mode.cosine, (-@imaginary).mul_add(@mode.sine, strike)),
    imaginary: @imaginary.mul_add(@mode.cosine, @real * @mode.sine),
  }
}

// What it is after some samples, if it's struck in the one that's given and no other.
pub spec fn Ring.after(self, samples: Int, struck_at: Int, strike: F32) -> Ring {
  claim identical(result.mode, @mode)

  if samples <= 0 { return self }
  @after(samples - 1, struck_at, strike).next(if struck_at == samples - 1 { strike } else { 0.0 })
}
