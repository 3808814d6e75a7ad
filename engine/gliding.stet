// The plain version of a voice's gains, for claims to use. It's never built.

import ./places { Gains }

pub spec data Gliding { from: Gains, to: Gains, length: Int, samples_left: Int }

// Whether it's at these gains, with no glide.
pub spec fn Gliding.stands_at(self, gains: Gains) -> Bool {
  identical(@to, gains) and @samples_left == 0
}

// What it is once it's been given these gains, at a sample rate.
pub spec fn Gliding.aimed(self, gains: Gains, rate: Int) -> Gliding {
  if gains == @to { return self }
  Gliding { from: @gains(), to: gains, length: rate * 20 / 1000, samples_left: rate * 20 / 1000 }
}

pub spec fn Gliding.after(self, samples: Int) -> Gliding {
  Gliding { ..self, samples_left: max(@samples_left - samples, 0) }
}

// The gains of the last sample.
pub spec fn Gliding.gains(self) -> Gains {
  opaque

  Gains {
    mono: gain(@from.mono, @to.mono, @samples_left, @length),
    left: gain(@from.left, @to.left, @samples_left, @length),
    right: gain(@from.right, @to.right, @samples_left, @length),
  }
}

pub spec fn gain(from: F32, to: F32, samples_left: Int, length: Int) -> F32 {
  if samples_left <= 0 { return to }
  if samples_left >= length { return from }
  share = F64(samples_left) / F64(length)
  F32(F64(from) * share + F64(to) * (1.0 - share))
}
