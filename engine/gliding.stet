// The plain version of a voice's gains, for claims to use. It's never built.

import ./places { Gains, silence }

pub spec data Fading { from: Gains, length: Int, samples_left: Int }

pub spec data Gliding {
  from: Gains,
  to: Gains,
  length: Int,
  samples_left: Int,
  interrupted: Fading? = none,  // The fade that it has left since the last sample.
}

// Whether it's at these gains, with no glide.
pub spec fn Gliding.stands_at(self, gains: Gains) -> Bool {
  identical(@to, gains) and @samples_left == 0 and @interrupted is none
}

// What it is once it's been given these gains, at a sample rate.
pub spec fn Gliding.aimed(self, gains: Gains, rate: Int) -> Gliding {
  if gains == @to { return self }
  if gains == silence and @interrupted is not none { return @resumed() }

  fading = Fading { from: @from, length: @length, samples_left: @samples_left }
  Gliding {
    from: @gains(),
    to: gains,
    length: rate * 20 / 1000,
    samples_left: rate * 20 / 1000,
    interrupted: if @to == silence { some(fading) } else { @interrupted },
  }
}

// What it would be, had it not come into range since the last sample.
pub spec fn Gliding.resumed(self) -> Gliding {
  Fading { from, length, samples_left } = @interrupted else return self
  Gliding { from, to: silence, length, samples_left }
}

pub spec fn Gliding.after(self, samples: Int) -> Gliding {
  Gliding {
    ..self,
    samples_left: max(@samples_left - samples, 0),
    interrupted: if samples > 0 { none } else { @interrupted },
  }
}

// The gains of the last sample.
pub spec fn Gliding.gains(self) -> Gains {
  opaque

  Gains {
    mono: gain(@from.mono, @to.mono, @samples_left, @length),
    left: gain(@from.left, @to.left, @samples_left, @length),
    right: gain(@from.right, @to.right, @samples_left, @length),
  }
}

pub spec fn gain(from: F32, to: F32, samples_left: Int, length: Int) -> F32 {
  if samples_left <= 0 { return to }
  if samples_left >= length { return from }
  share = F64(samples_left) / F64(length)
  F32(F64(from) * share + F64(to) * (1.0 - share))
}
