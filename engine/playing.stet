// The plain version of a voice, for claims to use. It's never built.

import ./gliding { Gliding }
import ./places { Gains, silence }
import ./ringing { Ring }
import ./rubbing { Rubbing }

pub spec data Playing {
  is_in_use: Bool,
  rubbing: Rubbing,
  gliding: Gliding,
  total_gain: F32,
  energy: F32,
  expected_power: F32,  // What its motion would keep it ringing with, on average.
  ringing_power: F32,   // What its tones are ringing with now.
  measured_power: F32,  // What they were ringing with when they were last measured.
}

// How loud it counts as when voices run out.
pub spec fn Playing.power(self) -> F32 {
  power = if @ringing_power > @expected_power { @ringing_power } else { @expected_power }
  at_level(power, @gliding.to.mono)
}

// The plain version of a rank.
pub spec data Ranking { is_in_range: Bool, power: F32 }

pub spec fn Playing.rank(self) -> Ranking {
  Ranking { is_in_range: @gliding.to != silence, power: @power() }
}

// Any object that's in range beats any that isn't, and otherwise the louder wins.
pub spec fn Ranking.loses_to(self, rival: Ranking) -> Bool {
  rival.is_in_range and (not @is_in_range or @power < rival.power)
}

// The power of a sound that's multiplied by a level.
pub spec fn at_level(power: F32, level: F32) -> F32 {
  opaque

  claim if 0.000001 <= level <= 1.0 and power >= 0.0 { result >= 0.0 }
  claim if 0.000001 <= level <= 1.0 and power == 0.0 { identical(result, power) }
  claim if level == 0.0 { identical(result, 0.0) }

  if level == 0.0 { 0.0 } else { power * (level * level) }
}

pub spec fn Playing.is_measured(self) -> Bool { identical(@measured_power, @ringing_power) }

// Whether it has just been given to an object, and so is silent and at its gains.
pub spec fn Playing.has_started(
  self,
  rubbing: Rubbing,
  total_gain: F32,
  energy: F32,
  gains: Gains,
) -> Bool {
  @is_in_use
    and @is_measured()
    and identical((@rubbing, @total_gain, @energy), (rubbing, total_gain, energy))
    and identical(@ringing_power, 0.0)
    and identical(@expected_power, 0.0)
    and @gliding.stands_at(gains)
}

// Measuring a voice doesn't change it.
pub spec fn Playing.is_same_as(self, other: Playing) -> Bool {
  identical(self, Playing { ..other, measured_power: @measured_power })
}

// The loudness of its noise at one of the coming samples, or 0 if it makes none there.
pub spec fn Playing.noise_loudness(self, sample: Int, slide: Int) -> F32 {
  rubbing = @rubbing.after(sample, slide)
  if rubbing.slips() {
    @noise_strength(sample, slide) * @gliding.after(sample + 1).gains().mono
  } else {
    0.0
  }
}

// A voice makes no noise once its gain has come down to 0.
pub proof fn makes_no_noise_in_silence(voice: Playing, sample: Int, slide: Int) {
  claim if voice.gliding.to.mono == 0.0 and sample + 1 >= voice.gliding.samples_left {
    not voice.noise_loudness(sample, slide) > 0.0
  }
}

// The strength of a noise that it makes at one of the coming samples.
pub spec fn Playing.noise_strength(self, sample: Int, slide: Int) -> F32 {
  @rubbing.after(sample, slide).strike() * @total_gain
}

// Whether it's what `before` would be after some samples, apart from how its tones are ringing.
pub spec fn Playing.follows(self, before: Playing, samples: Int, slide: Int) -> Bool {
  identical(@rubbing, before.rubbing.after(samples, slide))
    and identical(@gliding, before.gliding.after(samples))
    and identical(@total_gain, before.total_gain)
    and identical(@energy, before.energy)
    and identical(@expected_power, before.expected_power)
}

// What a tone is after some samples of one tick, in which each of these surfaces' slips strikes it.
pub spec fn struck(ring: Ring, rubbing: Rubbing, samples: Int, slide: Int) -> Ring {
  claim identical(result.mode, ring.mode)

  if samples <= 0 { return ring }
  last = rubbing.after(samples - 1, slide)
  struck(ring, rubbing, samples - 1, slide).next(if last.slips() { last.strike() } else { 0.0 })
}

// If there's at most one slip, a tone only has to be told when and how hard that is.
pub proof fn is_struck_once(
  ring: Ring,
  rubbing: Rubbing,
  samples: Int,
  slide: Int,
  at: Int,
  size: F32,
) {
  decreases max(samples, 0)

  claim if every sample in 0..samples {
    rubbing.after(sample, slide).slips() == (sample == at)
      and if sample == at { identical(rubbing.after(sample, slide).strike(), size) }
  } {
    identical(struck(ring, rubbing, samples, slide), ring.after(samples, at, size))
  }

  if samples > 0 { is_struck_once(ring, rubbing, samples - 1, slide, at, size) }
}

// What a tone is after any number of samples, from the mixer's sample `now`.
pub spec fn rung(ring: Ring, rubbing: Rubbing, now: Int, samples: Int, slide: Int) -> Ring {
  if samples <= 0 { return ring }
  last = rubbing.after(samples - 1, slide)
  next = rung(ring, rubbing, now, samples - 1, slide)
    .next(if last.slips() { last.strike() } else { 0.0 })
  if (now + samples) % 64 == 0 { next.unless_faint() } else { next }
}

pub proof fn rings_for_one_tick(ring: Ring, rubbing: Rubbing, now: Int, samples: Int, slide: Int) {
  require now >= 0, 0 < samples <= 64 - now % 64
  decreases samples

  spec end = struck(ring, rubbing, samples, slide)

  claim identical(
    rung(ring, rubbing, now, samples, slide),
    if (now + samples) % 64 == 0 { end.unless_faint() } else { end },
  )

  if samples > 1 { rings_for_one_tick(ring, rubbing, now, samples - 1, slide) }
}

// It makes no difference where a stretch of samples is cut in two.
pub proof fn cuts_make_no_difference(
  ring: Ring,
  start: Rubbing,
  now: Int,
  first: Int,
  second: Int,
  slide: Int,
) {
  require first >= 0, second >= 0
  decreases second

  claim identical(
    rung(
      rung(ring, start, now, first, slide),
      start.after(first, slide),
      now + first,
      second,
      slide,
    ),
    rung(ring, start, now, first + second, slide),
  )

  if second > 0 {
    cuts_make_no_difference(ring, start, now, first, second - 1, slide)
    rubbing.cuts_make_no_difference(start, first, second - 1, slide)
  }
}
