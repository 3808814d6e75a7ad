// The plain version of the friction, for claims to use: one object, one sample at a time. It's
// never built. It shares nothing with friction.stet, not even a constant, so that one slip can't
// change both.

// An object's surfaces, and what its motion is doing to them.
pub spec data Rubbing {
  strain: F32,
  sliding: Int,
  seed: u32,
  grip: F32,
  drift: F32,
  direction: F32,
  roughness: F32,
  pull: F32,
  load: F32,
  force: F32,
}

pub spec fn Rubbing.is_at_rest(self) -> Bool { @pull == 0.0 }

// What it is once it's been given a motion that isn't rest, at a sample rate.
pub spec fn Rubbing.moved(self, speed: F32, pressure: F32, rate: F32) -> Rubbing {
  direction: F32 = if speed < 0.0 { -1.0 } else { 1.0 }
  Rubbing {
    ..self,
    strain: @strain * (@direction * direction),
    direction,
    pull: speed.abs() * 1000.0 / rate,
    load: pressure * (1.0 + 3.0 * @roughness),
    force: pressure * speed.abs().sqrt(),
  }
}

// Whether it slips in the coming sample.
pub spec fn Rubbing.slips(self) -> Bool {
  @sliding == 0 and not @is_at_rest() and not @strain + @pull <= @grip * @load
}

// How hard a slip in the coming sample would strike.
pub spec fn Rubbing.strike(self) -> F32 { @grip * @force }

// What it is after a sample in which it slips. A slide takes `slide` samples.
pub spec fn Rubbing.slipped(self, slide: Int) -> Rubbing {
  excess = @strain + @pull - @grip * @load
  seed = @seed *% 1_664_525 +% 1_013_904_223
  bump = F32(i32.wrap(seed)) / 2_147_483_648.0 * @roughness
  wandered = @drift + 0.15 * bump
  drift: F32 = if not wandered < 0.4 { 0.4 } else if wandered > -0.4 { wandered } else { -0.4 }
  Rubbing {
    ..self,
    strain: if excess < @pull { excess } else { @pull },
    sliding: slide,
    seed,
    drift,
    grip: 1.0 + drift + 0.3 * bump,
  }
}

// What it is one sample later.
pub spec fn Rubbing.next(self, slide: Int) -> Rubbing {
  if @slips() { return @slipped(slide) }
  if @sliding > 0 { return Rubbing { ..self, sliding: @sliding - 1 } }
  Rubbing { ..self, strain: @strain + @pull }
}

pub spec fn Rubbing.after(self, samples: Int, slide: Int) -> Rubbing {
  // What's at rest stays at rest, and so never slips.
  claim identical(result.pull, @pull) and identical(result.roughness, @roughness)

  if samples <= 0 { self } else { @after(samples - 1, slide).next(slide) }
}

// What it is at a move, after some samples without a voice. It finishes its slide, and its strain
// follows its motion, all in one sum. If that takes it far enough to slip, it catches on the spot
// that a heard slip would, and keeps the strain that it has gathered since, if that spot holds it.
pub spec fn Rubbing.unheard(self, samples: Int) -> Rubbing {
  if @is_at_rest() { return self }
  if samples <= @sliding { return Rubbing { ..self, sliding: @sliding - samples } }
  gathered = @pull * F32(samples - @sliding)
  strain = @strain + gathered
  if strain <= @grip * @load { return Rubbing { ..self, sliding: 0, strain } }

  (caught, excess) = (@slipped(0), strain - @grip * @load)
  beyond = if excess < gathered { excess } else { gathered }
  Rubbing { ..caught, strain: if beyond <= caught.grip * @load { beyond } else { 0.0 } }
}

// Whether, of the coming samples, it slips in the one that's given and no other.
pub spec fn Rubbing.slips_only_at(self, at: Int?, samples: Int, slide: Int) -> Bool {
  every sample in 0..samples { @after(sample, slide).slips() == (at == sample) }
}

// It makes no difference where a stretch of samples is cut in two.
pub proof fn cuts_make_no_difference(start: Rubbing, first: Int, second: Int, slide: Int) {
  require first >= 0, second >= 0

  claim identical(
    start.after(first, slide).after(second, slide),
    start.after(first + second, slide),
  )
}

// The rest of this file is why the search in strides finds the plain version's slips.

// Whether it gets through a run with no slip, and is then `end`.
pub spec fn Rubbing.holds_to(self, end: Rubbing, samples: Int, slide: Int) -> Bool {
  @slips_only_at(none, samples, slide) and identical(@after(samples, slide), end)
}

// Whether it slips once in a run, and `end` is what it then is, but for finishing that slip.
pub spec fn Rubbing.is_slipping_as(self, end: Rubbing, samples: Int, slide: Int) -> Bool {
  at = end.slip_sample(samples, slide)
  0 <= at < samples
    and @slips_only_at(at, samples, slide)
    and identical(@after(at, slide).strike(), end.strike())
    and identical(@after(samples, slide), end.slipped(end.sliding))
}

// Where in the last run it slipped, going by how much of its slide is left.
pub spec fn Rubbing.slip_sample(self, samples: Int, slide: Int) -> Int {
  @sliding + samples - (slide + 1)
}

// A strain, after some samples in which it hasn't slipped.
pub spec fn strained(strain: F32, pull: F32, samples: Int) -> F32 {
  if samples <= 0 { strain } else { strained(strain, pull, samples - 1) + pull }
}

pub proof fn strains_add_up(strain: F32, pull: F32, first: Int, second: Int) {
  require first >= 0, second >= 0

  claim identical(
    strained(strained(strain, pull, first), pull, second),
    strained(strain, pull, first + second),
  )
}

pub proof fn strain_only_grows(strain: F32, pull: F32, fewer: Int, more: Int) {
  require not strain.is_nan(), 0.0 <= pull <= 1.0, fewer <= more
  decreases max(more, 0)

  claim strained(strain, pull, fewer) <= strained(strain, pull, more)

  if more > 0 {
    strain_only_grows(strain, pull, min(fewer, more - 1), more - 1)
  }
}

// What it is after some samples in which it only finishes its slide and strains.
pub spec fn Rubbing.held(self, samples: Int) -> Rubbing {
  Rubbing {
    ..self,
    strain: strained(@strain, @pull, samples - @sliding),
    sliding: max(@sliding - samples, 0),
  }
}

// Whether its grip is enough for the strain that it would have after some samples.
pub spec fn Rubbing.holds_for(self, samples: Int) -> Bool {
  @is_at_rest() or samples <= @sliding or @held(samples).strain <= @grip * @load
}

pub spec fn Rubbing.is_sound(self) -> Bool {
  not @strain.is_nan() and 0.0 <= @pull <= 1.0 and @sliding >= 0
}

// If it holds at the end of some samples, it held all the way.
pub proof fn holds_all_the_way(start: Rubbing, samples: Int, slide: Int) {
  require start.is_sound(), samples >= 0, start.holds_for(samples)
  decreases samples

  claim identical(start.after(samples, slide), start.held(samples))
  claim every sample in 0..samples { not start.after(sample, slide).slips() }

  if samples > 0 {
    strain_only_grows(
      start.strain,
      start.pull,
      samples - 1 - start.sliding,
      samples - start.sliding,
    )
    holds_all_the_way(start, samples - 1, slide)
  }
}

// Nothing slips during a slide, which is why nothing slips twice in a run.
pub proof fn slides_after_a_slip(start: Rubbing, at: Int, samples: Int, slide: Int) {
  require 0 <= at < samples <= at + 1 + slide, start.after(at, slide).slips()
  decreases samples

  claim identical(
    start.after(samples, slide),
    start.after(at, slide).slipped(at + 1 + slide - samples),
  )
  claim every sample in at + 1..samples { not start.after(sample, slide).slips() }

  if samples > at + 1 { slides_after_a_slip(start, at, samples - 1, slide) }
}
