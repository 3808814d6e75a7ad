// The terms and lemmas that only the proofs of friction.stet use.

part of friction

// Whether a lane gets to this clock without a slip, and has this strain there.
spec fn Strains.reaches(self, lane: Int, clock: Int, strain: F32, samples: Int) -> Bool {
  require 0 <= lane < lanes

  identical(strain, strained(@strain[lane], @pull[lane], clock - @sliding[lane]))
    and (clock == @sliding[lane] or (@sliding[lane] < clock <= samples and strain <= @hold[lane]))
}

// Whether a lane's run ends, or its grip gives, before it can strain in this sample.
spec fn Strains.stops_by(self, lane: Int, sample: Int, samples: Int) -> Bool {
  require 0 <= lane < lanes

  sample >= samples
    or not strained(@strain[lane], @pull[lane], sample + 1 - @sliding[lane]) <= @hold[lane]
}

// Whether each lane has got to its clock, and can go no more than `left` samples further.
spec fn Strains.is_within(
  self,
  left: Int,
  clock: [Wait; lanes],
  strain: Row,
  samples: Int,
) -> Bool {
  every k in 0..lanes {
    @reaches(k, clock[k], strain[k], samples) and @stops_by(k, clock[k] + left, samples)
  }
}

// Whether each lane of a group's row has gone as far as it can, and has its bit set if it slipped.
spec fn Strains.has_run(
  self,
  before: Strains,
  bits: u64,
  r: Int,
  slide: Int,
  samples: Int,
) -> Bool {
  identical(@pull, before.pull) and identical(@hold, before.hold) and every k in 0..lanes {
    @lane_has_run(before, k, has_bit(bits, r * lanes + k), slide, samples)
  }
}

spec fn Strains.lane_has_run(
  self,
  before: Strains,
  lane: Int,
  slipped: Bool,
  slide: Int,
  samples: Int,
) -> Bool {
  require 0 <= lane < lanes

  clock = @sliding[lane] + samples - (if slipped { slide + 1 } else { 0 })
  before.reaches(lane, clock, @strain[lane], samples)
    and before.stops_by(lane, clock, samples)
    and slipped == (clock < samples)
}

proof fn has_run_as_plain(
  now: Friction,
  before: Friction,
  voice: Int,
  slipped: Bool,
  slide: Int,
  samples: Int,
) {
  require 0 <= voice < now.voices(), identical(now.surfaces, before.surfaces)
  require 0 <= samples <= slide + 1, slide >= 0
  require identical(now.rows[voice / lanes].pull, before.rows[voice / lanes].pull)

  claim if now.rows[voice / lanes].lane_has_run(
    before.rows[voice / lanes],
    voice % lanes,
    slipped,
    slide,
    samples,
  ) {
    if slipped {
      before.plain(voice).is_slipping_as(now.plain(voice), samples, slide)
    } else {
      before.plain(voice).holds_to(now.plain(voice), samples, slide)
    }
  }

  if now.rows[voice / lanes].lane_has_run(
    before.rows[voice / lanes],
    voice % lanes,
    slipped,
    slide,
    samples,
  ) {
    start = before.plain(voice)
    if slipped {
      at = now.plain(voice).slip_sample(samples, slide)
      rubbing.strain_only_grows(start.strain, start.pull, 0, at + 1 - start.sliding)
      rubbing.holds_all_the_way(start, at, slide)
      rubbing.slides_after_a_slip(start, at, samples, slide)
    } else {
      rubbing.holds_all_the_way(start, samples, slide)
    }
  }
}

// A strike's power is spread over the samples from one slip to the next.
proof fn spreading_only_weakens(power: F32, sliding: F32, straining: F32) {
  claim if 0.0 <= power <= 1.0 and sliding >= 1.0 and straining >= 0.0 {
    0.0 <= power / (sliding + straining) <= 1.0
  }
}
