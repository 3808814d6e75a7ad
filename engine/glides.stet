// A gain that jumped would click. So a voice's gains go to their new values in a straight line, in
// 20 ms. Where they are depends only on how many samples are left, and so not on any block's size.
//
// That's a glide, and a fade is the glide to silence of an object that has gone out of range.
// Neither is the cut-off of a voice that's lost (tails.stet), or the dying away of a tone
// (resonators.stet).

import ./gliding { Gliding }
import ./materials { SampleRate }
import ./places { Gains, silence }

const glides_a_second = 50

// The samples in a glide at the lowest sample rate, and at the highest.
const shortest = 8000 / glides_a_second
const longest = 192_000 / glides_a_second

// All that's needed to go on with a fade.
data Fade { from: Gains, length: i32, samples_left: i32 }

pub type Glide {
  from: Gains = Gains {},
  pub readonly to: Gains = Gains {},
  length: i32 = shortest,
  pub readonly samples_left: i32 = 0,

  // If it has come into range since the last sample, this is the fade that it left.
  interrupted: Fade? = none,
}
  claim @from.are_allowed() and @to.are_a_target()
  claim 0 <= @samples_left <= @length and shortest <= @length <= longest
  claim if @interrupted is some(fade) {
    fade.from.are_allowed()
      and 0 <= fade.samples_left <= fade.length
      and shortest <= fade.length <= longest
  }
  claim @interrupted is none or @to != silence

pub spec fn Glide.plain(self) -> Gliding {
  plain = Gliding { from: @from, to: @to, length: @length, samples_left: @samples_left }
  Fade { from, length, samples_left } = @interrupted else return plain
  Gliding { ..plain, interrupted: gliding.Fading { from, length, samples_left } }
}

// Starts at these gains, with no glide.
internal fn Glide.new(gains: Gains) -> Glide {
  proved require gains.are_a_target()

  claim result.plain().stands_at(gains)

  Glide { to: gains }
}

// Whether the passing of samples would leave it as it is.
pub inline fn Glide.is_settled(self) -> Bool { @samples_left == 0 and @interrupted is none }

// Heads for these gains from where it is, unless it's heading for them already. One that comes into
// range and leaves again between two samples goes on with its fade, or that might never end.
internal inline fn Glide.aim(edit self, gains: Gains, rate: SampleRate) {
  proved require gains.are_a_target()

  claim identical(@plain(), (old self).plain().aimed(gains, rate))

  // It doesn't jump, but goes on from where it was, or where its fade was.
  spec before = (old self).plain()
  claim identical(
    @plain().gains(),
    if gains == silence { before.resumed().gains() } else { before.gains() },
  )

  if gains.are_out_of_range() { self = @resumed() }
  if gains == @to { return }

  interrupted = if @to.are_out_of_range() {
    some(Fade { from: @from, length: @length, samples_left: @samples_left })
  } else {
    @interrupted
  }

  length = i32(rate / glides_a_second)
  self = Glide { from: @gains(), to: gains, length, samples_left: length, interrupted }
}

// What it would be, had it not come into range since the last sample.
pub inline fn Glide.resumed(self) -> Glide {
  claim identical(result.plain(), @plain().resumed())

  Fade { from, length, samples_left } = @interrupted else return self
  Glide { from, to: silence, length, samples_left }
}

// Goes straight to the gains that it's heading for.
pub inline fn Glide.finish(edit self) { @samples_left = 0 }

// What it is some samples later.
pub inline fn Glide.after(self, samples: Size) -> Glide {
  claim identical(result.plain(), @plain().after(samples))

  if samples == 0 { return self }
  Glide { ..self, samples_left: i32(max(@samples_left - samples, 0)), interrupted: none }
}

// The gains of the last sample, or those that a new glide begins with.
pub inline fn Glide.gains(self) -> Gains {
  claim result.are_allowed() and identical(result, @plain().gains())

  if @samples_left == 0 { return @to }
  if @samples_left == @length { return @from }
  share = F64(@samples_left) / F64(@length)
  Gains {
    mono: between(@from.mono, @to.mono, share),
    left: between(@from.left, @to.left, share),
    right: between(@from.right, @to.right, share),
  }
}

inline fn between(from: F32, to: F32, share: F64) -> F32 {
  proved require 0.0 <= from <= 1.5 and 0.0 <= to <= 1.5 and 0.0 <= share <= 1.0

  claim 0.0 <= result <= 1.5
  claim if 0.000001 <= from <= 1.0 and 0.000001 <= to <= 1.0 { 0.000001 <= result <= 1.0 }

  gain = F64(from) * share + F64(to) * (1.0 - share)
  prove if 0.000001 <= from <= 1.0 and 0.000001 <= to <= 1.0 {
    0.00000099999999 <= gain <= 1.00000001
  }

  F32(gain)
}

// How much each gain is above `to`, for each sample that's left.
pub inline fn Glide.slopes(self) -> Gains {
  length = F32(@length)
  Gains {
    mono: (@from.mono - @to.mono) / length,
    left: (@from.left - @to.left) / length,
    right: (@from.right - @to.right) / length,
  }
}

// No gain changes by more than a hundredth from one sample to the next, so no glide is a click.
pub proof fn never_jumps(glide: Glide) {
  spec (last, next) = (glide.plain().gains(), glide.plain().after(1).gains())

  claim (next.mono - last.mono).abs() <= 0.01
  claim (next.left - last.left).abs() <= 0.01
  claim (next.right - last.right).abs() <= 0.01

  if glide.samples_left > 0 {
    takes_a_small_step(glide.from.mono, glide.to.mono, glide.samples_left, glide.length)
    takes_a_small_step(glide.from.left, glide.to.left, glide.samples_left, glide.length)
    takes_a_small_step(glide.from.right, glide.to.right, glide.samples_left, glide.length)
  }
}

proof fn takes_a_small_step(from: F32, to: F32, samples_left: Int, length: Int) {
  require 0.0 <= from <= 1.5,
    0.0 <= to <= 1.5,
    0 < samples_left <= length,
    shortest <= length <= longest

  spec last = gliding.gain(from, to, samples_left, length)
  spec next = gliding.gain(from, to, samples_left - 1, length)

  claim (next - last).abs() <= 0.01
}
