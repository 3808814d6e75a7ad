// The tones that slips ring, for up to 256 voices. Most of the package's time is spent here.
//
// Each mode is a complex number that turns and shrinks at every sample. That takes one more
// multiply than a two-pole filter, but stays in tune and stable in F32, even for a low tone at a
// high rate.
//
// Voice v sounds in lane `v % lanes`. Each lane stacks its voices' modes in their order, with no
// gaps, so a free voice or a tone that a material lacks takes no time. The order is what makes the
// mix round the same way, however the voices were taken and freed.

part proofs/resonators

import ./materials { Mode, max_tones }
import ./pans { Pans }
import ./ringing { Ring }
import ./rows { Lane, Row, lanes, tick, zeros }
import ./voices { Voice, max_voices }

// A mode that's fallen below this, which is -120 dB, is set to zero. Left alone it would never get
// there, and would end in subnormal numbers, which make the vector code up to 200 times slower.
const faintest: F32 = 0.000001

const not_struck: [i32; lanes] = [tick; lanes]

// A tier is a position in a lane's stack of voices. Voice v is in tier `v / lanes`.
const tiers = max_voices / lanes

// One mode in each lane. A lane that has none is all zeros.
type Modes {
  real: Row = zeros,
  imaginary: Row = zeros,
  cosine: Row = zeros,
  sine: Row = zeros,
  gain: Row = zeros,
  strike: Row = zeros,
  struck_at: [i32; lanes] = not_struck,  // The sample of this tick at which `strike` lands.
}

spec fn Modes.ring(self, lane: Int) -> Ring {
  require 0 <= lane < lanes

  Ring {
    mode: Mode { cosine: @cosine[lane], sine: @sine[lane], gain: @gain[lane] },
    real: @real[lane],
    imaginary: @imaginary[lane],
  }
}

spec fn Modes.is_blank(self, lane: Int) -> Bool {
  require 0 <= lane < lanes

  @ring(lane).is_silent() and @ring(lane).mode == Mode {} and @struck_at[lane] == tick
}

type Starts = [[u8; lanes]; tiers + 1]

pub type Resonators {
  rows: List<Modes>,
  height: u8 = 0,  // The tallest stack. The rows above it are empty.

  // A voice's modes are in the rows from its tier's start up to that of the next, in its lane.
  starts: Starts = [[0; lanes]; tiers + 1],
}
  claim @height <= @rows.size <= tiers * max_tones
  claim every lane in 0..lanes {
    is_stacked(@starts, lane, @rows.size) and @starts[tiers][lane] <= @height
  }
  claim @height == 0 or any lane in 0..lanes { @starts[tiers][lane] != 0 }

  // What belongs to no voice is all zeros.
  claim every lane in 0..lanes {
    every row in @starts[tiers][lane]..@rows.size { @rows[row].is_blank(lane) }
  }

// Whether a lane's voices are in order from the bottom, and each has no more than its share of
// rows.
spec fn is_stacked(starts: Starts, lane: Int, rows: Int) -> Bool {
  require 0 <= lane < lanes

  starts[0][lane] == 0 and every high in 0..tiers + 1 {
    every low in 0..high {
      0
        <= starts[high][lane] - starts[low][lane]
        <= max(min(high * max_tones, rows) - low * max_tones, 0)
    }
  }
}

pub fn Resonators.has_room_for(self, voice: Voice) -> Bool {
  (voice / lanes + 1) * max_tones <= @rows.size
}

pub fn Resonators.row_count(self) -> Size { @rows.size }

// The row at which a voice's modes start, and the one after their last.
pub inline fn Resonators.span_of(self, voice: Voice) -> (Size, Size) {
  claim result.0 <= result.1 <= @row_count()

  (tier, lane) = (voice / lanes, voice % lanes)
  (@starts[tier][lane], @starts[tier + 1][lane])
}

// How many tones a voice has. One that's free has none.
pub spec fn Resonators.tones(self, voice: Int) -> Int {
  require 0 <= voice < max_voices

  @starts[voice / lanes + 1][voice % lanes] - @starts[voice / lanes][voice % lanes]
}

spec fn Resonators.row_of(self, voice: Int, tone: Int) -> Modes {
  require 0 <= voice < max_voices

  @rows.get(@starts[voice / lanes][voice % lanes] + tone) else Modes {}
}

// One of a voice's tones, as the plain version has it.
pub spec fn Resonators.ring(self, voice: Int, tone: Int) -> Ring {
  require 0 <= voice < max_voices

  @row_of(voice, tone).ring(voice % lanes)
}

// The sample of this tick at which a tone was last struck, or `tick`, and how hard.
pub spec fn Resonators.last_strike(self, voice: Int, tone: Int) -> (Int, F32) {
  require 0 <= voice < max_voices

  (@row_of(voice, tone).struck_at[voice % lanes], @row_of(voice, tone).strike[voice % lanes])
}

// Whether no strike is waiting for this sample of the tick, or for a later one.
pub spec fn Resonators.has_no_strike_from(self, sample: Int) -> Bool {
  every row in @rows {
    every lane in 0..lanes { row.struck_at[lane] < sample or row.struck_at[lane] == tick }
  }
}

pub spec fn Resonators.has_same_room(self, other: Resonators) -> Bool {
  @rows.size == other.rows.size
}

pub spec fn Resonators.has_same_tones(self, voice: Int, other: Resonators) -> Bool {
  require 0 <= voice < max_voices

  @tones(voice) == other.tones(voice)
    and every tone in 0..@tones(voice) { identical(@ring(voice, tone), other.ring(voice, tone)) }
}

pub fn Resonators.new(voices: Size) -> Resonators {
  require voices <= max_voices

  claim every voice in 0..voices { result.has_room_for(voice) }
  claim every voice in 0..max_voices { result.tones(voice) == 0 }
  claim result.has_no_strike_from(0)

  Resonators { rows: List.filled(voices.ceil_div(lanes) * max_tones, Modes {}) }
}

pub fn Resonators.is_empty(self) -> Bool {
  claim result == every voice in 0..max_voices { @tones(voice) == 0 }

  prove if every voice in 0..max_voices { @tones(voice) == 0 } {
    every lane in 0..lanes { @starts[tiers][lane] == 0 }
  } by {
    prove every lane in 0..lanes { @starts[tiers][lane] == 0 } by {
      has_no_tones(self, lane, tiers)
    }
  }

  @height == 0
}

// Gives a voice these modes, all silent, in place of those that it had.
pub fn Resonators.put(edit self, voice: Voice, modes: [Mode]) {
  require @has_room_for(voice), modes.size <= max_tones

  claim never panics
  claim @tones(voice) == modes.size
  claim every tone, mode in modes { identical(@ring(voice, tone), Ring { mode }) }
  claim if every mode in modes { 0.0 <= mode.gain <= 1.0 } {
    identical(@power(voice, modes.size), 0.0)
  } by {
    new_tones_have_no_power(self, voice, modes, modes.size)
  }

  // The other voices' tones may move to other rows, but they ring as they did.
  claim every other in 0..max_voices { other == voice or @has_same_tones(other, old self) }
  claim every other in 0..max_voices {
    other == voice
      or identical(@power(other, @tones(other)), (old self).power(other, @tones(other)))
  }

  claim every sample in 0..tick {
    if (old self).has_no_strike_from(sample) { @has_no_strike_from(sample) }
  }

  claim @has_same_room(old self)

  (tier, lane) = (voice / lanes, voice % lanes)
  (start, end) = (Int(@starts[tier][lane]), Int(@starts[tier + 1][lane]))
  restack(edit @rows, lane, start, end, @starts[tiers][lane], modes)
  growth = start + modes.size - end
  for later in tier + 1..tiers + 1 { @starts[later][lane] = u8(@starts[later][lane] + growth) }

  @height = 0
  for height in @starts[tiers] { @height = max(@height, height) }
}

// Puts these modes in place of a lane's rows from `start` to `end`, and moves the rest of its stack
// up or down to meet them.
inline fn restack(
  edit rows: [Modes],
  lane: Lane,
  start: Size,
  end: Size,
  top: Size,
  modes: [Mode],
) {
  proved require start <= end <= top <= rows.size and top + start + modes.size - end <= rows.size
  spec rise = start + modes.size - end

  claim differ_only_in(rows, old rows, lane)
  claim every row in 0..rows.size {
    if start <= row < start + modes.size {
      rows[row].has(lane, Ring { mode: modes[row - start] })
    } else if rise != 0 and end + rise <= row < top + rise {
      rows[row].has(lane, (old rows)[row - rise].ring(lane))
    } else if top + rise <= row < top {
      rows[row].is_blank(lane)
    } else {
      rows[row].is_same_in(lane, (old rows)[row])
    }
  }

  growth = start + modes.size - end
  if growth > 0 {
    for from in reverse end..top { shift(edit rows, lane, from, from + growth) }
  } else if growth < 0 {
    for from in end..top { shift(edit rows, lane, from, from + growth) }

    for next in top + growth..top { rows[next].put(lane, Mode {}) }
  }

  for index, mode in modes { rows[start + index].put(lane, mode) }
}

inline fn shift(edit rows: [Modes], lane: Lane, from: Int, to: Int) {
  (real, imaginary) = (rows[from].real[lane], rows[from].imaginary[lane])
  mode = Mode {
    cosine: rows[from].cosine[lane],
    sine: rows[from].sine[lane],
    gain: rows[from].gain[lane],
  }

  rows[to].put(lane, mode, real, imaginary)
}

// This happens between runs, so any strike has landed. It's forgotten here because the row may now
// be above the tallest stack, where the end of the tick won't reach it.
inline fn Modes.put(edit self, lane: Lane, mode: Mode, real: F32 = 0.0, imaginary: F32 = 0.0) {
  @real[lane] = real
  @imaginary[lane] = imaginary
  @cosine[lane] = mode.cosine
  @sine[lane] = mode.sine
  @gain[lane] = mode.gain
  @struck_at[lane] = tick
}

// Strikes a voice that has modes, at a sample of this tick which is in the next run.
internal inline fn Resonators.strike(edit self, voice: Voice, sample: i32, size: F32) {
  proved require @tones(voice) > 0

  claim @has_same_room(old self)
  claim every other in 0..max_voices { @has_same_tones(other, old self) }
  claim every other in 0..max_voices {
    every tone in 0..@tones(other) {
      identical(
        @last_strike(other, tone),
        if other == voice { (Int(sample), size) } else { (old self).last_strike(other, tone) },
      )
    }
  }

  claim every later in sample + 1..tick + 1 {
    if (old self).has_no_strike_from(later) { @has_no_strike_from(later) }
  }

  (tier, lane) = (voice / lanes, voice % lanes)
  strike_all(edit @rows[@starts[tier][lane]..@starts[tier + 1][lane]], lane, sample, size)
}

inline fn strike_all(edit rows: [Modes], lane: Lane, sample: i32, size: F32) {
  require not rows.is_empty()
  proved require rows.size <= max_tones

  claim differ_only_in(rows, old rows, lane)
  claim every at, row in rows {
    identical(row.ring(lane), (old rows)[at].ring(lane))
      and row.struck_at[lane] == sample
      and identical(row.strike[lane], size)
  }

  // The last mode is struck again in place of those that it lacks, to save a branch.
  for index in 0..max_tones {
    edit row = rows[min(index, rows.size - 1)]
    row.strike[lane] = size
    row.struck_at[lane] = sample
  }
}

// A lane's tone after some samples of a run that starts at this sample of the tick.
spec fn Modes.rung(self, lane: Int, start: Int, samples: Int) -> Ring {
  require 0 <= lane < lanes

  @ring(lane).after(samples, @struck_at[lane] - start, @strike[lane])
}

// What a lane of the mix comes to at a sample of a run, once the lowest rows have been added to it.
spec fn mixed(rows: [Modes], height: Int, lane: Int, start: Int, sample: Int, under: F32) -> F32 {
  require 0 <= lane < lanes, height <= rows.size

  if height <= 0 { return under }
  row = rows[height - 1]
  row.rung(lane, start, sample + 1).real
    .mul_add(row.gain[lane], mixed(rows, height - 1, lane, start, sample, under))
}

// What a lane of the mix comes to at a sample of a run, with its own voices' tones and nothing
// else.
pub spec fn Resonators.sound(self, lane: Int, start: Int, sample: Int, under: F32) -> F32 {
  require 0 <= lane < lanes

  mixed(@rows[..@height], @starts[tiers][lane], lane, start, sample, under)
}

// Whether each tone has rung as it does in the plain version, and no strike has been added.
pub spec fn Resonators.has_run(self, before: Resonators, start: Int, samples: Int) -> Bool {
  @has_same_room(before)
    and every voice in 0..max_voices {
      @tones(voice) == before.tones(voice) and every tone in 0..@tones(voice) {
        (struck_at, strike) = before.last_strike(voice, tone)
        identical(
          @ring(voice, tone),
          before.ring(voice, tone).after(samples, struck_at - start, strike),
        )
      }
    }
    and every sample in 0..tick + 1 {
      if before.has_no_strike_from(sample) { @has_no_strike_from(sample) }
    }
}

// Runs one sample for each row of `mix`, starting at a sample of this tick, and adds each lane's
// sound to it. A strike is heard in its own sample, where it adds itself times each mode's gain.
pub fn Resonators.run(edit self, start: Size, edit mix: [Row]) {
  require start + mix.size <= tick

  claim never panics
  claim @has_run(old self, start, mix.size)

  // The rows that a free voice has left, or that a shorter stack doesn't reach, add exactly 0.
  claim every sample in 0..mix.size {
    every lane in 0..lanes {
      sound = (old self).sound(lane, start, sample, (old mix)[sample][lane])
      if sound.abs() <= F32.max_value() { mix[sample][lane] == sound }
    }
  }

  ring_rows(edit @rows[..@height], start, edit mix)
  prove every lane in 0..lanes {
    every row in @starts[tiers][lane]..@rows.size { @rows[row].is_blank(lane) }
  } by {
    blank_stays_blank(old @rows[row], lane, start, mix.size)
  }

  prove every sample in 0..mix.size {
    every lane in 0..lanes {
      sound = (old self).sound(lane, start, sample, (old mix)[sample][lane])
      if sound.abs() <= F32.max_value() { mix[sample][lane] == sound }
    }
  } by {
    blanks_add_nothing(old self, @height, lane, start, sample, (old mix)[sample][lane])
  }
}

simd fn ring_rows(edit rows: [Modes], start: Size, edit mix: [Row]) {
  require start + mix.size <= tick

  claim every at, row in rows { row.has_rung((old rows)[at], start, mix.size) }
  claim every sample, sum in mix {
    is_mixed(sum, old rows, rows.size, start, sample, (old mix)[sample])
  }

  // This is the hot loop. With two samples at a time, the multipliers never wait for a load or for
  // each other, and AVX2 still has enough registers.
  for pair in 0..mix.size / 2 {
    invariant have_rung(rows, old rows, 0, start, 2 * pair, 0)
    invariant every sample, sum in mix {
      if sample < 2 * pair {
        is_mixed(sum, old rows, rows.size, start, sample, (old mix)[sample])
      } else {
        identical(sum, (old mix)[sample])
      }
    }

    var first = mix[2 * pair], second = mix[2 * pair + 1]
    for at, edit row in rows {
      invariant have_rung(rows, old rows, at, start, 2 * pair, 2)
      invariant is_mixed(first, old rows, at, start, 2 * pair, (old mix)[2 * pair])
      invariant is_mixed(second, old rows, at, start, 2 * pair + 1, (old mix)[2 * pair + 1])

      var real = row.real, imaginary = row.imaginary
      row.step(i32(start + 2 * pair), edit real, edit imaginary, edit first)
      row.step(i32(start + 2 * pair + 1), edit real, edit imaginary, edit second)
      row.real = real
      row.imaginary = imaginary
    }

    mix[2 * pair] = first
    mix[2 * pair + 1] = second
  }

  if mix.size % 2 == 1 {
    var last = mix[mix.size - 1]
    for at, edit row in rows {
      invariant is_mixed(last, old rows, at, start, mix.size - 1, (old mix)[mix.size - 1])

      var real = row.real, imaginary = row.imaginary
      row.step(i32(start + mix.size - 1), edit real, edit imaginary, edit last)
      row.real = real
      row.imaginary = imaginary
    }

    mix[mix.size - 1] = last
  }
}

// The same as `run`, but each mode's sound is multiplied by the gain that's beside it in `gains`.
// In stereo, `mix` is the left ear's. In mono, `right_mix` is empty.
pub fn Resonators.run_panned(
  edit self,
  start: Size,
  edit gains: [Pans],
  edit mix: [Row],
  edit right_mix: [Row],
) {
  require start + mix.size <= tick, gains.size == @rows.size
  require right_mix.is_empty() or right_mix.size == mix.size

  claim never panics
  claim @has_run(old self, start, mix.size)

  ring_panned_rows(edit @rows[..@height], start, edit gains[..@height], edit mix, edit right_mix)
  prove every lane in 0..lanes {
    every row in @starts[tiers][lane]..@rows.size { @rows[row].is_blank(lane) }
  } by {
    blank_stays_blank(old @rows[row], lane, start, mix.size)
  }
}

// A row and its gains are too much to load again for each pair of samples, so this takes one row
// through the whole run. The rows are still added up in the same order.
simd fn ring_panned_rows(
  edit rows: [Modes],
  start: Size,
  edit gains: [Pans],
  edit mix: [Row],
  edit right_mix: [Row],
) {
  require start + mix.size <= tick, gains.size == rows.size
  require right_mix.is_empty() or right_mix.size == mix.size

  claim every at, row in rows { row.has_rung((old rows)[at], start, mix.size) }

  is_stereo = not right_mix.is_empty()
  for at, edit row in rows {
    first = (if is_stereo { gains[at].left } else { gains[at].mono }).times(row.gain)
    right = gains[at].right.times(row.gain)
    var real = row.real, imaginary = row.imaginary, samples_left = gains[at].samples_left
    for sample, edit sum in mix {
      invariant every k in 0..lanes {
        ring = row.rung(k, start, sample)
        identical(real[k], ring.real) and identical(imaginary[k], ring.imaginary)
      }

      row.turn(i32(start + sample), edit real, edit imaginary)
      pans.count_down(edit samples_left)
      first.mix_into(edit sum, real, samples_left)
      if is_stereo { right.mix_into(edit right_mix[sample], real, samples_left) }
    }

    row.real = real
    row.imaginary = imaginary
    gains[at].samples_left = samples_left
  }
}

inline fn Modes.step(self, sample: i32, edit real: Row, edit imaginary: Row, edit sum: Row) {
  claim every k in 0..lanes {
    before = Ring { ..@ring(k), real: old real[k], imaginary: old imaginary[k] }
    after = before.next(if @struck_at[k] == sample { @strike[k] } else { 0.0 })
    identical(real[k], after.real)
      and identical(imaginary[k], after.imaginary)
      and identical(sum[k], after.real.mul_add(@gain[k], old sum[k]))
  }

  @turn(sample, edit real, edit imaginary)
  for k in 0..lanes { sum[k] = real[k].mul_add(@gain[k], sum[k]) }
}

// The state is passed apart from its row, so that it stays in registers between samples.
inline fn Modes.turn(self, sample: i32, edit real: Row, edit imaginary: Row) {
  claim every k in 0..lanes {
    before = Ring { ..@ring(k), real: old real[k], imaginary: old imaginary[k] }
    after = before.next(if @struck_at[k] == sample { @strike[k] } else { 0.0 })
    identical(real[k], after.real) and identical(imaginary[k], after.imaginary)
  }

  for k in 0..lanes {
    strike = if @struck_at[k] == sample { @strike[k] } else { 0.0 }
    turned = real[k] * @sine[k]
    real[k] = real[k].mul_add(@cosine[k], (-imaginary[k]).mul_add(@sine[k], strike))
    imaginary[k] = imaginary[k].mul_add(@cosine[k], turned)
  }
}

// Forgets the tick's strikes, and silences the modes that are too faint to hear.
pub simd fn Resonators.end_tick(edit self) {
  claim never panics
  claim @has_no_strike_from(0) and @has_same_room(old self)
  claim every voice in 0..max_voices {
    @tones(voice) == (old self).tones(voice) and every tone in 0..@tones(voice) {
      identical(@ring(voice, tone), (old self).ring(voice, tone).unless_faint())
    }
  }

  for done, edit row in @rows[..@height] {
    invariant @rows.size == old @rows.size and every at in 0..@rows.size {
      if at < done {
        @rows[at].has_ended_tick(old @rows[at])
      } else {
        identical(@rows[at], old @rows[at])
      }
    }

    row.struck_at = not_struck
    for k in 0..lanes {
      is_faint = row.real[k].abs() + row.imaginary[k].abs() < faintest
      row.real[k] = if is_faint { 0.0 } else { row.real[k] }
      row.imaginary[k] = if is_faint { 0.0 } else { row.imaginary[k] }
    }
  }
}

inline fn Resonators.rows_of(self, voice: Voice) -> [Modes] {
  (start, end) = @span_of(voice)
  @rows[start..end]
}

pub fn Resonators.is_silent(self, voice: Voice) -> Bool {
  claim result == every tone in 0..@tones(voice) { @ring(voice, tone).is_silent() }

  lane = voice % lanes
  @rows_of(voice).all(row => row.real[lane] == 0.0 and row.imaginary[lane] == 0.0)
}

// Whether a voice's tones are silent, and have gains that keep them so.
pub spec fn Resonators.is_mute(self, voice: Int) -> Bool {
  require 0 <= voice < max_voices

  every tone in 0..@tones(voice) {
    @ring(voice, tone).is_silent() and 0.0 <= @ring(voice, tone).mode.gain <= 1.0
  }
}

// What a voice added to the last sample.
pub fn Resonators.last_sample(self, voice: Voice) -> F32 {
  claim if @is_mute(voice) { result == 0.0 }

  var sample: F32 = 0.0
  for row in @rows_of(voice) { sample += row.real[voice % lanes] * row.gain[voice % lanes] }
  sample
}

// The sum of the squares of the amplitudes of a voice's first tones.
pub spec fn Resonators.power(self, voice: Int, tones: Int) -> F32 {
  require 0 <= voice < max_voices

  if tones <= 0 { 0.0 } else { @power(voice, tones - 1) + @ring(voice, tones - 1).power() }
}

// The root of a voice's power.
pub fn Resonators.amplitude(self, voice: Voice) -> F32 {
  claim identical(result, @power(voice, @tones(voice)).sqrt())

  @measure_tier(voice / lanes)[voice % lanes].sqrt()
}

// Finds each voice's power, with voice v in row `v / lanes`.
pub simd fn Resonators.measure(self, edit powers: [Row]) {
  require powers.size <= tiers

  claim every voice in 0..powers.size * lanes {
    identical(powers[voice / lanes][voice % lanes], @power(voice, @tones(voice)))
  }

  for tier, edit power in powers { power = @measure_tier(tier) }
}

inline fn Resonators.measure_tier(self, tier: Size) -> Row {
  require tier < tiers

  claim every k in 0..lanes {
    identical(result[k], @power(tier * lanes + k, @tones(tier * lanes + k)))
  }

  var start = [i32(0); lanes], end = [i32(0); lanes], sum = zeros
  for k in 0..lanes {
    start[k] = @starts[tier][k]
    end[k] = @starts[tier + 1][k]
  }

  var lowest = i32(@height), highest: i32 = 0
  for k in 0..lanes {
    invariant 0 <= lowest
      and highest <= @height
      and every j in 0..k { lowest <= start[j] and end[j] <= highest }

    lowest = min(lowest, start[k])
    highest = max(highest, end[k])
  }

  for index in lowest..highest {
    invariant every k in 0..lanes {
      identical(sum[k], @power(tier * lanes + k, min(index, end[k]) - start[k]))
    }

    row = @rows[index]
    for k in 0..lanes {
      size = row.real[k] * row.real[k] + row.imaginary[k] * row.imaginary[k]
      is_own = (start[k] <= index) & (index < end[k])
      sum[k] = if is_own { sum[k] + row.gain[k] * row.gain[k] * size } else { sum[k] }
    }
  }

  sum
}
