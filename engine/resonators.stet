// The tones that slips ring, for up to 256 voices. Most of the package's time is spent here.
//
// Each mode is a complex number that turns and shrinks at every sample. That takes one more
// multiply than a two-pole filter, but stays in tune and stable in F32, even for a low tone at a
// high rate.
//
// Voice v sounds in lane `v % lanes`. Each lane stacks its voices' modes in their order, with no
// gaps, so a free voice or a tone that a material lacks takes no time. The order is what makes the
// mix round the same way, however the voices were taken and freed.

import ./materials { Mode, max_tones }
import ./rows { Lane, Row, lanes, tick, zeros }
import ./voices { Voice, max_voices }

// A mode that's fallen below this, which is -120 dB, is set to zero. Left alone it would never get
// there, and would end in subnormal numbers, which make the vector code up to 200 times slower.
const faintest: F32 = 0.000001

const not_struck: [i32; lanes] = [tick; lanes]

// One mode in each lane. A lane that has none is all zeros.
type Modes {
  real: Row = zeros,
  imaginary: Row = zeros,
  cosine: Row = zeros,
  sine: Row = zeros,
  gain: Row = zeros,
  strike: Row = zeros,
  struck_at: [i32; lanes] = not_struck,  // The sample of this tick at which `strike` lands.
}

pub type Resonators {
  rows: List<Modes>,
  height: u8 = 0,  // The tallest stack. The rows above it are empty.

  // A voice's modes are in the rows from its start up to that of the next voice in its lane.
  starts: [u8; max_voices + lanes] = [0; max_voices + lanes],
}

pub fn Resonators.new(voices: Size) -> Resonators {
  require voices <= max_voices

  Resonators { rows: List.filled(voices.ceil_div(lanes) * max_tones, Modes {}) }
}

pub fn Resonators.is_empty(self) -> Bool { @height == 0 }

// Gives a voice these modes, all silent, in place of those that it had.
pub fn Resonators.put(edit self, voice: Voice, modes: [Mode]) {
  require modes.size <= max_tones

  lane = voice % lanes
  (end, top) = (Int(@starts[voice + lanes]), Int(@starts[max_voices + lane]))
  growth = @starts[voice] + modes.size - end
  if growth > 0 {
    for row in reverse end..top { @shift(lane, row, row + growth) }
  } else if growth < 0 {
    for row in end..top { @shift(lane, row, row + growth) }
    for row in top + growth..top { @rows[row].put(lane, Mode {}) }
  }

  for index, mode in modes { @rows[@starts[voice] + index].put(lane, mode) }
  for later in voice + lanes..max_voices + lanes by lanes {
    @starts[later] = u8(@starts[later] + growth)
  }

  @height = 0
  for height in @starts[max_voices..] { @height = max(@height, height) }
}

inline fn Resonators.shift(edit self, lane: Lane, from: Int, to: Int) {
  (real, imaginary) = (@rows[from].real[lane], @rows[from].imaginary[lane])
  mode = Mode {
    cosine: @rows[from].cosine[lane],
    sine: @rows[from].sine[lane],
    gain: @rows[from].gain[lane],
  }

  @rows[to].put(lane, mode, real, imaginary)
}

// This happens between runs, so any strike has landed. It's forgotten here because the row may now
// be above the tallest stack, where the end of the tick won't reach it.
inline fn Modes.put(edit self, lane: Lane, mode: Mode, real: F32 = 0.0, imaginary: F32 = 0.0) {
  @real[lane] = real
  @imaginary[lane] = imaginary
  @cosine[lane] = mode.cosine
  @sine[lane] = mode.sine
  @gain[lane] = mode.gain
  @struck_at[lane] = tick
}

// Strikes a voice that has modes, at a sample of this tick which is in the next run.
pub inline fn Resonators.strike(edit self, voice: Voice, sample: i32, size: F32) {
  // The last mode is struck again in place of those that it lacks, to save a branch.
  edit rows = @rows[@starts[voice]..@starts[voice + lanes]]
  if rows.is_empty() { panic("a voice that slips is in use") }
  for index in 0..max_tones {
    edit row = rows[min(index, rows.size - 1)]
    row.strike[voice % lanes] = size
    row.struck_at[voice % lanes] = sample
  }
}

// Runs one sample for each row of `mix`, starting at a sample of this tick, and adds each lane's
// sound to it. A strike is heard in its own sample, where it adds itself times each mode's gain.
pub simd fn Resonators.run(edit self, start: Size, edit mix: [Row]) {
  require start + mix.size <= tick

  // This is the hot loop. With two samples at a time, the multipliers never wait for a load or for
  // each other, and AVX2 still has enough registers.
  edit rows = @rows[..@height]
  for pair in 0..mix.size / 2 {
    var first = mix[2 * pair], second = mix[2 * pair + 1]
    for edit row in rows {
      var real = row.real, imaginary = row.imaginary
      row.step(i32(start + 2 * pair), edit real, edit imaginary, edit first)
      row.step(i32(start + 2 * pair + 1), edit real, edit imaginary, edit second)
      row.real = real
      row.imaginary = imaginary
    }

    mix[2 * pair] = first
    mix[2 * pair + 1] = second
  }

  if mix.size % 2 == 1 {
    var last = mix[mix.size - 1]
    for edit row in rows {
      var real = row.real, imaginary = row.imaginary
      row.step(i32(start + mix.size - 1), edit real, edit imaginary, edit last)
      row.real = real
      row.imaginary = imaginary
    }

    mix[mix.size - 1] = last
  }
}

// The state is passed apart from its row, so that it stays in registers between samples.
inline fn Modes.step(self, sample: i32, edit real: Row, edit imaginary: Row, edit sum: Row) {
  for k in 0..lanes {
    strike = if @struck_at[k] == sample { @strike[k] } else { 0.0 }
    turned = real[k] * @sine[k]
    real[k] = real[k].mul_add(@cosine[k], (-imaginary[k]).mul_add(@sine[k], strike))
    imaginary[k] = imaginary[k].mul_add(@cosine[k], turned)
    sum[k] = real[k].mul_add(@gain[k], sum[k])
  }
}

// Forgets the tick's strikes, and silences the modes that are too faint to hear.
pub simd fn Resonators.end_tick(edit self) {
  for edit row in @rows[..@height] {
    row.struck_at = not_struck
    for k in 0..lanes {
      is_faint = row.real[k].abs() + row.imaginary[k].abs() < faintest
      row.real[k] = if is_faint { 0.0 } else { row.real[k] }
      row.imaginary[k] = if is_faint { 0.0 } else { row.imaginary[k] }
    }
  }
}

inline fn Resonators.rows_of(self, voice: Voice) -> [Modes] {
  @rows[@starts[voice]..@starts[voice + lanes]]
}

pub fn Resonators.is_silent(self, voice: Voice) -> Bool {
  lane = voice % lanes
  @rows_of(voice).all(row => row.real[lane] == 0.0 and row.imaginary[lane] == 0.0)
}

// What a voice added to the last sample.
pub fn Resonators.last_sample(self, voice: Voice) -> F32 {
  var sample: F32 = 0.0
  for row in @rows_of(voice) { sample += row.real[voice % lanes] * row.gain[voice % lanes] }
  sample
}

// Finds the sum of the squares of each voice's amplitudes, with voice v in row `v / lanes`.
pub simd fn Resonators.measure(self, edit powers: [Row]) {
  require powers.size <= max_voices / lanes

  for level, edit power in powers {
    var start = [i32(0); lanes], end = [i32(0); lanes], sum = zeros
    for k in 0..lanes {
      start[k] = @starts[level * lanes + k]
      end[k] = @starts[(level + 1) * lanes + k]
    }

    var lowest = i32(@height), highest: i32 = 0
    for k in 0..lanes {
      lowest = min(lowest, start[k])
      highest = max(highest, end[k])
    }

    for index in lowest..highest {
      row = @rows[index]
      for k in 0..lanes {
        size = row.real[k] * row.real[k] + row.imaginary[k] * row.imaginary[k]
        is_own = (start[k] <= index) & (index < end[k])
        sum[k] = if is_own { sum[k] + row.gain[k] * row.gain[k] * size } else { sum[k] }
      }
    }

    power = sum
  }
}
