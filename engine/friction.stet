// The stick-and-slip model, with one object in each lane.
//
// While an object's surfaces are caught, its motion strains them. When the strain passes what their
// grip can hold under the pressure, they slip. That strikes the object's tones, and after a short
// slide the surfaces catch on a new spot, with a new grip. So slow motion pops, and as it quickens
// the pops run together into a groan, and then a squeal.

import ./materials { SampleRate }
import ./rows { Lane, Row, lanes, tick, zeros }

pub type Speed = F32 where -1.0 <= it <= 1.0
pub type Pressure = F32 where 0.0 <= it <= 1.0

// Anything less is rest. A game's damping seldom reaches zero, and would hold a voice forever.
const least_speed: F32 = 0.0001
const least_pressure: F32 = 0.001

// The strain that full speed adds in a second. A smooth surface at full pressure holds about 1.
const strain_a_second: F32 = 1000.0

// A slide takes half a millisecond, which is what limits the pitch of a squeal.
const slides_a_second = 2000

// Each new grip is 1, plus a drift that wanders from slip to slip and bends the pitch, plus a
// jitter that makes it rasp. The two limits add up to less than 1, so a grip is always positive.
const drift_step: F32 = 0.15
const max_drift: F32 = 0.4
const max_jitter: F32 = 0.3

// A number of samples, up to the longest slide.
pub type Wait = i32 where 0 <= it <= 96

pub fn slide_samples(rate: SampleRate) -> Wait { i32(rate.ceil_div(slides_a_second)) }

pub data Motion { speed: Speed, pressure: Pressure }

pub fn Motion.is_rest(self) -> Bool { @speed.abs() < least_speed or @pressure < least_pressure }

// What a motion does to an object's surfaces.
pub data Drive {
  pull: F32,   // The strain that's added at each sample.
  load: F32,   // The strain that a grip of 1 can hold.
  force: F32,  // How hard a slip from a grip of 1 strikes the tones.
  power: F32,  // The power of those strikes, for each sample, at an average grip.
}

// This is for a motion that isn't rest.
pub inline fn Motion.drive(self, roughness: F32, rate: SampleRate) -> Drive {
  pull = @speed.abs() * strain_a_second / F32(rate)
  load = @pressure * (1.0 + 3.0 * roughness)
  force = @pressure * @speed.abs().sqrt()
  power = force * force / (F32(slide_samples(rate)) + load / pull)
  Drive { pull, load, force, power }
}

// The state of one object's surfaces. The object keeps it while it has no voice, so that many small
// nudges add up to a slip.
pub data Contact {
  seed: u32,
  is_backward: Bool = false,
  strain: F32 = 0.0,  // In the direction of the last motion.
  grip: F32 = 1.0,
  drift: F32 = 0.0,
  sliding: Wait = 0,  // The samples until the surfaces catch again.
}

// No strain is enough to slip under this load, so a lane at rest needs no test of its own.
const resting_load: F32 = F32.infinity()

// The fields of Contact and Drive, by lane. Each fills a row, to keep them all on cache lines.
pub type Friction {
  seed: [u32; lanes] = [0; lanes],
  direction: Row = [1.0; lanes],
  strain: Row = zeros,
  grip: Row = [1.0; lanes],
  drift: Row = zeros,
  sliding: [Wait; lanes] = [0; lanes],
  roughness: Row = zeros,
  pull: Row = zeros,
  load: Row = [resting_load; lanes],
  force: Row = zeros,
}

pub fn Friction.new() -> Friction { Friction {} }

pub fn Friction.put(edit self, lane: Lane, contact: Contact, roughness: F32) {
  @seed[lane] = contact.seed
  @direction[lane] = if contact.is_backward { -1.0 } else { 1.0 }
  @strain[lane] = contact.strain
  @grip[lane] = contact.grip
  @drift[lane] = contact.drift
  @sliding[lane] = contact.sliding
  @roughness[lane] = roughness
}

pub fn Friction.contact(self, lane: Lane) -> Contact {
  Contact {
    seed: @seed[lane],
    is_backward: @direction[lane] < 0.0,
    strain: @strain[lane],
    grip: @grip[lane],
    drift: @drift[lane],
    sliding: @sliding[lane],
  }
}

// Sets a lane's motion, and returns the power of the strikes that it will make.
pub inline fn Friction.move(edit self, lane: Lane, motion: Motion, rate: SampleRate) -> F32 {
  if motion.is_rest() {
    @rest(lane)
    return 0.0
  }

  drive = motion.drive(@roughness[lane], rate)

  // An object that turns back has to undo its strain first, so one that only trembles is silent.
  direction = F32(1).copysign(motion.speed)
  @strain[lane] *= @direction[lane] * direction
  @direction[lane] = direction
  @pull[lane] = drive.pull
  @load[lane] = drive.load
  @force[lane] = drive.force
  drive.power
}

pub fn Friction.rest(edit self, lane: Lane) {
  @pull[lane] = 0.0
  @load[lane] = resting_load
}

// The rows that run side by side. Each step waits for the one before, so one row alone would leave
// the processor idle most of the time.
pub const abreast = 4

// What each lane did in a run: how hard it struck, or 0 if it didn't slip, and at which sample.
pub data Strikes { size: Row = zeros, sample: [Wait; lanes] = [0; lanes] }

// Runs every lane for some samples. A run is so short that a slide outlasts it, so a lane slips at
// most once, and the costly part is done once in a run instead of at each sample.
pub inline fn run(edit group: [Friction], slide: Wait, samples: Wait, edit strikes: [Strikes]) {
  require group.size == abreast, strikes.size == abreast, samples <= slide + 1, samples <= tick

  // Each lane has its own clock, which is the next sample at which it strains.
  var strain = [zeros; abreast], hold = [zeros; abreast]
  var clock: [[Wait; lanes]; abreast] = [[0; lanes]; abreast]
  for r in 0..abreast {
    for k in 0..lanes {
      strain[r][k] = group[r].strain[k]
      hold[r][k] = group[r].grip[k] * group[r].load[k]
      clock[r][k] = group[r].sliding[k]
    }
  }

  // Each sample's pull has to be added by itself, to round as the plain version's does. But strain
  // only grows, so if a lane holds at the end of a stride, it held all the way. One that doesn't
  // goes back, and the strides halve until it stands just before its slip.
  var left = samples
  while left > 0 {
    decreases left

    stride = (left + 1) / 2
    left -= stride
    var ahead = copy strain
    for _ in 0..stride {
      for r in 0..abreast {
        for k in 0..lanes { ahead[r][k] += group[r].pull[k] }
      }
    }

    for r in 0..abreast {
      for k in 0..lanes {
        holds = (clock[r][k] <= samples - stride) & (ahead[r][k] <= hold[r][k])
        strain[r][k] = if holds { ahead[r][k] } else { strain[r][k] }
        clock[r][k] = if holds { clock[r][k] + stride } else { clock[r][k] }
      }
    }
  }

  // A lane whose clock has stopped short slips there. Each works out a slip whether or not it has
  // one, since a branch would be a coin toss.
  for r in 0..abreast {
    edit row = group[r]
    for k in 0..lanes {
      slips = clock[r][k] < samples
      excess = strain[r][k] + row.pull[k] - hold[r][k]
      seed = row.seed[k] *% 1_664_525 +% 1_013_904_223
      bump = F32(i32.wrap(seed)) / 2_147_483_648.0 * row.roughness[k]
      drift = greater(lesser(row.drift[k] + drift_step * bump, max_drift), -max_drift)

      strikes[r].sample[k] = clock[r][k]
      strikes[r].size[k] = if slips { row.grip[k] * row.force[k] } else { 0.0 }

      // The part of this sample's pull that came after the slip is carried over. Otherwise a high
      // pitch would move in steps, from one whole number of samples to the next.
      row.strain[k] = if slips { lesser(excess, row.pull[k]) } else { strain[r][k] }
      row.sliding[k] = clock[r][k] - samples + (if slips { slide + 1 } else { 0 })
      row.seed[k] = if slips { seed } else { row.seed[k] }
      row.drift[k] = if slips { drift } else { row.drift[k] }
      row.grip[k] = if slips { 1.0 + drift + max_jitter * bump } else { row.grip[k] }
    }
  }
}

// These are one instruction each, where `min` and `max` take more to pass a NaN on.
inline fn lesser(a: F32, b: F32) -> F32 {
  if a < b { a } else { b }
}

inline fn greater(a: F32, b: F32) -> F32 {
  if a > b { a } else { b }
}
