// The stick-and-slip model, with one object in each lane.
//
// While an object's surfaces are caught, its motion strains them. When the strain passes what their
// grip can hold under the pressure, they slip. That strikes the object's tones, and after a short
// slide the surfaces catch on a new spot, with a new grip. So slow motion pops, and as it quickens
// the pops run together into a groan, and then a squeal.

import masks
import ./materials { SampleRate }
import ./rows { Offset, Row, greater, lanes, lesser, tick, zeros }
import ./voices { Voice, Voices, group_size, max_voices }

pub type Speed = F32 where -1.0 <= it <= 1.0
pub type Pressure = F32 where 0.0 <= it <= 1.0

// Anything less is rest. A game's damping seldom reaches zero, and would hold a voice forever.
const least_speed: F32 = 0.0001
const least_pressure: F32 = 0.001

// The strain that full speed adds in a second. A smooth surface at full pressure holds about 1.
const strain_a_second: F32 = 1000.0

// A slide takes half a millisecond, which is what limits the pitch of a squeal.
const slides_a_second = 2000

// Each new grip is 1, plus a drift that wanders from slip to slip and bends the pitch, plus a
// jitter that makes it rasp. The two limits add up to less than 1, so a grip is always positive.
const drift_step: F32 = 0.15
const max_drift: F32 = 0.4
const max_jitter: F32 = 0.3

// A number of samples, up to the longest slide.
pub type Wait = i32 where 0 <= it <= 96

// What the model needs to know of the sample rate.
pub type Pace { rate: F32, pub readonly slide: Wait } where slide > 0

pub fn Pace.new(rate: SampleRate) -> Pace {
  Pace { rate: F32(rate), slide: i32(rate.ceil_div(slides_a_second)) }
}

pub data Motion { speed: Speed, pressure: Pressure }

pub fn is_still(speed: F32) -> Bool { speed.abs() < least_speed }

pub fn Motion.is_rest(self) -> Bool { is_still(@speed) or @pressure < least_pressure }

// What a motion does to an object's surfaces.
pub data Drive {
  pull: F32,   // The strain that's added at each sample.
  load: F32,   // The strain that a grip of 1 can hold.
  force: F32,  // How hard a slip from a grip of 1 strikes the tones.
  power: F32,  // The power of those strikes, for each sample, at an average grip.
}

// This is for a motion that isn't rest.
pub inline fn Motion.drive(self, roughness: F32, pace: Pace) -> Drive {
  pull = @speed.abs() * strain_a_second / pace.rate
  load = @pressure * (1.0 + 3.0 * roughness)
  force = @pressure * @speed.abs().sqrt()
  power = force * force / (F32(pace.slide) + load / pull)
  Drive { pull, load, force, power }
}

// The state of one object's surfaces. The object keeps it while it has no voice, so that many small
// nudges add up to a slip.
pub data Contact {
  seed: u32,
  is_backward: Bool = false,
  strain: F32 = 0.0,  // In the direction of the last motion.
  grip: F32 = 1.0,
  drift: F32 = 0.0,
  sliding: u8 = 0,  // The samples until the surfaces catch again.
}

// No strain is enough to slip under this load, so a lane at rest needs no test of its own.
const resting_load: F32 = F32.infinity()

// What each lane needs at every sample. Voice v is lane `v % lanes` of row `v / lanes`.
type Strains {
  strain: Row = zeros,
  pull: Row = zeros,
  hold: Row = [resting_load; lanes],  // The grip times the load, which is the most strain it holds.
  sliding: [Wait; lanes] = [0; lanes],
}

// What a voice needs only when it's moved or it slips.
type Surface {
  seed: u32 = 0,
  direction: F32 = 1.0,
  grip: F32 = 1.0,
  drift: F32 = 0.0,
  roughness: F32 = 0.0,
  load: F32 = resting_load,
  force: F32 = 0.0,
}

// The rows of a group run side by side. Each step waits for the one before, so one row alone would
// leave the processor idle most of the time.
const abreast = group_size / lanes

pub type Friction { rows: List<Strains>, surfaces: List<Surface> }

pub fn Friction.new(voices: Size) -> Friction {
  require voices <= max_voices

  Friction {
    rows: List.filled(voices.ceil_div(group_size) * abreast, Strains {}),
    surfaces: List.filled(voices, Surface {}),
  }
}

// Puts an object in a voice, at rest.
pub fn Friction.put(edit self, voice: Voice, contact: Contact, roughness: F32) {
  @rest(voice)
  @rows[voice / lanes].strain[voice % lanes] = contact.strain
  @rows[voice / lanes].sliding[voice % lanes] = contact.sliding
  @surfaces[voice] = Surface {
    seed: contact.seed,
    direction: if contact.is_backward { -1.0 } else { 1.0 },
    grip: contact.grip,
    drift: contact.drift,
    roughness,
  }
}

pub fn Friction.contact(self, voice: Voice) -> Contact {
  surface = @surfaces[voice]
  Contact {
    seed: surface.seed,
    is_backward: surface.direction < 0.0,
    strain: @rows[voice / lanes].strain[voice % lanes],
    grip: surface.grip,
    drift: surface.drift,
    sliding: u8(@rows[voice / lanes].sliding[voice % lanes]),
  }
}

// Sets a motion that isn't rest, and returns the power of the strikes that it will make.
pub inline fn Friction.move(edit self, voice: Voice, motion: Motion, pace: Pace) -> F32 {
  edit surface = @surfaces[voice]
  edit row = @rows[voice / lanes]
  drive = motion.drive(surface.roughness, pace)

  // An object that turns back has to undo its strain first, so one that only trembles is silent.
  direction = F32(1).copysign(motion.speed)
  row.strain[voice % lanes] *= surface.direction * direction
  row.pull[voice % lanes] = drive.pull
  row.hold[voice % lanes] = surface.grip * drive.load
  surface.direction = direction
  surface.load = drive.load
  surface.force = drive.force
  drive.power
}

pub fn Friction.rest(edit self, voice: Voice) {
  @rows[voice / lanes].pull[voice % lanes] = 0.0
  @rows[voice / lanes].hold[voice % lanes] = resting_load
}

// Runs every voice that's in use for some samples, and returns those that slipped. Each of them
// then needs a call of `slip`. A run is so short that a slide outlasts it, so none slips twice.
pub simd fn Friction.run(edit self, in_use: Voices, slide: Wait, samples: Wait) -> Voices {
  require samples <= slide + 1, samples <= tick

  var slipped = Voices {}
  for group in 0..@rows.size / abreast {
    if in_use.groups[group] == 0 { continue }
    slipped.groups[group] =
      strain_until_slip(edit @rows[group * abreast..(group + 1) * abreast], slide, samples)
  }

  slipped
}

inline fn strain_until_slip(edit group: [Strains], slide: Wait, samples: Wait) -> u64 {
  require group.size == abreast, samples <= slide + 1, samples <= tick

  // Each lane has its own clock, which is the next sample at which it strains.
  var strain = [zeros; abreast], clock: [[Wait; lanes]; abreast] = [[0; lanes]; abreast]
  for r in 0..abreast {
    strain[r] = group[r].strain
    clock[r] = group[r].sliding
  }

  // Each sample's pull has to be added by itself, to round as the plain version's does. But strain
  // only grows, so if a lane holds at the end of a stride, it held all the way. One that doesn't
  // goes back, and the strides halve until it stands just before its slip.
  var left = samples
  while left > 0 {
    decreases left

    stride = (left + 1) / 2
    left -= stride
    var ahead = copy strain
    for _ in 0..stride {
      for r in 0..abreast {
        for k in 0..lanes { ahead[r][k] += group[r].pull[k] }
      }
    }

    for r in 0..abreast {
      for k in 0..lanes {
        holds = (clock[r][k] <= samples - stride) & (ahead[r][k] <= group[r].hold[k])
        strain[r][k] = if holds { ahead[r][k] } else { strain[r][k] }
        clock[r][k] = if holds { clock[r][k] + stride } else { clock[r][k] }
      }
    }
  }

  // A lane whose clock has stopped short slips there, and begins its slide.
  var slipped: u64 = 0
  for r in 0..abreast {
    group[r].strain = strain[r]
    slipped |= u64(masks.bitmask_x16(k => clock[r][k] < samples)) << (r * lanes)
    for k in 0..lanes {
      group[r].sliding[k] =
        clock[r][k] - samples + (if clock[r][k] < samples { slide + 1 } else { 0 })
    }
  }

  slipped
}

// How hard a slip struck the tones, and at which sample of its run.
pub data Strike { size: F32, sample: Offset }

// Finishes a voice's slip in the last run, by catching its surfaces on a new spot.
pub inline fn Friction.slip(edit self, voice: Voice, slide: Wait, samples: Wait) -> Strike {
  edit surface = @surfaces[voice]
  edit row = @rows[voice / lanes]
  lane = voice % lanes
  strike = Strike {
    size: surface.grip * surface.force,
    sample: u8(row.sliding[lane] + samples - (slide + 1)),
  }

  // The part of that sample's pull that came after the slip is carried over. Otherwise a high pitch
  // would move in steps, from one whole number of samples to the next.
  row.strain[lane] = lesser(row.strain[lane] + row.pull[lane] - row.hold[lane], row.pull[lane])

  surface.seed = surface.seed *% 1_664_525 +% 1_013_904_223
  bump = F32(i32.wrap(surface.seed)) / 2_147_483_648.0 * surface.roughness
  surface.drift = greater(lesser(surface.drift + drift_step * bump, max_drift), -max_drift)
  surface.grip = 1.0 + surface.drift + max_jitter * bump
  row.hold[lane] = surface.grip * surface.load
  strike
}
