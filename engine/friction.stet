// The stick-and-slip model, with one object in each lane.
//
// While an object's surfaces are caught, its motion strains them. When the strain passes what their
// grip can hold under the pressure, they slip. That strikes the object's tones, and after a short
// slide the surfaces catch on a new spot, with a new grip. So slow motion pops, and as it quickens
// the pops run together into a groan, and then a squeal.

part proofs/friction

import masks
import ./materials { SampleRate }
import ./rows { Offset, Row, greater, lanes, lesser, tick, zeros }
import ./rubbing { Rubbing, strained }
import ./voices { Voice, Voices, group_size, max_groups, max_voices }

pub type Speed = F32 where -1.0 <= it <= 1.0
pub type Pressure = F32 where 0.0 <= it <= 1.0

// Anything less is rest. A game's damping seldom reaches zero, and would hold a voice forever.
const least_speed: F32 = 0.0001
const least_pressure: F32 = 0.001

// The strain that full speed adds in a second. A smooth surface at full pressure holds about 1.
const strain_a_second: F32 = 1000.0

// A slide takes half a millisecond, which is what limits the pitch of a squeal.
const slides_a_second = 2000

// Each new grip is 1, plus a drift that wanders from slip to slip and bends the pitch, plus a
// jitter that makes it rasp. The two limits add up to less than 1, so a grip is always positive.
const drift_step: F32 = 0.15
const max_drift: F32 = 0.4
const max_jitter: F32 = 0.3

// A number of samples, up to the longest slide.
pub type Wait = i32 where 0 <= it <= 96

// What the model needs to know of the sample rate.
pub type Pace { pub readonly rate: F32, pub readonly slide: Wait } where slide > 0
  claim 8000.0 <= @rate <= 192_000.0

pub fn Pace.new(rate: SampleRate) -> Pace {
  claim result.rate == F32(rate) and result.slide == rate.ceil_div(2000)

  Pace { rate: F32(rate), slide: i32(rate.ceil_div(slides_a_second)) }
}

pub data Motion {
  speed: Speed,
  pressure: Pressure,

  // How far the object has gone to and fro without a slip, in strain, or infinity after a second.
  trembled: F32 = 0.0,
}

pub fn is_still(speed: F32) -> Bool { speed.abs() < least_speed }

pub fn Motion.is_rest(self) -> Bool {
  claim result == (-0.0001 < @speed < 0.0001 or @pressure < 0.001)

  is_still(@speed) or @pressure < least_pressure
}

// What a motion does to an object's surfaces.
pub data Drive {
  pull: F32,   // The strain that's added at each sample.
  load: F32,   // The strain that a grip of 1 can hold.
  force: F32,  // How hard a slip from a grip of 1 strikes the tones.
  power: F32,  // The power of those strikes, for each sample, at an average grip.
}

// This is for a motion that isn't rest.
pub inline fn Motion.drive(self, roughness: F32, pace: Pace) -> Drive {
  claim if not @is_rest() { 0.0 < result.pull <= 1.0 }
  claim if not @is_rest() and 0.0 <= roughness <= 1.0 { 0.0 <= result.power <= 1.0 }
  claim if not @is_rest() and 0.0 <= roughness <= 1.0 and @trembled == F32.infinity() {
    result.power == 0.0
  }

  pull = @speed.abs() * strain_a_second / pace.rate
  load = @pressure * (1.0 + 3.0 * roughness)
  force = @pressure * @speed.abs().sqrt()

  // An object that's trembling is expected to go as far for each slip as it has gone without one.
  straining = greater(@trembled, load) / pull
  prove if not @is_rest() and 0.0 <= roughness <= 1.0 { straining >= 0.0 }
  prove 0.0 <= force * force <= 1.0
  proof spreading_only_weakens(force * force, F32(pace.slide), straining)
  power = force * force / (F32(pace.slide) + straining)
  Drive { pull, load, force, power }
}

// The state of one object's surfaces, and what its motion is doing to them. The object keeps it
// while it has no voice, so that its strain can go on following its motion.
pub type Contact {
  pub readonly seed: u32,  // It changes at each slip, heard or lost, and at no other time.
  is_backward: Bool = false,
  strain: F32 = 0.0,  // In the direction of the last motion.
  grip: F32 = 1.0,
  drift: F32 = 0.0,
  sliding: u8 = 0,  // The samples until the surfaces catch again.
  pub readonly pull: F32 = 0.0,
  load: F32 = resting_load,
}
  claim not @strain.is_nan() and @sliding <= 96

pub fn Contact.new(seed: u32) -> Contact { Contact { seed } }

pub spec fn Contact.is_fresh(self) -> Bool {
  @strain == 0.0 and @grip == 1.0 and @drift == 0.0 and @sliding == 0 and @is_at_rest()
}

pub inline fn Contact.is_at_rest(self) -> Bool { @pull == 0.0 }

// Whether it's what these surfaces keep when they lose their voice.
pub spec fn Contact.is_of(self, plain: Rubbing) -> Bool {
  identical((@seed, @strain, @grip, @drift), (plain.seed, plain.strain, plain.grip, plain.drift))
    and identical((@pull, @load), (plain.pull, plain.load))
    and @sliding == plain.sliding
    and @is_backward == (plain.direction < 0.0)
}

// The surfaces in the plain version, at rest.
pub spec fn Contact.plain(self, roughness: F32) -> Rubbing {
  Rubbing {
    strain: @strain,
    sliding: @sliding,
    seed: @seed,
    grip: @grip,
    drift: @drift,
    direction: if @is_backward { -1.0 } else { 1.0 },
    roughness,
    pull: 0.0,
    load: F32.infinity(),
    force: 0.0,
  }
}

// The same, with their motion. They have no force, since there's nothing for a slip to strike.
pub spec fn Contact.moving(self, roughness: F32) -> Rubbing {
  Rubbing { ..@plain(roughness), pull: @pull, load: @load }
}

// Sets the motion of an object that has no voice.
pub inline fn Contact.move(edit self, motion: Motion, roughness: F32, pace: Pace) {
  if motion.is_rest() {
    @pull = 0.0
    return
  }

  drive = motion.drive(roughness, pace)
  is_backward = motion.speed < 0.0
  @strain *= direction_of(@is_backward) * direction_of(is_backward)
  prove not @strain.is_nan()
  @is_backward = is_backward
  @pull = drive.pull
  @load = drive.load
}

inline fn direction_of(is_backward: Bool) -> F32 {
  if is_backward { -1.0 } else { 1.0 }
}

// Follows that motion for some samples. If it goes far enough to slip, the slip is lost, but the
// surfaces still catch on a new spot.
pub inline fn Contact.run(edit self, samples: Int, roughness: F32) {
  require samples >= 0

  if @is_at_rest() { return }
  if samples <= @sliding {
    @sliding -= u8(samples)
    return
  }

  (gathered, hold) = (@pull * F32(samples - @sliding), @grip * @load)
  @strain += gathered
  @sliding = 0
  if @strain <= hold { return }

  // If the pressure has been let off, it slipped at once, and that freed all its earlier strain.
  beyond = lesser(@strain - hold, gathered)
  @grip = next_grip(edit @seed, edit @drift, roughness)
  @strain = if beyond <= @grip * @load { beyond } else { 0.0 }
}

// The grip of the spot that surfaces catch on after a slip.
inline fn next_grip(edit seed: u32, edit drift: F32, roughness: F32) -> F32 {
  seed = seed *% 1_664_525 +% 1_013_904_223
  bump = F32(i32.wrap(seed)) / 2_147_483_648.0 * roughness
  drift = greater(lesser(drift + drift_step * bump, max_drift), -max_drift)
  1.0 + drift + max_jitter * bump
}

// No strain is enough to slip under this load, so a lane at rest needs no test of its own.
const resting_load: F32 = F32.infinity()

// What each lane needs at every sample. Voice v is lane `v % lanes` of row `v / lanes`.
type Strains {
  strain: Row = zeros,
  pull: Row = zeros,
  hold: Row = [resting_load; lanes],  // The grip times the load, which is the most strain it holds.
  sliding: [Wait; lanes] = [0; lanes],
}
  claim every k in 0..lanes {
    not @strain[k].is_nan()
      and 0.0 <= @pull[k] <= 1.0
      and if @pull[k] == 0.0 { @hold[k] == resting_load }
  }

// What a voice needs only when it's moved or it slips.
type Surface {
  seed: u32 = 0,
  direction: F32 = 1.0,
  grip: F32 = 1.0,
  drift: F32 = 0.0,
  roughness: F32 = 0.0,
  load: F32 = resting_load,
  force: F32 = 0.0,
}
  claim @direction == 1.0 or @direction == -1.0

// The rows of a group run side by side. Each step waits for the one before, so one row alone would
// leave the processor idle most of the time.
const abreast = group_size / lanes

pub type Friction { rows: List<Strains>, surfaces: List<Surface> }
  claim @surfaces.size <= max_voices and @rows.size == @surfaces.size.ceil_div(group_size) * abreast

  // Only a voice's lane moves, and what it can hold is never out of date.
  claim every voice in 0..@rows.size * lanes {
    if @rows[voice / lanes].pull[voice % lanes] != 0.0 {
      voice < @surfaces.size
        and identical(
          @rows[voice / lanes].hold[voice % lanes],
          @surfaces[voice].grip * @surfaces[voice].load,
        )
    }
  }

pub fn Friction.voices(self) -> Size { @surfaces.size }

// A voice as the plain version has it.
pub spec fn Friction.plain(self, voice: Int) -> Rubbing {
  require 0 <= voice < @voices()

  (row, surface) = (@rows[voice / lanes], @surfaces[voice])
  Rubbing {
    strain: row.strain[voice % lanes],
    sliding: row.sliding[voice % lanes],
    pull: row.pull[voice % lanes],
    seed: surface.seed,
    grip: surface.grip,
    drift: surface.drift,
    direction: surface.direction,
    roughness: surface.roughness,
    load: surface.load,
    force: surface.force,
  }
}

pub spec fn Friction.differs_only_at(self, voice: Int, before: Friction) -> Bool {
  @voices() == before.voices() and every other in 0..@voices() {
    other == voice or identical(@plain(other), before.plain(other))
  }
}

pub fn Friction.new(voices: Size) -> Friction {
  require voices <= max_voices

  claim result.voices() == voices
  claim every voice in 0..voices { result.plain(voice).is_at_rest() }

  Friction {
    rows: List.filled(voices.ceil_div(group_size) * abreast, Strains {}),
    surfaces: List.filled(voices, Surface {}),
  }
}

// Puts an object in a voice, at rest.
pub fn Friction.put(edit self, voice: Voice, contact: Contact, roughness: F32) {
  require voice < @voices()

  claim @differs_only_at(voice, old self) and identical(@plain(voice), contact.plain(roughness))

  @rest(voice)
  @rows[voice / lanes].strain[voice % lanes] = contact.strain
  @rows[voice / lanes].sliding[voice % lanes] = contact.sliding
  @surfaces[voice] = Surface {
    seed: contact.seed,
    direction: direction_of(contact.is_backward),
    grip: contact.grip,
    drift: contact.drift,
    roughness,
  }
}

pub fn Friction.contact(self, voice: Voice) -> Contact {
  require voice < @voices()

  claim result.is_of(@plain(voice))

  surface = @surfaces[voice]
  Contact {
    seed: surface.seed,
    is_backward: surface.direction < 0.0,
    strain: @rows[voice / lanes].strain[voice % lanes],
    grip: surface.grip,
    drift: surface.drift,
    sliding: u8(@rows[voice / lanes].sliding[voice % lanes]),
    pull: @rows[voice / lanes].pull[voice % lanes],
    load: surface.load,
  }
}

// Sets a motion that isn't rest, and returns the power of the strikes that it will make.
internal inline fn Friction.move(edit self, voice: Voice, motion: Motion, pace: Pace) -> F32 {
  require voice < @voices()
  proved require not motion.is_rest()

  claim @differs_only_at(voice, old self) and not @plain(voice).is_at_rest()
  claim identical(
    @plain(voice),
    (old self).plain(voice).moved(motion.speed, motion.pressure, pace.rate),
  )
  claim identical(result, motion.drive((old self).plain(voice).roughness, pace).power)

  edit surface = @surfaces[voice]
  edit row = @rows[voice / lanes]
  drive = motion.drive(surface.roughness, pace)

  // An object that turns back has to undo its strain first, so one that only trembles is silent.
  direction = F32(1).copysign(motion.speed)
  row.strain[voice % lanes] *= surface.direction * direction
  row.pull[voice % lanes] = drive.pull
  row.hold[voice % lanes] = surface.grip * drive.load
  surface.direction = direction
  surface.load = drive.load
  surface.force = drive.force
  drive.power
}

pub fn Friction.rest(edit self, voice: Voice) {
  require voice < @voices()

  claim @differs_only_at(voice, old self)
  claim identical(@plain(voice), Rubbing { ..(old self).plain(voice), pull: 0.0 })

  @rows[voice / lanes].pull[voice % lanes] = 0.0
  @rows[voice / lanes].hold[voice % lanes] = resting_load
}

// Runs every voice that's in use for some samples, and returns those that slipped. Each of them
// then needs a call of `slip`. A run is so short that a slide outlasts it, so none slips twice.
pub simd fn Friction.run(edit self, in_use: Voices, slide: Wait, samples: Wait) -> Voices {
  require samples <= slide + 1, samples <= tick

  claim never panics
  claim @voices() == (old self).voices()
  claim every voice in 0..@voices() { identical(@plain(voice).pull, (old self).plain(voice).pull) }

  // What's at rest never slips.
  claim every voice in 0..max_voices {
    if result.has(voice) { voice < @voices() and not @plain(voice).is_at_rest() }
  }

  // A voice slips if and when the plain version does, and ends as that does.
  claim every voice in 0..@voices() {
    if result.has(voice) {
      (old self).plain(voice).is_slipping_as(@plain(voice), samples, slide)
    } else if in_use.has(voice) {
      (old self).plain(voice).holds_to(@plain(voice), samples, slide)
    }
  } by {
    has_run_as_plain(self, old self, voice, result.has(voice), slide, samples)
  }

  var slipped = Voices {}
  for group in 0..@rows.size / abreast {
    invariant @rows.size == old @rows.size
    invariant every later in group..max_groups { slipped.groups[later] == 0 }
    invariant every r in 0..@rows.size {
      if r < group * abreast and in_use.groups[r / abreast] != 0 {
        @rows[r].has_run(old @rows[r], slipped.groups[r / abreast], r % abreast, slide, samples)
      } else {
        identical(@rows[r], old @rows[r]) and slipped.groups[r / abreast] == 0
      }
    }

    if in_use.groups[group] == 0 { continue }
    slipped.groups[group] =
      strain_until_slip(edit @rows[group * abreast..(group + 1) * abreast], slide, samples)
  }

  slipped
}

inline fn strain_until_slip(edit group: [Strains], slide: Wait, samples: Wait) -> u64 {
  require group.size == abreast, samples <= slide + 1, samples <= tick

  claim every r in 0..abreast { group[r].has_run(old group[r], result, r, slide, samples) }

  // Each lane has its own clock, which is the next sample at which it strains.
  var strain = [zeros; abreast], clock: [[Wait; lanes]; abreast] = [[0; lanes]; abreast]
  for r in 0..abreast {
    strain[r] = group[r].strain
    clock[r] = group[r].sliding
  }

  // Each sample's pull has to be added by itself, to round as the plain version's does. But strain
  // only grows, so if a lane holds at the end of a stride, it held all the way. One that doesn't
  // goes back, and the strides halve until it stands just before its slip.
  var left = samples
  while left > 0 {
    invariant every r in 0..abreast { group[r].is_within(left, clock[r], strain[r], samples) }
    decreases left

    stride = (left + 1) / 2
    var ahead = copy strain
    for step in 0..stride {
      invariant every r in 0..abreast {
        every k in 0..lanes {
          identical(ahead[r][k], strained(strain[r][k], group[r].pull[k], step))
        }
      }

      for r in 0..abreast {
        for k in 0..lanes { ahead[r][k] += group[r].pull[k] }
      }
    }

    spec (clock_before, strain_before) = (clock, strain)
    for r in 0..abreast {
      invariant every other in 0..abreast {
        if other < r {
          group[other].is_within(left - stride, clock[other], strain[other], samples)
        } else {
          clock[other] == clock_before[other] and identical(strain[other], strain_before[other])
        }
      }

      group[r].go_if_it_holds(
        stride,
        ahead[r],
        edit clock[r],
        edit strain[r],
        samples,
        proof_only(left),
      )
    }

    left -= stride
  }

  var slipped: u64 = 0
  for r in 0..abreast {
    invariant every later in r * lanes..group_size { not has_bit(slipped, later) }
    invariant every other in 0..abreast {
      if other < r {
        group[other].has_run(old group[other], slipped, other, slide, samples)
      } else {
        identical(group[other], old group[other])
      }
    }

    slipped = with_row(slipped, r, group[r].stop(clock[r], strain[r], slide, samples))
  }

  slipped
}

// Sets the bits of one row of a group.
inline fn with_row(bits: u64, r: Int, row: u16) -> u64 {
  require 0 <= r < abreast

  claim every k in 0..group_size {
    has_bit(result, k) == (has_bit(bits, k) or has_bit(row, k - r * lanes))
  }

  bits | (u64(row) << (r * lanes))
}

// Ends a run. A lane whose clock has stopped short slips there, and begins its slide. Returns a bit
// for each of those.
inline fn Strains.stop(
  edit self,
  clock: [Wait; lanes],
  strain: Row,
  slide: Wait,
  samples: Wait,
) -> u16 {
  require samples <= slide + 1
  proved require @is_within(0, clock, strain, samples)

  claim identical(@pull, old @pull) and identical(@hold, old @hold)
  claim every k in 0..lanes {
    @lane_has_run(old self, k, has_bit(result, k), slide, samples)
  }

  @strain = strain
  for k in 0..lanes {
    @sliding[k] = clock[k] - samples + (if clock[k] < samples { slide + 1 } else { 0 })
  }

  masks.bitmask_x16(k => clock[k] < samples)
}

// Takes a stride in each lane that has room for it, and holds the strain at its end.
inline fn Strains.go_if_it_holds(
  self,
  stride: Wait,
  ahead: Row,
  edit clock: [Wait; lanes],
  edit strain: Row,
  samples: Wait,
  left: ProofOnly<Int>,
) {
  proved require left > 0 and stride == (left + 1) / 2 and @is_within(left, clock, strain, samples)
  proved require every k in 0..lanes { identical(ahead[k], strained(strain[k], @pull[k], stride)) }

  claim @is_within(left - stride, clock, strain, samples)

  for k in 0..lanes {
    // Whether a lane goes or stays, its slip is then no more than `left - stride` samples ahead.
    invariant every j in 0..lanes {
      if j < k {
        @reaches(j, clock[j], strain[j], samples)
          and @stops_by(j, clock[j] + left - stride, samples)
      } else {
        clock[j] == old clock[j] and identical(strain[j], old strain[j])
      }
    }

    spec done = clock[k] - @sliding[k]
    proof rubbing.strains_add_up(@strain[k], @pull[k], done, stride)
    proof rubbing.strain_only_grows(@strain[k], @pull[k], done + stride, done + left - stride + 1)
    holds = (clock[k] <= samples - stride) & (ahead[k] <= @hold[k])
    strain[k] = if holds { ahead[k] } else { strain[k] }
    clock[k] = if holds { clock[k] + stride } else { clock[k] }
  }
}

// How hard a slip struck the tones, and at which sample of its run.
pub data Strike { size: F32, sample: Offset }

pub spec fn Friction.is_ready_to_slip(self, slipped: Voices, slide: Int, samples: Int) -> Bool {
  every voice in 0..max_voices {
    if slipped.has(voice) {
      voice < @voices()
        and not @plain(voice).is_at_rest()
        and 0 <= @plain(voice).slip_sample(samples, slide) < samples
    }
  }
}

// Finishes a voice's slip in the last run, by catching its surfaces on a new spot.
internal inline fn Friction.slip(edit self, voice: Voice, slide: Wait, samples: Wait) -> Strike {
  require voice < @voices()
  proved require not @plain(voice).is_at_rest()
  proved require 0 <= @plain(voice).slip_sample(samples, slide) < samples <= tick
  spec before = (old self).plain(voice)

  claim @differs_only_at(voice, old self)
    and identical(@plain(voice), before.slipped(before.sliding))
  claim identical(result.size, before.strike())
    and result.sample == before.slip_sample(samples, slide)

  edit surface = @surfaces[voice]
  edit row = @rows[voice / lanes]
  lane = voice % lanes
  strike = Strike {
    size: surface.grip * surface.force,
    sample: u8(row.sliding[lane] + samples - (slide + 1)),
  }

  // The part of that sample's pull that came after the slip is carried over. Otherwise a high pitch
  // would move in steps, from one whole number of samples to the next.
  row.strain[lane] = lesser(row.strain[lane] + row.pull[lane] - row.hold[lane], row.pull[lane])

  surface.grip = next_grip(edit surface.seed, edit surface.drift, surface.roughness)
  row.hold[lane] = surface.grip * surface.load
  strike
}
