// The plain version: one object and one sample at a time, with branches and no blocks. It calls
// nothing of the package's. Its sums are in F32 and in the package's order, because a slip that's
// a hair from its threshold has to round the same way to fall on the same sample.
import creaks { Material, Noise, Object }
import math { tau }

pub type Point = [F32; 3]

// An object is known by the order in which it was added, from 0.
pub data Slip { object: Int, sample: Int, loudness: F32, strength: F32, place: Point }

// A gain of 1 rounds nothing. Any other is worked out another way here, so its last bits may
// differ.
pub fn Slip.is_heard_as(self, noise: Noise, objects: [Object], are_placed: Bool) -> Bool {
  noise.object == objects[@object]
    and noise.sample == @sample
    and noise.loudness.is_near(@loudness, if are_placed { 0.000001 * @loudness } else { 0.0 })
    and noise.strength == @strength
    and [noise.place.x, noise.place.y, noise.place.z] == @place
}

// Mono, left and right.
pub type Channels = [F64; 3]

type Ring { cosine: F32, sine: F32, gain: F32, real: F32 = 0.0, imaginary: F32 = 0.0 }

type Thing {
  roughness: F32,
  rings: List<Ring>,
  energy: F32,
  seed: u32,
  is_moving: Bool = false,
  speed: F32 = 1.0,  // These two are from the last time that it moved.
  pressure: F32 = 1.0,
  strain: F32 = 0.0,
  grip: F32 = 1.0,
  drift: F32 = 0.0,
  sliding: Int = 0,
  cut_off_at: Int = 0,
  course: Course = Course {},
  place: Point? = none,
  gains: Channels = [1.0; 3],
  heading_for: [F32; 3] = [1.0; 3],
  steps_left: Int = 0,
  silent_at: Int? = none,  // When its fade ends, unless it has since played a sample in range.
}

// How a thing has been moved since it last slipped, with a voice or without.
type Course {
  has_slipped: Bool = false,
  moved_at: Int = 0,
  turns: Int = 0,
  trembled: F32 = 0.0,
  samples_trembled: Int = 0,
}

pub type PlainMixer {
  rate: Int,
  voices: List<Int?>,
  things: List<Thing> = [],
  now: Int = 0,
  listener: Point = [0.0; 3],
  right_ear: Point = [1.0, 0.0, 0.0],
  range: F32? = none,
  tail: Channels = [0.0; 3],
  tail_samples: Int = 0,
  own_tails: List<OwnTail> = [],
}

// What's left of a thing that was cut off as it faded out of range.
type OwnTail { heights: Channels, samples: Int }

pub fn PlainMixer.new(rate: Int, voices: Size) -> PlainMixer {
  PlainMixer { rate, voices: List.filled(voices, none) }
}

pub fn PlainMixer.add(edit self, material: Material) {
  rings = material.tones.map(tone => {
    angle = tau * F64(tone.hertz) / F64(@rate)
    shrink = F64(0.001).pow(1.0 / (F64(tone.decay) * F64(@rate)))
    Ring { cosine: F32(shrink * angle.cos()), sine: F32(shrink * angle.sin()), gain: tone.gain }
  })

  var energy: F32 = 0.0
  for tone in material.tones {
    energy += tone.gain * tone.gain * tone.decay * F32(@rate) / F32(1_000_000).ln()
  }

  seed = u32(@things.size + 1) *% 0x9e37_79b9
  @things.push(Thing { roughness: material.roughness, rings, energy, seed })
}

pub fn PlainMixer.remove(edit self, object: Int) {
  voice = @voices.find(object) else return
  @voices[voice] = none
  @cut_off(object)
}

pub fn PlainMixer.has_voice(self, object: Int) -> Bool { @voices.has(object) }

pub fn PlainMixer.move(edit self, object: Int, speed: F32, pressure: F32) {
  has_voice = @has_voice(object)
  if not has_voice { @things[object].rub_unheard(@now, @rate) }
  @things[object].catch_up(@now, @rate)
  if speed.abs() < 0.0001 or pressure < 0.001 {
    @things[object].is_moving = false
    return
  }

  @things[object].set_out(speed, pressure)
  if not has_voice {
    gains = @gains_for(object)
    power = @things[object].expected_power(@rate) * (gains[0] * gains[0])
    voice = @voices.find(none) else @drop_weaker_than((gains[0] > 0.0, power)) else return
    @voices[voice] = object
    @things[object].silent_at = none
    @things[object].stand_at(gains, @now)
  }
}

fn Thing.stand_at(edit self, gains: [F32; 3], now: Int) {
  @heading_for = gains
  @gains = [F64(gains[0]), F64(gains[1]), F64(gains[2])]
  @steps_left = 0
  if gains[0] == 0.0 { @silent_at = now }
}

pub fn PlainMixer.place(edit self, object: Int, place: Point?) {
  @things[object].place = place
  if @has_voice(object) { @head_for_gains(object) }
}

pub fn PlainMixer.move_listener(edit self, place: Point, right_ear: Point) {
  @listener = place
  @right_ear = right_ear
  for object in @voices.filter_map(voice => voice) { @head_for_gains(object) }
}

pub fn PlainMixer.set_range(edit self, range: F32?) {
  @range = range
  for object in @voices.filter_map(voice => voice) { @head_for_gains(object) }
}

fn PlainMixer.head_for_gains(edit self, object: Int) {
  gains = @gains_for(object)
  edit thing = @things[object]
  if gains == thing.heading_for { return }
  if thing.ringing_power().sqrt() < 0.0001 and (gains[0] == 0.0 or thing.heading_for[0] == 0.0) {
    thing.stand_at(gains, @now)
    return
  }

  var arrives_at = @now + @rate * 20 / 1000
  if gains[0] == 0.0 {
    arrives_at = thing.silent_at else arrives_at
    thing.silent_at = arrives_at
  }

  thing.heading_for = gains
  thing.steps_left = max(arrives_at - @now, 0)
}

fn PlainMixer.gains_for(self, object: Int) -> [F32; 3] {
  place = @things[object].place else @listener
  var distance_squared = 0.0, ear_squared = 0.0, along_ear = 0.0
  for axis in 0..3 {
    (gap, ear) = (F64(place[axis]) - F64(@listener[axis]), F64(@right_ear[axis]))
    distance_squared += gap * gap
    ear_squared += ear * ear
    along_ear += gap * ear
  }

  if @range is some(range) and F32(distance_squared.sqrt()) > range { return [0.0; 3] }

  level = 1.0 / max(distance_squared.sqrt(), 1.0)
  side = along_ear / ear_squared.sqrt() * level
  [F32(level), F32(level * (1.0 - 0.96 * side).sqrt()), F32(level * (1.0 + 0.96 * side).sqrt())]
}

fn Thing.pull(self, rate: Int) -> F32 { @speed.abs() * 1000.0 / F32(rate) }

fn Thing.load(self) -> F32 { @pressure * (1.0 + 3.0 * @roughness) }

// Runs the surfaces of a thing that has no voice up to now. Its strain is added all at once, to
// round as the package's does.
fn Thing.rub_unheard(edit self, now: Int, rate: Int) {
  if not @is_moving { return }

  var samples = now - max(@cut_off_at, @course.moved_at)
  while samples > 0 and @sliding > 0 {
    samples -= 1
    @sliding -= 1
  }

  if samples == 0 { return }
  gathered = @pull(rate) * F32(samples)
  @strain += gathered
  if @strain > @grip * @load() {
    @strain = min(@strain - @grip * @load(), gathered)
    @catch_again()
    if @strain > @grip * @load() { @strain = 0.0 }
  }
}

fn Thing.catch_up(edit self, now: Int, rate: Int) {
  if @course.has_slipped { @course = Course {} }
  if @is_moving and @course.turns >= 2 {
    @course.trembled += @pull(rate) * F32(now - @course.moved_at)
    @course.samples_trembled += now - @course.moved_at
  }

  @course.moved_at = now
}

fn Thing.set_out(edit self, speed: F32, pressure: F32) {
  if (speed < 0.0) != (@speed < 0.0) {
    @strain = -@strain
    @course.turns += 1
  }

  @is_moving = true
  @speed = speed
  @pressure = pressure
}

// Whether a thing is in range, and then its power.
type Rank = (Bool, F32)

fn Thing.rank(self, rate: Int) -> Rank { (@heading_for[0] > 0.0, @power(rate)) }

// Drops the lowest object if it's under this rank, and returns the voice that it had.
fn PlainMixer.drop_weaker_than(edit self, rank: Rank) -> Size? {
  objects = @voices.filter_map(voice => voice)
  voice = try objects.find_min_by(object => @things[object].rank(@rate))
  if @things[objects[voice]].rank(@rate) >= rank { return none }
  @cut_off(objects[voice])
  voice
}

fn PlainMixer.cut_off(edit self, object: Int) {
  edit thing = @things[object]
  thing.cut_off_at = @now

  var last_sample: F32 = 0.0
  for edit ring in thing.rings {
    last_sample += ring.real * ring.gain
    ring.silence()
  }

  if thing.silent_at is some(silent_at) {
    var heights = thing.gains
    for edit height in heights { height *= F64(last_sample) }
    @own_tails.push(OwnTail { heights, samples: min(silent_at - @now, @rate / 500) })
  } else if last_sample != 0.0 and thing.gains[0] != 0.0 {
    for channel in 0..3 { @tail[channel] += F64(last_sample) * thing.gains[channel] }
    @tail_samples = @rate / 500
  }
}

fn Thing.ringing_power(self) -> F32 {
  var ringing: F32 = 0.0
  for ring in @rings {
    ringing += ring.gain * ring.gain * (ring.real * ring.real + ring.imaginary * ring.imaginary)
  }

  ringing
}

fn Thing.power(self, rate: Int) -> F32 {
  ringing = @ringing_power()
  power = if @is_moving { max(ringing, @expected_power(rate)) } else { ringing }
  power * (@heading_for[0] * @heading_for[0])
}

fn Thing.expected_power(self, rate: Int) -> F32 {
  if @course.samples_trembled >= rate { return 0.0 }

  strike = @pressure * @speed.abs().sqrt()
  straining = max(@load(), @course.trembled) / @pull(rate)
  strike * strike / (F32(rate.ceil_div(2000)) + straining) * @energy
}

// Returns the next sample, and adds its slips to the list.
pub fn PlainMixer.next(edit self, edit slips: List<Slip>) -> Channels {
  if @tail_samples > 0 {
    for edit height in @tail { height -= height / F64(@tail_samples) }
    @tail_samples -= 1
  }

  var sound = @tail
  @own_tails.retain(tail => tail.samples > 0)
  for edit tail in @own_tails {
    for channel, edit height in tail.heights {
      height -= height / F64(tail.samples)
      sound[channel] += height
    }

    tail.samples -= 1
  }

  for voice in @voices {
    object = voice else continue
    edit thing = @things[object]
    strike = thing.rub(@rate)
    thing.glide()

    var own = 0.0
    for edit ring in thing.rings {
      real = ring.real.mul_add(ring.cosine, (-ring.imaginary).mul_add(ring.sine, strike))
      ring.imaginary = ring.imaginary.mul_add(ring.cosine, ring.real * ring.sine)
      ring.real = real
      own += F64(real) * F64(ring.gain)
    }

    for channel in 0..3 { sound[channel] += own * thing.gains[channel] }

    if strike > 0.0 {
      var gain: F32 = 0.0
      for ring in thing.rings { gain += ring.gain }
      (strength, place) = (strike * gain, thing.place else @listener)
      loudness = strength * F32(thing.gains[0])
      if loudness > 0.0 {
        slips.push(Slip { object, sample: @now, loudness, strength, place })
      }
    }
  }

  @now += 1
  if @now % 64 == 0 { @free_silent_voices() }
  sound
}

fn Thing.glide(edit self) {
  if @heading_for[0] > 0.0 { @silent_at = none }
  if @steps_left == 0 { return }
  for channel, edit gain in @gains {
    gain += (F64(@heading_for[channel]) - gain) / F64(@steps_left)
  }

  @steps_left -= 1
}

fn PlainMixer.free_silent_voices(edit self) {
  for edit voice in @voices {
    edit thing = @things[voice else continue]
    for edit ring in thing.rings {
      if ring.real.abs() + ring.imaginary.abs() < 0.000001 { ring.silence() }
    }

    if thing.is_silent() and not thing.is_moving { voice = none }
  }
}

fn Thing.is_silent(self) -> Bool {
  @rings.all(ring => ring.real == 0.0 and ring.imaginary == 0.0)
}

fn Ring.silence(edit self) {
  @real = 0.0
  @imaginary = 0.0
}

// Runs the surfaces for one sample, and returns how hard they struck, if they slipped.
fn Thing.rub(edit self, rate: Int) -> F32 {
  if @sliding > 0 {
    @sliding -= 1
    return 0.0
  }

  if not @is_moving { return 0.0 }

  (pull, hold) = (@pull(rate), @grip * @load())
  @strain += pull
  if @strain <= hold { return 0.0 }

  strike = @grip * (@pressure * @speed.abs().sqrt())
  @strain = min(@strain - hold, pull)
  @sliding = rate.ceil_div(2000)
  @catch_again()
  strike
}

fn Thing.catch_again(edit self) {
  @course.has_slipped = true
  @seed = @seed *% 1_664_525 +% 1_013_904_223
  bump = F32(i32.wrap(@seed)) / 2_147_483_648.0 * @roughness
  @drift = (@drift + 0.15 * bump).clamp(-0.4, 0.4)
  @grip = 1.0 + @drift + 0.3 * bump
}
