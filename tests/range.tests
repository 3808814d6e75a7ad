// The listener's range. Most of these use 8000 Hz and one voice, so a glide takes 160 samples.
import creaks { BadRange, Object, Place }
import random
import ../engine/mixers { Mixer }
import ./helpers {
  Take, add_pushed, ahead, chime, listen_from, loud_chime, mixer_with, push, quiet_chime, record,
  record_stereo,
}

// Whether the next 220 samples would be exact zeros, in mono and in stereo, with no noises.
fn Mixer.stays_silent(self) -> Bool {
  var mono = copy self, stereo = copy self
  record(edit mono, 220).is_silent() and record_stereo(edit stereo, 220).is_silent()
}

test "an object that's out of range may have a voice, but is silent and makes no noises" {
  var mixer = mixer_with(range: 10.0)
  far = add_pushed(edit mixer, loud_chime, ahead(20.0))
  expect mixer.stays_silent()
  _ = record(edit mixer, 220)
  expect mixer.has_voice(far)
}

test "an object at exactly the range is heard in full, and its noise carries beyond it" {
  var mixer = mixer_with(range: 5.0)
  _ = add_pushed(edit mixer, loud_chime, Place(3.0, 0.0, 4.0))
  var twin = copy mixer
  (mono, pair) = (record(edit mixer, 33), record_stereo(edit twin, 33).audio[32])
  expect mono.audio[32].is_near(0.05, 0.00001)
  expect pair.left.is_near(0.032558, 0.00001) and pair.right.is_near(0.062769, 0.00001)

  [noise] = mono.noises else panic("there should be one noise")
  expect noise.loudness.is_near(0.05, 0.00001) and noise.strength == 0.25
  expect noise.loudness_at(Place(3.0, 0.0, 24.0)).is_near(0.0125, 0.00001)
}

test "an object just beyond the range isn't heard" {
  var mixer = mixer_with(range: each(F32(4.99), 4.9999995))
  _ = add_pushed(edit mixer, loud_chime, Place(3.0, 0.0, 4.0))
  expect mixer.stays_silent()
}

test "a distance is judged as an F32" {
  var mixer = mixer_with(range: 2.0)
  _ = add_pushed(edit mixer, loud_chime, Place(0.0, 1.2, 1.6))
  expect record(edit mixer, 33).audio[32].is_near(0.125, 0.00001)
}

test "the listener takes its range along, and always hears an object that has no place" {
  var mixer = mixer_with(range: 10.0)
  listen_from(edit mixer, Place(50.0, 0.0, 0.0))
  var near = copy mixer, unplaced = copy mixer
  _ = add_pushed(edit near, loud_chime, Place(50.0, 0.0, 8.0))
  _ = add_pushed(edit unplaced, loud_chime)
  _ = add_pushed(edit mixer, loud_chime, Place(0.0, 0.0, 0.0))
  expect record(edit near, 33).audio[32] == 0.03125
  expect record(edit unplaced, 33).audio[32] == 0.25
  expect mixer.stays_silent()
}

test "an object that's out of range gives way to one that would be quieter" {
  has_range = each(true, false)
  var mixer = mixer_with(range: if has_range { some(F32(3)) } else { none })
  far = add_pushed(edit mixer, loud_chime, ahead(4.0))
  near = add_pushed(edit mixer, quiet_chime, ahead(1.0))
  [noise] = record(edit mixer, 40).noises else panic("there should be one noise")
  (object, loudness) = if has_range { (near, F32(0.05)) } else { (far, F32(0.0625)) }
  expect noise.object == object and noise.sample == 32 and noise.loudness.is_near(loudness, 0.00001)

  push(edit mixer, far)
  expect mixer.has_voice(far) == not has_range
}

test "an object that's out of range doesn't take the voice of another that is" {
  var mixer = mixer_with(range: 10.0)
  first = add_pushed(edit mixer, quiet_chime, ahead(30.0))
  second = add_pushed(edit mixer, loud_chime, ahead(11.0))
  expect mixer.has_voice(first) and not mixer.has_voice(second)
}

// Returns the samples of all the noises.
fn jittery_door(ropes: Size) -> List<Int> {
  var mixer = Mixer(48_000, voices: 8), heard = List<Int>()
  mixer.set_range(40.0)
  door = mixer.add(creaks.door)
  far = List.filled_by(ropes, _ => mixer.add(creaks.rope))
  for rope in far { mixer.place(rope, ahead(60.0)) }
  for frame in 0..1800 {
    for rope in far { mixer.move(rope, speed: 0.4, pressure: 1.0) }
    mixer.move(door, [F32(0.02), -0.018, 0.0][frame % 3], pressure: 1.0)
    heard.extend(record(edit mixer, 800).noise_samples())
  }

  heard
}

test "a jittery door loses no creak to ropes that are out of range" {
  set_time_limit(120s)
  alone = jittery_door(ropes: 0)
  expect alone.size == 15 and jittery_door(ropes: 8) == alone
}

test "an object that's out of range is dropped before a muted one that isn't" {
  var mixer = Mixer(48_000, voices: 2)
  mixer.set_range(10.0)
  objects = [mixer.add(chime(0.0)), mixer.add(creaks.rope), mixer.add(creaks.door)]
  mixer.place(objects[1], ahead(20.0))
  for object in objects { mixer.move(object, speed: 0.4, pressure: 1.0) }
  expect objects.map(object => mixer.has_voice(object)) == [true, false, true]
}

test "a range can be taken away" {
  var mixer = mixer_with(range: 10.0)
  mixer.set_range(none)
  _ = add_pushed(edit mixer, loud_chime, ahead(20.0))
  heard = record(edit mixer, 33)
  expect heard.audio[32].is_near(0.0125, 0.00001)
  expect heard.noises[0].loudness.is_near(0.0125, 0.00001)
}

fn harbour(ropes: Size, range: F32?) -> Take {
  var mixer = Mixer(48_000, voices: 128)
  mixer.set_range(range)
  door = mixer.add(creaks.door)
  mixer.place(door, ahead(5.0))
  mixer.move(door, speed: 0.01, pressure: 0.7)
  for _ in 0..ropes {
    rope = mixer.add(creaks.rope)
    mixer.place(rope, ahead(60.0))
    mixer.move(rope, speed: 0.4, pressure: 1.0)
  }

  record(edit mixer, 144_000)
}

test "a hundred ropes that are out of range leave a door sounding as it does alone" {
  set_time_limit(120s)
  alone = harbour(ropes: 0, range: none)
  expect harbour(ropes: 100, range: 40.0) == alone and alone.noises.size == 33
  expect harbour(ropes: 100, range: none).noises.size == 31_257
}

test "a range is from 1 to 100,000, and any other leaves it as it was" {
  range = each(F32(1), 100_000.0)
  var mixer = mixer_with(range, voices: 2)
  inside = add_pushed(edit mixer, loud_chime, ahead(range))
  _ = add_pushed(edit mixer, loud_chime, Place(0.0, range / 1000.0, range))
  var untouched = copy mixer

  bad = each(F32(0.99), 0.0, -5.0, 100_001.0, F32.infinity(), F32.nan())
  expect mixer.set_range(bad) fails BadRange {}
  heard = record(edit mixer, 100)
  expect heard == record(edit untouched, 100)
  expect heard.noises.map(noise => noise.object) == [inside, inside]
}

test "cutting off a voice that's out of range doesn't draw out another's cut-off" {
  var mixer = mixer_with(range: 10.0, voices: 2)
  (near, far) = (
    add_pushed(edit mixer, loud_chime, ahead(2.0)),
    add_pushed(edit mixer, loud_chime, ahead(20.0)),
  )
  _ = record(edit mixer, 33)
  expect mixer.remove(near)
  _ = record(edit mixer, 8)

  var untouched = copy mixer
  expect mixer.remove(far)
  heard = record_stereo(edit mixer, 20)
  expect heard == record_stereo(edit untouched, 20) and not heard.is_silent()
}

type Way = object | listener | range

// Takes an object that's 2 metres ahead out of a range of 10, or brings it back.
fn Mixer.cross(edit self, object: Object, way: Way, is_leaving: Bool) {
  gap: F32 = if is_leaving { 9.0 } else { 0.0 }
  match way {
    :object => @place(object, ahead(2.0 + gap))
    :listener => listen_from(edit self, ahead(-gap))
    :range => @set_range(10.0 - gap)
  }
}

test "a ringing object fades out of range, and is reported for just as long as it's heard" {
  var mixer = mixer_with(range: 10.0)
  object = add_pushed(edit mixer, loud_chime, ahead(2.0))
  _ = record(edit mixer, 52)
  var twin = copy mixer

  // Being told again doesn't put off the silence.
  way = each(Way.all)
  for step in 1..=160 {
    mixer.cross(object, way, is_leaving: true)
    (fading, whole) = (record(edit mixer, 1), record(edit twin, 1))
    share = 1.0 - F32(step) / 160.0
    expect fading.audio[0].is_near(whole.audio[0] * share, 1e-7)

    // The slip at 212 falls on the last step, which is silent.
    expect fading.noises.size == if step < 160 { whole.noises.size } else { 0 }
    for noise in fading.noises { expect noise.loudness.is_near(0.125 * share, 1e-7) }
  }

  expect mixer.stays_silent() and mixer.has_voice(object)
}

test "an object goes on slipping and ringing out of range, and glides back in" {
  var mixer = mixer_with(range: 10.0)
  (object, way) = (add_pushed(edit mixer, loud_chime, ahead(2.0)), each(Way.all))
  var twin = copy mixer
  mixer.cross(object, way, is_leaving: true)
  expect record(edit mixer, 300).is_silent() and not record(edit twin, 300).is_silent()

  // A visit between two samples isn't heard.
  mixer.cross(object, way, is_leaving: false)
  mixer.cross(object, way, is_leaving: true)
  expect mixer.stays_silent()

  mixer.cross(object, way, is_leaving: false)
  (gliding, whole) = (record(edit mixer, 160), record(edit twin, 160))
  expect gliding.noise_samples() == whole.noise_samples()
  for at, sample in gliding.audio {
    expect sample.is_near(whole.audio[at] * F32(at + 1) / 160.0, 1e-7)
  }

  expect record_stereo(edit mixer, 100) == record_stereo(edit twin, 100)
}

test "an object that isn't ringing goes out of range at once, and comes back at once" {
  var mixer = mixer_with(range: 10.0)
  (object, way) = (add_pushed(edit mixer, loud_chime, ahead(2.0)), each(Way.all))
  _ = record(edit mixer, each(0, 32))
  var twin = copy mixer
  mixer.cross(object, way, is_leaving: true)
  expect mixer.stays_silent()

  mixer.cross(object, way, is_leaving: false)
  expect record_stereo(edit mixer, 100) == record_stereo(edit twin, 100)
}

// How hard a material rings, some samples after the one slip of a push. This goes by its tones
// alone.
fn amplitude_of(material: creaks.Material, samples: Int) -> F64 {
  material.tones
    .sum(tone => {
      fall = F64(0.001).pow(F64(samples) / 8000.0 / F64(tone.decay))
      (0.5 * F64(tone.gain) * fall).powi(2)
    })
    .sqrt()
}

test "any object crosses the range at once, either way, just if it's ringing at under 0.0001" (
  seed: u32,
  way: Way,
) {
  var rng = random.new(seed)
  tones = List.filled_by(rng.between(1, 6), index => creaks.Tone {
    hertz: F32(rng.between(20, 3999)),
    decay: F32(rng.between(10, 14)) / 100.0,
    gain: if index > 0 and rng.chance(0.3) { 0.0 } else { F32(rng.between(1, 100)) / 100.0 },
  })

  material = creaks.Material { roughness: 0.0, tones }
  (is_leaving, is_faint) = (each(true, false), each(true, false))
  var wait = 0
  while amplitude_of(material, wait) > (if is_faint { 0.000099 } else { 0.000102 }) { wait += 1 }

  var mixer = mixer_with(range: 10.0)
  object = add_pushed(edit mixer, material, ahead(2.0))
  mixer.cross(object, way, not is_leaving)
  _ = record(edit mixer, 33)
  mixer.move(object, speed: 0.0, pressure: 0.0)
  _ = record(edit mixer, wait)

  mixer.cross(object, way, is_leaving)
  push(edit mixer, object)
  expect mixer.stays_silent() == (is_leaving and is_faint)
  for noise in record(edit mixer, 40).noises {
    expect (noise.loudness == 0.5 * noise.strength) == is_faint
  }
}

test "a ringing object counts for nothing as soon as it's out of range, and is cut off with no click" {
  var mixer = mixer_with(range: 10.0)
  object = add_pushed(edit mixer, loud_chime, ahead(2.0))
  expect record(edit mixer, 33).audio[32] == 0.125
  mixer.cross(object, each(Way.all), is_leaving: true)
  expect mixer.has_voice(object)

  whisper = add_pushed(edit mixer, chime(0.0001))
  expect mixer.has_voice(whisper)
  expect record(edit mixer, 1).audio[0].is_near(0.125 * 15.0 / 16.0, 1e-7)
}

test "an object that comes to rest out of range gives up its voice" {
  var mixer = mixer_with(range: 10.0)
  far = add_pushed(edit mixer, loud_chime, ahead(20.0))
  _ = record(edit mixer, 64)
  mixer.move(far, speed: 0.0, pressure: 0.0)
  expect record(edit mixer, 128).is_silent() and not mixer.has_voice(far)
}

// The twin is never placed, so the ratio of the two is the gain. This doesn't depend on what that
// should be.
test "however a ringing object crosses the range, there's no click, and what's heard is reported" (
  leaps: List<(Way, u8, u8)>,
) {
  var mixer = mixer_with(range: 4.0), last: F32 = 1.0, unseen = 0
  object = add_pushed(edit mixer, loud_chime)
  _ = record(edit mixer, 33)
  var twin = copy mixer
  for (way, number, samples) in leaps {
    metres = 1.0 + F32(number % 8)
    match way {
      :object => mixer.place(object, ahead(metres))
      :listener => listen_from(edit mixer, ahead(metres))
      :range => mixer.set_range(metres)
    }

    for _ in 0..samples {
      (heard, whole) = (record(edit mixer, 1), record(edit twin, 1))
      unseen += 1
      if whole.audio[0] == 0.0 { continue }
      gain = heard.audio[0] / whole.audio[0]
      expect gain.is_near(last, 1.001 / 160.0 * F32(replace(edit unseen, 0)))
      expect heard.noises.size == if gain > 0.0 { whole.noises.size } else { 0 }
      last = gain
    }
  }
}

test "a range that reaches everything changes nothing" (steps: List<([i8; 3], u8)>) {
  var ranged = mixer_with(range: 222.0), unranged = mixer_with(range: none)
  (first, second) = (add_pushed(edit ranged, loud_chime), add_pushed(edit unranged, loud_chime))
  for ([x, y, z], samples) in steps {
    ranged.place(first, Place(F32(x), F32(y), F32(z)))
    unranged.place(second, Place(F32(x), F32(y), F32(z)))
    expect record_stereo(edit ranged, samples) == record_stereo(edit unranged, samples)
    ranged.set_range(222.0 + F32(samples))
  }
}
