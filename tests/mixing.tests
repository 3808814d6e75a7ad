import creaks { Material, Mixer, Noise, Object, Tone }
import math { tau }
import ./helpers { chime, record, unplaced_noise }

test "a new mixer is silent, and so are objects that haven't moved" {
  var mixer = Mixer(48_000, voices: each(0, 1, 40))
  door = mixer.add(creaks.door)
  expect record(edit mixer, 100).is_silent() and not mixer.has_voice(door)
  expect mixer.now == 100
}

// What a game makes of numbers that it reads as it runs.
fn set_up(rate: Int, voices: Int) -> Text {
  mixer = Mixer(rate, voices) catch creaks.BadMixer(why) { return "{why}" }
  "{mixer.sample_rate} Hz"
}

test "a bad sample rate or number of voices is refused and named, and the game goes on" {
  expect set_up(each(7999, 192_001, 384_000, 0), 1)
    == "the sample rate must be from 8000 to 192,000"
  expect set_up(48_000, -1) == "the number of voices can't be negative"
  expect set_up(8000, 0) == "8000 Hz" and set_up(192_000, 1) == "192000 Hz"
}

test "a noise is timed from the mixer's first sample, and is the jump in the audio" {
  var mixer = Mixer(8000, voices: 1)
  object = mixer.add(chime(0.5))
  _ = record(edit mixer, 100)
  mixer.move(object, speed: 0.25, pressure: 0.5)
  heard = record(edit mixer, 20)
  expect heard.noises == [unplaced_noise(object, sample: 116, loudness: 0.125)]
  expect heard.audio[..16].all(sample => sample == 0.0) and heard.audio[16] == 0.125
}

test "a door that's eased open pops softly, and one that's flung squeals" {
  var mixer = Mixer(8000, voices: 2)
  (eased, flung) = (mixer.add(creaks.door), mixer.add(creaks.door))
  mixer.move(eased, speed: 0.02, pressure: 0.6)
  mixer.move(flung, speed: 0.9, pressure: 0.6)
  noises = record(edit mixer, 4000).noises
  pops = noises.filter(noise => noise.object == eased).map(noise => noise.loudness)
  squeal = noises.filter(noise => noise.object == flung).map(noise => noise.loudness)
  expect 5 <= pops.size <= 15 and 200 <= squeal.size <= 450
  expect pops.all(pop => squeal.all(slip => 2.0 * pop < slip))
}

test "two doors of one material don't creak in unison" {
  var mixer = Mixer(8000, voices: 2)
  for _ in 0..2 {
    mixer.move(mixer.add(creaks.door), speed: 0.1, pressure: 0.6)
  }

  noises = record(edit mixer, 2000).noises
  expect Set.of(noises.map(noise => noise.sample)).size * 4 > noises.size * 3
}

// The sound of one noise, from its material alone.
fn sound_of(noise: Noise, material: Material, sample: Int) -> F64 {
  time = F64(sample - noise.sample) / 8000.0
  var sound = 0.0, gains = 0.0
  for tone in material.tones {
    envelope = F64(tone.gain) * F64(0.001).pow(time / F64(tone.decay))
    sound += envelope * (tau * F64(tone.hertz) * time).cos()
    gains += F64(tone.gain)
  }

  F64(noise.loudness) * sound / gains
}

test "the audio can be rebuilt from the noises, so a creature hears what the player does" {
  var mixer = Mixer(8000, voices: 20), made_of = Map<Object, Material>()
  for index in 0..20 {
    material = [creaks.door, creaks.floorboard, creaks.rope][index % 3]
    object = mixer.add(material)
    made_of[object] = material
    mixer.move(object, speed: 0.05 + 0.01 * F32(index), pressure: 0.4)
  }

  heard = record(edit mixer, 400)
  expect Set.of(heard.noises.map(noise => noise.object)).size == 20
  expect heard.noises.map(noise => noise.sample).is_sorted()
  for sample, played in heard.audio {
    var rebuilt = 0.0
    for noise in heard.noises {
      if noise.sample <= sample { rebuilt += sound_of(noise, made_of[noise.object], sample) }
    }

    expect F64(played).is_near(rebuilt, 0.00001)
  }
}

test "an object at rest rings on, dies away to exact silence and gives up its voice" {
  var mixer = Mixer(8000, voices: 1)
  object = mixer.add(each(creaks.door, creaks.floorboard, creaks.rope))
  mixer.move(object, speed: 1.0, pressure: 1.0)
  _ = record(edit mixer, 500)

  (speed, pressure) = each((F32(0), F32(1)), (F32(1), F32(0)), (F32(1e-40), F32(0.002)))
  mixer.move(object, speed, pressure)
  dying = record(edit mixer, 2400)
  expect dying.noises == [] and dying.audio[..100].all(sample => sample != 0.0)
  expect record(edit mixer, 200).is_silent() and not mixer.has_voice(object)
}

test "small nudges add up to a slip, though the voice is freed between them" {
  var mixer = Mixer(8000, voices: 1), slips = List<Int>()
  object = mixer.add(chime(0.5))
  for _ in 0..4 {
    expect not mixer.has_voice(object)
    mixer.move(object, speed: 0.5, pressure: 1.0)
    slips.push(record(edit mixer, 5).noises.size)
    mixer.move(object, speed: 0.0, pressure: 1.0)
    _ = record(edit mixer, 64)
  }

  expect slips == [0, 0, 0, 1]
}

test "a bad motion is refused, and the object carries on as it was" {
  var mixer = Mixer(8000, voices: 1)
  door = mixer.add(creaks.door)
  mixer.move(door, speed: 0.5, pressure: 0.5)
  var untouched = copy mixer

  bad: F32 = each(F32.nan(), F32.infinity(), 1.001, -1.001)
  expect mixer.move(door, speed: bad, pressure: 0.5) fails :speed
  expect mixer.move(door, speed: 0.5, pressure: bad) fails :pressure
  expect mixer.move(door, speed: 0.5, pressure: -0.001) fails :pressure
  expect record(edit mixer, 100) == record(edit untouched, 100)
}
