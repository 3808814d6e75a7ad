// Who is dropped when voices run out, and what is heard of it.
import creaks { Material, Mixer, Object }
import ./helpers { Crowd, add_shoved, chime, record, shove, unplaced_noise }

test "the quietest object is dropped, in whatever order they start" {
  var mixer = Mixer(8000, voices: 2), objects = List<Object>()
  quiet = each(0..3)
  pause = each(0, 100)
  for index in 0..3 {
    objects.push(add_shoved(edit mixer, chime(if index == quiet { 0.1 } else { 0.5 })))
    _ = record(edit mixer, pause)
  }

  for index, object in objects { expect mixer.has_voice(object) == (index != quiet) }
  heard = record(edit mixer, 200).noises
  for index, object in objects {
    expect heard.any(noise => noise.object == object) == (index != quiet)
  }
}

test "an object that's dropped one sample before its slip alerts nobody" {
  var mixer = Mixer(8000, voices: 1)
  quiet = add_shoved(edit mixer, chime(0.1))
  expect record(edit mixer, 16).is_silent()

  var undisturbed = copy mixer
  expect record(edit undisturbed, 1).noises[0].object == quiet

  loud = add_shoved(edit mixer, chime(0.5))
  expect record(edit mixer, 16).is_silent()
  expect record(edit mixer, 1).noises
    == [unplaced_noise(loud, sample: 32, loudness: 0.5 * F32(0.5).sqrt())]
}

test "an object that never gets a voice leaves no trace in the audio or the noises" {
  var alone = Mixer(8000, voices: 1)
  _ = add_shoved(edit alone, creaks.door)
  var crowded = copy alone
  mouse = crowded.add(chime(0.01))
  for _ in 0..10 {
    shove(edit crowded, mouse)
    expect record(edit crowded, 50) == record(edit alone, 50)
  }
}

test "equally loud objects don't keep taking the voice from each other" {
  var mixer = Mixer(8000, voices: 1)
  (first, second) = (mixer.add(creaks.rope), mixer.add(creaks.rope))
  for _ in 0..50 {
    shove(edit mixer, first)
    shove(edit mixer, second)
    expect mixer.has_voice(first) and not mixer.has_voice(second)
    _ = record(edit mixer, 10)
  }
}

test "if those with a voice are moved first, a swelling door isn't cut off by a quieter one" {
  var alone = Mixer(8000, voices: 1)
  (loud, quiet) = (alone.add(creaks.door), alone.add(creaks.door))
  var crowded = copy alone
  for frame in 1..=30 {
    speed = F32(frame) / 30.0
    alone.move(loud, speed, pressure: 0.7)
    crowded.move(loud, speed, pressure: 0.7)
    crowded.move(quiet, 0.98 * speed, pressure: 0.7)
    expect record(edit crowded, 133) == record(edit alone, 133)
  }
}

test "a bang keeps its voice while it rings louder than a newcomer, and then gives way" {
  var mixer = Mixer(8000, voices: 1)
  bang = add_shoved(edit mixer, chime(1.0, decay: 0.1))
  _ = record(edit mixer, 17)
  mixer.move(bang, speed: 0.0, pressure: 0.0)
  whisper = add_shoved(edit mixer, chime(0.05))
  expect mixer.has_voice(bang) and not mixer.has_voice(whisper)

  _ = record(edit mixer, 800)
  expect mixer.has_voice(bang)
  shove(edit mixer, whisper)
  expect mixer.has_voice(whisper) and not mixer.has_voice(bang)
}

fn mean_square(material: Material, speed: F32) -> F32 {
  var mixer = Mixer(8000, voices: 1), total: F32 = 0.0
  mixer.move(mixer.add(material), speed, pressure: 0.7)
  for sample in record(edit mixer, 8000).audio { total += sample * sample }
  total / 8000.0
}

// This judges by the audio alone, and not by the mixer's own idea of loudness. It isn't so of every
// material and motion, as README.md says.
test "of the stock materials at five speeds, one that would sound 3 dB louder gets the voice" {
  var sounds = List<(Material, F32, F32)>(), pairs = 0
  for material in [creaks.door, creaks.floorboard, creaks.rope] {
    for speed in [F32(0.02), 0.05, 0.1, 0.3, 1.0] {
      sounds.push((material, speed, mean_square(material, speed)))
    }
  }

  for (loud_material, loud_speed, loud_power) in sounds {
    for (quiet_material, quiet_speed, quiet_power) in sounds {
      if loud_power < 2.0 * quiet_power { continue }
      var mixer = Mixer(8000, voices: 1)
      loud = mixer.add(loud_material)
      mixer.move(mixer.add(quiet_material), quiet_speed, pressure: 0.7)
      mixer.move(loud, loud_speed, pressure: 0.7)
      expect mixer.has_voice(loud)
      pairs += 1
    }
  }

  expect pairs > 80
}

test "a dropped voice's cut-off goes to zero in 2 ms, with no click and no noises" {
  var mixer = Mixer(8000, voices: 1)
  quiet = add_shoved(edit mixer, chime(0.25))
  last = record(edit mixer, 17).audio[16]
  expect last > 0.1

  // This is louder, but doesn't slip for 40 samples.
  mixer.move(mixer.add(chime(1.0, decay: 0.1)), speed: 0.2, pressure: 1.0)
  expect not mixer.has_voice(quiet)
  cut_off = record(edit mixer, 15)
  expect cut_off.noises == []
  for index, sample in cut_off.audio { expect sample.is_near(last * F32(15 - index) / 16.0, 1e-7) }
  expect record(edit mixer, 20).is_silent()
}

test "a removed object falls silent, and is never mistaken for a later one" {
  var mixer = Mixer(8000, voices: 1)
  gone = add_shoved(edit mixer, creaks.door)
  _ = record(edit mixer, 100)
  expect mixer.remove(gone)
  expect record(edit mixer, 16).noises == [] and record(edit mixer, 100).is_silent()

  later = add_shoved(edit mixer, chime(0.01))
  expect later != gone and not mixer.remove(gone) and not mixer.has_voice(gone)
  expect shove(edit mixer, gone) fails :unknown_object
  expect mixer.has_voice(later)
}

test "once a crowd has gone, a door sounds as it would have alone, to the bit" (
  size: Crowd,
  is_removed: Bool,
) {
  var alone = Mixer(8000, voices: 301)
  door = alone.add(creaks.door)
  var crowded = copy alone
  below = List.filled_by(size / 2, _ => add_shoved(edit crowded, chime(1.0, decay: 0.002)))
  shove(edit alone, door)
  shove(edit crowded, door)
  above = List.filled_by(size - size / 2, _ => add_shoved(edit crowded, chime(1.0, decay: 0.002)))
  expect record(edit crowded, 64) != record(edit alone, 64)

  for object in below + above {
    if is_removed {
      _ = crowded.remove(object)
    } else {
      crowded.move(object, speed: 0.0, pressure: 1.0)
    }
  }

  // Those that were removed take 2 ms, and those at rest have died away by the end of the next
  // tick.
  ending = if is_removed { 16 } else { 64 }
  expect record(edit crowded, ending).noises == record(edit alone, ending).noises
  expect record(edit crowded, 100) == record(edit alone, 100)
}

test "an audio callback is passed what `render` returns, and nothing of a dropped object" {
  var mixer = Mixer(8000, voices: 1)
  _ = add_shoved(edit mixer, chime(0.1))
  _ = record(edit mixer, 16)
  loud = add_shoved(edit mixer, chime(0.5))

  var in_callback = copy mixer, audio = [F32(9); 120], noises = List<creaks.Noise>()
  block = each(1, 3, 40, 120)
  for index in 0..audio.size / block {
    in_callback.render_with(
      edit audio[index * block..(index + 1) * block],
      noise => noises.push(noise),
    )
  }

  expected = record(edit mixer, audio.size)
  expect noises == expected.noises and audio[..] == expected.audio
  expect noises.size == 6 and noises.all(noise => noise.object == loud)
}
