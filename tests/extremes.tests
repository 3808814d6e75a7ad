import creaks { Direction, Material, Mixer, Place, Tone }
import ./helpers { record, record_stereo }

// The slips land on the tones' own period, so the ringing builds up with each one.
test "the longest ring that's allowed, driven at its own pitch, still ends in exact silence" {
  set_time_limit(120s)
  rate = each(8000, 192_000)
  hertz = F32(rate) / F32(rate / 2000 + 1)
  var mixer = Mixer(rate, voices: 1)
  bell = mixer.add(Material {
    roughness: 0.0,
    tones: List.filled(6, Tone { hertz, decay: 10.0, gain: 1.0 }),
  })

  mixer.move(bell, speed: 1.0, pressure: 0.001)
  building = record(edit mixer, rate)
  expect building.audio.all(sample => sample.is_finite())
    and building.audio.any(sample => sample > 5.0)

  // Each tone is now at a little over 1, and falls 6 dB a second, so it's at -120 dB in 20 seconds.
  mixer.move(bell, speed: 0.0, pressure: 0.0)
  for _ in 0..20 { expect record(edit mixer, rate).noises == [] }
  expect mixer.has_voice(bell)
  _ = record(edit mixer, rate)
  expect record(edit mixer, 100).is_silent() and not mixer.has_voice(bell)
}

test "whatever floats a game sends, the audio is finite and the noises are audible" (
  motions: List<(F32, F32)>,
) {
  var mixer = Mixer(8000, voices: 1)
  objects = [mixer.add(creaks.door), mixer.add(creaks.rope)]
  for index, (speed, pressure) in motions {
    mixer.move(objects[index % 2], speed, pressure) catch _ {
      expect not (speed.abs() <= 1.0 and 0.0 <= pressure <= 1.0)
    }

    heard = record(edit mixer, 40)
    expect heard.audio.all(sample => sample.is_finite())
    expect heard.noises.all(noise => 0.0 < noise.loudness < 1.0)
  }
}

test "a material of any floats is either refused, or plays finite audio" (
  roughness: F32,
  hertz: F32,
  decay: F32,
  gain: F32,
) {
  fine = Tone { hertz: 440.0, decay: 0.1, gain: 0.5 }
  tone = each(Tone { ..fine, hertz }, Tone { ..fine, decay }, Tone { ..fine, gain })
  var mixer = Mixer(8000, voices: 1)
  object = mixer.add(Material { roughness: each(roughness, 0.5), tones: [tone] }) catch _ { return }
  mixer.move(object, speed: 1.0, pressure: 1.0)
  expect record(edit mixer, 200).audio.all(sample => sample.is_finite())
}

test "whatever places a game sends, the audio is finite and no noise is louder than its strength" (
  steps: List<(Bool, [F32; 3], [F32; 3])>,
) {
  var mixer = Mixer(8000, voices: 1)
  door = mixer.add(creaks.door)
  mixer.move(door, speed: 1.0, pressure: 1.0)
  for (is_listener, [x, y, z], ear) in steps {
    place = Place(x, y, z) catch _ { Place(100_000.0, -100_000.0, 100_000.0) }
    right_ear = Direction(ear[0], ear[1], ear[2]) catch _ { Direction(1.0, -1.0, 1.0) }
    if is_listener { mixer.move_listener(place, right_ear) } else { mixer.place(door, place) }

    heard = record_stereo(edit mixer, 60)
    expect heard.audio.all(pair => pair.left.is_finite() and pair.right.is_finite())
    expect not heard.noises.is_empty()
    for noise in heard.noises {
      expect 0.0 < noise.loudness <= noise.strength
        and 0.0 < noise.loudness_at(place) <= noise.strength
    }
  }
}
