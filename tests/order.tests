// Answers that depend on the order in which the mixer does things, and that a reshaping of its code
// could change by accident.
import creaks { Material, Mixer, Tone }
import ./helpers {
  add_pushed, ahead, are_near, chime, loud_chime, mixer_with, push, quiet_chime, record,
}

test "a mixer with a bad rate and a bad number of voices is refused for its rate" {
  expect Mixer(0, voices: -1) fails :sample_rate
}

test "a move is refused for its object before its speed, and its speed before its pressure" {
  var mixer = Mixer(8000, voices: 1)
  object = mixer.add(quiet_chime)
  expect mixer.move(object, speed: 2.0, pressure: 2.0) fails :speed
  expect mixer.remove(object)
  expect mixer.move(object, speed: 2.0, pressure: 2.0) fails :unknown_object
}

test "a material is refused for its roughness before its tones, and then for its first bad tone" {
  var mixer = Mixer(8000, voices: 1)
  expect mixer.add(Material { roughness: 2.0, tones: [] }) fails :roughness

  fine = quiet_chime.tones[0]
  tones: List<Tone> = [Tone { ..fine, gain: 2.0 }, Tone { ..fine, hertz: 10.0 }]
  expect mixer.add(Material { roughness: 0.0, tones }) fails :gain(0)
}

test "of two equal objects, the first to be pushed is heard first and dropped first" {
  var mixer = Mixer(8000, voices: 2)
  (a, b, loud) = (mixer.add(quiet_chime), mixer.add(quiet_chime), mixer.add(loud_chime))
  push(edit mixer, b)
  push(edit mixer, a)
  expect record(edit mixer, 33).timings() == [(b, 32), (a, 32)]

  push(edit mixer, loud)
  expect not mixer.has_voice(b) and mixer.remove(loud)
  expect record(edit mixer, 67).timings() == [(a, 68)] and not mixer.has_voice(b)

  push(edit mixer, b)
  expect record(edit mixer, 20).timings() == [(b, 100), (a, 104)]
}

// Removes a loud object at sample 33, just after giving it these places, and a quiet one at 41.
// Returns samples 32, 40, 48 and 55, after which there's silence.
fn cut_off_in_turn(range: F32?, places: [creaks.Place]) -> [F32; 4] {
  var mixer = mixer_with(range, voices: 2)
  (loud, quiet) = (add_pushed(edit mixer, loud_chime), add_pushed(edit mixer, quiet_chime))
  var audio = record(edit mixer, 33).audio
  for place in places { mixer.place(loud, place) }
  expect mixer.remove(loud)
  audio += record(edit mixer, 8).audio
  expect mixer.remove(quiet)
  audio += record(edit mixer, 30).audio

  expect audio[56..].all(sample => sample == 0.0)
  [audio[32], audio[40], audio[48], audio[55]]
}

test "what's left of one cut-off joins the next" {
  expect are_near(cut_off_in_turn(range: none, places: []), [0.3, 0.117256, 0.058628, 0.007329])
}

test "an object that has been out of range since the last sample has a cut-off of its own" {
  var places: List<creaks.Place> = [ahead(20.0)]
  if each(false, true) { places.push(ahead(1.0)) }
  expect are_near(cut_off_in_turn(range: 10.0, places), [0.3, 0.117256, -0.003872, -0.000484])
}

test "a glide starts again if its object goes out of range and back between two samples" {
  var mixer = mixer_with(range: 10.0)
  loud = add_pushed(edit mixer, loud_chime)
  _ = record(edit mixer, 29)
  mixer.place(loud, ahead(2.0))
  _ = record(edit mixer, 80)
  mixer.place(loud, ahead(20.0))
  mixer.place(loud, ahead(2.0))

  heard = record(edit mixer, 180)
  expect heard.noise_samples() == [140, 176, 212, 248, 284]
  expect are_near(heard.noises.map(noise => noise.loudness), [
    0.175, 0.160938, 0.146875, 0.132813, 0.125,
  ])
}

test "a visit between two samples ends the fade of an object that has become too faint to hear" {
  var mixer = mixer_with(range: 10.0)
  loud = add_pushed(edit mixer, chime(0.5, decay: 0.001))
  _ = record(edit mixer, 33)
  mixer.place(loud, ahead(20.0))
  _ = record(edit mixer, 20)

  var unvisited = copy mixer
  mixer.place(loud, ahead(1.0))
  mixer.place(loud, ahead(20.0))
  expect record(edit mixer, 200).is_silent()
  expect record(edit unvisited, 200).noise_samples() == [68, 104, 140, 176]
}

test "an object that's dropped and stopped in a slide finishes it only once it's moving again" {
  (voices, slip) = each((1, 135), (2, 131))
  var mixer = Mixer(8000, voices)
  quiet = add_pushed(edit mixer, quiet_chime)
  _ = record(edit mixer, 33)
  loud = add_pushed(edit mixer, loud_chime)
  mixer.move(quiet, speed: 0.0, pressure: 1.0)
  _ = record(edit mixer, 67)

  expect mixer.remove(loud)
  push(edit mixer, quiet)
  expect record(edit mixer, 40).timings() == [(quiet, slip)]
}
