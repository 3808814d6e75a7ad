// What each ear hears. These use 8000 Hz.
import creaks { Direction, Mixer, Place, Stereo }
import ./helpers { Crowd, add_pushed, chime, listen_from, loud_chime, record, record_stereo }

fn is_near(pair: Stereo, left: F32, right: F32) -> Bool {
  pair.left.is_near(left, 0.00001) and pair.right.is_near(right, 0.00001)
}

test "an object with no place is the same in both ears as in mono" {
  var mixer = Mixer(8000, voices: 1)
  mixer.move_listener(Place(7.0, 0.0, 0.0), right_ear: Direction(0.0, 0.0, 1.0))
  _ = add_pushed(edit mixer, loud_chime)
  var twin = copy mixer
  (stereo, mono) = (record_stereo(edit mixer, 200), record(edit twin, 200))
  expect stereo.audio[32] == Stereo { left: 0.25, right: 0.25 } and stereo.noises == mono.noises
  expect stereo.audio == mono.audio.map(sample => Stereo { left: sample, right: sample })
}

test "an object on the right is louder there, and its noise is as loud as in mono" {
  var mixer = Mixer(8000, voices: 1)
  _ = add_pushed(edit mixer, loud_chime, Place(3.0, 0.0, 4.0))
  heard = record_stereo(edit mixer, 33)
  expect is_near(heard.audio[32], 0.032558, 0.062769) and mixer.now == 33
  expect heard.noises[0].loudness.is_near(0.05, 0.00001)
}

test "left and right are those of the listener" {
  (z, left, right) =
    each((F32(2), F32(0.175), F32(0.025)), (F32(-0.5), F32(0.180278), F32(0.304138)))
  var mixer = Mixer(8000, voices: 1)
  mixer.move_listener(Place(10.0, 0.0, 0.0), right_ear: Direction(0.0, 0.0, -2.0))
  _ = add_pushed(edit mixer, loud_chime, Place(10.0, 0.0, z))
  expect is_near(record_stereo(edit mixer, 33).audio[32], left, right)
}

test "each ear glides to its own gain, even through blocks of mono" {
  var mixer = Mixer(8000, voices: 1)
  loud = add_pushed(edit mixer, loud_chime)
  _ = record_stereo(edit mixer, 29)
  mixer.place(loud, Place(2.0, 0.0, 0.0))
  var twin = copy mixer
  heard = record_stereo(edit mixer, 200)
  expect is_near(heard.audio[3], 0.244375, 0.248125)

  _ = record(edit twin, 20)
  twin.place(loud, Place(2.0, 0.0, 0.0))
  expect record_stereo(edit twin, 180).audio == heard.audio[20..]
}

// Its gains may be changed as it's cut off, but the ears haven't heard those.
test "a voice that's cut off goes to zero from what each ear last heard" {
  var mixer = Mixer(8000, voices: 1)
  loud = add_pushed(edit mixer, loud_chime, Place(2.0, 0.0, 0.0))
  expect is_near(record_stereo(edit mixer, 33).audio[32], 0.025, 0.175)

  if each(false, true) { mixer.place(loud, Place(-2.0, 0.0, 0.0)) }
  if each(false, true) { _ = add_pushed(edit mixer, chime(1.0)) } else { expect mixer.remove(loud) }
  expect not mixer.has_voice(loud)
  expect is_near(record_stereo(edit mixer, 15).audio[40 - 33], 0.0125, 0.0875)
  expect record_stereo(edit mixer, 17).is_silent()
}

// Its one slip has fallen by 120 dB at sample 192.
test "an object at rest dies away to exact zeros in both ears, while the listener walks" {
  var mixer = Mixer(8000, voices: 1)
  loud = add_pushed(edit mixer, loud_chime, Place(2.0, 1.0, 0.0))
  _ = record_stereo(edit mixer, 64)
  mixer.move(loud, speed: 0.0, pressure: 0.0)
  for step in 0..8 {
    listen_from(edit mixer, Place(F32(step), 0.0, 0.0))
    heard = record_stereo(edit mixer, 64)
    expect heard.noises == [] and heard.is_silent() == (step >= 2)
  }

  expect not mixer.has_voice(loud)
}

// The twin is never placed, so the ratio of the two is the gain, which can't cross its whole range
// of 1.4 in less than 160 samples. This doesn't depend on what the gains should be.
test "however an object and the listener leap about, there's no click, and the slips are the same" (
  leaps: List<(Bool, [i8; 3], u8)>,
) {
  var mixer = Mixer(8000, voices: 1), last = Stereo { left: 1.0, right: 1.0 }, unseen = 0
  loud = add_pushed(edit mixer, loud_chime)
  var twin = copy mixer
  for (is_listener, [x, y, z], samples) in leaps {
    place = Place(F32(x) / 16.0, F32(y) / 16.0, F32(z) / 16.0)
    if is_listener {
      mixer.move_listener(place, right_ear: Direction(F32(1).copysign(F32(z)), 0.0, 0.0))
    } else {
      mixer.place(loud, place)
    }

    (heard, plain) = (record_stereo(edit mixer, samples), record(edit twin, samples))
    expect heard.noises.map(noise => (noise.sample, noise.strength))
      == plain.noises.map(noise => (noise.sample, noise.loudness))
    for at, sound in plain.audio {
      unseen += 1
      if sound == 0.0 { continue }
      gains = Stereo { left: heard.audio[at].left / sound, right: heard.audio[at].right / sound }
      most = 1.401 / 160.0 * F32(replace(edit unseen, 0))
      expect gains.left.is_near(last.left, most) and gains.right.is_near(last.right, most)
      last = gains
    }
  }
}

test "an audio callback is passed what `render` returns in stereo" {
  var mixer = Mixer(8000, voices: 2)
  _ = add_pushed(edit mixer, loud_chime, Place(2.0, 0.0, 0.0))
  mixer.place(add_pushed(edit mixer, loud_chime), Place(-3.0, 1.0, 0.0))

  var in_callback = copy mixer, audio = [Stereo {}; 120], noises = List<creaks.Noise>()
  block = each(1, 3, 40, 120)
  for at in 0..audio.size by block {
    in_callback.render_with(edit audio[at..at + block], noise => noises.push(noise))
  }

  expected = record_stereo(edit mixer, audio.size)
  expect noises == expected.noises and audio[..] == expected.audio and noises.size == 6
}

// The crowd shares the object's lane, so its modes move up and down in the middle of its glide.
test "once a crowd has gone, a gliding object sounds as it would have alone, to the bit" (
  size: Crowd,
) {
  var alone = Mixer(8000, voices: 301)
  door = alone.add(creaks.door)
  var crowded = copy alone
  below =
    List.filled_by(size, index => add_pushed(edit crowded, loud_chime, Place(F32(index), 1.0, 0.0)))
  alone.move(door, speed: 1.0, pressure: 1.0)
  crowded.move(door, speed: 1.0, pressure: 1.0)
  alone.place(door, Place(-3.0, 0.0, 1.0))
  crowded.place(door, Place(-3.0, 0.0, 1.0))
  expect record_stereo(edit crowded, 40).audio != record_stereo(edit alone, 40).audio

  for object in below { expect crowded.remove(object) }
  expect record_stereo(edit crowded, 16).noises == record_stereo(edit alone, 16).noises
  expect record_stereo(edit crowded, 150) == record_stereo(edit alone, 150)
}
