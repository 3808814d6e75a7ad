// Places and the listener. Most of these use 8000 Hz and one voice, so a glide takes 160 samples.
import creaks { Direction, Mixer, Noise, Object, Place }
import ./helpers { are_near, chime, listen_from, push, record }

fn loud_one() -> (Mixer, Object) {
  var mixer = Mixer(8000, voices: 1)
  loud = mixer.add(chime(0.5))
  (mixer, loud)
}

test "an object with no place is where the listener is" {
  var (mixer, loud) = loud_one()
  mixer.move_listener(Place(7.0, 0.0, 0.0), right_ear: Direction(0.0, 0.0, 1.0))
  push(edit mixer, loud)
  heard = record(edit mixer, 33)
  expect heard.audio[32] == 0.25
    and heard.noises == [
      Noise {
        object: loud,
        sample: 32,
        loudness: 0.25,
        strength: 0.25,
        place: Place(7.0, 0.0, 0.0),
      },
    ]
}

test "an object five metres away is a fifth as loud, from its first sample" {
  var (mixer, loud) = loud_one()
  mixer.place(loud, Place(3.0, 0.0, 4.0))
  push(edit mixer, loud)
  heard = record(edit mixer, 33)
  expect are_near([heard.audio[32], heard.noises[0].loudness], [0.05, 0.05])
}

test "a noise says how loud it is at any place, wherever the listener is" {
  var (mixer, loud) = loud_one()
  mixer.place(loud, Place(3.0, 0.0, 4.0))
  listen_from(edit mixer, Place(each(0.0, 3.0, -100_000.0), 0.0, 0.0))
  push(edit mixer, loud)
  noise = record(edit mixer, 33).noises[0]
  expect noise.strength == 0.25 and noise.place == Place(3.0, 0.0, 4.0)
  expect noise.loudness_at(Place(3.0, 2.0, 4.0)) == 0.125
  expect noise.loudness_at(Place(3.0, 0.0, each(4.0, 4.5))) == 0.25
}

test "an object that's placed while it sounds glides there, however often it's told" {
  var (mixer, loud) = loud_one()
  push(edit mixer, loud)
  _ = record(edit mixer, 29)
  mixer.place(loud, Place(2.0, 0.0, 0.0))
  var told_again = copy mixer
  heard = record(edit mixer, 200)
  expect heard.noise_samples() == [32, 68, 104, 140, 176, 212]
  expect are_near(heard.noises.map(noise => noise.loudness), [
    0.246875, 0.21875, 0.190625, 0.1625, 0.134375, 0.125,
  ])

  expect heard.noises.all(noise => noise.strength == 0.25 and noise.place == Place(2.0, 0.0, 0.0))

  first = record(edit told_again, 20)
  told_again.place(loud, Place(2.0, 0.0, 0.0))
  told_again.move_listener(Place(0.0, 0.0, 0.0), right_ear: Direction(2.0, 0.0, 0.0))
  second = record(edit told_again, 180)
  expect first.audio + second.audio == heard.audio and first.noises + second.noises == heard.noises
}

test "an object glides back when its place is taken away, or the listener comes to it" {
  var (mixer, loud) = loud_one()
  var unplaced = copy mixer
  mixer.place(loud, Place(0.0, 4.0, 0.0))
  push(edit mixer, loud)
  push(edit unplaced, loud)
  expect record(edit mixer, 50) != record(edit unplaced, 50)

  if each(true, false) {
    mixer.place(loud, none)
  } else {
    listen_from(edit mixer, Place(0.0, 4.0, 0.0))
  }

  (gliding, whole) = (record(edit mixer, 160), record(edit unplaced, 160))
  for at, sample in gliding.audio {
    expect sample.is_near(whole.audio[at] * (0.25 + 0.75 * F32(at + 1) / 160.0), 1e-7)
  }

  expect record(edit mixer, 100).audio == record(edit unplaced, 100).audio
}

test "an object doesn't inherit the place of one that was removed" {
  var (mixer, gone) = loud_one()
  mixer.place(gone, Place(9.0, 0.0, 0.0))
  push(edit mixer, gone)
  expect mixer.remove(gone)
  push(edit mixer, mixer.add(chime(0.5)))
  expect record(edit mixer, 33).audio[32] == 0.25
}

// These two make a place and a direction of a game's numbers, so that one `expect` covers both
// steps.
fn send_place(edit mixer: Mixer, object: Object, y: F32) { mixer.place(object, Place(0.0, y, 0.0)) }

fn send_listener(edit mixer: Mixer, x: F32, ear_y: F32) {
  mixer.move_listener(Place(x, 0.0, 0.0), right_ear: Direction(0.0, ear_y, 0.0))
}

test "a bad place or direction is refused, and the sound goes on as it was" {
  var (mixer, loud) = loud_one()
  gone = mixer.add(chime(0.5))
  expect mixer.remove(gone)
  mixer.place(loud, Place(100_000.0, -100_000.0, 0.0))
  push(edit mixer, loud)
  var untouched = copy mixer

  bad = each(F32(100_001), F32.infinity(), F32.nan())
  expect send_place(edit mixer, loud, y: bad) fails :coordinate
  expect send_listener(edit mixer, x: bad, ear_y: 1.0) fails :coordinate
  expect send_listener(edit mixer, x: 5.0, ear_y: each(0.0, 3.0)) fails :direction
  expect send_place(edit mixer, gone, y: 5.0) fails :unknown_object

  heard = record(edit mixer, 100)
  expect heard == record(edit untouched, 100) and heard.noises.size == 2
}

test "a near object takes the voice from a far one, but only when it's moved" {
  var (mixer, loud) = loud_one()
  quiet = mixer.add(chime(0.1))
  mixer.place(loud, Place(0.0, 0.0, 10.0))
  mixer.place(quiet, Place(0.0, 0.0, 1.0))
  push(edit mixer, loud)
  push(edit mixer, quiet)
  [near] = record(edit mixer, 40).noises else panic("there should be one noise")
  expect near.object == quiet and near.sample == 32 and near.loudness.is_near(0.05, 0.00001)

  listen_from(edit mixer, Place(0.0, 0.0, 10.0))
  expect mixer.has_voice(quiet)
  push(edit mixer, loud)
  expect mixer.has_voice(loud)
  [reached] = record(edit mixer, 40).noises else panic("there should be one noise")
  expect reached.object == loud and reached.sample == 64 and reached.loudness == 0.25
}

// The loud one has five times the gain, so the two are as loud when it's five metres away.
test "an object counts at the level that it's heading for, whichever side it's on" {
  var (mixer, loud) = loud_one()
  quiet = mixer.add(chime(0.1))
  push(edit mixer, loud)
  _ = record(edit mixer, 10)
  push(edit mixer, quiet)
  expect not mixer.has_voice(quiet)

  (distance, side) = (each(F32(4.9), 5.1), each(F32(-1), 0.0, 1.0))
  far = Place(distance * side, distance * (1.0 - side.abs()), 0.0)
  if each(true, false) {
    mixer.place(loud, far)
  } else {
    mixer.place(loud, Place(0.0, 0.0, 0.0))
    listen_from(edit mixer, far)
  }

  expect mixer.has_voice(loud)
  push(edit mixer, quiet)
  expect mixer.has_voice(quiet) == (distance > 5.0)
}

test "a bang that's carried away gives way, though it's still ringing" {
  var mixer = Mixer(8000, voices: 1)
  (bang, whisper) = (mixer.add(chime(1.0, decay: 0.1)), mixer.add(chime(0.05)))
  push(edit mixer, bang)
  _ = record(edit mixer, 33)
  mixer.move(bang, speed: 0.0, pressure: 0.0)
  push(edit mixer, whisper)
  expect mixer.has_voice(bang)

  mixer.place(bang, Place(0.0, 0.0, 100.0))
  push(edit mixer, whisper)
  expect mixer.has_voice(whisper)
}

// Returns after how many frames the door had a voice, and the samples of its noises.
fn door_among_ropes(ropes: Size, are_placed: Bool) -> (Int, List<Int>) {
  var mixer = Mixer(48_000, voices: 8), voiced = 0, heard = List<Int>()
  door = mixer.add(creaks.door)
  loft = List.filled_by(ropes, _ => mixer.add(creaks.rope))
  if are_placed {
    mixer.place(door, Place(1.0, 0.0, 0.0))
    for rope in loft { mixer.place(rope, Place(0.0, 0.0, 30.0)) }
  }

  for frame in 0..180 {
    mixer.move(door, speed: 0.01, pressure: 0.7)
    for index, rope in loft {
      mixer.move(rope, F32(0.4 * (0.05 * F64(frame) + F64(index + 1)).sin()), pressure: 1.0)
    }

    for noise in record(edit mixer, 800).noises {
      if noise.object == door { heard.push(noise.sample) }
    }

    if mixer.has_voice(door) { voiced += 1 }
  }

  (voiced, heard)
}

test "ropes in the attic don't take the voice of the door under the player's hand" {
  set_time_limit(120s)
  alone = door_among_ropes(0, are_placed: true)
  expect alone.0 == 180 and alone.1.size == 33
  expect door_among_ropes(8, are_placed: true) == alone

  (voiced, heard) = door_among_ropes(8, are_placed: false)
  expect voiced == 26 and heard.size == 4
}
