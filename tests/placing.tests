// Places and the listener. Most of these use 8000 Hz and one voice, so a glide takes 160 samples.
import creaks { Direction, Object, Place }
import ../engine/mixers { Mixer }
import ./helpers { chime, record }

// Pushed from sample 0, a chime slips at 32, and then every 36.
fn Mixer.push(edit self, object: Object) { @move(object, speed: 0.25, pressure: 1.0) }

fn loud_one() -> (Mixer, Object) {
  var mixer = Mixer(8000, voices: 1)
  loud = mixer.add(chime(0.5))
  (mixer, loud)
}

fn are_near(numbers: [F32], expected: [F32]) -> Bool {
  numbers.size == expected.size
    and List
      .filled_by(numbers.size, at => numbers[at] - expected[at])
      .all(gap => gap.abs() < 0.00001)
}

test "an object with no place is where the listener is" {
  var (mixer, loud) = loud_one()
  mixer.move_listener(Place(7.0, 0.0, 0.0), right_ear: Direction(0.0, 0.0, 1.0))
  mixer.push(loud)
  heard = record(edit mixer, 33)
  expect heard.audio[32] == 0.25 and heard.noises.map(noise => noise.loudness) == [0.25]
}

test "an object five metres away is a fifth as loud, from its first sample" {
  var (mixer, loud) = loud_one()
  mixer.place(loud, Place(3.0, 0.0, 4.0))
  mixer.push(loud)
  heard = record(edit mixer, 33)
  expect are_near([heard.audio[32], heard.noises[0].loudness], [0.05, 0.05])
}

test "an object that's placed while it sounds glides there, however often it's told" {
  var (mixer, loud) = loud_one()
  mixer.push(loud)
  _ = record(edit mixer, 29)
  mixer.place(loud, Place(2.0, 0.0, 0.0))
  var told_again = copy mixer
  heard = record(edit mixer, 200)
  expect heard.noises.map(noise => noise.sample) == [32, 68, 104, 140, 176, 212]
  expect are_near(heard.noises.map(noise => noise.loudness), [
    0.246875, 0.21875, 0.190625, 0.1625, 0.134375, 0.125,
  ])

  first = record(edit told_again, 20)
  told_again.place(loud, Place(2.0, 0.0, 0.0))
  told_again.move_listener(Place(0.0, 0.0, 0.0), right_ear: Direction(2.0, 0.0, 0.0))
  second = record(edit told_again, 180)
  expect first.audio + second.audio == heard.audio and first.noises + second.noises == heard.noises
}

test "an object glides back when its place is taken away, or the listener comes to it" {
  var (mixer, loud) = loud_one()
  var unplaced = copy mixer
  mixer.place(loud, Place(0.0, 4.0, 0.0))
  mixer.push(loud)
  unplaced.push(loud)
  expect record(edit mixer, 50) != record(edit unplaced, 50)

  if each(true, false) {
    mixer.place(loud, none)
  } else {
    mixer.move_listener(Place(0.0, 4.0, 0.0), right_ear: Direction(1.0, 0.0, 0.0))
  }

  (gliding, whole) = (record(edit mixer, 160), record(edit unplaced, 160))
  for at, sample in gliding.audio {
    expect sample.is_near(whole.audio[at] * (0.25 + 0.75 * F32(at + 1) / 160.0), 1e-7)
  }

  expect record(edit mixer, 100).audio == record(edit unplaced, 100).audio
}

test "an object doesn't inherit the place of one that was removed" {
  var (mixer, gone) = loud_one()
  mixer.place(gone, Place(9.0, 0.0, 0.0))
  mixer.push(gone)
  expect mixer.remove(gone)
  mixer.push(mixer.add(chime(0.5)))
  expect record(edit mixer, 33).audio[32] == 0.25
}

fn Mixer.place_at(edit self, object: Object, y: F32) { @place(object, Place(0.0, y, 0.0)) }

fn Mixer.listen_at(edit self, x: F32, ear_y: F32) {
  @move_listener(Place(x, 0.0, 0.0), right_ear: Direction(0.0, ear_y, 0.0))
}

test "a bad place or direction is refused, and the sound goes on as it was" {
  var (mixer, loud) = loud_one()
  gone = mixer.add(chime(0.5))
  expect mixer.remove(gone)
  mixer.place(loud, Place(100_000.0, -100_000.0, 0.0))
  mixer.push(loud)
  var untouched = copy mixer

  bad = each(F32(100_001), F32.infinity(), F32.nan())
  expect mixer.place_at(loud, y: bad) fails :coordinate
  expect mixer.listen_at(x: bad, ear_y: 1.0) fails :coordinate
  expect mixer.listen_at(x: 5.0, ear_y: each(0.0, 3.0)) fails :direction
  expect mixer.place_at(gone, y: 5.0) fails :unknown_object

  heard = record(edit mixer, 100)
  expect heard == record(edit untouched, 100) and heard.noises.size == 2
}
