// An object that has been out of range at every sample for 20 ms is silent, and alerts nobody.
import creaks { Direction, Object, Place }
import ../engine/mixers { Mixer }
import ./helpers { Take, record }

fn ahead(metres: F32) -> Place { Place(0.0, 0.0, metres) }

fn Mixer.listen_at(edit self, metres: F32) {
  @move_listener(ahead(metres), right_ear: Direction(1.0, 0.0, 0.0))
}

fn Mixer.fling(edit self, object: Object) { @move(object, speed: 0.4, pressure: 1.0) }

fn Take.samples(self) -> List<Int> { @noises.map(noise => noise.sample) }

// An object that has been squealing in range for 4800 samples.
fn squealing(material: creaks.Material, metres: F32, range: F32) -> (Mixer, Object) {
  var mixer = Mixer(48_000, voices: 1)
  mixer.set_range(range)
  object = mixer.add(material)
  mixer.place(object, ahead(metres))
  mixer.fling(object)
  _ = record(edit mixer, 4800)
  (mixer, object)
}

// Plays a frame of a door that left at 4800, and returns the samples of its noises.
fn Mixer.fade(edit self, door: Object, samples: Size) -> List<Int> {
  start = @now
  @fling(door)
  heard = record(edit self, samples)
  for at, sample in heard.audio { expect start + at < 5760 or sample.bits() == 0 }
  heard.samples()
}

test "a door that travels with the listener, just out of range, fades in 20 ms" {
  set_time_limit(120s)
  (frames, samples) = each((3750, 128), (600, 800))
  var (mixer, door) = squealing(creaks.door, 9.9, range: 10.0)
  var heard = List<Int>()
  for frame in 0..frames {
    mixer.listen_at(F32(frame) / 8.0)
    mixer.place(door, ahead(F32(frame) / 8.0 + 10.0625))
    heard.extend(mixer.fade(door, samples))
  }

  expect heard == [4966, 5144, 5320, 5497, 5677]
}

test "so does one that's within a range which is overridden in each frame" {
  set_time_limit(120s)
  var (mixer, door) = squealing(creaks.door, 20.0, range: 40.0)
  var heard = List<Int>()
  for _ in 0..3750 {
    mixer.set_range(40.0)
    mixer.set_range(10.0)
    heard.extend(mixer.fade(door, 128))
  }

  expect heard == [4966, 5144, 5320, 5497, 5677]
}
