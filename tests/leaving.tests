// How soon an object that leaves the range falls silent, and stops alerting creatures.
import creaks { Object, Place }
import random { Rng }
import ../engine/mixers { Mixer }
import ./helpers { Take, ahead, chime, listen_from, record, record_stereo }

fn Mixer.fling(edit self, object: Object) { @move(object, speed: 0.4, pressure: 1.0) }

// An object that has been squealing in range for 4800 samples.
fn squealing(material: creaks.Material, metres: F32, range: F32) -> (Mixer, Object) {
  var mixer = Mixer(48_000, voices: 1)
  mixer.set_range(range)
  object = mixer.add(material)
  mixer.place(object, ahead(metres))
  mixer.fling(object)
  _ = record(edit mixer, 4800)
  (mixer, object)
}

// Plays a frame of a door that left at 4800, and returns the samples of its noises.
fn Mixer.fade(edit self, door: Object, samples: Size) -> List<Int> {
  start = @now
  @fling(door)
  heard = record(edit self, samples)
  for at, sample in heard.audio { expect start + at < 5760 or sample.bits() == 0 }
  heard.noise_samples()
}

test "a door that travels with the listener, just out of range, fades in 20 ms" {
  set_time_limit(120s)
  (frames, samples) = each((3750, 128), (600, 800))
  var (mixer, door) = squealing(creaks.door, 9.9, range: 10.0)
  var heard = List<Int>()
  for frame in 0..frames {
    listen_from(edit mixer, ahead(F32(frame) / 8.0))
    mixer.place(door, ahead(F32(frame) / 8.0 + 10.0625))
    heard.extend(mixer.fade(door, samples))
  }

  expect heard == [4966, 5144, 5320, 5497, 5677]
}

test "a door that's within a range which is overridden in each frame fades in 20 ms" {
  set_time_limit(120s)
  var (mixer, door) = squealing(creaks.door, 20.0, range: 40.0)
  var heard = List<Int>()
  for _ in 0..3750 {
    mixer.set_range(40.0)
    mixer.set_range(10.0)
    heard.extend(mixer.fade(door, 128))
  }

  expect heard == [4966, 5144, 5320, 5497, 5677]
}

test "a door that's cut off near the end of its fade goes to zero in the time that it has left" {
  var (mixer, door) = squealing(creaks.door, 1.0, range: 10.0)
  mixer.place(door, ahead(20.0))
  last = record(edit mixer, 930).audio[929]
  expect last != 0.0 and mixer.remove(door)

  cut_off = record(edit mixer, 30)
  expect record(edit mixer, 100).is_silent()
  for at, sample in cut_off.audio { expect sample.is_near(last * F32(29 - at) / 30.0, 1e-7) }
}

// What's heard of an object that's stopped for some samples, and is then flung far out of range.
fn flung_away(material: creaks.Material, stopped_for: Size) -> Take {
  var (mixer, object) = squealing(material, 1.0, range: 10.0)
  mixer.move(object, speed: 0.0, pressure: 0.0)
  _ = record(edit mixer, stopped_for)
  mixer.place(object, ahead(5000.0))
  mixer.fling(object)
  record(edit mixer, 4800)
}

test "an object that's ringing only with a muted tone isn't heard from out of range" {
  var material = chime(0.5)
  material.tones.push(creaks.Tone { hertz: 300.0, decay: 10.0, gain: 0.0 })
  expect flung_away(material, stopped_for: 480_000).is_silent()
}

test "a door that's flung out of range fades if it's ringing aloud, and otherwise isn't heard" {
  expect flung_away(creaks.door, stopped_for: 9600).is_silent()
  expect flung_away(creaks.door, stopped_for: 2400).noise_samples()
    == [7349, 7527, 7703, 7880, 8060]
}

test "a faint object that comes into range, and is removed before a sample, is never heard" {
  var (mixer, door) = squealing(creaks.door, 20.0, range: 10.0)
  mixer.move(door, speed: 0.0, pressure: 0.0)
  expect record(edit mixer, 9600).is_silent() and mixer.has_voice(door)
  mixer.place(door, none)
  expect mixer.remove(door) and record(edit mixer, 100).is_silent()
}

// Objects that were ringing aloud, and are now out of range at every sample.
type Exiles { rng: Rng, mixer: Mixer, objects: List<Object> = [] }

fn Exiles.new(seed: u32, voices: Size) -> Exiles {
  var exiles = Exiles { rng: random.new(seed), mixer: Mixer(8000, voices) }
  for gain in [F32(0.1), 0.3, 1.0] {
    object = exiles.mixer.add(chime(gain, decay: if exiles.rng.chance(0.5) { 0.002 } else { 0.1 }))
    exiles.mixer.fling(object)
    exiles.objects.push(object)
  }

  _ = record(edit exiles.mixer, 22)
  exiles.banish()
  exiles
}

fn Exiles.banish(edit self) {
  @mixer.set_range(4.0)
  listen_from(edit @mixer, ahead(0.0))
  for object in @objects { @mixer.place(object, ahead(5.0)) }
}

fn Exiles.make_any_call(edit self) {
  (object, metres) = (@rng.choice(@objects) else return, F32(@rng.between(1, 8)))
  if @rng.chance(0.03) {
    expect @mixer.remove(object)
    @objects.retain(other => other != object)
    return
  }

  match @rng.below(4) {
    0 => @mixer.place(object, ahead(metres))
    1 => listen_from(edit @mixer, ahead(metres))
    2 => @mixer.set_range(metres)
    else => @mixer.move(object, speed: F32(@rng.between(-2, 2)) / 2.0, pressure: 0.5)
  }
}

test "whatever is called between the samples, 20 ms out of range ends in silence" (seed: u32) {
  var exiles = Exiles(seed, voices: each(2, 3))
  silent_from = exiles.mixer.now + 160
  while exiles.mixer.now < silent_from + 100 {
    for _ in 0..exiles.rng.below(6) { exiles.make_any_call() }
    exiles.banish()

    var twin = copy exiles.mixer
    (start, samples) = (twin.now, exiles.rng.below(20))
    (mono, stereo) = (record(edit exiles.mixer, samples), record_stereo(edit twin, samples))
    expect mono.noises.all(noise => noise.sample < silent_from)
    for at in max(silent_from - start, 0)..samples {
      expect mono.audio[at] == 0.0 and stereo.audio[at] == creaks.Stereo {}
    }
  }
}

test "a visit between two samples leaves a ringing object's fade as it was, to the bit" (
  seed: u32,
) {
  var rng = random.new(seed), mixer = Mixer(8000, voices: 1)
  door = mixer.add(creaks.door)
  mixer.fling(door)
  _ = record(edit mixer, 50)
  mixer.set_range(4.0)
  mixer.place(door, ahead(5.0))

  var untouched = copy mixer
  while mixer.now < 250 {
    for _ in 0..rng.below(4) {
      mixer.place(door, Place(F32(rng.between(-6, 6)), 0.0, 0.0))
      _ = record(edit mixer, 0)
    }

    mixer.place(door, ahead(5.0))
    samples = rng.below(40)
    expect record_stereo(edit mixer, samples) == record_stereo(edit untouched, samples)
  }
}
