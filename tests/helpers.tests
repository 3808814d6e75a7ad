// What the tests in this folder share.
import creaks { Direction, Material, Mixer, Noise, Object, Place, SampleRate, Stereo, Tone }

pub data Take { audio: List<F32>, noises: List<Noise> }

// Renders into a buffer that isn't silent, to show that every sample is written.
pub fn record(edit mixer: Mixer, samples: Size) -> Take {
  var audio = List.filled(samples, F32(9))
  noises = mixer.render(edit audio)
  Take { audio, noises }
}

// The sample of each of its noises.
pub fn Take.noise_samples(self) -> List<Int> { @noises.map(noise => noise.sample) }

// The object and the sample of each of its noises.
pub fn Take.timings(self) -> List<(Object, Int)> {
  @noises.map(noise => (noise.object, noise.sample))
}

pub fn Take.is_silent(self) -> Bool {
  @noises.is_empty() and @audio.all(sample => sample.bits() == 0)
}

pub data StereoTake { audio: List<Stereo>, noises: List<Noise> }

pub fn record_stereo(edit mixer: Mixer, samples: Size) -> StereoTake {
  var audio = List.filled(samples, Stereo { left: 9.0, right: 9.0 })
  noises = mixer.render(edit audio)
  StereoTake { audio, noises }
}

pub fn StereoTake.is_silent(self) -> Bool {
  @noises.is_empty() and @audio.all(pair => pair.left.bits() == 0 and pair.right.bits() == 0)
}

// A noise in a game that places nothing.
pub fn unplaced_noise(object: Object, sample: Int, loudness: F32) -> Noise {
  Noise { object, sample, loudness, strength: loudness, place: Place(0.0, 0.0, 0.0) }
}

// A smooth object with one tone.
pub fn chime(gain: F32, decay: F32 = 0.01) -> Material {
  Material { roughness: 0.0, tones: [Tone { hertz: 700.0, decay, gain }] }
}

pub const loud_chime: Material = chime(0.5)
pub const quiet_chime: Material = chime(0.1)

// At 8000 Hz, a chime that's pushed from sample 0 slips at 32, and then every 36.
pub fn push(edit mixer: Mixer, object: Object) { mixer.move(object, speed: 0.25, pressure: 1.0) }

// One that's shoved goes twice as fast, and slips at 16, and then every 20.
pub fn shove(edit mixer: Mixer, object: Object) { mixer.move(object, speed: 0.5, pressure: 1.0) }

pub fn add_pushed(edit mixer: Mixer, material: Material, place: Place? = none) -> Object {
  object = mixer.add(material)
  mixer.place(object, place)
  push(edit mixer, object)
  object
}

pub fn add_shoved(edit mixer: Mixer, material: Material) -> Object {
  object = mixer.add(material)
  shove(edit mixer, object)
  object
}

pub fn mixer_with(range: F32?, voices: Size = 1) -> Mixer {
  var mixer = Mixer(8000, voices)
  mixer.set_range(range)
  mixer
}

// A place that's straight ahead of where the listener starts.
pub fn ahead(metres: F32) -> Place { Place(0.0, 0.0, metres) }

// Moves the listener, and leaves it facing as it starts.
pub fn listen_from(edit mixer: Mixer, place: Place) {
  mixer.move_listener(place, right_ear: Direction(1.0, 0.0, 0.0))
}

// Enough objects to share a voice's lane, and sometimes to fill a second bank.
pub type Crowd = Int where 1 <= it <= 300

// One voice, and two objects that want it. A test is about the subject, and what the rival does to
// it.
pub data Contest { mixer: Mixer, subject: Object, rival: Object }

pub fn Contest.new(subject: Material, rival: Material, rate: SampleRate = 8000) -> Contest {
  var mixer = Mixer(rate, voices: 1)
  objects = (mixer.add(subject), mixer.add(rival))
  Contest { mixer, subject: objects.0, rival: objects.1 }
}

pub fn are_near(numbers: [F32], expected: [F32]) -> Bool {
  numbers.size == expected.size
    and List
      .filled_by(numbers.size, at => numbers[at] - expected[at])
      .all(gap => gap.abs() < 0.00001)
}
