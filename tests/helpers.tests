import creaks { Material, Mixer, Noise, Object, Place, Stereo, Tone }

pub data Take { audio: List<F32>, noises: List<Noise> }

// Renders into a buffer that isn't silent, to show that every sample is written.
pub fn record(edit mixer: Mixer, samples: Size) -> Take {
  var audio = List.filled(samples, F32(9))
  noises = mixer.render(edit audio)
  Take { audio, noises }
}

pub fn Take.is_silent(self) -> Bool {
  @noises.is_empty() and @audio.all(sample => sample.bits() == 0)
}

pub data StereoTake { audio: List<Stereo>, noises: List<Noise> }

pub fn record_stereo(edit mixer: Mixer, samples: Size) -> StereoTake {
  var audio = List.filled(samples, Stereo { left: 9.0, right: 9.0 })
  noises = mixer.render(edit audio)
  StereoTake { audio, noises }
}

pub fn StereoTake.is_silent(self) -> Bool {
  @noises.is_empty() and @audio.all(pair => pair.left.bits() == 0 and pair.right.bits() == 0)
}

// A noise in a game that places nothing.
pub fn unplaced_noise(object: Object, sample: Int, loudness: F32) -> Noise {
  Noise { object, sample, loudness, strength: loudness, place: Place(0.0, 0.0, 0.0) }
}

// A smooth object with one tone. At 8000 Hz, a speed of 0.5 and a pressure of 1, it slips at sample
// 16, and then every 20.
pub fn chime(gain: F32, decay: F32 = 0.01) -> Material {
  Material { roughness: 0.0, tones: [Tone { hertz: 700.0, decay, gain }] }
}
