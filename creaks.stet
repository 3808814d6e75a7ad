// Synthesizes creaking doors, floorboards and ropes from a game's motion.
//
// Add each object to a Mixer. Then, in each frame, tell it how the objects are moving, and render
// the frame's audio. With the audio come the noises in it, for the game's creatures to hear.

pub module

// A panic would stop a game in its audio callback, so every index and sum has to be proved.
must only panic explicitly

import ./engine/materials
import ./engine/mixers
import ./engine/places
import ./engine/samples
import ./engine/slots

pub type Mixer = mixers.Mixer
pub type Object = slots.Object
pub type Noise = mixers.Noise
pub type BadMixer = mixers.BadMixer
pub type BadMotion = mixers.BadMotion

pub type Stereo = samples.Stereo
pub trait Sample = samples.Sample

pub type Place = places.Place
pub type Coordinate = places.Coordinate
pub type Direction = places.Direction
pub type BadPlace = places.BadPlace
pub type BadRange = places.BadRange

pub type Material = materials.Material
pub type Tone = materials.Tone
pub type BadMaterial = materials.BadMaterial
pub type SampleRate = materials.SampleRate

// A heavy wooden door on a dry hinge.
pub const door: Material = Material {
  roughness: 0.1,
  tones: [
    Tone { hertz: 172.0, decay: 0.12, gain: 0.05 },
    Tone { hertz: 395.0, decay: 0.09, gain: 0.06 },
    Tone { hertz: 710.0, decay: 0.06, gain: 0.06 },
    Tone { hertz: 1180.0, decay: 0.045, gain: 0.05 },
    Tone { hertz: 1930.0, decay: 0.03, gain: 0.035 },
    Tone { hertz: 3100.0, decay: 0.02, gain: 0.02 },
  ],
}

// A loose board that rubs on its nails, over a hollow.
pub const floorboard: Material = Material {
  roughness: 0.5,
  tones: [
    Tone { hertz: 96.0, decay: 0.11, gain: 0.05 },
    Tone { hertz: 245.0, decay: 0.07, gain: 0.07 },
    Tone { hertz: 560.0, decay: 0.04, gain: 0.07 },
    Tone { hertz: 1340.0, decay: 0.025, gain: 0.04 },
  ],
}

// A thick hemp rope under load, which ticks more than it rings.
pub const rope: Material = Material {
  roughness: 0.9,
  tones: [
    Tone { hertz: 310.0, decay: 0.03, gain: 0.08 },
    Tone { hertz: 870.0, decay: 0.016, gain: 0.1 },
    Tone { hertz: 2250.0, decay: 0.008, gain: 0.07 },
  ],
}
