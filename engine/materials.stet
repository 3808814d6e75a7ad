// What an object is made of: how rough its surfaces are, and the tones that it rings with.

import math { tau }

pub const max_tones = 6

// One resonance of an object.
pub data Tone {
  hertz: F32,  // Its pitch, from 20 up to, but not including, half the sample rate.
  decay: F32,  // The seconds that it takes to fall by 60 dB, from 0.001 to 10.
  gain: F32,   // How strongly a slip rings it, from 0 to 1.
}

pub data Material {
  roughness: F32,     // From 0, which slips evenly and sings, to 1, which grips hard and crackles.
  tones: List<Tone>,  // One to six.
}

// Why a material was refused. A tone is named by its position in the list.
pub type BadMaterial = roughness | tone_count | hertz(Int) | decay(Int) | gain(Int)

BadMaterial is Shown {
  fn text(self) -> Text {
    match self {
      :roughness => "roughness must be from 0 to 1"
      :tone_count => "a material must have 1 to {max_tones} tones"
      :hertz(tone) => "tone {tone} must be at least 20 Hz, and under half the sample rate"
      :decay(tone) => "tone {tone} must decay in 0.001 to 10 seconds"
      :gain(tone) => "tone {tone} must have a gain from 0 to 1"
    }
  }
}

// Samples a second.
pub type SampleRate = Int where 8000 <= it <= 192_000

// A tone at one sample rate. At each sample, its state is multiplied by the complex number
// `cosine + i * sine`, which turns it and shrinks it.
pub data Mode { cosine: F32 = 0.0, sine: F32 = 0.0, gain: F32 = 0.0 }

// A material that has been checked, and worked out for one sample rate.
pub type Body {
  pub readonly roughness: F32,
  pub readonly modes: List<Mode>,
  pub readonly energy: F32,  // The power that a strike of 1 rings with, added up over all samples.
}
  claim 0.0 <= @roughness <= 1.0 and 0.0 <= @energy <= max_energy
  claim 1 <= @modes.size <= max_tones and every mode in @modes { 0.0 <= mode.gain <= 1.0 }

// Six tones at full gain, with the longest decay and at the highest rate, have less than this.
pub const max_energy: F32 = 1_000_000.0

// Power falls by a factor of a million in a tone's decay.
const log_of_fall = F32(1_000_000).ln()

// These are the README's limits.
pub spec fn Material.is_allowed(self, rate: Int) -> Bool {
  0.0 <= @roughness <= 1.0 and 1 <= @tones.size <= 6 and every tone in @tones {
    20.0 <= tone.hertz < F32(rate) / 2.0 and 0.001 <= tone.decay <= 10.0 and 0.0 <= tone.gain <= 1.0
  }
}

pub fn Body.new(material: Material, rate: SampleRate) -> Body fails BadMaterial {
  claim succeeds == material.is_allowed(rate)
  claim if succeeds {
    identical(result.roughness, material.roughness)
      and result.modes.size == material.tones.size
      and every index, tone in material.tones {
        identical(result.modes[index], Mode { ..mode_of(tone, rate), gain: tone.gain })
      }
  }

  if not 0.0 <= material.roughness <= 1.0 { fail :roughness }
  if not 1 <= material.tones.size <= max_tones { fail :tone_count }

  var modes = List<Mode>(), energy: F32 = 0.0
  for index, tone in material.tones {
    invariant 0.0 <= energy <= 150_000.0 * F32(index)

    if not 20.0 <= tone.hertz < F32(rate) / 2.0 { fail :hertz(index) }
    if not 0.001 <= tone.decay <= 10.0 { fail :decay(index) }
    if not 0.0 <= tone.gain <= 1.0 { fail :gain(index) }
    modes.push(mode_of(tone, rate))

    // This is the area under the curve of its falling power.
    energy += tone.gain * tone.gain * tone.decay * F32(rate) / log_of_fall
  }

  Body { roughness: material.roughness, modes, energy }
}

// The jump in the audio that a strike of 1 makes.
pub fn total_gain(modes: [Mode]) -> F32 {
  var total: F32 = 0.0
  for mode in modes { total += mode.gain }
  total
}

fn mode_of(tone: Tone, rate: SampleRate) -> Mode {
  angle = tau * F64(tone.hertz) / F64(rate)
  shrink = F64(0.001).pow(1.0 / (F64(tone.decay) * F64(rate)))
  Mode { cosine: F32(shrink * angle.cos()), sine: F32(shrink * angle.sin()), gain: tone.gain }
}
