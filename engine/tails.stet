// Cutting a voice off in the middle of a wave would click, and the player would hear a sound that
// no creature did. So its last sample is held, and brought down to zero in 2 ms. All the voices
// that are cut off share one such tail, which takes no lane. It's kept for mono and for each ear,
// since any block may be either.

import ./materials { SampleRate }
import ./places { Gains, silence }
import ./samples { Stereo }

pub type Tail {
  mono_slope: F32 = 0.0,
  left_slope: F32 = 0.0,
  right_slope: F32 = 0.0,
  pub readonly samples_left: Size = 0,
}

pub fn Tail.new() -> Tail { Tail {} }

pub spec fn Tail.has_run_down_from(self, before: Tail, samples: Int) -> Bool {
  @samples_left == max(before.samples_left - samples, 0)
}

pub fn Tail.add(edit self, last_sample: F32, gains: Gains, rate: SampleRate) {
  claim @samples_left <= max(old @samples_left, rate / 500)
  claim if last_sample == 0.0 or gains == silence { identical(self, old self) }

  // A voice that wasn't heard mustn't start the 2 ms again for those that were.
  if last_sample == 0.0 or gains == silence { return }
  (before, after) = (F32(@samples_left), F32(rate / 500))
  @mono_slope = (@mono_slope * before + last_sample * gains.mono) / after
  @left_slope = (@left_slope * before + last_sample * gains.left) / after
  @right_slope = (@right_slope * before + last_sample * gains.right) / after
  @samples_left = rate / 500
}

// In mono, the sound is in `left`.
pub fn Tail.mix_into(edit self, edit audio: [Stereo], is_stereo: Bool) {
  claim @has_run_down_from(old self, audio.size)
  claim every at in old @samples_left..audio.size { identical(audio[at], (old audio)[at]) }

  first_slope = if is_stereo { @left_slope } else { @mono_slope }
  for edit sample in audio {
    if @samples_left == 0 { return }
    @samples_left -= 1
    sample.left += first_slope * F32(@samples_left)
    sample.right += @right_slope * F32(@samples_left)
  }
}
