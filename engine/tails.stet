// Cutting a voice off in the middle of a wave would click, and the player would hear a sound that
// no creature did. So its last sample is held, and brought down to zero in 2 ms. All the voices
// that are cut off share one such tail, which takes no lane.

import ./materials { SampleRate }
import ./places { Gains }

pub type Tail { slope: F32 = 0.0, pub readonly samples_left: Size = 0 }

pub fn Tail.new() -> Tail { Tail {} }

pub spec fn Tail.has_run_down_from(self, before: Tail, samples: Int) -> Bool {
  @samples_left == max(before.samples_left - samples, 0)
}

pub fn Tail.add(edit self, last_sample: F32, gains: Gains, rate: SampleRate) {
  claim @samples_left <= max(old @samples_left, rate / 500)
  claim if last_sample == 0.0 { identical(self, old self) }

  if last_sample == 0.0 { return }
  height = @slope * F32(@samples_left) + last_sample * gains.mono
  @samples_left = rate / 500
  @slope = height / F32(@samples_left)
}

pub fn Tail.mix_into(edit self, edit audio: [F32]) {
  claim @has_run_down_from(old self, audio.size)
  claim every at in old @samples_left..audio.size { identical(audio[at], (old audio)[at]) }

  for edit sample in audio {
    if @samples_left == 0 { return }
    @samples_left -= 1
    sample += @slope * F32(@samples_left)
  }
}
