// Stopping a voice in the middle of a wave would click, and the player would hear a sound that no
// creature did. So its last sample is held, and brought down to zero in a straight line, which is
// its cut-off. That takes 2 ms, but can be shorter for a voice that's fading out of range, and is
// drawn out for one in range if another is cut off meanwhile.
//
// The tail is the sound of all the cut-offs, and takes no lane. It's kept for mono and for each
// ear, since any block may be either.

import ./glides { Glide }
import ./materials { SampleRate }
import ./places { Gains, silence }
import ./samples { Stereo }

const cut_offs_a_second = 500

// The samples in a cut-off that's neither shortened nor drawn out.
inline fn full_length(rate: SampleRate) -> Size { rate / cut_offs_a_second }

pub type Tail { shared: SharedCutOff = SharedCutOff {}, own: OwnCutOffs }

pub fn Tail.new(rate: SampleRate) -> Tail {
  claim result.samples_left() == 0

  Tail { own: OwnCutOffs { ring: List.filled(full_length(rate), Sums {}) } }
}

pub spec fn Tail.samples_left(self) -> Int { max(@shared.samples_left, @own.samples_left) }

pub spec fn Tail.has_run_down_from(self, before: Tail, samples: Int) -> Bool {
  @samples_left() == max(before.samples_left() - samples, 0)
}

pub fn Tail.add(edit self, last_sample: F32, glide: Glide, rate: SampleRate) {
  // It ends within 2 ms of the last cut.
  claim @samples_left() <= max((old self).samples_left(), rate * 2 / 1000)
  claim if last_sample == 0.0 or glide.plain().gains() == silence { identical(self, old self) }

  // A voice that's fading out of range is heard for no longer than if it hadn't been cut off.
  claim if glide.to == silence {
    @samples_left() <= max((old self).samples_left(), Int(glide.samples_left))
  }

  // A voice that wasn't heard mustn't start the 2 ms again for those that were.
  gains = glide.gains()
  if last_sample == 0.0 or gains.are_out_of_range() { return }
  if glide.to.are_out_of_range() {
    @own.add(last_sample, gains, min(Int(glide.samples_left), full_length(rate)))
  } else {
    @shared.add(last_sample, gains, full_length(rate))
  }
}

// In mono, the sound is in `left`.
pub fn Tail.mix_into(edit self, edit audio: [Stereo], is_stereo: Bool) {
  claim @has_run_down_from(old self, audio.size)
  claim every at in (old self).samples_left()..audio.size { identical(audio[at], (old audio)[at]) }

  @shared.mix_into(edit audio, is_stereo)
  @own.mix_into(edit audio, is_stereo)
}

// The voices that are cut off in range share one cut-off, which each of them starts again.
type SharedCutOff {
  mono_slope: F32 = 0.0,
  left_slope: F32 = 0.0,
  right_slope: F32 = 0.0,
  samples_left: Size = 0,
}

fn SharedCutOff.add(edit self, last_sample: F32, gains: Gains, length: Size) {
  (before, after) = (F32(@samples_left), F32(length))
  @mono_slope = (@mono_slope * before + last_sample * gains.mono) / after
  @left_slope = (@left_slope * before + last_sample * gains.left) / after
  @right_slope = (@right_slope * before + last_sample * gains.right) / after
  @samples_left = length
}

fn SharedCutOff.mix_into(edit self, edit audio: [Stereo], is_stereo: Bool) {
  claim @samples_left == max(old @samples_left - audio.size, 0)
  claim every at in old @samples_left..audio.size { identical(audio[at], (old audio)[at]) }

  first_slope = if is_stereo { @left_slope } else { @mono_slope }
  for edit sample in audio {
    if @samples_left == 0 { return }
    @samples_left -= 1
    sample.left += first_slope * F32(@samples_left)
    sample.right += @right_slope * F32(@samples_left)
  }
}

data Sums { mono: F32 = 0.0, left: F32 = 0.0, right: F32 = 0.0 }

// A voice that's fading out of range has to be silent on time, whatever else is cut off. So each
// has its own cut-off, and those are added up in advance, in a ring of the coming samples.
type OwnCutOffs { ring: List<Sums>, next: Size = 0, samples_left: Size = 0 } where next < ring.size

fn OwnCutOffs.add(edit self, last_sample: F32, gains: Gains, length: Size) {
  for step in 0..length {
    sample = last_sample * (F32(length - 1 - step) / F32(length))
    edit sums = @ring[(@next + step) % @ring.size]
    sums.mono += sample * gains.mono
    sums.left += sample * gains.left
    sums.right += sample * gains.right
  }

  @samples_left = max(@samples_left, length)
}

fn OwnCutOffs.mix_into(edit self, edit audio: [Stereo], is_stereo: Bool) {
  claim @samples_left == max(old @samples_left - audio.size, 0)
  claim every at in old @samples_left..audio.size { identical(audio[at], (old audio)[at]) }

  for edit sample in audio {
    if @samples_left == 0 { return }
    @samples_left -= 1
    sums = replace(edit @ring[@next], Sums {})
    @next = (@next + 1) % @ring.size
    sample.left += if is_stereo { sums.left } else { sums.mono }
    sample.right += sums.right
  }
}
