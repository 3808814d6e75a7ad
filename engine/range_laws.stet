// What a mixer does with an object that's out of range. None of this is built.

part of mixers

// An object that's out of range counts as having no loudness, however hard it's ringing.
pub proof fn out_of_range_counts_for_nothing(mixer: Mixer, object: Object) {
  claim if mixer.is_out_of_range(object) and mixer.voice_of(object) is some(voice) {
    mixer.plain(voice).power() == 0.0
  }
}

// The rest of these laws say why an object that's out of range at every sample alerts nobody after
// 20 ms. It has no more than that left to fade, no call adds to it, and each sample uses one up.
// Each law requires only what the calls that it names claim, and that the sample rate stays.

// `place`, `move_listener` and `set_range` lengthen no fade.
pub proof fn aiming_lengthens_no_fade(before: Mixer, after: Mixer, object: Object) {
  require after.has_only_aimed(before)

  claim after.fade_left(object) <= before.fade_left(object)
}

// Nor does `move`.
pub proof fn moving_lengthens_no_fade(
  before: Mixer,
  after: Mixer,
  moved: Object,
  motion: Motion,
  object: Object,
) {
  require after.has_moved(moved, motion, before), after.sample_rate == before.sample_rate
  require after.differs_only_at(after.voice_of(moved), before)

  claim after.fade_left(object) <= before.fade_left(object)

  voice = after.voice_of(object) else return
  prove after.roster.owners[voice] == object
  if object == moved and before.voice_of(object) is none {
    prove after.fade_left(object) == 0
  } else {
    prove before.voice_of(object) == voice
    prove identical(after.plain(voice).gliding, before.plain(voice).gliding)
    prove identical(after.plain(voice).ringing_power, before.plain(voice).ringing_power)
  }
}

// Nor do `add` and `remove`, which touch no voice but one that's left free.
pub proof fn adding_or_removing_lengthens_no_fade(
  before: Mixer,
  after: Mixer,
  freed: Int?,
  object: Object,
) {
  require after.differs_only_at(freed, before), after.sample_rate == before.sample_rate
  require freed is none or after.voice_of(object) != freed

  claim after.fade_left(object) <= before.fade_left(object)
}

// A block leaves an object in range at most 20 ms, and uses up the fade of one that isn't.
pub proof fn rendering_uses_up_a_fade(before: Mixer, after: Mixer, object: Object) {
  require after.rubs_on_from(before), after.now > before.now
  require after.sample_rate == before.sample_rate

  claim after.fade_left(object)
    <= if before.is_out_of_range(object) {
      max(before.fade_left(object) - (after.now - before.now), 0)
    } else {
      before.sample_rate * 20 / 1000
    }
}

// A block has no noise of an object that's out of range, once its fade has ended.
pub proof fn out_of_range_alerts_nobody(mixer: Mixer, noises: [Noise], samples: Int) {
  require mixer.will_make(noises, samples)

  claim every noise in noises {
    if mixer.is_out_of_range(noise.object) {
      noise.sample + 1 < mixer.now + mixer.fade_left(noise.object)
    }
  } by {
    if mixer.voice_of(noise.object) is some(voice) {
      playing.makes_no_noise_in_silence(
        mixer.plain(voice),
        noise.sample - mixer.now,
        mixer.pace.slide,
      )
    }
  }
}
