// The terms that only the proofs of banks.stet use.

part of banks

// Whether a voice's slip has been finished since `before`, and will strike each of its tones.
spec fn Bank.has_slipped(
  self,
  voice: Int,
  before: Bank,
  slide: Int,
  start: Int,
  samples: Int,
) -> Bool {
  require 0 <= voice < @voices() == before.voices()

  slipping = before.friction.plain(voice)
  identical(@friction.plain(voice), slipping.slipped(slipping.sliding))
    and every tone in 0..@resonators.tones(voice) {
      identical(
        @resonators.last_strike(voice, tone),
        (start + slipping.slip_sample(samples, slide), slipping.strike()),
      )
    }
}

spec fn Bank.has_not_slipped(self, voice: Int, before: Bank) -> Bool {
  require 0 <= voice < @voices() == before.voices()

  identical(@friction.plain(voice), before.friction.plain(voice))
    and every tone in 0..@resonators.tones(voice) {
      identical(@resonators.last_strike(voice, tone), before.resonators.last_strike(voice, tone))
    }
}

// Whether the slips of the voices below `next` have been finished, and nothing else has changed.
spec fn Bank.has_slipped_below(
  self,
  next: Int,
  slipped: Voices,
  before: Bank,
  slide: Int,
  start: Int,
  samples: Int,
) -> Bool {
  @is_only_struck(before, start + samples) and every voice in 0..@voices() {
    if voice < next and slipped.has(voice) {
      @has_slipped(voice, before, slide, start, samples)
    } else {
      @has_not_slipped(voice, before)
    }
  }
}

// Whether only the friction and the strikes have changed, and no new strike is as late as `end`.
spec fn Bank.is_only_struck(self, before: Bank, end: Int) -> Bool {
  @has_same_voices(before)
    and identical(@responses, before.responses)
    and identical(@panner, before.panner)
    and @in_use == before.in_use
    and (@resonators.has_no_strike_from(end) or not before.resonators.has_no_strike_from(end))
    and every voice in 0..@voices() { @resonators.has_same_tones(voice, before.resonators) }
}

// The strength of a voice's unfinished slip.
spec fn Bank.strength(self, voice: Int) -> F32 {
  require 0 <= voice < @voices()

  @friction.plain(voice).strike() * @responses[voice].total_gain
}

spec fn Bank.loudness(self, voice: Int, slide: Int, samples: Int) -> F32 {
  require 0 <= voice < @voices()

  sample = @friction.plain(voice).slip_sample(samples, slide)
  @strength(voice) * @panner.glides[voice].plain().after(sample + 1).gains().mono
}

// Whether the unfinished slips of the voices below `next` have been listed after those in `before`.
spec fn Bank.has_listed_below(
  self,
  next: Int,
  slipped: Voices,
  listed: [Slip],
  before: [Slip],
  slide: Int,
  samples: Int,
) -> Bool {
  slips.extends(listed, before)
    and slips.are_of_voices_below(listed, @first_voice + next)
    and every at in before.size..listed.size {
      voice = listed[at].voice - @first_voice
      0 <= voice < @voices()
        and slipped.has(voice)
        and listed[at].sample == @friction.plain(voice).slip_sample(samples, slide)
        and identical(listed[at].loudness, @loudness(voice, slide, samples))
        and identical(listed[at].strength, @strength(voice))
        and listed[at].loudness > 0.0
    }
    and every voice in 0..@voices() {
      if voice < next and slipped.has(voice) and @loudness(voice, slide, samples) > 0.0 {
        slips.has_one_at(
          listed,
          @first_voice + voice,
          @friction.plain(voice).slip_sample(samples, slide),
        )
      }
    }
}

// Whether the finished voices have been found, but for the resting ones that are left to look at.
spec fn Bank.has_sorted_out(self, finished: Voices, left: Voices, group: Int) -> Bool {
  every voice in 0..max_voices {
    finished.has(voice) == (@is_finished(voice) and not left.has(voice))
      and if left.has(voice) { @resting.has(voice) and voice >= group * voices.group_size }
  }
}
