// Why a block comes out the same, however it's cut into runs.

part of mixers

spec fn Mixer.can_run(self, samples: Int) -> Bool {
  0 < samples <= min(@pace.slide + 1, tick - @now % tick) and @now + samples <= Int.max_value()
}

spec fn Mixer.has_kept_surfaces_of(self, voice: Int, before: Mixer) -> Bool {
  0 <= voice < before.roster.owners.size
    and before.roster.owners[voice] is some(owner)
    and @has_kept(owner, before.plain(voice).rubbing)
}

// Whether just the finished voices of the first `count` banks have been freed, but for those of the
// last that are `left`.
spec fn Mixer.has_freed(self, count: Int, left: Voices, before: Mixer) -> Bool {
  first = (count - 1) * max_voices
  @keeps_objects_of(before)
    and identical(@tail, before.tail)
    and identical((@slots.places, @listener), (before.slots.places, before.listener))
    and @now == before.now
    and @pace.slide == before.pace.slide
    and @roster.owners.size == before.roster.owners.size
    and every voice in 0..max_voices {
      if left.has(voice) { before.rack.is_finished(first + voice) }
    }
    and every voice, owner in @roster.owners {
      if voice < count * max_voices
          and before.rack.is_finished(voice)
          and not left.has(voice - first) {
        owner is none and @has_kept_surfaces_of(voice, before)
      } else {
        @is_same_at(voice, before)
      }
    }
}

proof fn stays_finished(mixer: Mixer, before: Mixer, voice: Int) {
  claim if mixer.is_same_at(voice, before) {
    mixer.rack.is_finished(voice) == before.rack.is_finished(voice)
  }
}

// Freeing the voices of the earlier banks has left the finished ones of the next as they were.
proof fn finished_voices_are_left(mixer: Mixer, before: Mixer, bank: Int, left: Voices) {
  spec first = bank * max_voices

  require bank >= 0, mixer.has_freed(bank, Voices {}, before)
  require every voice in 0..max_voices { left.has(voice) == mixer.rack.is_finished(first + voice) }

  claim mixer.has_freed(bank + 1, left, before)

  prove every voice in 0..max_voices {
    left.has(voice) == before.rack.is_finished(first + voice)
  } by {
    stays_finished(mixer, before, first + voice)
  }
}

// Whether these are just the plain version's slips in the coming samples, each once and in order.
spec fn Mixer.will_find(self, found: [Slip], samples: Int) -> Bool {
  slips.are_in_order_of_time(found)
    and @can_report(found, samples)
    and every slip in found {
      slip.loudness > 0.0
        and identical(slip.loudness, @noise_loudness(slip.voice, slip.sample))
        and identical(slip.strength, @noise_strength(slip.voice, slip.sample))
    }
    and every voice in 0..@roster.owners.size {
      every sample in 0..samples {
        if @noise_loudness(voice, sample) > 0.0 { slips.has_one_at(found, voice, sample) }
      }
    }
}

spec fn Mixer.can_report(self, found: [Slip], samples: Int) -> Bool {
  every slip in found {
    slip.sample < samples
      and slip.voice < @roster.owners.size
      and @roster.owners[slip.voice] is not none
  }
}

spec fn is_noise_of(noise: Noise, slip: Slip, before: Mixer) -> Bool {
  slip.voice < before.roster.owners.size
    and noise.object == before.roster.owners[slip.voice]
    and noise.sample == before.now + slip.sample
    and identical((noise.loudness, noise.strength), (slip.loudness, slip.strength))
    and identical(noise.place, before.place_of(noise.object))
}

// Whether there's a noise for each slip of a run that began with `before`.
spec fn are_noises_of(noises: [Noise], found: [Slip], before: Mixer) -> Bool {
  noises.size == found.size and every at, noise in noises { is_noise_of(noise, found[at], before) }
}

proof fn rubbing_adds_up(first: Mixer, second: Mixer, third: Mixer) {
  require second.rubs_on_from(first), third.rubs_on_from(second)

  claim third.rubs_on_from(first)

  (gap, rest, slide) = (second.now - first.now, third.now - second.now, first.pace.slide)
  prove every voice, owner in third.roster.owners {
    owner is none or third.plain(voice).follows(first.plain(voice), gap + rest, slide)
  } by {
    rubbing.cuts_make_no_difference(first.plain(voice).rubbing, gap, rest, slide)
  }
}

proof fn noises_stay_due(first: Mixer, second: Mixer, voice: Int, sample: Int) {
  require second.rubs_on_from(first)

  claim if 0 <= voice < first.roster.owners.size and sample >= 0 {
    identical(
      second.noise_loudness(voice, sample),
      first.noise_loudness(voice, second.now - first.now + sample),
    )
  }

  claim if 0 <= voice < first.roster.owners.size
      and sample >= 0
      and second.roster.owners[voice] is not none {
    identical(
      second.noise_strength(voice, sample),
      first.noise_strength(voice, second.now - first.now + sample),
    )
  }

  if 0 <= voice < first.roster.owners.size and sample >= 0 {
    gap = second.now - first.now
    rubbing.cuts_make_no_difference(first.plain(voice).rubbing, gap, sample, first.pace.slide)
  }
}

proof fn sorting_keeps_the_slips(mixer: Mixer, found: [Slip], sorted: [Slip], samples: Int) {
  require mixer.rack.will_find(found, mixer.rack.banks.size, samples, mixer.pace.slide)
  require every slip in found { slips.has(sorted, slip) }
  require every slip in sorted { slips.has(found, slip) }
  require slips.are_in_order_of_time(sorted)

  claim mixer.will_find(sorted, samples)

  // Without these steps, the search is so long that it can be lost on another machine.
  prove every slip in sorted { mixer.rack.is_due(slip, samples, mixer.pace.slide) }
  prove every voice in 0..mixer.roster.owners.size {
    every sample in 0..samples {
      if mixer.noise_loudness(voice, sample) > 0.0 { slips.has_one_at(sorted, voice, sample) }
    }
  } by {
    racks.misses_no_slip(mixer.rack, found, samples, mixer.pace.slide, voice, sample)
  }
}

// A run's slips are its noises.
proof fn slips_are_noises(mixer: Mixer, found: [Slip], noises: [Noise], samples: Int) {
  require mixer.will_find(found, samples), are_noises_of(noises, found, mixer)

  claim mixer.will_make(noises, samples)

  prove every at, slip in found { is_noise_of(noises[at], slip, mixer) }
  prove mixer.are_complete(noises, samples)
}

// The noises of one stretch of samples, and then those of the next, are the noises of both.
proof fn noises_add_up(
  first: Mixer,
  second: Mixer,
  earlier: [Noise],
  later: [Noise],
  samples: Int,
) {
  spec gap = second.now - first.now

  require second.rubs_on_from(first), samples >= 0
  require first.will_make(earlier, gap), second.will_make(later, samples)

  claim first.will_make(earlier + later, gap + samples)

  prove every noise in later {
    second.voice_of(noise.object) is some(voice)
      and first.voice_of(noise.object) == voice
      and identical(noise.loudness, first.noise_loudness(voice, noise.sample - first.now))
      and identical(noise.strength, first.noise_strength(voice, noise.sample - first.now))
  } by {
    noises_stay_due(first, second, second.voice_of(noise.object) else 0, noise.sample - second.now)
  }

  prove every voice, owner in first.roster.owners {
    every sample in 0..gap + samples {
      if first.noise_loudness(voice, sample) > 0.0 {
        has_noise(earlier + later, owner, first.now + sample)
      }
    }
  } by {
    noises_stay_due(first, second, voice, sample - gap)
    joining_loses_none(earlier, later, owner, first.now + sample)
  }

  // The steps above show that they're due and complete, and this is the last part of `will_make`.
  prove first.are_in_order(earlier + later)
}

proof fn joining_loses_none(earlier: [Noise], later: [Noise], object: Object?, sample: Int) {
  claim if has_noise(earlier, object, sample) or has_noise(later, object, sample) {
    has_noise(earlier + later, object, sample)
  }
}

proof fn is_not_freed_within_a_tick(mixer: Mixer, voice: Int, samples: Int) {
  require 0 <= samples < tick - mixer.now % tick
  decreases samples

  claim mixer.freed_after(voice, samples) is none

  if samples > 0 { is_not_freed_within_a_tick(mixer, voice, samples - 1) }
}

// A voice is freed at the end of a run just if the plain version frees it there.
proof fn is_freed_on_time(before: Mixer, ran: Mixer, voice: Int) {
  spec samples = ran.now - before.now

  require 0 <= voice < before.roster.owners.size, before.can_run(samples)
  require ran.rubs_on_from(before), ran.has_rung(voice, before)

  claim if ran.roster.owners[voice] is not none {
    before.freed_after(voice, samples)
      == if ran.now % tick == 0 and ran.rack.is_finished(voice) { some(samples) } else { none }
  }

  is_not_freed_within_a_tick(before, voice, samples - 1)
}

proof fn freeing_ends_a_run(before: Mixer, ran: Mixer, after: Mixer) {
  require before.can_run(ran.now - before.now),
    ran.rubs_on_from(before),
    ran.keeps_objects_of(before)
  require ran.roster.owners == before.roster.owners
  require every voice in 0..ran.roster.owners.size { ran.has_rung(voice, before) }
  require if ran.now % tick == 0 {
    after.has_freed(ran.rack.banks.size, Voices {}, ran)
  } else {
    identical(after, ran)
  }

  claim after.rubs_on_from(before) and after.rings_on_from(before)

  prove every voice in 0..after.roster.owners.size {
    after.has_rung_or_died_away(voice, before)
  } by {
    is_freed_on_time(before, ran, voice)
  }
}

proof fn tones_stay_due(first: Mixer, second: Mixer, voice: Int, samples: Int) {
  require second.rubs_on_from(first), second.has_rung(voice, first), samples >= 0
  require 0 <= voice < second.roster.owners.size, second.roster.owners[voice] is not none

  spec gap = second.now - first.now

  claim every tone in 0..first.tones(voice) {
    identical(second.ring_after(voice, tone, samples), first.ring_after(voice, tone, gap + samples))
  } by {
    playing.cuts_make_no_difference(
      first.ring(voice, tone),
      first.plain(voice).rubbing,
      first.now,
      gap,
      samples,
      first.pace.slide,
    )
  }
}

proof fn freeing_stays_due(first: Mixer, second: Mixer, voice: Int, samples: Int) {
  spec gap = second.now - first.now

  require second.rubs_on_from(first), second.has_rung(voice, first), samples >= 0
  require 0 <= voice < second.roster.owners.size, second.roster.owners[voice] is not none
  require first.freed_after(voice, gap) is none
  decreases samples

  claim first.freed_after(voice, gap + samples)
    == if second.freed_after(voice, samples) is some(count) { some(gap + count) } else { none }

  if samples > 0 {
    freeing_stays_due(first, second, voice, samples - 1)
    tones_stay_due(first, second, voice, samples)
    prove second.is_done_after(voice, samples) == first.is_done_after(voice, gap + samples)
  }
}

proof fn stays_freed(mixer: Mixer, voice: Int, samples: Int, more: Int) {
  require more >= 0
  decreases more

  claim if mixer.freed_after(voice, samples) is some(count) {
    mixer.freed_after(voice, samples + more) == count
  }

  if more > 0 { stays_freed(mixer, voice, samples, more - 1) }
}

proof fn one_voice_rings_on(first: Mixer, second: Mixer, third: Mixer, voice: Int) {
  require second.rubs_on_from(first), third.rubs_on_from(second), third.keeps_objects_of(second)
  require 0 <= voice < first.roster.owners.size
  require second.has_rung_or_died_away(voice, first), third.has_rung_or_died_away(voice, second)

  claim third.has_rung_or_died_away(voice, first)

  (gap, rest) = (second.now - first.now, third.now - second.now)
  if second.roster.owners[voice] is none {
    stays_freed(first, voice, gap, rest)
    return
  }

  freeing_stays_due(first, second, voice, rest)
  if second.freed_after(voice, rest) is some(count) {
    rubbing.cuts_make_no_difference(first.plain(voice).rubbing, gap, count, first.pace.slide)
  } else {
    tones_stay_due(first, second, voice, rest)
  }
}

proof fn ringing_adds_up(first: Mixer, second: Mixer, third: Mixer) {
  require second.rubs_on_from(first), third.rubs_on_from(second)
  require second.rings_on_from(first), third.rings_on_from(second)

  claim third.rings_on_from(first)

  prove every voice in 0..third.roster.owners.size {
    third.has_rung_or_died_away(voice, first)
  } by {
    one_voice_rings_on(first, second, third, voice)
  }
}

proof fn lasts_out_a_run(first: Mixer, second: Mixer, voice: Int, samples: Int) {
  require second.rubs_on_from(first), second.rings_on_from(first)
  require 0 <= voice < second.roster.owners.size, 0 <= samples < tick - second.now % tick

  claim second.roster.owners[voice] is none
    or first.freed_after(voice, second.now - first.now + samples) is none

  if second.roster.owners[voice] is not none {
    is_not_freed_within_a_tick(second, voice, samples)
    freeing_stays_due(first, second, voice, samples)
  }
}

// If no voice is left at some sample of a run, none was left at its start.
proof fn no_voice_dies_away_within_a_run(first: Mixer, second: Mixer, samples: Int) {
  spec gap = second.now - first.now

  require second.rubs_on_from(first), second.rings_on_from(first), second.can_run(samples)

  claim every at in gap..gap + samples {
    if first.is_idle_after(at) { second.is_idle() }
  } by {
    prove every voice, owner in second.roster.owners {
      owner is none or first.freed_after(voice, at) is none
    } by {
      lasts_out_a_run(first, second, voice, at - gap)
    }
  }
}

proof fn gains_are_allowed(mixer: Mixer, voice: Int) {
  require 0 <= voice < mixer.roster.owners.size, mixer.roster.owners[voice] is not none

  claim every tone in 0..mixer.tones(voice) { 0.0 <= mixer.ring(voice, tone).mode.gain <= 1.0 }
}

proof fn motion_counts_for_nothing(after: Mixer, object: Object, motion: Motion, before: Mixer) {
  require after.has_moved(object, motion, before), motion.trembled == F32.infinity()
  require before.slots.tag_of(object) is not none,
    after.roster.owners.size == before.roster.owners.size

  claim if after.voice_of(object) is some(voice) {
    after.plain(voice).expected_power == 0.0 and before.is_for_the_taking(voice, object)
  }

  prove motion.is_rest() or before.expected_power(object, motion) == 0.0
  prove motion.is_rest() or before.asking_power(object, motion) == 0.0

  if before.voice_of(object) is some(held) and not motion.is_rest() {
    prove before.roster.owners[held] == object
    plain = before.plain(held)
    prove before.slots.sound_of(object) is some(sound) and before.plays(held, sound)
    prove 0.0 <= plain.rubbing.roughness <= 1.0 and 0.0 <= plain.energy <= materials.max_energy
    prove motion.drive(plain.rubbing.roughness, after.pace).power == 0.0
    prove motion.drive(plain.rubbing.roughness, after.pace).power * plain.energy == 0.0
    prove after.plain(held).expected_power == 0.0
  }
}
