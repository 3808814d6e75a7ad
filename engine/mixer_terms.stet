// The terms in which the mixer makes its claims. None of this is built.

part of mixers

spec fn Mixer.is_voice(self, voice: Int) -> Bool { @rack.has(voice) }

// A voice as the plain version has it.
spec fn Mixer.plain(self, voice: Int) -> Playing {
  require @is_voice(voice)

  @rack.plain(voice)
}

spec fn Mixer.tones(self, voice: Int) -> Int {
  require @is_voice(voice)

  @rack.tones(voice)
}

spec fn Mixer.ring(self, voice: Int, tone: Int) -> Ring {
  require @is_voice(voice)

  @rack.ring(voice, tone)
}

spec fn Mixer.voice_of(self, object: Object) -> Int? { Int(try @slots.tag_of(object)?.voice) }

spec fn Mixer.is_at_rest(self, object: Object) -> Bool {
  voice = @voice_of(object) else return true
  @plain(voice).rubbing.is_at_rest()
}

// Whether a voice has the same owner, surfaces, motion and tones as it had.
spec fn Mixer.is_same_at(self, voice: Int, before: Mixer) -> Bool {
  0 <= voice < @roster.owners.size == before.roster.owners.size
    and @roster.owners[voice] == before.roster.owners[voice]
    and @plain(voice).is_same_as(before.plain(voice))
    and @has_same_tones(voice, before)
}

spec fn Mixer.has_same_tones(self, voice: Int, before: Mixer) -> Bool {
  @is_voice(voice)
    and before.is_voice(voice)
    and @tones(voice) == before.tones(voice)
    and every tone in 0..@tones(voice) { identical(@ring(voice, tone), before.ring(voice, tone)) }
}

spec fn Mixer.differs_only_at(self, voice: Int?, before: Mixer) -> Bool {
  @now == before.now
    and @roster.owners.size == before.roster.owners.size
    and every other in 0..@roster.owners.size { other == voice or @is_same_at(other, before) }
}

// The power that a motion would keep an object ringing with, on average.
spec fn Mixer.expected_power(self, object: Object, motion: Motion) -> F32 {
  sound = @slots.sound_of(object) else return 0.0
  motion.drive(sound.roughness, @pace).power * sound.energy
}

// The gains that an object should be heading for.
spec fn Mixer.gains_of(self, object: Object) -> Gains {
  @listener.plain_gains(@slots.places.get(object.slot) else none)
}

spec fn Mixer.is_out_of_range(self, object: Object) -> Bool {
  @listener.is_out_of_range(@slots.places.get(object.slot) else none)
}

spec fn Mixer.has_all_voices_in_range(self) -> Bool {
  every owner in @roster.owners {
    if owner is some(object) { not @is_out_of_range(object) }
  }
}

// How loud an object that has no voice counts as, when it asks for one.
spec fn Mixer.asking_power(self, object: Object, motion: Motion) -> F32 {
  playing.at_level(@expected_power(object, motion), @gains_of(object).mono)
}

spec fn Mixer.asking_rank(self, object: Object, motion: Motion) -> Ranking {
  Ranking { is_in_range: not @is_out_of_range(object), power: @asking_power(object, motion) }
}

// Whether an object could have this voice without dropping another that's in range.
spec fn Mixer.is_for_the_taking(self, voice: Int, object: Object) -> Bool {
  if not 0 <= voice < @roster.owners.size { return false }
  owner = @roster.owners[voice] else return true
  owner == object or @is_out_of_range(owner)
}

spec fn Mixer.aimed(self, voice: Int, gains: Gains) -> Gliding {
  require @is_voice(voice)

  @rack.aimed(voice, gains, @sample_rate)
}

// How many samples an object would take to fade, if it were out of range from now on.
spec fn Mixer.fade_left(self, object: Object) -> Int {
  voice = @voice_of(object) else return 0
  if @is_voice(voice) { @aimed(voice, places.silence).samples_left } else { 0 }
}

// Whether each voice has been aimed at its object's gains, and nothing else has happened to it.
spec fn Mixer.has_only_aimed(self, before: Mixer) -> Bool {
  identical(self, Mixer {
    ..before,
    slots: @slots,
    listener: @listener,
    rack: @rack,
    roster: @roster,
  })
    and @slots.differ_only_in_places(before.slots)
    and identical(@roster.owners, before.roster.owners)
    and every voice in 0..@roster.owners.size { @has_aimed(voice, before) }
}

spec fn Mixer.has_aimed(self, voice: Int, before: Mixer) -> Bool {
  require 0 <= voice < @roster.owners.size == before.roster.owners.size

  plain = before.plain(voice)
  gliding = if @roster.owners[voice] is some(owner) {
    before.aimed(voice, @gains_of(owner))
  } else {
    plain.gliding
  }

  identical(@plain(voice), Playing { ..plain, gliding }) and @has_same_tones(voice, before)
}

// Whether a newcomer with this rank should get this voice, or go without if it's none.
spec fn Mixer.should_give(self, chosen: Int?, newcomer: Ranking) -> Bool {
  owners = @roster.owners
  voice = chosen else return every other, owner in owners {
    owner is not none and not @plain(other).rank().loses_to(newcomer)
  }

  if not 0 <= voice < owners.size { return false }
  if owners[voice] is none {
    return every lower in 0..voice { owners[lower] is not none }
  }

  least = @plain(voice).rank()
  least.loses_to(newcomer) and every other, owner in owners {
    rank = @plain(other).rank()
    owner is not none
      and if other < voice { least.loses_to(rank) } else { not rank.loses_to(least) }
  }
}

spec fn Mixer.plays(self, voice: Int, sound: Sound) -> Bool {
  @is_voice(voice)
    and identical(@plain(voice).rubbing.roughness, sound.roughness)
    and identical(@plain(voice).energy, sound.energy)
    and 1 <= sound.modes.size <= materials.max_tones
    and identical(@plain(voice).total_gain, materials.total_gain(sound.modes))
    and @tones(voice) == sound.modes.size
    and every tone, mode in sound.modes { identical(@ring(voice, tone).mode, mode) }
}

// The surfaces of an object that has no voice, as a move would find them now.
spec fn Mixer.kept_rubbing(self, object: Object) -> Rubbing? {
  entry = try @slots.entries.get(object.slot)
  entry.contact.moving((try @slots.sound_of(object)).roughness).unheard(@now - entry.kept_at)
}

// The same as they were last kept, and at rest.
spec fn Mixer.resting_rubbing(self, object: Object) -> Rubbing? {
  (try @slots.entries.get(object.slot)).contact.plain((try @slots.sound_of(object)).roughness)
}

// Whether an object has been given a motion, and a voice if it should have one.
spec fn Mixer.has_moved(self, object: Object, motion: Motion, before: Mixer) -> Bool {
  if before.voice_of(object) is some(held) {
    return @voice_of(object) == held
      and @has_same_tones(held, before)
      and identical(@plain(held), banks.moved(before.plain(held), motion, @pace))
  }

  if motion.is_rest() {
    return @differs_only_in_slot(object.slot, before) and @has_moved_unheard(object, motion, before)
  }

  before.should_give(@voice_of(object), before.asking_rank(object, motion))
    and if @voice_of(object) is some(voice) {
      before.kept_rubbing(object) is some(kept)
        and identical(@plain(voice).rubbing, kept.moved(motion.speed, motion.pressure, @pace.rate))
        and identical(@plain(voice).expected_power, before.expected_power(object, motion))
        and identical(@plain(voice).power(), before.asking_power(object, motion))
        and @plain(voice).gliding.stands_at(before.gains_of(object))
        and identical(@plain(voice).ringing_power, 0.0)
        and every tone in 0..@tones(voice) { @ring(voice, tone).is_silent() }
    } else {
      @has_moved_unheard(object, motion, before)
    }
}

// Whether an object's surfaces have been given a motion, as they would be with a voice.
spec fn Mixer.has_moved_unheard(self, object: Object, motion: Motion, before: Mixer) -> Bool {
  was = before.kept_rubbing(object) else return false
  kept = @kept_rubbing(object) else return false
  if motion.is_rest() {
    return kept.is_at_rest() and identical(kept, Rubbing { ..was, pull: kept.pull })
  }

  identical(kept, Rubbing { ..was.moved(motion.speed, motion.pressure, @pace.rate), force: 0.0 })
}

// Whether nothing has changed but one object's tremor and the surfaces that it keeps.
spec fn Mixer.differs_only_in_slot(self, slot: Int, before: Mixer) -> Bool {
  identical(self, Mixer { ..before, slots: @slots }) and @slots.differ_only_at(slot, before.slots)
}

// The loudness of the noise that the plain version has a voice make at one of the coming samples,
// or 0 if there's none.
spec fn Mixer.noise_loudness(self, voice: Int, sample: Int) -> F32 {
  if @is_voice(voice) { @plain(voice).noise_loudness(sample, @pace.slide) } else { 0.0 }
}

spec fn Mixer.noise_strength(self, voice: Int, sample: Int) -> F32 {
  if @is_voice(voice) { @plain(voice).noise_strength(sample, @pace.slide) } else { 0.0 }
}

// The place that an object's noises are given.
spec fn Mixer.place_of(self, object: Object) -> Place {
  (@slots.places.get(object.slot) else none) else @listener.place
}

// Whether these are just the plain version's noises in the coming samples, each once and in order.
spec fn Mixer.will_make(self, noises: [Noise], samples: Int) -> Bool {
  @are_due(noises, samples) and @are_complete(noises, samples) and @are_in_order(noises)
}

spec fn Mixer.are_due(self, noises: [Noise], samples: Int) -> Bool {
  every noise in noises {
    @voice_of(noise.object) is some(voice)
      and @now <= noise.sample < @now + samples
      and noise.loudness > 0.0
      and identical(noise.loudness, @noise_loudness(voice, noise.sample - @now))
      and identical(noise.strength, @noise_strength(voice, noise.sample - @now))
      and identical(noise.place, @place_of(noise.object))
  }
}

spec fn Mixer.are_complete(self, noises: [Noise], samples: Int) -> Bool {
  every voice, owner in @roster.owners {
    every sample in 0..samples {
      if @noise_loudness(voice, sample) > 0.0 { has_noise(noises, owner, @now + sample) }
    }
  }
}

spec fn has_noise(noises: [Noise], object: Object?, sample: Int) -> Bool {
  any noise in noises { noise.object == object and noise.sample == sample }
}

// This is a strict order, so none is there twice.
spec fn Mixer.are_in_order(self, noises: [Noise]) -> Bool {
  every j in 0..noises.size {
    every i in 0..j { @is_before(noises[i], noises[j]) }
  }
}

spec fn Mixer.is_before(self, first: Noise, second: Noise) -> Bool {
  if first.sample != second.sample { return first.sample < second.sample }
  @voice_of(first.object) is some(a) and @voice_of(second.object) is some(b) and a < b
}

// Whether its voices' surfaces are what the plain version makes of `before`, in the samples since
// then.
spec fn Mixer.rubs_on_from(self, before: Mixer) -> Bool {
  @roster.has_only_lost_owners(before.roster)
    and @pace.slide == before.pace.slide
    and @now >= before.now
    and identical((@slots.places, @listener), (before.slots.places, before.listener))
    and every voice, owner in @roster.owners {
      if owner is none {
        before.plain(voice).rubbing.is_at_rest()
      } else {
        @plain(voice).follows(before.plain(voice), @now - before.now, @pace.slide)
      }
    }
}

// One of a voice's tones after some samples, in the plain version.
spec fn Mixer.ring_after(self, voice: Int, tone: Int, samples: Int) -> Ring {
  require @is_voice(voice)

  playing.rung(@ring(voice, tone), @plain(voice).rubbing, @now, samples, @pace.slide)
}

// Whether the plain version has a voice at rest and silent after some samples, as a tick ends.
spec fn Mixer.is_done_after(self, voice: Int, samples: Int) -> Bool {
  @is_voice(voice)
    and (@now + samples) % 64 == 0
    and @plain(voice).rubbing.is_at_rest()
    and every tone in 0..@tones(voice) { @ring_after(voice, tone, samples).is_silent() }
}

// After how many samples the plain version frees a voice, if it does in these.
spec fn Mixer.freed_after(self, voice: Int, samples: Int) -> Int? {
  claim if result is some(count) { 0 < count <= samples }

  if samples <= 0 { return none }
  if @freed_after(voice, samples - 1) is some(sooner) { return sooner }
  if @is_done_after(voice, samples) { samples } else { none }
}

spec fn Mixer.has_rung(self, voice: Int, before: Mixer) -> Bool {
  @is_voice(voice)
    and before.is_voice(voice)
    and @tones(voice) == before.tones(voice)
    and every tone in 0..@tones(voice) {
      identical(@ring(voice, tone), before.ring_after(voice, tone, @now - before.now))
    }
}

// Whether a voice's tones are the plain version's since `before`, or it was freed when that frees
// it.
spec fn Mixer.has_rung_or_died_away(self, voice: Int, before: Mixer) -> Bool {
  require 0 <= voice < @roster.owners.size == before.roster.owners.size

  owner = before.roster.owners[voice] else return @roster.owners[voice] is none
  samples = before.freed_after(voice, @now - before.now)
    else return @roster.owners[voice] == owner and @has_rung(voice, before)

  @roster.owners[voice] is none
    and @has_kept(owner, before.plain(voice).rubbing.after(samples, before.pace.slide))
}

// Whether an object that has no voice has kept these surfaces.
spec fn Mixer.has_kept(self, object: Object, surfaces: Rubbing) -> Bool {
  @slots.tag_of(object) is some(tag)
    and tag.voice is none
    and @slots.entries[object.slot].contact.is_of(surfaces)
}

// Whether each other object that has no voice has the surfaces and the motion that it had, with one
// or without.
spec fn Mixer.keeps_surfaces_but_for(self, object: Object, before: Mixer) -> Bool {
  before.slots.tags.size <= @slots.tags.size and every slot, tag in before.slots.tags {
    if slot != object.slot and @slots.tags[slot].voice is none {
      if tag.voice is some(voice) {
        @slots.entries[slot].contact.is_of(before.plain(voice).rubbing)
          and @slots.entries[slot].kept_at == @now
      } else {
        identical(@slots.entries[slot], before.slots.entries[slot])
      }
    }
  }
}

// Whether the objects are the same, and those that had no voice are as they were.
spec fn Mixer.keeps_objects_of(self, before: Mixer) -> Bool {
  @slots.tags.size == before.slots.tags.size and every slot, tag in before.slots.tags {
    @slots.tags[slot].generation == tag.generation
      and if tag.voice is none {
        @slots.tags[slot].voice is none
          and identical(@slots.entries[slot], before.slots.entries[slot])
      }
  }
}

// Whether its tones, and who has a voice, are what the plain version makes of `before`.
spec fn Mixer.rings_on_from(self, before: Mixer) -> Bool {
  @keeps_objects_of(before)
    and @roster.owners.size == before.roster.owners.size
    and every voice in 0..@roster.owners.size { @has_rung_or_died_away(voice, before) }
}

// Whether the audio since `before` is exactly 0 once the tail has ended.
spec fn Mixer.has_fallen_silent<S: Sample>(self, audio: [S], before: Mixer) -> Bool {
  @tail.samples_left() <= max(before.tail.samples_left() - audio.size, 0)
    and every at in before.tail.samples_left()..audio.size { audio[at].is_zero() }
}

spec fn Mixer.is_idle(self) -> Bool {
  every owner in @roster.owners { owner is none }
}

// Whether the plain version has freed every voice after some samples.
spec fn Mixer.is_idle_after(self, samples: Int) -> Bool {
  every voice, owner in @roster.owners { owner is none or @freed_after(voice, samples) is not none }
}

// Whether the coming audio is exactly 0 once the tail has ended and every voice has been freed.
spec fn Mixer.dies_away_in<S: Sample>(self, audio: [S]) -> Bool {
  every at in @tail.samples_left()..audio.size {
    if @is_idle_after(at) { audio[at].is_zero() }
  }
}
