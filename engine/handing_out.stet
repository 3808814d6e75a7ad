// How a mixer hands out its voices, and takes them back.

part of mixers

// Gives a voice to an object that has none, unless they're all in use and it would be the quietest.
fn Mixer.ask_for_voice(edit self, object: Object, motion: Motion) {
  proved require @slots.tag_of(object) is some(tag) and tag.voice is none
  proved require not motion.is_rest() and @slots.entries[object.slot].kept_at == @now

  claim never panics
  claim @differs_only_at(@voice_of(object), old self) and @has_moved(object, motion, old self)
  claim @keeps_surfaces_but_for(object, old self)

  body = @slots.entries[object.slot].body
  (roughness, energy) = (@slots.shelf.roughness(body), @slots.shelf.energy(body))
  power = motion.drive(roughness, @pace).power * energy
  voice = @choose_voice(
    places.power_at(@listener.level_of(@slots.places[object.slot]), power)
  ) else {
    @steer_unheard(object, motion)
    return
  }

  @hand_over(voice, object)
  @steer(voice, motion)
}

// Returns the voice for a newcomer of this power, or none if it's the newcomer that's dropped.
inline fn Mixer.choose_voice(edit self, newcomer: F32?) -> Size? {
  proved require (newcomer else 0.0) >= 0.0

  claim never panics
  claim @differs_only_at(none, old self)
  claim (old self).should_give(
    if result is some(voice) { some(Int(voice)) } else { none },
    newcomer,
  )

  if @measured_at != @now { @measure_all() }
  prove every voice, owner in @roster.owners {
    if owner is not none {
      (@roster.loudness[voice] < rosters.loudness_of(newcomer))
        == playing.loses_to(@plain(voice).bid(), newcomer)
    }
  } by {
    rosters.loudness_is_in_order(@plain(voice).bid(), newcomer)
  }

  prove every a in 0..@roster.owners.size {
    every b in 0..@roster.owners.size {
      if @roster.owners[a] is not none and @roster.owners[b] is not none {
        (@roster.loudness[a] < @roster.loudness[b])
          == playing.loses_to(@plain(a).bid(), @plain(b).bid())
      }
    }
  } by {
    rosters.loudness_is_in_order(@plain(a).bid(), @plain(b).bid())
  }

  @roster.choose(rosters.loudness_of(newcomer))
}

// Starts an object in a voice, silent and at rest. It takes the place of any that was there, so
// that the tones are only restacked once.
fn Mixer.hand_over(edit self, voice: Size, object: Object) {
  proved require voice < @roster.owners.size
    and @slots.tag_of(object) is some(tag)
    and tag.voice is none

  claim never panics
  claim @differs_only_at(voice, old self) and @roster.owners[voice] == object
  claim @keeps_surfaces_but_for(object, old self)
  claim identical(some(@plain(voice).rubbing), (old self).resting_rubbing(object))
  claim every tone in 0..@tones(voice) { @ring(voice, tone).is_silent() }
  claim identical(@plain(voice).ringing_power, 0.0)
  claim @plain(voice).gliding.stands_at(@gains_of(object))

  if @roster.owners[voice] is some(owner) {
    @cut_off(voice, owner)
    @slots.set_voice(owner, none)
  }

  entry = @slots.entries[object.slot]

  // Cutting off the last owner has left the newcomer's entry alone.
  prove identical(entry, old @slots.entries[object.slot])

  gains = @listener.gains_of(@slots.places[object.slot])
  @slots.set_voice(object, u32(voice))
  @roster.put(voice, object, rosters.loudness_of(places.power_at(gains.mono, 0.0)))
  @rack.start(
    voice,
    entry.contact,
    @slots.shelf.roughness(entry.body),
    @slots.shelf.energy(entry.body),
    @slots.shelf.modes_of(entry.body),
    gains,
  )
}

fn Mixer.measure_all(edit self) {
  claim never panics
  claim @roster.owners == old @roster.owners and identical(@slots.tags, old @slots.tags)
  claim @differs_only_at(none, old self) and @measured_at == @now

  @rack.measure()
  for voice in 0..@roster.owners.size {
    invariant every done in 0..voice {
      @roster.owners[done] is none
        or @roster.loudness[done] == rosters.loudness_of(@rack.plain(done).bid())
    }

    @roster.update(voice, rosters.loudness_of(@rack.power(voice)))
  }

  @measured_at = @now
}

fn Mixer.free_finished_voices(edit self) {
  claim never panics
  claim @has_freed(@rack.banks.size, Voices {}, old self)

  for index in 0..@rack.banks.size {
    invariant @has_freed(index, Voices {}, old self)

    if @rack.banks[index].is_idle() { continue }
    var left = @rack.banks[index].finished_voices()
    for group in 0..max_groups {
      invariant @has_freed(index + 1, left, old self) and left.has_none_before(group)

      while left.pop_from(group) is some(voice) {
        invariant @has_freed(index + 1, left, old self) and left.has_none_before(group)
        decreases left.groups[group]

        @free(@rack.banks[index].first_voice + voice)
      }
    }
  }
}

fn Mixer.free(edit self, voice: Size) {
  proved require voice < @roster.owners.size and @roster.owners[voice] is not none

  claim never panics
  claim @differs_only_at(voice, old self) and @roster.owners[voice] is none
  claim @keeps_objects_of(old self) and @has_kept_surfaces_of(voice, old self)
  claim if (old @rack).is_finished(voice) { identical(@tail, old @tail) }

  owner = @roster.owners[voice] else never
  @cut_off(voice, owner)
  @slots.set_voice(owner, none)
  @roster.free(voice)
  @rack.stop(voice)
}

// Before an object loses its voice, this leaves its sound to the tail, and keeps its surfaces.
fn Mixer.cut_off(edit self, voice: Size, owner: Object) {
  proved require voice < @roster.owners.size and @roster.owners[voice] == owner

  claim if (old @rack).is_finished(voice) { identical(@tail, old @tail) }

  proof gains_are_allowed(self, voice)
  @tail.add(@rack.last_sample(voice), @rack.last_glide(voice), @sample_rate)
  @slots.keep(owner, @rack.contact(voice), @now)
}
