// How a mixer hands out its voices, and takes them back.

part of mixers

// Gives a voice to an object that has none, unless they're all in use and it would be the quietest.
fn Mixer.ask_for_voice(edit self, object: Object, motion: Motion) {
  proved require @slots.tag_of(object) is some(tag) and tag.voice is none
  proved require not motion.is_rest() and @slots.entries[object.slot].kept_at == @now

  claim never panics
  claim @differs_only_at(@voice_of(object), old self) and @has_moved(object, motion, old self)
  claim @keeps_surfaces_but_for(object, old self)

  voice = @choose_voice(object, motion) else {
    @steer_unheard(object, motion)
    return
  }

  @hand_over(voice, object)
  @steer(voice, motion)
}

// Returns the voice for a newcomer, or none if it's the newcomer that's dropped.
inline fn Mixer.choose_voice(edit self, object: Object, motion: Motion) -> Size? {
  proved require @slots.tag_of(object) is not none and not motion.is_rest()
  spec asking = (old self).asking_rank(object, motion)

  claim never panics
  claim @differs_only_at(none, old self)
  claim (old self).should_give(if result is some(voice) { some(Int(voice)) } else { none }, asking)

  newcomer = @newcomer_rank(object, motion)
  if @measured_at != @now { @measure_all() }
  prove every voice, owner in @roster.owners {
    if owner is not none {
      (@roster.ranks[voice] < newcomer) == @plain(voice).rank().loses_to(asking)
    }
  } by {
    ranks.encoding_keeps_order(@plain(voice).rank(), asking)
  }

  prove every a in 0..@roster.owners.size {
    every b in 0..@roster.owners.size {
      if @roster.owners[a] is not none and @roster.owners[b] is not none {
        (@roster.ranks[a] < @roster.ranks[b]) == @plain(a).rank().loses_to(@plain(b).rank())
      }
    }
  } by {
    ranks.encoding_keeps_order(@plain(a).rank(), @plain(b).rank())
  }

  @roster.choose(newcomer)
}

// An object that has no voice isn't ringing, so it's ranked by its motion alone.
inline fn Mixer.newcomer_rank(self, object: Object, motion: Motion) -> Rank {
  proved require @slots.tag_of(object) is not none and not motion.is_rest()

  claim result == ranks.encoded(@asking_rank(object, motion))
  claim @asking_power(object, motion) >= 0.0

  body = @slots.entries[object.slot].body
  power = motion.drive(@slots.shelf.roughness(body), @pace).power * @slots.shelf.energy(body)
  rank_of(power, @listener.level_of(@slots.places[object.slot]))
}

// Brings the roster up to date with a change to a voice's motion, gains or ringing.
inline fn rerank(edit roster: Roster<Object>, rack: Rack, voice: Size) {
  proved require rack.has(voice) and voice < roster.owners.size

  roster.update(voice, rack.rank(voice))
}

// Starts an object in a voice, silent and at rest. It takes the place of any that was there, so
// that the tones are only restacked once.
fn Mixer.hand_over(edit self, voice: Size, object: Object) {
  proved require voice < @roster.owners.size
    and @slots.tag_of(object) is some(tag)
    and tag.voice is none

  claim never panics
  claim @differs_only_at(voice, old self) and @roster.owners[voice] == object
  claim @keeps_surfaces_but_for(object, old self)
  claim identical(some(@plain(voice).rubbing), (old self).resting_rubbing(object))
  claim every tone in 0..@tones(voice) { @ring(voice, tone).is_silent() }
  claim identical(@plain(voice).ringing_power, 0.0)
  claim @plain(voice).gliding.stands_at(@gains_of(object))

  if @roster.owners[voice] is some(owner) {
    @cut_off(voice, owner)
    @slots.set_voice(owner, none)
  }

  entry = @slots.entries[object.slot]

  // Cutting off the last owner has left the newcomer's entry alone.
  prove identical(entry, old @slots.entries[object.slot])

  gains = @listener.gains_of(@slots.places[object.slot])
  @slots.set_voice(object, u32(voice))
  @roster.put(voice, object, rank_of(power: 0.0, level: gains.mono))
  @rack.start(
    voice,
    entry.contact,
    @slots.shelf.roughness(entry.body),
    @slots.shelf.energy(entry.body),
    @slots.shelf.modes_of(entry.body),
    gains,
  )
}

fn Mixer.measure_all(edit self) {
  claim never panics
  claim @roster.owners == old @roster.owners and identical(@slots.tags, old @slots.tags)
  claim @differs_only_at(none, old self) and @measured_at == @now

  @rack.measure()
  for voice in 0..@roster.owners.size {
    invariant every done in 0..voice {
      @roster.owners[done] is none or @roster.ranks[done] == ranks.encoded(@rack.plain(done).rank())
    }

    rerank(edit @roster, @rack, voice)
  }

  @measured_at = @now
}

fn Mixer.free_finished_voices(edit self) {
  claim never panics
  claim @has_freed(@rack.banks.size, Voices {}, old self)

  for index in 0..@rack.banks.size {
    invariant @has_freed(index, Voices {}, old self)

    if @rack.banks[index].is_idle() { continue }
    var left = @rack.finished_voices(index)
    proof finished_voices_are_left(self, old self, index, left)
    for group in 0..max_groups {
      invariant @has_freed(index + 1, left, old self) and left.has_none_before(group)

      while left.pop_from(group) is some(voice) {
        invariant @has_freed(index + 1, left, old self) and left.has_none_before(group)
        decreases left.groups[group]

        proof stays_finished(self, old self, index * max_voices + voice)
        prove @rack.is_finished(index * max_voices + voice)
        @free(@rack.banks[index].first_voice + voice)
      }
    }
  }
}

fn Mixer.free(edit self, voice: Size) {
  proved require voice < @roster.owners.size and @roster.owners[voice] is not none

  claim never panics
  claim @differs_only_at(voice, old self) and @roster.owners[voice] is none
  claim @keeps_objects_of(old self) and @has_kept_surfaces_of(voice, old self)
  claim if (old @rack).is_finished(voice) { identical(@tail, old @tail) }

  owner = @roster.owners[voice] else never
  @cut_off(voice, owner)
  @slots.set_voice(owner, none)
  @roster.free(voice)
  @rack.stop(voice)
}

// Before an object loses its voice, this leaves its sound to the tail, and keeps its surfaces.
fn Mixer.cut_off(edit self, voice: Size, owner: Object) {
  proved require voice < @roster.owners.size and @roster.owners[voice] == owner

  claim if (old @rack).is_finished(voice) { identical(@tail, old @tail) }
  claim identical(self, Mixer { ..old self, tail: @tail, slots: @slots })
  claim @slots.differ_only_at(owner.slot, old @slots)
    and identical(@slots.tremors, old @slots.tremors)
  claim @slots.entries[owner.slot].contact.is_of(@plain(voice).rubbing)
  claim @slots.entries[owner.slot].kept_at == @now

  proof gains_are_allowed(self, voice)
  @tail.add(@rack.last_sample(voice), @rack.last_glide(voice), @sample_rate)
  @slots.keep(owner, @rack.contact(voice), @now)
}
