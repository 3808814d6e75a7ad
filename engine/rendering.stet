// How a mixer renders a block of audio, and reports the noises in it.

part of mixers

// One slip, as the player heard it.
pub data Noise {
  object: Object,
  sample: Int,    // When it was heard, counting from the Mixer's first sample.
  loudness: F32,  // The jump that it made in the mono audio, where 1 is full scale. It's above 0.
  strength: F32,  // Its loudness within a metre of it.
  place: Place,   // The place that its object had then, or else the listener's.
}

const no_noise = Noise {
  object: slots.any_object,
  sample: 0,
  loudness: 0.0,
  strength: 0.0,
  place: Listener {}.place,
}

// How loud it is at a place, such as a creature's.
pub fn Noise.loudness_at(self, place: Place) -> F32 {
  claim identical(result, @strength * Listener { place }.plain_gains(@place).mono)

  @strength * place.level_at(@place)
}

// Fills `audio` with the next samples, and returns the noises in them, earliest first. It's mono
// for a block of F32s, and stereo for one of Stereo pairs. The mix isn't clipped, so many loud
// objects can take it past 1.
pub fn Mixer.render<S: Sample>(edit self, edit audio: [S]) -> List<Noise> {
  // An object that's been dropped or removed alerts nobody.
  claim every noise in result { (old self).has_voice(noise.object) }

  // It returns just what `render_with` passes on, so the same is true of both.
  claim identical(result, @heard)
  claim (old self).will_make(result, audio.size)
  claim @now == old @now + audio.size and @rubs_on_from(old self) and @rings_on_from(old self)
  claim if (old self).is_idle() { @has_fallen_silent(audio, old self) }
  claim (old self).dies_away_in(audio) and @tail.has_run_down_from(old @tail, audio.size)

  // A block usually has about as many noises as the last one.
  var noises = List<Noise>()
  noises.reserve(@recent_noises + @recent_noises / 4)
  @render_with(edit audio, noise => {
    invariant identical(noises, @heard)

    noises.push(noise)
  })

  @recent_noises = noises.size
  noises
}

// The same as `render`, but it passes each noise to `hear`, and so needs no list.
//
// A game's release builds these two for its own samples and closure, and can't use the package's
// claims for that. So every index, sum and `require` in them has to be plainly safe without any.
pub fn Mixer.render_with<S: Sample>(edit self, edit audio: [S], hear: fn(Noise)) {
  claim never panics except [out_of_time]
  claim terminates

  // The noises are the plain version's, and the mixer is left as that would leave it.
  claim (old self).will_make(@heard, audio.size)
  claim @now == old @now + audio.size and @rubs_on_from(old self) and @rings_on_from(old self)

  // An object that's been dropped or removed, or is at rest, alerts nobody.
  claim every noise in @heard {
    (old self).has_voice(noise.object) and not (old self).is_at_rest(noise.object)
  }

  // Once no object has a voice, nothing is left of any that did, after a tail of at most 2 ms.
  claim if (old self).is_idle() { @has_fallen_silent(audio, old self) }

  // That's so from the very sample at which the last voice is freed, even in the middle of a block.
  claim (old self).dies_away_in(audio) and @tail.has_run_down_from(old @tail, audio.size)

  @heard = proof_only([])

  // A run can be one sample longer than a slide, and is quickest if its length is even.
  longest_run = (Int(@pace.slide) + 1) / 2 * 2

  // Voices are silenced and freed only at every 64th sample of the Mixer's own count. If that were
  // done at the end of a block, the sound would depend on the block's size.
  var done: Size = 0, pairs = [Stereo {}; tick]
  while done < audio.size {
    invariant done <= audio.size and @now == old @now + done
    invariant @rubs_on_from(old self) and @rings_on_from(old self)

    // The noises so far are the plain version's.
    invariant (old self).will_make(@heard, done)

    // So is the silence so far.
    invariant if (old self).is_idle() { @has_fallen_silent(audio[..done], old self) }
    invariant (old self).dies_away_in(audio[..done]) and @tail.has_run_down_from(old @tail, done)

    decreases audio.size - done

    spec before = self
    size = min(min(audio.size - done, longest_run), tick - @now.floor_mod(tick))
    count = @play(edit pairs[..size], S.is_stereo)
    spec made = @noises[..count]
    proof no_voice_dies_away_within_a_run(old self, before, size)
    proof rubbing_adds_up(old self, before, self)
    proof ringing_adds_up(old self, before, self)
    proof noises_add_up(old self, before, before.heard, made, size)

    for at in 0..size { audio[done + at] = S.of(pairs[at]) }
    done += size

    // This changes nothing, but a caller's proof about its closure needs to see that.
    @heard = proof_only(before.heard)
    spec played = self
    for index, noise in @noises.first_items(count) {
      // The closure can't change the mixer, and is passed the run's noises in their order.
      invariant identical(self, Mixer { ..played, heard: @heard })

      // So these are the ones that it has heard so far.
      invariant identical(@heard, before.heard + made[..index])

      hear(noise)
      @heard = proof_only(@heard + [noise])
    }
  }
}

// Renders a block that fits in one run. Its noises are left at the start of `noises`, and it
// returns how many there are.
fn Mixer.play(edit self, edit audio: [Stereo], is_stereo: Bool) -> Size {
  require 0 < audio.size <= min(Int(@pace.slide) + 1, tick - @now.floor_mod(tick))

  claim never panics except [out_of_time]
  claim @now == old @now + audio.size and @rubs_on_from(old self) and @rings_on_from(old self)
  claim result <= @noises.size and (old self).will_make(@noises[..result], audio.size)
  claim if (old self).is_idle() { @has_fallen_silent(audio, old self) }
  claim @tail.has_run_down_from(old @tail, audio.size)

  if @now.checked_add(audio.size) is none { out_of_time() }
  start = @now
  count = @run(edit audio, is_stereo)
  for index in 0..count {
    // Each slip becomes one noise, in the same order.
    invariant are_noises_of(@noises[..index], @slips.sorted[..index], old self)

    @noises[index] = @noise(index, start)
  }

  proof slips_are_noises(old self, @slips.sorted[..count], @noises[..count], audio.size)

  spec ran = self
  if @now.floor_mod(tick) == 0 { @free_finished_voices() }
  proof freeing_ends_a_run(old self, ran, self)
  count
}

// One of the slips of the last run, which began at `start`.
inline fn Mixer.noise(self, index: Size, start: Int) -> Noise {
  proved require @slips.sorted.get(index) is some(slip)
    and start + slip.sample < @now
    and slip.voice < @roster.owners.size
    and @roster.owners[slip.voice] is not none

  slip = @slips.sorted[index]
  object = @roster.owners[slip.voice] else never
  Noise {
    object,
    sample: start + slip.sample,
    loudness: slip.loudness,
    strength: slip.strength,
    place: @slots.places[object.slot] else @listener.place,
  }
}

// It takes over a million years of audio to get here.
fn out_of_time() -> never { panic("a mixer can render 2^63 samples") }

// Renders some samples of one tick. Their slips are left at the start of `slips.sorted`, and it
// returns how many there are.
fn Mixer.run(edit self, edit audio: [Stereo], is_stereo: Bool) -> Size {
  require audio.size <= tick
  proved require @can_run(audio.size)

  claim never panics
  claim @rubs_on_from(old self) and @now == old @now + audio.size
  claim every voice in 0..@roster.owners.size { @has_rung(voice, old self) }
  claim result <= @noises.size == @slips.sorted.size
  claim (old self).will_find(@slips.sorted[..result], audio.size)
  claim if (old self).is_idle() { @has_fallen_silent(audio, old self) }
  claim @tail.has_run_down_from(old @tail, audio.size)

  @rack.run(@pace.slide, @now.floor_mod(tick), edit audio, is_stereo, edit @slips)
  spec found = @slips.waiting()
  count = @slips.sort(audio.size)
  proof sorting_keeps_the_slips(old self, found, @slips.sorted[..count], audio.size)

  @tail.mix_into(edit audio, is_stereo)
  @now += audio.size
  if @now.floor_mod(tick) == 0 { @rack.end_tick() }
  prove every voice in 0..@roster.owners.size {
    every tone in 0..@tones(voice) {
      identical(@ring(voice, tone), (old self).ring_after(voice, tone, audio.size))
    }
  } by {
    playing.rings_for_one_tick(
      (old self).ring(voice, tone),
      (old self).plain(voice).rubbing,
      old @now,
      audio.size,
      @pace.slide,
    )
  }

  count
}
