// A bank is up to 256 voices that run together, from their motion to their sound.

part proofs/banks

import ./friction { Contact, Friction, Motion, Pace, Wait }
import ./glides { Glide }
import ./gliding { Gliding }
import ./materials { Mode, SampleRate }
import ./panners { Panner }
import ./places { Gains, silence }
import ./playing { Playing }
import ./ranks { Rank, rank_of }
import ./resonators { Resonators }
import ./ringing { Ring }
import ./rows { Row, greater, lanes, tick, zeros }
import ./rubbing { Rubbing }
import ./slips { Slip, Slips }
import ./voices { Voice, Voices, max_groups, max_voices }

// The least amplitude that can be heard, at level 1.
const least_audible: F32 = 0.0001

// How loudly a voice's material answers its strikes.
type Response {
  total_gain: F32 = 0.0,
  energy: F32 = 0.0,
  expected_power: F32 = 0.0,  // What its motion would keep it ringing with, on average.
}

pub type Bank {
  pub readonly first_voice: Size,
  friction: Friction,
  responses: List<Response>,
  pub readonly resonators: Resonators,
  panner: Panner,
  ringing_power: List<Row>,  // As it was last measured. Voice v is in row `v / lanes`.
  in_use: Voices = Voices {},
  resting: Voices = Voices {},  // Those in use whose objects are at rest.
}
  claim @responses.size == @friction.voices()
    and @ringing_power.size == @responses.size.ceil_div(lanes)
  claim @panner.glides.size == @responses.size and @panner.fits(@resonators)
  claim @first_voice + @responses.size <= u32.max_value()
  claim every voice in 0..@responses.size { @resonators.has_room_for(voice) }

  // A free voice has no tones, and is at rest.
  claim every voice in 0..max_voices { @in_use.has(voice) == (@resonators.tones(voice) > 0) }
  claim every voice in 0..max_voices {
    if @in_use.has(voice) {
      voice < @responses.size and @resting.has(voice) == @friction.plain(voice).is_at_rest()
    } else {
      not @resting.has(voice) and (voice >= @responses.size or @friction.plain(voice).is_at_rest())
    }
  }

pub spec fn Bank.voices(self) -> Int { @responses.size }

// A voice as the plain version has it.
pub spec fn Bank.plain(self, voice: Int) -> Playing {
  require 0 <= voice < @voices()

  Playing {
    is_in_use: @in_use.has(voice),
    rubbing: @friction.plain(voice),
    gliding: @panner.glides[voice].plain(),
    total_gain: @responses[voice].total_gain,
    energy: @responses[voice].energy,
    expected_power: @responses[voice].expected_power,
    ringing_power: @resonators.power(voice, @resonators.tones(voice)),
    measured_power: @ringing_power[voice / lanes][voice % lanes],
  }
}

pub spec fn Bank.has_same_voices(self, other: Bank) -> Bool {
  @first_voice == other.first_voice and @voices() == other.voices()
}

// Whether the other voices are as they were, and nothing has been struck.
pub spec fn Bank.differs_only_at(self, voice: Int, before: Bank) -> Bool {
  @has_same_voices(before)
    and every other in 0..@voices() {
      other == voice
        or (identical(@plain(other), before.plain(other))
          and @resonators.has_same_tones(other, before.resonators))
    }
    and every sample in 0..tick {
      if before.resonators.has_no_strike_from(sample) { @resonators.has_no_strike_from(sample) }
    }
}

// `first_voice` is the number that the mixer has for this bank's voice 0.
pub fn Bank.new(first_voice: Size, voices: Size) -> Bank {
  require voices <= max_voices, first_voice + voices <= u32.max_value()

  claim result.first_voice == first_voice and result.voices() == voices
  claim every voice in 0..voices { not result.plain(voice).is_in_use }
  claim result.resonators.has_no_strike_from(0)

  tones = Resonators(voices)
  Bank {
    first_voice,
    friction: Friction(voices),
    responses: List.filled(voices, Response {}),
    panner: Panner(voices, tones),
    resonators: tones,
    ringing_power: List.filled(voices.ceil_div(lanes), zeros),
  }
}

pub fn Bank.is_idle(self) -> Bool {
  claim result == every voice in 0..@voices() { not @plain(voice).is_in_use }

  @resonators.is_empty()
}

// Gives a voice to an object, in place of any that had it. It starts silent and at rest, and
// at its gains.
internal fn Bank.start(
  edit self,
  voice: Voice,
  contact: Contact,
  roughness: F32,
  energy: F32,
  modes: [Mode],
  gains: Gains,
) {
  proved require voice < @voices() and 1 <= modes.size <= materials.max_tones
  proved require every mode in modes { 0.0 <= mode.gain <= 1.0 }
  proved require gains.are_a_target()

  claim never panics
  claim @differs_only_at(voice, old self)
  claim @plain(voice)
    .has_started(contact.plain(roughness), materials.total_gain(modes), energy, gains)
  claim @resonators.tones(voice) == modes.size
  claim every tone, mode in modes { identical(@resonators.ring(voice, tone), Ring { mode }) }

  @friction.put(voice, contact, roughness)
  @responses[voice] = Response { total_gain: materials.total_gain(modes), energy }
  @resonators.put(voice, modes)
  @panner.put(voice, Glide(gains))
  @ringing_power[voice / lanes][voice % lanes] = 0.0
  @in_use.add(voice)
  @resting.add(voice)
}

// Silences a voice at once.
internal fn Bank.stop(edit self, voice: Voice) {
  proved require voice < @voices()

  claim never panics
  claim @differs_only_at(voice, old self) and not @plain(voice).is_in_use

  @friction.rest(voice)
  @resonators.put(voice, [])
  @panner.put(voice, Glide(Gains {}))
  @in_use.remove(voice)
  @resting.remove(voice)
}

internal fn Bank.contact(self, voice: Voice) -> Contact {
  proved require voice < @voices()

  claim never panics
  claim result.is_of(@plain(voice).rubbing)

  @friction.contact(voice)
}

// What a voice is once it's been given a motion.
pub spec fn moved(voice: Playing, motion: Motion, pace: Pace) -> Playing {
  if motion.is_rest() {
    return Playing { ..voice, rubbing: Rubbing { ..voice.rubbing, pull: 0.0 }, expected_power: 0.0 }
  }

  Playing {
    ..voice,
    rubbing: voice.rubbing.moved(motion.speed, motion.pressure, pace.rate),
    expected_power: motion.drive(voice.rubbing.roughness, pace).power * voice.energy,
  }
}

internal inline fn Bank.move(edit self, voice: Voice, motion: Motion, pace: Pace) {
  proved require voice < @voices() and @plain(voice).is_in_use

  claim never panics
  claim @differs_only_at(voice, old self) and identical(@resonators, old @resonators)
  claim identical(@plain(voice), moved((old self).plain(voice), motion, pace))

  edit response = @responses[voice]
  if motion.is_rest() {
    @friction.rest(voice)
    response.expected_power = 0.0
    @resting.add(voice)
  } else {
    response.expected_power = @friction.move(voice, motion, pace) * response.energy
    @resting.remove(voice)
  }
}

// What a voice's gains are doing once it's been given these.
pub spec fn Bank.aimed(self, voice: Int, gains: Gains, rate: Int) -> Gliding {
  require 0 <= voice < @voices()

  before = @plain(voice).gliding
  crosses_at_once =
    (gains == silence) != (before.to == silence) and @plain(voice).ringing_power.sqrt() < 0.0001
  aimed = before.aimed(gains, rate)
  Gliding { ..aimed, samples_left: if crosses_at_once { 0 } else { aimed.samples_left } }
}

// Has a voice glide to these gains. One that's too faint to hear can't click, so it goes in or out
// of range at once.
internal inline fn Bank.aim(edit self, voice: Voice, gains: Gains, rate: SampleRate) {
  proved require voice < @voices() and gains.are_a_target()
  spec before = (old self).plain(voice)

  claim never panics
  claim @differs_only_at(voice, old self) and identical(@resonators, old @resonators)
  claim identical(@plain(voice), Playing {
    ..before,
    gliding: (old self).aimed(voice, gains, rate),
  })

  var glide = copy @panner.glides[voice]
  is_crossing = gains.are_out_of_range() != glide.to.are_out_of_range()
  glide.aim(gains, rate)
  if is_crossing and @resonators.amplitude(voice) < least_audible { glide.finish() }
  @panner.put(voice, glide)
}

// What a voice's tones came to in the last sample, before its gains.
pub fn Bank.last_sample(self, voice: Voice) -> F32 {
  require voice < @responses.size

  claim if @resonators.is_mute(voice) { result == 0.0 }

  @resonators.last_sample(voice)
}

// The glide that a voice's cut-off starts from. One that has come into range since the last sample
// hasn't been heard there, so it's still on its fade.
pub inline fn Bank.last_glide(self, voice: Voice) -> Glide {
  require voice < @responses.size

  claim identical(result.plain(), @plain(voice).gliding.resumed())

  @panner.glides[voice].resumed()
}

// A voice's rank, for when they run out. Its ringing alone wouldn't do, since a door that's
// just been flung hasn't slipped yet, and objects would keep taking the voice from one another.
// For the same reason, it's judged at the level that it's heading for.
internal inline fn Bank.rank(self, voice: Voice) -> Rank {
  proved require voice < @voices()

  claim if @plain(voice).is_measured() { result == ranks.encoded(@plain(voice).rank()) }

  power = greater(@ringing_power[voice / lanes][voice % lanes], @responses[voice].expected_power)
  rank_of(power, @panner.glides[voice].to.mono)
}

pub spec fn Bank.has_measured(self, before: Bank) -> Bool {
  @has_same_voices(before)
    and identical(@resonators, before.resonators)
    and every voice in 0..@voices() {
      plain = before.plain(voice)
      identical(@plain(voice), Playing { ..plain, measured_power: plain.ringing_power })
    }
}

// Brings each voice's power up to date with its ringing.
pub fn Bank.measure(edit self) {
  claim never panics
  claim @has_measured(old self)

  @resonators.measure(edit @ringing_power)
}

// Whether each of the plain version's slips in the coming samples is listed, if it can be heard.
pub spec fn Bank.has_its_slips_in(self, found: [Slip], samples: Int, slide: Int) -> Bool {
  every voice in 0..@voices() {
    every sample in 0..samples {
      if @plain(voice).noise_loudness(sample, slide) > 0.0 {
        slips.has_one_at(found, @first_voice + voice, sample)
      }
    }
  }
}

// Whether the plain version has this slip in the coming samples, and it can be heard.
pub spec fn Bank.is_due(self, slip: Slip, samples: Int, slide: Int) -> Bool {
  voice = slip.voice - @first_voice
  0 <= voice < @voices()
    and @plain(voice).is_in_use
    and slip.sample < samples
    and slip.loudness > 0.0
    and identical(slip.loudness, @plain(voice).noise_loudness(slip.sample, slide))
    and identical(slip.strength, @plain(voice).noise_strength(slip.sample, slide))
}

// Whether each voice is what the plain version makes of `before` in some samples of one tick. So
// each slip has struck its voice's tones, at its sample and its size, and nothing else has.
pub spec fn Bank.has_run(self, before: Bank, start: Int, samples: Int, slide: Int) -> Bool {
  @has_same_voices(before)
    and @resonators.has_no_strike_from(start + samples)
    and every voice in 0..@voices() {
      @plain(voice).is_in_use == before.plain(voice).is_in_use
        and (not @plain(voice).is_in_use
          or @plain(voice).follows(before.plain(voice), samples, slide))
        and @resonators.tones(voice) == before.resonators.tones(voice)
        and every tone in 0..@resonators.tones(voice) {
          identical(
            @resonators.ring(voice, tone),
            playing.struck(
              before.resonators.ring(voice, tone),
              before.plain(voice).rubbing,
              samples,
              slide,
            ),
          )
        }
    }
}

// Runs one sample for each row of `mix`, starting at a sample of this tick, and adds each lane's
// sound to it. In stereo, `mix` is the left ear's. In mono, `right_mix` is empty.
internal fn Bank.run(
  edit self,
  slide: Wait,
  start: Size,
  edit mix: [Row],
  edit right_mix: [Row],
  edit found: Slips,
) {
  require mix.size <= slide + 1, start + mix.size <= tick
  require right_mix.is_empty() or right_mix.size == mix.size
  proved require @resonators.has_no_strike_from(start)
  proved require slips.are_of_voices_below(found.waiting(), @first_voice)
  proved require @first_voice + @voices() <= found.sorted.size

  claim never panics
  claim @has_run(old self, start, mix.size, slide)
  claim found.sorted.size == (old found).sorted.size

  // Each of the plain version's slips is added once, and nothing else is.
  claim slips.extends(found.waiting(), (old found).waiting())
  claim slips.are_of_voices_below(found.waiting(), @first_voice + @voices())
  claim every at in (old found).waiting().size..found.waiting().size {
    (old self).is_due(found.waiting()[at], mix.size, slide)
  }

  claim (old self).has_its_slips_in(found.waiting(), mix.size, slide)

  samples = i32(mix.size)
  slipped = @friction.run(@in_use, slide, samples)
  @finish_slips(slipped, slide, start, samples, edit found)
  prove every voice in 0..@voices() {
    every tone in 0..@resonators.tones(voice) {
      (at, size) = @resonators.last_strike(voice, tone)
      ring = (old self).resonators.ring(voice, tone)
      identical(
        ring.after(samples, at - start, size),
        playing.struck(ring, (old self).plain(voice).rubbing, samples, slide),
      )
    }
  } by {
    playing.is_struck_once(
      (old self).resonators.ring(voice, tone),
      (old self).plain(voice).rubbing,
      samples,
      slide,
      @resonators.last_strike(voice, tone).0 - start,
      @resonators.last_strike(voice, tone).1,
    )
  }

  @panner.run(edit @resonators, start, edit mix, edit right_mix)
}

inline fn Bank.finish_slips(
  edit self,
  slipped: Voices,
  slide: Wait,
  start: Size,
  samples: Wait,
  edit found: Slips,
) {
  proved require @friction.is_ready_to_slip(slipped, slide, samples) and start + samples <= tick
  proved require slips.are_of_voices_below(found.waiting(), @first_voice)
  proved require @first_voice + @voices() <= found.sorted.size
  spec earlier = (old found).waiting()

  claim never panics
  claim found.sorted.size == (old found).sorted.size
  claim @has_slipped_below(@voices(), slipped, old self, slide, start, samples)
  claim (old self).has_listed_below(@voices(), slipped, found.waiting(), earlier, slide, samples)

  var left = copy slipped
  spec var next = 0
  for group in 0..max_groups {
    invariant 0 <= next <= min(@voices(), group * voices.group_size)
      and found.sorted.size == (old found).sorted.size
    invariant every voice in 0..max_voices {
      left.has(voice) == (slipped.has(voice) and voice >= next)
    }

    invariant left.has_none_before(group)
    invariant @has_slipped_below(next, slipped, old self, slide, start, samples)
    invariant (old self).has_listed_below(next, slipped, found.waiting(), earlier, slide, samples)

    while left.pop_from(group) is some(voice) {
      invariant 0 <= next <= min(@voices(), (group + 1) * voices.group_size)
        and found.sorted.size == (old found).sorted.size
      invariant every other in 0..max_voices {
        left.has(other) == (slipped.has(other) and other >= next)
      }

      invariant left.has_none_before(group)
      invariant @has_slipped_below(next, slipped, old self, slide, start, samples)
      invariant (old self).has_listed_below(next, slipped, found.waiting(), earlier, slide, samples)
      decreases left.groups[group]

      strike = @slip(voice, slide, start, samples)

      // A slip that makes no sound, because every tone is muted, isn't reported.
      strength = strike.size * @responses[voice].total_gain
      loudness = strength * @panner.glides[voice].after(strike.sample + 1).gains().mono
      if loudness > 0.0 {
        found.add(Slip {
          voice: u32(@first_voice + voice),
          loudness,
          strength,
          sample: strike.sample,
        })
      }

      spec next = voice + 1
    }
  }
}

inline fn Bank.slip(
  edit self,
  voice: Voice,
  slide: Wait,
  start: Size,
  samples: Wait,
) -> friction.Strike {
  proved require voice < @voices() and not @friction.plain(voice).is_at_rest()
  proved require 0 <= @friction.plain(voice).slip_sample(samples, slide) < samples <= tick - start
  spec slipping = (old self).friction.plain(voice)

  claim never panics
  claim @is_only_struck(old self, start + samples)
    and @has_slipped(voice, old self, slide, start, samples)
  claim every other in 0..@voices() { other == voice or @has_not_slipped(other, old self) }
  claim identical(result.size, slipping.strike())
    and result.sample == slipping.slip_sample(samples, slide)

  strike = @friction.slip(voice, slide, samples)
  @resonators.strike(voice, i32(start + strike.sample), strike.size)
  strike
}

// Whether a voice's object is at rest and silent, and so has no more use for it.
pub spec fn Bank.is_finished(self, voice: Int) -> Bool {
  0 <= voice < @voices()
    and @plain(voice).is_in_use
    and @plain(voice).rubbing.is_at_rest()
    and every tone in 0..@resonators.tones(voice) { @resonators.ring(voice, tone).is_silent() }
}

pub spec fn Bank.has_ended_tick(self, before: Bank) -> Bool {
  @has_same_voices(before) and @resonators.has_no_strike_from(0) and every voice in 0..@voices() {
    plain = @plain(voice)
    identical(plain, Playing { ..before.plain(voice), ringing_power: plain.ringing_power })
      and @resonators.tones(voice) == before.resonators.tones(voice)
      and every tone in 0..@resonators.tones(voice) {
        identical(@resonators.ring(voice, tone), before.resonators.ring(voice, tone).unless_faint())
      }
  }
}

// Silences what's too faint to hear.
pub fn Bank.end_tick(edit self) {
  claim never panics
  claim @has_ended_tick(old self)

  @resonators.end_tick()
}

pub fn Bank.finished_voices(self) -> Voices {
  claim never panics
  claim every voice in 0..max_voices { result.has(voice) == @is_finished(voice) }

  var finished = Voices {}, left = copy @resting
  for group in 0..max_groups {
    while left.pop_from(group) is some(voice) {
      invariant @has_sorted_out(finished, left, group)
      decreases left.groups[group]

      if @resonators.is_silent(voice) { finished.add(voice) }
    }
  }

  finished
}
