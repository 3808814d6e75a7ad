// A rack is all of a mixer's banks. It numbers their voices from 0, so that the mixer needn't know
// which bank a voice is in.

import ./banks { Bank }
import ./friction { Contact, Motion, Pace, Wait }
import ./glides { Glide }
import ./gliding { Gliding }
import ./materials { Mode, SampleRate }
import ./places { Gains }
import ./playing { Playing }
import ./ranks { Rank }
import ./ringing { Ring }
import ./rows { Row, tick, zeros }
import ./samples { Stereo }
import ./slips { Slip, Slips }
import ./voices { Voice, Voices, max_voices }

pub type Rack {
  pub readonly voices: Size,
  pub readonly banks: List<Bank>,

  // Scratch space for the sum of the banks. In stereo, `mix` is the left ear's.
  mix: [Row; tick] = [zeros; tick],
  right_mix: [Row; tick] = [zeros; tick],
}
  // The banks share out the voices.
  claim @banks.size == @voices.ceil_div(max_voices)
  claim every index, bank in @banks {
    bank.first_voice == index * max_voices
      and bank.voices() == min(@voices - index * max_voices, max_voices)
  }

// The bank that a voice is in, and its number there.
inline fn locate(voice: Size) -> (Size, Voice) { (voice / max_voices, voice % max_voices) }

pub spec fn Rack.has(self, voice: Int) -> Bool { 0 <= voice < @voices }

// A voice as the plain version has it.
pub spec fn Rack.plain(self, voice: Int) -> Playing {
  require @has(voice)

  @banks[voice / max_voices].plain(voice % max_voices)
}

pub spec fn Rack.tones(self, voice: Int) -> Int {
  require @has(voice)

  @banks[voice / max_voices].resonators.tones(voice % max_voices)
}

pub spec fn Rack.ring(self, voice: Int, tone: Int) -> Ring {
  require @has(voice)

  @banks[voice / max_voices].resonators.ring(voice % max_voices, tone)
}

// What a voice's gains are doing once it's been given these.
pub spec fn Rack.aimed(self, voice: Int, gains: Gains, rate: Int) -> Gliding {
  require @has(voice)

  @banks[voice / max_voices].aimed(voice % max_voices, gains, rate)
}

// Whether a voice's object is at rest and silent, and so has no more use for it.
pub spec fn Rack.is_finished(self, voice: Int) -> Bool {
  @has(voice)
    and @plain(voice).is_in_use
    and @plain(voice).rubbing.is_at_rest()
    and every tone in 0..@tones(voice) { @ring(voice, tone).is_silent() }
}

// Whether no strike is waiting for this sample of the tick, or for a later one.
pub spec fn Rack.has_no_strike_from(self, sample: Int) -> Bool {
  every bank in @banks { bank.resonators.has_no_strike_from(sample) }
}

// Whether its voices' tones, and any strikes that are waiting for them, are as they were.
pub spec fn Rack.has_same_resonators(self, before: Rack) -> Bool {
  @voices == before.voices
    and every index, bank in @banks { identical(bank.resonators, before.banks[index].resonators) }
}

// Whether the other voices are as they were, and nothing has been struck.
pub spec fn Rack.differs_only_at(self, voice: Int, before: Rack) -> Bool {
  @voices == before.voices
    and every other in 0..@voices {
      other == voice
        or (identical(@plain(other), before.plain(other))
          and @tones(other) == before.tones(other)
          and every tone in 0..@tones(other) {
            identical(@ring(other, tone), before.ring(other, tone))
          })
    }
    and every sample in 0..tick {
      if before.has_no_strike_from(sample) { @has_no_strike_from(sample) }
    }
}

pub fn Rack.new(voices: Size) -> Rack {
  require voices <= u32.max_value()

  claim result.voices == voices and result.has_no_strike_from(0)
  claim every voice in 0..voices { not result.plain(voice).is_in_use }

  Rack {
    voices,
    banks: List.filled_by(voices.ceil_div(max_voices), index => {
      Bank(index * max_voices, min(voices - index * max_voices, max_voices))
    }),
  }
}

// Each of the methods from here to `rank` passes a call on to a voice's bank, which describes it.

internal inline fn Rack.start(
  edit self,
  voice: Size,
  contact: Contact,
  roughness: F32,
  energy: F32,
  modes: [Mode],
  gains: Gains,
) {
  proved require @has(voice) and 1 <= modes.size <= materials.max_tones
  proved require every mode in modes { 0.0 <= mode.gain <= 1.0 }
  proved require gains.are_a_target()

  claim @differs_only_at(voice, old self)
  claim @plain(voice)
    .has_started(contact.plain(roughness), materials.total_gain(modes), energy, gains)
  claim @tones(voice) == modes.size
  claim every tone, mode in modes { identical(@ring(voice, tone), Ring { mode }) }

  (bank, at) = locate(voice)
  @banks[bank].start(at, contact, roughness, energy, modes, gains)
}

internal inline fn Rack.stop(edit self, voice: Size) {
  proved require @has(voice)

  claim @differs_only_at(voice, old self) and not @plain(voice).is_in_use

  (bank, at) = locate(voice)
  @banks[bank].stop(at)
}

internal inline fn Rack.move(edit self, voice: Size, motion: Motion, pace: Pace) {
  proved require @has(voice) and @plain(voice).is_in_use

  claim @differs_only_at(voice, old self) and @has_same_resonators(old self)
  claim identical(@plain(voice), banks.moved((old self).plain(voice), motion, pace))

  (bank, at) = locate(voice)
  @banks[bank].move(at, motion, pace)
}

internal inline fn Rack.aim(edit self, voice: Size, gains: Gains, rate: SampleRate) {
  proved require @has(voice) and gains.are_a_target()
  spec before = (old self).plain(voice)

  claim @differs_only_at(voice, old self) and @has_same_resonators(old self)
  claim identical(@plain(voice), Playing {
    ..before,
    gliding: (old self).aimed(voice, gains, rate),
  })

  (bank, at) = locate(voice)
  @banks[bank].aim(at, gains, rate)
}

internal inline fn Rack.contact(self, voice: Size) -> Contact {
  proved require @has(voice)

  claim result.is_of(@plain(voice).rubbing)

  (bank, at) = locate(voice)
  @banks[bank].contact(at)
}

internal inline fn Rack.last_sample(self, voice: Size) -> F32 {
  proved require @has(voice)

  (bank, at) = locate(voice)
  @banks[bank].last_sample(at)
}

internal inline fn Rack.last_glide(self, voice: Size) -> Glide {
  proved require @has(voice)

  (bank, at) = locate(voice)
  @banks[bank].last_glide(at)
}

internal inline fn Rack.rank(self, voice: Size) -> Rank {
  proved require @has(voice)

  claim if @plain(voice).is_measured() { result == ranks.encoded(@plain(voice).rank()) }

  (bank, at) = locate(voice)
  @banks[bank].rank(at)
}

// The finished voices of one bank, by their numbers there.
internal inline fn Rack.finished_voices(self, bank: Size) -> Voices {
  proved require bank < @banks.size

  claim every voice in 0..max_voices {
    result.has(voice) == @is_finished(bank * max_voices + voice)
  }

  @banks[bank].finished_voices()
}

// Whether the plain version has this slip in the coming samples, and it can be heard.
pub spec fn Rack.is_due(self, slip: Slip, samples: Int, slide: Int) -> Bool {
  @has(slip.voice) and @banks[slip.voice / max_voices].is_due(slip, samples, slide)
}

// Whether these are the plain version's slips in the coming samples, for the first `count` banks.
pub spec fn Rack.will_find(self, found: [Slip], count: Int, samples: Int, slide: Int) -> Bool {
  require count <= @banks.size

  slips.are_of_voices_below(found, count * max_voices)
    and every slip in found { @is_due(slip, samples, slide) }
    and every index in 0..count { @banks[index].has_its_slips_in(found, samples, slide) }
}

// The slips of all the banks include each that any voice makes.
pub proof fn misses_no_slip(
  rack: Rack,
  found: [Slip],
  samples: Int,
  slide: Int,
  voice: Int,
  sample: Int,
) {
  claim if rack.will_find(found, rack.banks.size, samples, slide)
      and rack.has(voice)
      and 0 <= sample < samples
      and rack.plain(voice).noise_loudness(sample, slide) > 0.0 {
    slips.has_one_at(found, voice, sample)
  }
}

// Fills `audio` with the next samples, which start at this one of a tick. In mono, the sound is
// left in `left`.
internal inline fn Rack.run(
  edit self,
  slide: Wait,
  start: Size,
  edit audio: [Stereo],
  is_stereo: Bool,
  edit found: Slips,
) {
  require audio.size <= tick
  proved require audio.size <= min(slide + 1, tick - start) and @has_no_strike_from(start)
  proved require found.waiting().is_empty() and @voices <= found.sorted.size

  claim never panics
  claim @voices == old @voices
  claim every index, bank in @banks { bank.has_run(old @banks[index], start, audio.size, slide) }
  claim (old self).will_find(found.waiting(), @banks.size, audio.size, slide)
  claim found.sorted.size == (old found).sorted.size
  claim if every voice in 0..@voices { not (old self).plain(voice).is_in_use } {
    every sample in audio { identical(sample, Stereo {}) }
  }

  prove if every voice in 0..@voices { not @plain(voice).is_in_use } {
    every index, bank in @banks {
      every voice in 0..bank.voices() {
        not @plain(index * max_voices + voice).is_in_use and not bank.plain(voice).is_in_use
      }
    }
  }

  if @banks.all(bank => bank.is_idle()) {
    audio.fill(Stereo {})
    return
  }

  edit mix = @mix[..audio.size]
  edit right_mix = @right_mix[..if is_stereo { audio.size } else { 0 }]
  mix.fill(zeros)
  right_mix.fill(zeros)
  for done, edit bank in @banks {
    invariant every index in 0..@banks.size {
      if index < done {
        @banks[index].has_run(old @banks[index], start, audio.size, slide)
      } else {
        identical(@banks[index], old @banks[index])
      }
    }

    invariant (old self).will_find(found.waiting(), done, audio.size, slide)

    if not bank.is_idle() { bank.run(slide, start, edit mix, edit right_mix, edit found) }
  }

  for sample, row in mix {
    right: F32 = if right_mix.is_empty() { 0.0 } else { rows.total(right_mix[sample]) }
    audio[sample] = Stereo { left: rows.total(row), right }
  }
}

pub inline fn Rack.end_tick(edit self) {
  claim @voices == old @voices
  claim every index, bank in @banks { bank.has_ended_tick(old @banks[index]) }

  for edit bank in @banks { bank.end_tick() }
}

pub inline fn Rack.measure(edit self) {
  claim @voices == old @voices
  claim every index, bank in @banks { bank.has_measured(old @banks[index]) }

  for edit bank in @banks { bank.measure() }
}
