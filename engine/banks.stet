// A bank is up to 256 voices that run together, from their motion to their sound.

import ./friction { Contact, Friction, Motion, Pace, Wait }
import ./materials { Mode }
import ./resonators { Resonators }
import ./rows { Row, greater, lanes, tick, zeros }
import ./slips { Slip, Slips }
import ./voices { Voice, Voices, max_groups, max_voices }

// How loudly a voice's material answers its strikes.
type Response {
  total_gain: F32 = 0.0,
  energy: F32 = 0.0,
  expected_power: F32 = 0.0,  // What its motion would keep it ringing with, on average.
}

pub type Bank {
  first_voice: Size,
  friction: Friction,
  responses: List<Response>,
  resonators: Resonators,
  ringing_power: List<Row>,  // As it was last measured. Voice v is in row `v / lanes`.
  in_use: Voices = Voices {},
  resting: Voices = Voices {},  // Those in use whose objects are at rest.
}

// `first_voice` is the number that the mixer has for this bank's voice 0.
pub fn Bank.new(first_voice: Size, voices: Size) -> Bank {
  require voices <= max_voices

  Bank {
    first_voice,
    friction: Friction(voices),
    responses: List.filled(voices, Response {}),
    resonators: Resonators(voices),
    ringing_power: List.filled(voices.ceil_div(lanes), zeros),
  }
}

pub fn Bank.is_idle(self) -> Bool { @resonators.is_empty() }

// Gives a voice to an object, in place of any that had it. It starts silent and at rest.
pub fn Bank.start(
  edit self,
  voice: Voice,
  contact: Contact,
  roughness: F32,
  energy: F32,
  modes: [Mode],
) {
  @friction.put(voice, contact, roughness)
  @responses[voice] = Response { total_gain: materials.total_gain(modes), energy }
  @resonators.put(voice, modes)
  @ringing_power[voice / lanes][voice % lanes] = 0.0
  @in_use.add(voice)
  @resting.add(voice)
}

// Silences a voice at once.
pub fn Bank.stop(edit self, voice: Voice) {
  @friction.rest(voice)
  @resonators.put(voice, [])
  @in_use.remove(voice)
  @resting.remove(voice)
}

pub fn Bank.contact(self, voice: Voice) -> Contact { @friction.contact(voice) }

pub inline fn Bank.move(edit self, voice: Voice, motion: Motion, pace: Pace) {
  edit response = @responses[voice]
  if motion.is_rest() {
    @friction.rest(voice)
    response.expected_power = 0.0
    @resting.add(voice)
  } else {
    response.expected_power = @friction.move(voice, motion, pace) * response.energy
    @resting.remove(voice)
  }
}

pub fn Bank.last_sample(self, voice: Voice) -> F32 { @resonators.last_sample(voice) }

// How loud a voice counts as when they run out. Its ringing alone wouldn't do, since a door that's
// just been flung hasn't slipped yet, and objects would keep taking the voice from one another.
pub inline fn Bank.power(self, voice: Voice) -> F32 {
  greater(@ringing_power[voice / lanes][voice % lanes], @responses[voice].expected_power)
}

// Brings each voice's power up to date with its ringing.
pub fn Bank.measure(edit self) { @resonators.measure(edit @ringing_power) }

// Runs one sample for each row of `mix`, starting at a sample of this tick, and adds each lane's
// sound to it.
pub fn Bank.run(edit self, slide: Wait, start: Size, edit mix: [Row], edit slips: Slips) {
  require mix.size <= slide + 1, start + mix.size <= tick

  samples = i32(mix.size)
  var slipped = @friction.run(@in_use, slide, samples)
  for group in 0..max_groups {
    invariant @friction.is_ready_to_slip(slipped, slide, samples)

    while slipped.pop_from(group) is some(voice) {
      invariant @friction.is_ready_to_slip(slipped, slide, samples)
      decreases slipped.groups[group]

      strike = @friction.slip(voice, slide, samples)
      @resonators.strike(voice, i32(start + strike.sample), strike.size)

      // A slip that makes no sound, because every tone is muted, isn't reported.
      loudness = strike.size * @responses[voice].total_gain
      if loudness > 0.0 {
        slips.add(Slip { voice: u32(@first_voice + voice), loudness, sample: strike.sample })
      }
    }
  }

  @resonators.run(start, edit mix)
}

// Silences what's too faint to hear. Returns the voices whose objects are now at rest and silent,
// and so have no more use for them.
pub fn Bank.end_tick(edit self) -> Voices {
  @resonators.end_tick()

  var finished = Voices {}, left = copy @resting
  for group in 0..max_groups {
    while left.pop_from(group) is some(voice) {
      decreases left.groups[group]

      if @resonators.is_silent(voice) { finished.add(voice) }
    }
  }

  finished
}
