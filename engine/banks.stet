// A bank is up to 256 voices that run together, from their motion to their sound.

import masks
import ./friction { Contact, Friction, Motion, Strikes, Wait }
import ./materials { Body, SampleRate }
import ./resonators { Resonators, Voice, max_voices }
import ./rows { Row, lanes, tick }
import ./slips { Slip, Slips }

// The voices whose surfaces run side by side. A set of them is a u64.
const group_size = friction.abreast * lanes

const max_groups = max_voices / group_size

// A bit for each voice, by group.
pub type Voices = [u64; max_groups]

// How loudly a voice's material answers its strikes.
type Response {
  total_gain: F32 = 0.0,
  energy: F32 = 0.0,
  expected_power: F32 = 0.0,  // What its motion would keep it ringing with, on average.
}

// Voice v's surfaces are lane `v % lanes` of row `v / lanes`.
pub type Bank {
  first_voice: Size,
  surfaces: List<Friction>,
  strikes: List<Strikes>,  // Scratch space.
  responses: List<Response>,
  resonators: Resonators,
  in_use: Voices = [0; max_groups],
  moving: Voices = [0; max_groups],
}

// `first_voice` is the number that the mixer has for this bank's voice 0.
pub fn Bank.new(first_voice: Size, voices: Size) -> Bank {
  require voices <= max_voices

  row_count = voices.round_up(group_size) / lanes
  Bank {
    first_voice,
    surfaces: List.filled(row_count, Friction()),
    strikes: List.filled(row_count, Strikes {}),
    responses: List.filled(voices, Response {}),
    resonators: Resonators(voices),
  }
}

pub fn Bank.is_idle(self) -> Bool { @resonators.is_empty() }

// Gives an object a voice that's not in use. It starts at rest.
pub fn Bank.start(edit self, voice: Voice, body: Body, contact: Contact) {
  @surfaces[voice / lanes].put(voice % lanes, contact, body.roughness)
  @responses[voice] = Response { total_gain: body.total_gain(), energy: body.energy }
  @resonators.put(voice, body.modes[..body.tone_count])
  put(edit @in_use, voice, true)
}

// Silences a voice at once, and returns its object's contact.
pub fn Bank.stop(edit self, voice: Voice) -> Contact {
  @surfaces[voice / lanes].rest(voice % lanes)
  @resonators.put(voice, [])
  put(edit @in_use, voice, false)
  put(edit @moving, voice, false)
  @surfaces[voice / lanes].contact(voice % lanes)
}

pub inline fn Bank.move(edit self, voice: Voice, motion: Motion, rate: SampleRate) {
  power = @surfaces[voice / lanes].move(voice % lanes, motion, rate)
  @responses[voice].expected_power = power * @responses[voice].energy
  put(edit @moving, voice, not motion.is_rest())
}

pub fn Bank.last_sample(self, voice: Voice) -> F32 { @resonators.last_sample(voice) }

// How loud a voice counts as when they run out. Its ringing alone wouldn't do, since a door that's
// just been flung hasn't slipped yet, and objects would keep taking the voice from one another.
pub fn Bank.power(self, voice: Voice) -> F32 {
  max(@resonators.power(voice), @responses[voice].expected_power)
}

// Runs one sample for each row of `mix`, starting at a sample of this tick, and adds each lane's
// sound to it.
pub simd fn Bank.run(edit self, slide: Wait, start: Size, edit mix: [Row], edit slips: Slips) {
  require mix.size <= slide + 1, start + mix.size <= tick

  var slipped: Voices = [0; max_groups]
  for group in 0..@surfaces.size / friction.abreast {
    if @in_use[group] == 0 { continue }
    (first, end) = (group * friction.abreast, (group + 1) * friction.abreast)
    edit strikes = @strikes[first..end]
    friction.run(edit @surfaces[first..end], slide, i32(mix.size), edit strikes)
    for r in 0..friction.abreast {
      slipped[group] |= u64(masks.bitmask_x16(k => strikes[r].size[k] > 0.0)) << (r * lanes)
    }
  }

  each_voice(slipped, voice => {
    sample = @strikes[voice / lanes].sample[voice % lanes]
    size = @strikes[voice / lanes].size[voice % lanes]
    @resonators.strike(voice, i32(start) + sample, size)

    // A slip that makes no sound, because every tone is muted, isn't reported.
    loudness = size * @responses[voice].total_gain
    if loudness > 0.0 {
      slips.add(Slip { voice: u32(@first_voice + voice), loudness, sample: u8(sample) })
    }
  })

  @resonators.run(start, edit mix)
}

// Silences what's too faint to hear. Returns the voices whose objects are now at rest and silent,
// and so have no more use for them.
pub fn Bank.end_tick(edit self) -> Voices {
  @resonators.end_tick()

  var resting = copy @in_use, finished: Voices = [0; max_groups]
  for group in 0..max_groups { resting[group] &= ~@moving[group] }
  each_voice(resting, voice => {
    if @resonators.is_silent(voice) { put(edit finished, voice, true) }
  })

  finished
}

pub inline fn each_voice(voices: Voices, visit: fn(Voice)) {
  for group, bits in voices {
    var left = bits
    while left != 0 {
      decreases left

      visit(group * group_size + left.trailing_zeros())
      left &= left - 1
    }
  }
}

inline fn put(edit voices: Voices, voice: Voice, is_in: Bool) {
  edit bits = voices[voice / group_size]
  bit = u64(1) << (voice % group_size)
  bits = if is_in { bits | bit } else { bits & ~bit }
}
