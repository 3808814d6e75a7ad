// A bank is up to 256 voices that run together, from their motion to their sound.

import masks
import ./friction { Contact, Friction, Motion, Wait }
import ./materials { Body, SampleRate }
import ./resonators { Resonators, Voice, max_voices }
import ./rows { Lane, Row, lanes, tick, zeros }
import ./slips { Slip, Slips }

// The voices whose surfaces run side by side. Voice v is lane `v % lanes` of group `v / lanes`.
type Group {
  friction: Friction,
  total_gain: Row = zeros,
  energy: Row = zeros,
  expected_power: Row = zeros,  // What each lane's motion would keep it ringing with, on average.

  // These have a bit for each lane.
  in_use: u16 = 0,
  moving: u16 = 0,
}

pub type Bank { first_voice: Size, groups: List<Group>, resonators: Resonators }

// `first_voice` is the number that the mixer has for this bank's voice 0.
pub fn Bank.new(first_voice: Size, voices: Size) -> Bank {
  require voices <= max_voices

  groups = List.filled(voices.ceil_div(lanes), Group { friction: Friction() })
  Bank { first_voice, groups, resonators: Resonators(voices) }
}

pub fn Bank.is_idle(self) -> Bool { @resonators.is_empty() }

// Gives an object a voice that's not in use. It starts at rest.
pub fn Bank.start(edit self, voice: Voice, body: Body, contact: Contact) {
  edit group = @groups[voice / lanes]
  group.friction.put(voice % lanes, contact, body.roughness)
  group.total_gain[voice % lanes] = body.total_gain()
  group.energy[voice % lanes] = body.energy
  group.in_use |= bit(voice)
  @resonators.put(voice, body.modes[..body.tone_count])
}

// Silences a voice at once, and returns its object's contact.
pub fn Bank.stop(edit self, voice: Voice) -> Contact {
  @resonators.put(voice, [])
  edit group = @groups[voice / lanes]
  group.friction.rest(voice % lanes)
  group.expected_power[voice % lanes] = 0.0
  group.in_use &= ~bit(voice)
  group.moving &= ~bit(voice)
  group.friction.contact(voice % lanes)
}

pub inline fn Bank.move(edit self, voice: Voice, motion: Motion, rate: SampleRate) {
  edit group = @groups[voice / lanes]
  power = group.friction.move(voice % lanes, motion, rate)
  group.expected_power[voice % lanes] = power * group.energy[voice % lanes]
  group.moving = if motion.is_rest() {
    group.moving & ~bit(voice)
  } else {
    group.moving | bit(voice)
  }
}

pub fn Bank.last_sample(self, voice: Voice) -> F32 { @resonators.last_sample(voice) }

// How loud a voice counts as when they run out. Its ringing alone wouldn't do, since a door that's
// just been flung hasn't slipped yet, and objects would keep taking the voice from one another.
pub fn Bank.power(self, voice: Voice) -> F32 {
  max(@resonators.power(voice), @groups[voice / lanes].expected_power[voice % lanes])
}

// Runs one sample for each row of `mix`, starting at a sample of this tick, and adds each lane's
// sound to it.
pub simd fn Bank.run(edit self, slide: Wait, start: Size, edit mix: [Row], edit slips: Slips) {
  require mix.size <= slide + 1, start + mix.size <= tick

  for index, edit group in @groups {
    if group.in_use == 0 { continue }
    strikes = group.friction.run(slide, i32(mix.size))
    each_lane(masks.bitmask_x16(k => strikes.size[k] > 0.0), lane => {
      (voice, sample, size) = (index * lanes + lane, strikes.sample[lane], strikes.size[lane])
      @resonators.strike(voice, i32(start) + sample, size)

      // A slip that makes no sound, because every tone is muted, isn't reported.
      loudness = size * group.total_gain[lane]
      if loudness > 0.0 {
        slips.add(Slip { voice: u32(@first_voice + voice), loudness, sample: u8(sample) })
      }
    })
  }

  @resonators.run(start, edit mix)
}

// Silences what's too faint to hear. Returns a bit for each voice, by group, whose object is now at
// rest and silent, and so has no more use for it.
pub fn Bank.end_tick(edit self) -> [u16; max_voices / lanes] {
  @resonators.end_tick()

  var finished = [u16(0); max_voices / lanes]
  for index, group in @groups {
    each_lane(group.in_use & ~group.moving, lane => {
      if @resonators.is_silent(index * lanes + lane) { finished[index] |= bit(lane) }
    })
  }

  finished
}

pub inline fn each_lane(bits: u16, visit: fn(Lane)) {
  var left = bits
  while left != 0 {
    decreases left

    visit(left.trailing_zeros())
    left &= left - 1
  }
}

fn bit(voice: Voice) -> u16 { u16(1) << (voice % lanes) }
