// A bank is 16 voices that run side by side, from their motion to their sound.

import masks
import ./friction { Contact, Drive, Friction, Wait }
import ./materials { Body }
import ./resonators { Ringing, Tuning }
import ./rows { Lane, Row, lanes, tick, zeros }
import ./slips { Slip, Slips }

pub type Bank {
  friction: Friction,
  tuning: Tuning,
  ringing: Ringing,
  total_gain: Row = zeros,
  expected_power: Row = zeros,  // What each lane's motion would keep it ringing with, on average.

  // These have a bit for each lane.
  in_use: u16 = 0,
  moving: u16 = 0,
}

pub fn Bank.new() -> Bank {
  Bank { friction: Friction(), tuning: Tuning(), ringing: Ringing() }
}

pub fn Bank.is_idle(self) -> Bool { @in_use == 0 }

// Puts an object in a lane that's not in use. It starts at rest.
pub fn Bank.start(edit self, lane: Lane, body: Body, contact: Contact) {
  @friction.put(lane, contact, body.roughness)
  @tuning.put(lane, body.modes)
  @total_gain[lane] = body.total_gain()
  @in_use |= bit(lane)
}

// Silences a lane at once, and returns its object's contact.
pub fn Bank.stop(edit self, lane: Lane) -> Contact {
  @rest(lane)
  @ringing.clear(lane)
  @in_use &= ~bit(lane)
  @friction.contact(lane)
}

pub fn Bank.drive(edit self, lane: Lane, drive: Drive, expected_power: F32) {
  @friction.drive(lane, drive)
  @expected_power[lane] = expected_power
  @moving |= bit(lane)
}

pub fn Bank.rest(edit self, lane: Lane) {
  @friction.rest(lane)
  @expected_power[lane] = 0.0
  @moving &= ~bit(lane)
}

pub fn Bank.last_sample(self, lane: Lane) -> F32 { @ringing.last_sample(@tuning, lane) }

// How loud a lane counts as when voices run out. Its ringing alone wouldn't do, since a door that's
// just been flung hasn't slipped yet, and objects would keep taking the voice from one another.
pub fn Bank.power(self, lane: Lane) -> F32 {
  max(@ringing.power(@tuning, lane), @expected_power[lane])
}

// Runs one sample for each row of `mix`, and adds each lane's sound to it. This is the hot loop.
pub simd fn Bank.run(
  edit self,
  slide: Wait,
  first_voice: Size,
  edit mix: [Row],
  edit slips: Slips,
) {
  require mix.size <= slide + 1, mix.size <= tick

  strikes = @friction.run(slide, i32(mix.size))
  var ringing = @ringing
  for sample in 0..mix.size {
    var sum = mix[sample], struck = zeros
    for k in 0..lanes {
      struck[k] = if strikes.sample[k] == i32(sample) { strikes.size[k] } else { 0.0 }
    }

    ringing.step(@tuning, struck, edit sum)
    mix[sample] = sum
  }

  @ringing = ringing

  // A slip that makes no sound, because every tone is muted, isn't reported.
  var loudness = zeros
  for k in 0..lanes { loudness[k] = strikes.size[k] * @total_gain[k] }
  each_lane(masks.bitmask_x16(k => loudness[k] > 0.0), lane => {
    slips.add(Slip {
      voice: u32(first_voice + lane),
      loudness: loudness[lane],
      sample: u8(strikes.sample[lane]),
    })
  })
}

// Silences what's too faint to hear. Returns a bit for each lane whose object is now at rest and
// silent, and so has no more use for it.
pub fn Bank.settle(edit self) -> u16 {
  ringing = @ringing.silence_faint_modes()
  @in_use & ~@moving & ~ringing
}

pub inline fn each_lane(bits: u16, visit: fn(Lane)) {
  var left = bits
  while left != 0 {
    decreases left

    visit(left.trailing_zeros())
    left &= left - 1
  }
}

fn bit(lane: Lane) -> u16 { u16(1) << lane }
