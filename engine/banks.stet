// A bank is 16 voices that run side by side, from their motion to their sound.

import masks
import ./friction { Contact, Drive, Friction }
import ./materials { Body }
import ./resonators { Ringing, Tuning }
import ./rows { Lane, Row, lanes, zeros }

// The most samples that a bank runs at once.
pub const tick = 64

pub type Bank {
  friction: Friction,
  tuning: Tuning,
  ringing: Ringing,
  total_gain: Row = zeros,
  expected_power: Row = zeros,  // What each lane's motion would keep it ringing with, on average.

  // These have a bit for each lane.
  in_use: u16 = 0,
  moving: u16 = 0,

  // For each sample of the last run, the lanes that slipped, and how loudly.
  slipped: [u16; tick] = [0; tick],
  loudness: [Row; tick] = [zeros; tick],
}

pub fn Bank.new() -> Bank {
  Bank { friction: Friction(), tuning: Tuning(), ringing: Ringing() }
}

pub fn Bank.is_idle(self) -> Bool { @in_use == 0 }

// Puts an object in a lane that's not in use. It starts at rest.
pub fn Bank.start(edit self, lane: Lane, body: Body, contact: Contact) {
  @friction.put(lane, contact, body.roughness)
  @tuning.put(lane, body.modes)
  @total_gain[lane] = body.total_gain()
  @in_use |= bit(lane)
}

// Silences a lane at once, and returns its object's contact.
pub fn Bank.stop(edit self, lane: Lane) -> Contact {
  @rest(lane)
  @ringing.clear(lane)
  @in_use &= ~bit(lane)
  @friction.contact(lane)
}

pub fn Bank.drive(edit self, lane: Lane, drive: Drive, expected_power: F32) {
  @friction.drive(lane, drive)
  @expected_power[lane] = expected_power
  @moving |= bit(lane)
}

pub fn Bank.rest(edit self, lane: Lane) {
  @friction.rest(lane)
  @expected_power[lane] = 0.0
  @moving &= ~bit(lane)
}

pub fn Bank.last_sample(self, lane: Lane) -> F32 { @ringing.last_sample(@tuning, lane) }

// How loud a lane counts as when voices run out. Its ringing alone wouldn't do, since a door that's
// just been flung hasn't slipped yet, and objects would keep taking the voice from one another.
pub fn Bank.power(self, lane: Lane) -> F32 {
  max(@ringing.power(@tuning, lane), @expected_power[lane])
}

// Runs one sample for each row of `mix`, and adds each lane's sound to it. This is the hot loop.
// Friction is a long chain of steps that each wait for the last, and the tones fill those waits, so
// one loop for both is faster than two.
pub simd fn Bank.run(edit self, slide: i32, edit mix: [Row]) {
  require mix.size <= tick

  for sample in 0..mix.size {
    strikes = @friction.step(slide)

    var sum = mix[sample]
    @ringing.step(@tuning, strikes, edit sum)
    mix[sample] = sum

    // A slip that makes no sound, because every tone is muted, isn't reported.
    var loudness = zeros
    for k in 0..lanes { loudness[k] = strikes[k] * @total_gain[k] }
    @loudness[sample] = loudness
    @slipped[sample] = masks.bitmask_x16(k => loudness[k] > 0.0)
  }
}

// Calls `visit` with the lane and the loudness of each slip at one sample of the last run.
pub fn Bank.each_slip(self, sample: Size, visit: fn(Lane, F32)) {
  require sample < tick

  each_lane(@slipped[sample], lane => visit(lane, @loudness[sample][lane]))
}

// Silences what's too faint to hear. Returns a bit for each lane whose object is now at rest and
// silent, and so has no more use for it.
pub fn Bank.settle(edit self) -> u16 {
  ringing = @ringing.silence_faint_modes()
  @in_use & ~@moving & ~ringing
}

pub inline fn each_lane(bits: u16, visit: fn(Lane)) {
  var left = bits
  while left != 0 {
    decreases left

    visit(left.trailing_zeros())
    left &= left - 1
  }
}

fn bit(lane: Lane) -> u16 { u16(1) << lane }
