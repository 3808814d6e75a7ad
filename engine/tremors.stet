// An object that has turned back twice since it last slipped is trembling. It can go a long way
// like that in silence, and mustn't keep a voice from one that can be heard.
//
// An object with no voice never slips, and yet it has to be able to stop trembling. So its strain
// is followed here from one move to the next, to see whether it would have slipped.

import ./friction { Contact, Motion, Pace }

// A sample on the mixer's count.
pub type Time = Int where it >= 0

const turns_to_tremble = 2

pub type Tremor {
  pub readonly distance: F32 = 0.0,  // How far it has trembled, to and fro, in strain.
  turns: u8 = 0,
  is_backward: Bool = false,
  strain: F32 = 0.0,  // In that direction, at `until`.
  until: Time = 0,
  pull: F32 = 0.0,
  hold: F32 = 0.0,
}
  claim @turns <= turns_to_tremble
  claim if @turns < 2 { identical(@distance, 0.0) }

pub fn Tremor.new() -> Tremor { Tremor {} }

pub inline fn Tremor.is_at_rest(self) -> Bool { @pull == 0.0 }

// Whether it would have turned back no more than once, if it went on at this speed.
pub spec fn Tremor.is_steady_at(self, speed: F32) -> Bool {
  @turns + Int(@is_backward != (speed < 0.0)) < 2
}

// Ends the last motion. `contact` is current if the object has a voice.
pub inline fn Tremor.stop(edit self, now: Time, contact: Contact, has_voice: Bool) {
  claim @turns <= old @turns

  step = @pull * F32(now - @until)
  @until = now
  @pull = 0.0
  @strain += step
  if step > 0.0 and @strain > @hold {
    @strain = 0.0
    @turns = 0
    @distance = 0.0
  } else if @turns == turns_to_tremble {
    @distance += step
  }

  if has_voice { @strain = contact.strain }
}

// Begins a motion that isn't rest, where the last one stopped.
pub inline fn Tremor.start(edit self, motion: Motion, grip: F32, roughness: F32, pace: Pace) {
  // An object that keeps going one way never begins to tremble.
  claim @is_backward == (motion.speed < 0.0)
  claim @turns <= old @turns + Int(@is_backward != old @is_backward)

  if @is_backward != (motion.speed < 0.0) {
    @is_backward = not @is_backward
    @strain = -@strain
    if @turns < turns_to_tremble { @turns += 1 }
  }

  drive = motion.drive(roughness, pace)
  @pull = drive.pull
  @hold = grip * drive.load
}
