// An object that has turned back twice since it last slipped is trembling. It can go a long way
// like that in silence, and mustn't keep a voice from one that can be heard. So it counts as ever
// quieter, and after a second in motion, its motion counts for nothing.

import ./friction { Contact }
import ./materials { SampleRate }

// A sample on the mixer's count.
pub type Time = Int where it >= 0

const turns_to_tremble = 2

pub type Tremor {
  distance: F32 = 0.0,            // How far it has trembled, to and fro, in strain.
  pub readonly samples: Int = 0,  // How long it has been in motion while trembling.
  turns: u8 = 0,
  is_backward: Bool = false,
  pub readonly until: Time = 0,
  seed: u32,  // Its contact's, at `until`.
}
  claim @turns <= turns_to_tremble and 0 <= @samples <= @until
  claim if @turns < 2 { identical(@distance, 0.0) and @samples == 0 }

pub fn Tremor.new(seed: u32) -> Tremor { Tremor { seed } }

// How far it's expected to go without a slip. After a second, it isn't expected to slip at all.
pub inline fn Tremor.reach(self, rate: SampleRate) -> F32 {
  if @samples < rate { @distance } else { F32.infinity() }
}

// Whether it would have turned back no more than once, if it went on at this speed.
pub spec fn Tremor.is_steady_at(self, speed: F32) -> Bool {
  @turns + Int(@is_backward != (speed < 0.0)) < 2
}

// Ends the last motion, which has brought the object's surfaces to `contact`.
pub inline fn Tremor.stop(edit self, now: Time, contact: Contact) {
  require @until <= now

  claim @turns <= old @turns

  if contact.seed != @seed {
    @turns = 0
    @distance = 0.0
    @samples = 0
  } else if @turns == turns_to_tremble and not contact.is_at_rest() {
    @distance += contact.pull * F32(now - @until)
    @samples += now - @until
  }

  @until = now
  @seed = contact.seed
}

// Begins a motion that isn't rest, where the last one stopped.
pub inline fn Tremor.start(edit self, speed: F32) {
  // An object that keeps going one way never begins to tremble.
  claim @is_backward == (speed < 0.0)
  claim @turns <= old @turns + Int(@is_backward != old @is_backward)

  if @is_backward != (speed < 0.0) {
    @is_backward = not @is_backward
    if @turns < turns_to_tremble { @turns += 1 }
  }
}
