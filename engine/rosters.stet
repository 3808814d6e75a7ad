// Who has each voice, and who loses one when they run out.

import ./playing

// Only its order matters. It's an integer so that the search for the least is vector code.
pub type Loudness = u32 where it > 0

const out_of_range: Loudness = 1

// An object that's out of range has no power, and comes below one whose power is 0. A power isn't
// negative, so its bits are in its order, and the top one is spare.
pub inline fn loudness_of(power: F32?) -> Loudness {
  (power else return out_of_range).bits() | 0x8000_0000
}

pub proof fn loudness_is_in_order(a: F32?, b: F32?) {
  claim if (a else 0.0) >= 0.0 and (b else 0.0) >= 0.0 {
    (loudness_of(a) < loudness_of(b)) == playing.loses_to(a, b)
  }
}

// A free voice has a loudness of 0, so one search finds a free voice or else the quietest.
pub type Roster<Owner: Plain> {
  pub readonly owners: List<Owner?>,
  pub readonly loudness: List<u32>,
  floor: u32 = 0,  // Most who ask again are still too quiet, and this turns them away unsearched.
} where loudness.size == owners.size
  claim every other in @loudness { @floor <= other }
  claim every voice in 0..@owners.size { (@owners[voice] is none) == (@loudness[voice] == 0) }

pub fn Roster.new(voices: Size) -> Roster<Owner> {
  claim result.owners.size == voices and every owner in result.owners { owner is none }

  Roster { owners: List.filled(voices, none), loudness: List.filled(voices, u32(0)) }
}

// Returns the voice that a newcomer should have, or none if it's the newcomer that's dropped.
pub fn Roster.choose(edit self, newcomer: Loudness) -> Size? {
  claim identical(@owners, old @owners) and @loudness == old @loudness

  // The voice that's taken is the quietest, and is quieter than the newcomer.
  claim if result is some(chosen) {
    chosen < @owners.size
      and @loudness[chosen] < newcomer
      and every other in @loudness { @loudness[chosen] <= other }
  }

  // Of those that are equally quiet, it's the lowest.
  claim if result is some(chosen) {
    every lower in 0..chosen { @loudness[chosen] < @loudness[lower] }
  }

  // A newcomer goes without only if no voice is quieter than it is.
  claim if result is none {
    every other in @loudness { newcomer <= other }
  }

  // Nobody is cut off, and nobody goes without, while a voice is free.
  claim every voice in 0..@owners.size {
    if @owners[voice] is none { result is some(chosen) and @owners[chosen] is none }
  }

  if newcomer <= @floor { return none }
  @floor = least(@loudness)
  if @floor < newcomer { @loudness.find(@floor) } else { none }
}

simd fn least(numbers: [u32]) -> u32 {
  claim every number in numbers { result <= number }
  claim result == u32.max_value() or numbers.has(result)

  var lowest = u32.max_value()
  for number in numbers { lowest = min(lowest, number) }
  lowest
}

// Gives a voice to an owner.
pub fn Roster.put(edit self, voice: Size, owner: Owner, loudness: Loudness) {
  require voice < @owners.size

  claim identical(@owners[voice], some(owner)) and @loudness[voice] == loudness
  claim @differs_only_at(voice, old self)

  @owners[voice] = owner
  @loudness[voice] = loudness
  @floor = min(@floor, loudness)
}

// Records that a voice is now louder or quieter, unless it's free.
pub inline fn Roster.update(edit self, voice: Size, loudness: Loudness) {
  require voice < @owners.size

  claim identical(@owners, old @owners) and @differs_only_at(voice, old self)
  claim if @owners[voice] is not none { @loudness[voice] == loudness }

  if @loudness[voice] == 0 { return }
  @loudness[voice] = loudness
  @floor = min(@floor, loudness)
}

pub fn Roster.free(edit self, voice: Size) {
  require voice < @owners.size

  claim @owners[voice] is none
  claim @differs_only_at(voice, old self)

  @owners[voice] = none
  @loudness[voice] = 0
  @floor = 0
}

spec fn Roster.differs_only_at(self, voice: Int, before: Roster<Owner>) -> Bool {
  @owners.size == before.owners.size and every other in 0..@owners.size {
    other == voice
      or (identical(@owners[other], before.owners[other])
        and @loudness[other] == before.loudness[other])
  }
}

pub spec fn Roster.has_only_lost_owners(self, before: Roster<Owner>) -> Bool {
  @owners.size == before.owners.size
    and every voice, owner in @owners { owner is none or identical(owner, before.owners[voice]) }
}
