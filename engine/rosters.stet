// Who has each voice, and who loses one when they run out.

import ./ranks { Rank }

// A free voice has a rank of 0, so one search finds a free voice or else the quietest.
pub type Roster<Owner: Plain> {
  pub readonly owners: List<Owner?>,
  pub readonly ranks: List<u32>,
  floor: u32 = 0,  // Most who ask again are still too quiet, and this turns them away unsearched.
} where ranks.size == owners.size
  claim every other in @ranks { @floor <= other }
  claim every voice in 0..@owners.size { (@owners[voice] is none) == (@ranks[voice] == 0) }

pub fn Roster.new(voices: Size) -> Roster<Owner> {
  claim result.owners.size == voices and every owner in result.owners { owner is none }

  Roster { owners: List.filled(voices, none), ranks: List.filled(voices, u32(0)) }
}

// Returns the voice that a newcomer should have, or none if it's the newcomer that's dropped.
pub fn Roster.choose(edit self, newcomer: Rank) -> Size? {
  claim identical(@owners, old @owners) and @ranks == old @ranks

  // The voice that's taken is the quietest, and is quieter than the newcomer.
  claim if result is some(chosen) {
    chosen < @owners.size
      and @ranks[chosen] < newcomer
      and every other in @ranks { @ranks[chosen] <= other }
  }

  // Of those that are equally quiet, it's the lowest.
  claim if result is some(chosen) {
    every lower in 0..chosen { @ranks[chosen] < @ranks[lower] }
  }

  // A newcomer goes without only if no voice is quieter than it is.
  claim if result is none {
    every other in @ranks { newcomer <= other }
  }

  // Nobody is cut off, and nobody goes without, while a voice is free.
  claim every voice in 0..@owners.size {
    if @owners[voice] is none { result is some(chosen) and @owners[chosen] is none }
  }

  if newcomer <= @floor { return none }
  @floor = least(@ranks)
  if @floor < newcomer { @ranks.find(@floor) } else { none }
}

simd fn least(numbers: [u32]) -> u32 {
  claim every number in numbers { result <= number }
  claim result == u32.max_value() or numbers.has(result)

  var lowest = u32.max_value()
  for number in numbers { lowest = min(lowest, number) }
  lowest
}

// Gives a voice to an owner.
pub fn Roster.put(edit self, voice: Size, owner: Owner, rank: Rank) {
  require voice < @owners.size

  claim identical(@owners[voice], some(owner)) and @ranks[voice] == rank
  claim @differs_only_at(voice, old self)

  @owners[voice] = owner
  @ranks[voice] = rank
  @floor = min(@floor, rank)
}

// Records that a voice has a new rank, unless it's free.
pub inline fn Roster.update(edit self, voice: Size, rank: Rank) {
  require voice < @owners.size

  claim identical(@owners, old @owners) and @differs_only_at(voice, old self)
  claim if @owners[voice] is not none { @ranks[voice] == rank }

  if @ranks[voice] == 0 { return }
  @ranks[voice] = rank
  @floor = min(@floor, rank)
}

pub fn Roster.free(edit self, voice: Size) {
  require voice < @owners.size

  claim @owners[voice] is none
  claim @differs_only_at(voice, old self)

  @owners[voice] = none
  @ranks[voice] = 0
  @floor = 0
}

spec fn Roster.differs_only_at(self, voice: Int, before: Roster<Owner>) -> Bool {
  @owners.size == before.owners.size and every other in 0..@owners.size {
    other == voice
      or (identical(@owners[other], before.owners[other]) and @ranks[other] == before.ranks[other])
  }
}

pub spec fn Roster.has_only_lost_owners(self, before: Roster<Owner>) -> Bool {
  @owners.size == before.owners.size
    and every voice, owner in @owners { owner is none or identical(owner, before.owners[voice]) }
}
