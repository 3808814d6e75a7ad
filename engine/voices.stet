// The voices of one bank, and sets of them.

import masks

// This many fit in a processor's fastest cache, and their tones are quick to restack.
pub const max_voices = 256

pub type Voice = Int where 0 <= it < max_voices

pub const group_size = 64
pub const max_groups = max_voices / group_size

pub type Group = Int where 0 <= it < max_groups

// Voice v is bit `v % group_size` of group `v / group_size`.
pub data Voices { groups: [u64; max_groups] = [0; max_groups] }

pub spec fn Voices.has(self, voice: Int) -> Bool {
  0 <= voice < max_voices and has_bit(@groups[voice / group_size], voice % group_size)
}

pub spec fn Voices.has_none_before(self, group: Int) -> Bool {
  every voice in 0..group * group_size { not @has(voice) }
}

pub inline fn Voices.add(edit self, voice: Voice) {
  claim every other in 0..max_voices { @has(other) == (other == voice or (old self).has(other)) }

  @groups[voice / group_size] |= bit(voice)
}

pub inline fn Voices.remove(edit self, voice: Voice) {
  claim every other in 0..max_voices { @has(other) == (other != voice and (old self).has(other)) }

  @groups[voice / group_size] &= ~bit(voice)
}

// Removes and returns the lowest voice of a group.
pub inline fn Voices.pop_from(edit self, group: Group) -> Voice? {
  claim if result is some(voice) {
    voice / group_size == group and (old self).has(voice) and @groups[group] < old @groups[group]
  }

  claim every other in 0..max_voices { @has(other) == (other != result and (old self).has(other)) }
  claim every other in group * group_size..(result else (group + 1) * group_size) {
    not @has(other)
  }

  bits = @groups[group]
  if bits == 0 { return none }
  @groups[group] = masks.clear_first_set_bit(bits)
  group * group_size + masks.first_set_bit(bits)
}

inline fn bit(voice: Voice) -> u64 { u64(1) << (voice % group_size) }
