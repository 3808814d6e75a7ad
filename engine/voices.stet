// The voices of one bank, and sets of them.

// This many fit in a processor's fastest cache, and their tones are quick to restack.
pub const max_voices = 256

pub type Voice = Int where 0 <= it < max_voices

pub const group_size = 64
pub const max_groups = max_voices / group_size

// Voice v is bit `v % group_size` of group `v / group_size`.
pub data Voices { groups: [u64; max_groups] = [0; max_groups] }

pub inline fn Voices.add(edit self, voice: Voice) { @groups[voice / group_size] |= bit(voice) }

pub inline fn Voices.remove(edit self, voice: Voice) { @groups[voice / group_size] &= ~bit(voice) }

// Visits the voices, lowest first.
pub inline fn Voices.each(self, visit: fn(Voice)) {
  for group, bits in @groups {
    var left = bits
    while left != 0 {
      decreases left

      visit(group * group_size + left.trailing_zeros())
      left &= left - 1
    }
  }
}

inline fn bit(voice: Voice) -> u64 { u64(1) << (voice % group_size) }
