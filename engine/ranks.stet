// When voices run out, the object with the lowest rank goes without. Those that are out of range
// all tie at the bottom, and the rest are ranked by how loud they are for the listener.

import ./places
import ./playing { Ranking }

// Only its order matters. It's an integer so that the search for the lowest is vector code.
pub type Rank = u32 where it > 0

const out_of_range: Rank = 1

// A power isn't negative, so its bits are in its order, and the top one is spare.
const in_range: u32 = 0x8000_0000

// The rank of an object that has this power at level 1, and is heard at this level.
pub inline fn rank_of(power: F32, level: F32) -> Rank {
  if places.is_out_of_range(level) { return out_of_range }
  (power * (level * level)).bits() | in_range
}

// The rank that stands for one of the plain version's.
pub spec fn encoded(plain: Ranking) -> Rank {
  if plain.is_in_range { plain.power.bits() | in_range } else { out_of_range }
}

pub proof fn encoding_keeps_order(a: Ranking, b: Ranking) {
  claim if a.power >= 0.0 and b.power >= 0.0 { (encoded(a) < encoded(b)) == a.loses_to(b) }
}
