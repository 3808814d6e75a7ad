// The shape of the vector code. A row holds one number for each of 16 voices, which is one AVX-512
// register or two of AVX2's. Two also beat one, since a voice's sample has to wait for its last.

pub const lanes = 16

pub type Lane = Int where 0 <= it < lanes
pub type Row = [F32; lanes]

pub const zeros: Row = [0.0; lanes]
