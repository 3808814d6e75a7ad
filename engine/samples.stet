// What a block of audio is made of: F32s for mono, or pairs for stereo.

// A left and right pair, which counts as one sample.
pub data Stereo { left: F32 = 0.0, right: F32 = 0.0 }

// The engine always works in pairs. In mono, it leaves the sound in `left`.
pub trait Sample: Plain {
  const is_stereo: Bool

  of(pair: Stereo) -> Self
    claim never panics
    claim terminates
    claim if identical(pair, Stereo {}) { result.is_zero() }

  spec is_zero(self) -> Bool
}

F32 is Sample {
  is_stereo = false
  fn of(pair: Stereo) -> F32 { pair.left }
  spec fn is_zero(self) -> Bool { identical(self, 0.0) }
}

pub Stereo is Sample {
  is_stereo = true
  fn of(pair: Stereo) -> Stereo { pair }
  spec fn is_zero(self) -> Bool { identical(@left, 0.0) and identical(@right, 0.0) }
}
