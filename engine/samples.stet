// What a block of audio is made of: F32s for mono, or pairs for stereo.

// A left and right pair, which counts as one sample.
pub data Stereo { left: F32 = 0.0, right: F32 = 0.0 }

// `first` is the mono sound, or else the left ear's. `right` is ignored in mono.
pub trait Sample: Plain {
  const is_stereo: Bool

  of(first: F32, right: F32) -> Self
    claim never panics
    claim terminates
    claim if identical((first, right), (0.0, 0.0)) { result.is_zero() }

  plus(self, first: F32, right: F32) -> Self
    claim never panics
    claim terminates

  spec is_zero(self) -> Bool
}

F32 is Sample {
  is_stereo = false
  fn of(first: F32, _right: F32) -> F32 { first }
  fn plus(self, first: F32, _right: F32) -> F32 { self + first }
  spec fn is_zero(self) -> Bool { identical(self, 0.0) }
}

pub Stereo is Sample {
  is_stereo = true
  fn of(first: F32, right: F32) -> Stereo { Stereo { left: first, right } }

  fn plus(self, first: F32, right: F32) -> Stereo {
    Stereo { left: @left + first, right: @right + right }
  }

  spec fn is_zero(self) -> Bool { identical(@left, 0.0) and identical(@right, 0.0) }
}
