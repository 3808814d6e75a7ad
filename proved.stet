// This file is only here for its proofs. A function that takes a closure is proved for the closures
// that it's given, so this gives it one that a game's audio callback might.
import ./creaks { Direction, Mixer, Noise, Object, Place, Stereo }

// Renders a block, and returns the loudest noise in it.
pub fn render_in_a_callback(edit mixer: Mixer, edit audio: [F32]) -> Noise? {
  claim never allocates
  claim never frees
  claim terminates
  claim if result is some(noise) { (old mixer).has_voice(noise.object) }

  var loudest: Noise? = none
  mixer.render_with(edit audio, noise => {
    // Each noise that the closure is passed has to keep this true.
    invariant if loudest is some(earlier) { (old mixer).has_voice(earlier.object) }

    if noise.loudness > (loudest?.loudness else 0.0) { loudest = noise }
  })

  loudest
}

// The same in stereo.
pub fn render_stereo_in_a_callback(edit mixer: Mixer, edit audio: [Stereo]) -> Noise? {
  claim never allocates
  claim never frees
  claim terminates
  claim if result is some(noise) { (old mixer).has_voice(noise.object) }

  var loudest: Noise? = none
  mixer.render_with(edit audio, noise => {
    // Each noise that the closure is passed has to keep this true.
    invariant if loudest is some(earlier) { (old mixer).has_voice(earlier.object) }

    if noise.loudness > (loudest?.loudness else 0.0) { loudest = noise }
  })

  loudest
}

// A callback can make its places and set the range too, and ask how loud a noise is at a place.
pub fn place_in_a_callback(
  edit mixer: Mixer,
  object: Object,
  noise: Noise,
  x: F32,
  y: F32,
  z: F32,
) -> F32 {
  claim never allocates
  claim never frees
  claim never panics
  claim terminates

  mixer.place(object, Place(x, y, z))
  mixer.move_listener(Place(x, y, z), right_ear: Direction(x, y, z))
  mixer.set_range(x)
  noise.loudness_at(Place(x, y, z))
}

// No number that a game reads as it runs can stop it, short of asking for 2^32 voices. A parameter
// with a ranged type would, by leaving its test to the caller.
pub fn start_with_any_numbers(sample_rate: Int, voices: Int) -> Mixer {
  require voices <= u32.max_value()

  claim never panics
  claim succeeds == (8000 <= sample_rate <= 192_000 and voices >= 0)

  Mixer(sample_rate, voices)
}

// `render` is generic too, so this gives it each kind of sample.
pub fn render_each_kind(edit mixer: Mixer, edit mono: [F32], edit stereo: [Stereo]) -> List<Noise> {
  claim mixer.now == old mixer.now + mono.size + stereo.size

  mixer.render(edit mono) + mixer.render(edit stereo)
}
