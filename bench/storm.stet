// Plays some minutes of the storm as a game would, and prints a digest of all that it heard, so
// that two builds can be compared. In stereo, every object is placed, and the listener walks.
import creaks { Direction, Mixer, Object, Place, Stereo }
import ./weather { Storm }

const sample_rate = 48_000
const frame_size = sample_rate / weather.frames_a_second
const block_size = 256

data Options { minutes: Int, voices: Size = 256, is_stereo: Bool = false }

fn options() -> Options? {
  match Env.args() {
    [minutes] => Options { minutes: try minutes.to_int() }
    [minutes, voices] => Options {
      minutes: try minutes.to_int(),
      voices: try Size.of(try voices.to_int()),
    }
    [minutes, voices, "stereo"] => Options {
      minutes: try minutes.to_int(),
      voices: try Size.of(try voices.to_int()),
      is_stereo: true,
    }
    else => none
  }
}

// Those that are moving sway, and so are placed again in each frame.
fn rearrange(edit mixer: Mixer, objects: [Object], storm: Storm, frame: Int) {
  ([x, y, z], ear) = weather.player_at(frame)
  mixer.move_listener(Place(x, y, z), right_ear: Direction(ear[0], ear[1], ear[2]))
  for index, motion in storm.motions {
    if frame == 0 or motion.speed != 0.0 {
      mixer.place(objects[index], weather.place_of(index, frame))
    }
  }
}

fn main() -> u8 {
  Options { minutes, voices, is_stereo } = options() else {
    Log.line("usage: storm MINUTES [VOICES [stereo]]")
    return 2
  }

  var storm = Storm(), mixer = Mixer(sample_rate, voices)
  objects = List.filled_by(weather.object_count, _ => mixer.add(storm.next_material()))

  var audio = [F32(0); block_size], pairs = [Stereo {}; block_size], frame = 0
  var noises = 0, noise_digest: u32 = 0, audio_digest: u32 = 0
  while mixer.now < minutes * 60 * sample_rate {
    if mixer.now >= frame * frame_size {
      storm.advance()
      if is_stereo { rearrange(edit mixer, objects, storm, frame) }
      for index, motion in storm.motions {
        mixer.move(objects[index], motion.speed, motion.pressure)
      }

      frame += 1
    }

    watched = objects[mixer.now / block_size % objects.size]
    for noise in if is_stereo { mixer.render(edit pairs) } else { mixer.render(edit audio) } {
      noises += 1
      noise_digest = noise_digest *% 31 +% (u32.wrap(noise.sample) ^ noise.loudness.bits())
      if noise.object == watched { noise_digest = ~noise_digest }
    }

    audio_digest *%= 31
    if is_stereo {
      for pair in pairs { audio_digest +%= pair.left.bits() +% 3 *% pair.right.bits() }
    } else {
      for sample in audio { audio_digest +%= sample.bits() }
    }
  }

  Console.print("{noises} noises, with digest {noise_digest}, and audio with digest {audio_digest}")
  0
}
