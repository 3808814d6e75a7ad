// Plays some minutes of the storm as a game would, and prints a digest of all that it heard, so
// that two builds can be compared.
import creaks { Mixer }
import ./weather { Storm }

const sample_rate = 48_000
const frame_size = sample_rate / weather.frames_a_second

fn minutes_and_voices() -> (Int, Size)? {
  match Env.args() {
    [minutes] => (try minutes.to_int(), 256)
    [minutes, voices] => (try minutes.to_int(), try Size.of(try voices.to_int()))
    else => none
  }
}

fn main() -> u8 {
  (minutes, voices) = minutes_and_voices() else {
    Log.line("usage: storm MINUTES [VOICES]")
    return 2
  }

  var storm = Storm(), mixer = Mixer(sample_rate, voices)
  objects = List.filled_by(weather.object_count, _ => mixer.add(storm.next_material()))

  var audio = [F32(0); 256], next_frame = 0
  var noises = 0, noise_digest: u32 = 0, audio_digest: u32 = 0
  while mixer.now < minutes * 60 * sample_rate {
    if mixer.now >= next_frame {
      next_frame += frame_size
      storm.advance()
      for index, motion in storm.motions {
        mixer.move(objects[index], motion.speed, motion.pressure)
      }
    }

    watched = objects[mixer.now / audio.size % objects.size]
    for noise in mixer.render(edit audio) {
      noises += 1
      noise_digest = noise_digest *% 31 +% (u32.wrap(noise.sample) ^ noise.loudness.bits())
      if noise.object == watched { noise_digest = ~noise_digest }
    }

    audio_digest *%= 31
    for sample in audio { audio_digest +%= sample.bits() }
  }

  Console.print("{noises} noises, with digest {noise_digest}, and audio with digest {audio_digest}")
  0
}
