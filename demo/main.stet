// A player creeps through a house while something sleeps in the cellar. This writes what the player
// hears to a stereo WAV file, and prints what the creature makes of it.
import creaks { Direction, Material, Mixer, Place, Stereo }
import io
import math { pi }

const sample_rate = 48_000
const frames_a_second = 60
const frame_size = sample_rate / frames_a_second

// The stock materials leave room for many objects at once, and here only one sounds at a time.
const volume: F32 = 2.5

// The player walks along a hall that runs toward +z, at this many metres a second.
const walking_speed: F32 = 0.7

const cellar = Place(0.5, -1.0, 3.0)

// The creature wakes at a noise that's this loud by the time it reaches the cellar.
const waking_loudness: F32 = 0.05

data Act {
  name: Text,
  material: Material,
  place: Place,
  frames: Size,
  top_speed: F32,
  pressure: F32,
}

const acts: List<Act> = [
  Act {
    name: "The door is eased open",
    material: creaks.door,
    place: Place(1.0, 1.0, 1.5),
    frames: 210,
    top_speed: 0.11,
    pressure: 0.7,
  },
  Act {
    name: "A board takes a step",
    material: creaks.floorboard,
    place: Place(-0.3, 0.0, 3.0),
    frames: 40,
    top_speed: 0.25,
    pressure: 0.8,
  },
  Act {
    name: "A rope sways in the loft",
    material: creaks.rope,
    place: Place(-1.5, 3.0, 4.5),
    frames: 100,
    top_speed: 0.15,
    pressure: 1.0,
  },
  Act {
    name: "The door is flung shut",
    material: creaks.door,
    place: Place(1.0, 1.0, 1.5),
    frames: 45,
    top_speed: -1.0,
    pressure: 0.7,
  },
]

// Plays one act and half a second's pause, and returns what the creature made of it.
fn play(edit mixer: Mixer, act: Act, edit recording: List<Stereo>) -> Text {
  object = mixer.add(act.material)
  mixer.place(object, act.place)
  var audio = [Stereo {}; frame_size], heard = 0, woke_at: Int? = none
  for frame in 0..act.frames + frames_a_second / 2 {
    walked = walking_speed * F32(mixer.now) / F32(sample_rate)
    mixer.move_listener(Place(0.0, 1.7, walked), right_ear: Direction(1.0, 0.0, 0.0))

    // The motion swells and dies away. In a game, it would come from the physics.
    swell = if frame < act.frames { F32(pi * F64(frame) / F64(act.frames)).sin() } else { 0.0 }
    mixer.move(object, speed: act.top_speed * swell * swell, pressure: act.pressure)

    for noise in mixer.render(edit audio) {
      heard += 1
      if woke_at is none and noise.loudness_at(cellar) >= waking_loudness { woke_at = noise.sample }
    }

    recording.extend(audio)
  }

  sample = woke_at else return "{heard} slips, and the creature sleeps on"
  "{heard} slips, and the creature wakes at {(F64(sample) / F64(sample_rate)).to_fixed(3)} s"
}

// Encodes stereo audio as 16-bit PCM, and clips whatever is past full scale.
fn wav(audio: [Stereo]) -> List<u8> {
  var file = concat(["RIFF", u32(36 + 4 * audio.size).le_bytes(), "WAVEfmt "])
  file.put_le32(16)  // The size of this header.
  file.put_le16(1)   // PCM.
  file.put_le16(2)   // Two channels.
  file.put_le32(sample_rate)
  file.put_le32(4 * sample_rate)  // Bytes a second.
  file.put_le16(4)                // Bytes a pair.
  file.put_le16(16)               // Bits a sample.
  file.extend("data")
  file.put_le32(u32(4 * audio.size))
  for pair in audio {
    for sample in [pair.left, pair.right] {
      file.put_le16(u16.wrap((volume * sample * 32_767.0).round().to_int_clamped(-32_767, 32_767)))
    }
  }

  file
}

fn main() -> u8 {
  [path] = Env.args() else {
    Log.line("usage: demo OUT.wav")
    return 2
  }

  var mixer = Mixer(sample_rate, voices: 16), recording = List<Stereo>()
  for act in acts {
    Console.print("{act.name}: {play(edit mixer, act, edit recording)}.")
  }

  io.save("{path}", wav(recording))
  0
}
