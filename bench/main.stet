// Times the package beside the plain version, on scenes of 48 kHz audio at 60 frames a second. It
// also compares their noises, since the tests run vector code a lane at a time and this doesn't.
import creaks { Mixer, Noise }
import ../tests/plain { PlainMixer, Slip }

const sample_rate = 48_000
const frame_size = 800
const seconds = 5

const materials: List<creaks.Material> = [creaks.door, creaks.floorboard, creaks.rope]

data Scene { objects: Size, voices: Size, block: Size = frame_size }

const scenes: List<Scene> = [
  Scene { objects: 1, voices: 16 },
  Scene { objects: 64, voices: 64 },
  Scene { objects: 256, voices: 256 },
  Scene { objects: 256, voices: 256, block: 32 },
  Scene { objects: 2000, voices: 256 },
  Scene { objects: 2048, voices: 2048 },
]

data Disagreement { frame: Int }

// Each object swings to and fro at its own pace, and stops now and then, so that it fades out.
fn speed_of(object: Int, frame: Int) -> F32 {
  if (frame + 7 * object) % 150 >= 120 { return 0.0 }
  F32(1 + object % 10) / 10.0 * (F32(frame + object) * (0.03 + 0.001 * F32(object % 37))).sin()
}

fn time(scene: Scene) -> Text {
  var mixer = Mixer(sample_rate, scene.voices), plain = PlainMixer(sample_rate, scene.voices)
  var objects = List<creaks.Object>()
  for index in 0..scene.objects {
    material = materials[index % materials.size]
    objects.push(mixer.add(material))
    plain.add(material)
  }

  var audio = [F32(0); frame_size], plain_audio = [0.0; frame_size]
  var noises = List<Noise>(), slips = List<Slip>(), count = 0, fast = 0s, slow = 0s
  for frame in 0..seconds * sample_rate / frame_size {
    speeds = List.filled_by(scene.objects, index => speed_of(index, frame))
    noises.clear()
    slips.clear()

    start = Clock.monotonic()
    for index, object in objects { mixer.move(object, speeds[index], pressure: 0.7) }
    for at in 0..frame_size by scene.block {
      mixer.render_with(edit audio[at..at + scene.block], noise => noises.push(noise))
    }

    middle = Clock.monotonic()
    for index, speed in speeds { plain.move(index, speed, pressure: 0.7) }
    for edit sample in plain_audio { sample = plain.next(edit slips) }

    slow += Clock.monotonic() - middle
    fast += middle - start
    count += noises.size

    expected = slips.map(slip => Noise {
      object: objects[slip.object],
      sample: slip.sample,
      loudness: slip.loudness,
    })

    if noises != expected { fail Disagreement { frame } }
    for index, sample in audio {
      if not F64(sample).is_near(plain_audio[index], 0.0001) { fail Disagreement { frame } }
    }
  }

  share = 100.0 * fast.float_seconds() / F64(seconds)
  ratio = slow.float_seconds() / fast.float_seconds()
  "{count} noises, {share.to_fixed(2)}% of a core, {ratio.to_fixed(1)} times the plain speed"
}

fn main() {
  for scene in scenes {
    Console.print(
      "{scene.objects} objects, {scene.voices} voices, blocks of {scene.block}: {time(scene)}"
    )
  }
}
