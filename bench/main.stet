// Times the package beside the plain version, on scenes whose frames are 800 samples long. It also
// compares their noises, since the tests run vector code a lane at a time and this doesn't.
import creaks { Mixer, Noise }
import ../tests/plain { PlainMixer, Slip }
import ./weather { Motion, Storm }

const frame_size = 800

const materials: List<creaks.Material> = [creaks.door, creaks.floorboard, creaks.rope]

data Scene {
  objects: Size,
  voices: Size,
  block: Size = frame_size,
  rate: creaks.SampleRate = 48_000,
  seconds: Int = 5,
  is_stormy: Bool = false,
}

const scenes: List<Scene> = [
  Scene { objects: 1, voices: 16 },
  Scene { objects: 64, voices: 64 },
  Scene { objects: 256, voices: 256 },
  Scene { objects: 256, voices: 256, block: 32 },
  Scene { objects: 256, voices: 256, block: 1 },
  Scene { objects: 256, voices: 256, rate: 8000 },
  Scene { objects: 256, voices: 256, rate: 192_000, block: 25, seconds: 2 },
  Scene { objects: 2000, voices: 256 },
  Scene { objects: 2048, voices: 2048 },
  Scene { objects: weather.object_count, voices: 256, seconds: 30, is_stormy: true },
]

data Disagreement { frame: Int }

// Each object swings to and fro at its own pace, and stops now and then, so that it fades out.
fn speed_of(object: Int, frame: Int) -> F32 {
  if (frame + 7 * object) % 150 >= 120 { return 0.0 }
  F32(1 + object % 10) / 10.0 * (F32(frame + object) * (0.03 + 0.001 * F32(object % 37))).sin()
}

fn time(scene: Scene) -> Text {
  var mixer = Mixer(scene.rate, scene.voices), plain = PlainMixer(scene.rate, scene.voices)
  var objects = List<creaks.Object>(), storm = Storm()
  for index in 0..scene.objects {
    material = if scene.is_stormy {
      storm.next_material()
    } else {
      materials[index % materials.size]
    }

    objects.push(mixer.add(material))
    plain.add(material)
  }

  var audio = [F32(0); frame_size], plain_audio = [0.0; frame_size]
  var noises = List<Noise>(), slips = List<Slip>(), count = 0, fast = 0s, slow = 0s
  for frame in 0..scene.seconds * scene.rate / frame_size {
    if scene.is_stormy { storm.advance() }
    motions = List.filled_by(scene.objects, index => {
      if scene.is_stormy { return storm.motions[index] }
      Motion { speed: speed_of(index, frame), pressure: 0.7 }
    })

    noises.clear()
    slips.clear()

    start = Clock.monotonic()
    for index, motion in motions { mixer.move(objects[index], motion.speed, motion.pressure) }
    for at in 0..frame_size by scene.block {
      mixer.render_with(edit audio[at..at + scene.block], noise => noises.push(noise))
    }

    middle = Clock.monotonic()
    for index, motion in motions { plain.move(index, motion.speed, motion.pressure) }
    for edit sample in plain_audio { sample = plain.next(edit slips)[0] }

    slow += Clock.monotonic() - middle
    fast += middle - start
    count += noises.size

    if noises.size != slips.size { fail Disagreement { frame } }
    for index, slip in slips {
      if not slip.is_heard_as(noises[index], objects, are_placed: false) {
        fail Disagreement { frame }
      }
    }

    for index, sample in audio {
      if not F64(sample).is_near(plain_audio[index], 0.0001) { fail Disagreement { frame } }
    }
  }

  share = 100.0 * fast.float_seconds() / F64(scene.seconds)
  ratio = slow.float_seconds() / fast.float_seconds()
  "{count} noises, {share.to_fixed(3)}% of a core, {ratio.to_fixed(1)} times the plain speed"
}

fn main() {
  for scene in scenes {
    cast = "{scene.objects} objects{if scene.is_stormy { " in a storm" } else { "" }}"
    Console.print(
      "{cast}, {scene.voices} voices, {scene.rate} Hz, blocks of {scene.block}: {time(scene)}"
    )
  }
}
