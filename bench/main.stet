// Times the package beside the plain version, on scenes whose frames are 800 samples long. It also
// compares their noises, since the tests run vector code a lane at a time and this doesn't.
import creaks { Direction, Mixer, Noise, Place, Stereo }
import ../tests/plain { PlainMixer, Slip }
import ./weather { Motion, Storm }

const frame_size = 800

const materials: List<creaks.Material> = [creaks.door, creaks.floorboard, creaks.rope]

data Scene {
  objects: Size,
  voices: Size,
  block: Size = frame_size,
  rate: creaks.SampleRate = 48_000,
  seconds: Int = 5,
  is_stormy: Bool = false,
  is_placed: Bool = false,  // Every object is placed in every frame, and the listener walks.
  is_stereo: Bool = false,
}

const scenes: List<Scene> = [
  Scene { objects: 1, voices: 16 },
  Scene { objects: 64, voices: 64 },
  Scene { objects: 256, voices: 256 },
  Scene { objects: 256, voices: 256, block: 32 },
  Scene { objects: 256, voices: 256, block: 1 },
  Scene { objects: 256, voices: 256, rate: 8000 },
  Scene { objects: 256, voices: 256, rate: 192_000, block: 25, seconds: 2 },
  Scene { objects: 2000, voices: 256 },
  Scene { objects: 2048, voices: 2048 },
  Scene { objects: weather.object_count, voices: 256, seconds: 30, is_stormy: true },
  Scene {
    objects: weather.object_count,
    voices: 256,
    seconds: 15,
    is_stormy: true,
    is_placed: true,
  },
  Scene {
    objects: weather.object_count,
    voices: 256,
    seconds: 15,
    is_stormy: true,
    is_placed: true,
    is_stereo: true,
  },
  Scene { objects: 256, voices: 256, block: 1, seconds: 2, is_placed: true, is_stereo: true },
  Scene { objects: 2048, voices: 2048, seconds: 2, is_placed: true, is_stereo: true },
]

data Disagreement { frame: Int }

// Each object swings to and fro at its own pace, and stops now and then, so that it dies away.
fn speed_of(object: Int, frame: Int) -> F32 {
  if (frame + 7 * object) % 150 >= 120 { return 0.0 }
  F32(1 + object % 10) / 10.0 * (F32(frame + object) * (0.03 + 0.001 * F32(object % 37))).sin()
}

fn time(scene: Scene) -> Text {
  var mixer = Mixer(scene.rate, scene.voices), plain = PlainMixer(scene.rate, scene.voices)
  var objects = List<creaks.Object>(), storm = Storm()
  for index in 0..scene.objects {
    material = if scene.is_stormy {
      storm.next_material()
    } else {
      materials[index % materials.size]
    }

    objects.push(mixer.add(material))
    plain.add(material)
  }

  var audio = [F32(0); frame_size], pairs = [Stereo {}; frame_size]
  var plain_audio = [[0.0; 3]; frame_size]
  var noises = List<Noise>(), slips = List<Slip>(), count = 0, fast = 0s, slow = 0s
  for frame in 0..scene.seconds * scene.rate / frame_size {
    if scene.is_stormy { storm.advance() }
    motions = List.filled_by(scene.objects, index => {
      if scene.is_stormy { return storm.motions[index] }
      Motion { speed: speed_of(index, frame), pressure: 0.7 }
    })

    places = List.filled_by(
      if scene.is_placed { scene.objects } else { 0 },
      index => weather.place_of(index, frame),
    )
    ([x, y, z], ear) = weather.player_at(frame)
    noises.clear()
    slips.clear()

    start = Clock.monotonic()
    if scene.is_placed {
      mixer.move_listener(Place(x, y, z), Direction(ear[0], ear[1], ear[2]))
    }

    for index, place in places { mixer.place(objects[index], place) }
    for index, motion in motions { mixer.move(objects[index], motion.speed, motion.pressure) }
    for at in 0..frame_size by scene.block {
      if scene.is_stereo {
        mixer.render_with(edit pairs[at..at + scene.block], noise => noises.push(noise))
      } else {
        mixer.render_with(edit audio[at..at + scene.block], noise => noises.push(noise))
      }
    }

    middle = Clock.monotonic()
    if scene.is_placed { plain.move_listener([x, y, z], ear) }
    for index, place in places { plain.place(index, [place.x, place.y, place.z]) }
    for index, motion in motions { plain.move(index, motion.speed, motion.pressure) }
    for edit sample in plain_audio { sample = plain.next(edit slips) }

    slow += Clock.monotonic() - middle
    fast += middle - start
    count += noises.size

    if noises.size != slips.size { fail Disagreement { frame } }
    for index, slip in slips {
      if not slip.is_heard_as(noises[index], objects, scene.is_placed) {
        fail Disagreement { frame }
      }
    }

    for index, [mono, left, right] in plain_audio {
      agrees = if scene.is_stereo {
        F64(pairs[index].left).is_near(left, 0.0001)
          and F64(pairs[index].right).is_near(right, 0.0001)
      } else {
        F64(audio[index]).is_near(mono, 0.0001)
      }

      if not agrees { fail Disagreement { frame } }
    }
  }

  share = 100.0 * fast.float_seconds() / F64(scene.seconds)
  ratio = slow.float_seconds() / fast.float_seconds()
  "{count} noises, {share.to_fixed(3)}% of a core, {ratio.to_fixed(1)} times the plain speed"
}

fn main() {
  for scene in scenes {
    var cast: Text = "{scene.objects} objects"
    if scene.is_stormy { cast += " in a storm" }
    if scene.is_placed { cast += ", placed" }
    if scene.is_stereo { cast += ", in stereo" }
    Console.print(
      "{cast}, {scene.voices} voices, {scene.rate} Hz, blocks of {scene.block}: {time(scene)}"
    )
  }
}
