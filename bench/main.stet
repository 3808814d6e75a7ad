// Plays some scenes through the package and the plain version, in frames of 800 samples, and times
// both. It fails if they ever disagree. test/scale.sh relies on that, since the tests run vector
// code a lane at a time and this doesn't.
import creaks { Direction, Mixer, Noise, Object, Place, Stereo }
import ../tests/plain { Channels, PlainMixer, Point, Slip }
import ./weather { Motion, Storm }

const frame_size = 800

const materials: List<creaks.Material> = [creaks.door, creaks.floorboard, creaks.rope]

data Scene {
  objects: Size,
  voices: Size,
  block: Size = frame_size,
  rate: creaks.SampleRate = 48_000,
  seconds: Int = 5,
  is_stormy: Bool = false,
  is_placed: Bool = false,  // Every object is placed in every frame, and the listener walks.
  is_stereo: Bool = false,
}

const scenes: List<Scene> = [
  Scene { objects: 1, voices: 16 },
  Scene { objects: 64, voices: 64 },
  Scene { objects: 256, voices: 256 },
  Scene { objects: 256, voices: 256, block: 32 },
  Scene { objects: 256, voices: 256, block: 1 },
  Scene { objects: 256, voices: 256, rate: 8000 },
  Scene { objects: 256, voices: 256, rate: 192_000, block: 25, seconds: 2 },
  Scene { objects: 2000, voices: 256 },
  Scene { objects: 2048, voices: 2048 },
  Scene { objects: weather.object_count, voices: 256, seconds: 30, is_stormy: true },
  Scene {
    objects: weather.object_count,
    voices: 256,
    seconds: 15,
    is_stormy: true,
    is_placed: true,
  },
  Scene {
    objects: weather.object_count,
    voices: 256,
    seconds: 15,
    is_stormy: true,
    is_placed: true,
    is_stereo: true,
  },
  Scene { objects: 256, voices: 256, block: 1, seconds: 2, is_placed: true, is_stereo: true },
  Scene { objects: 2048, voices: 2048, seconds: 2, is_placed: true, is_stereo: true },
]

// Each object swings to and fro at its own pace, and stops now and then, so that it dies away.
fn speed_of(object: Int, frame: Int) -> F32 {
  if (frame + 7 * object) % 150 >= 120 { return 0.0 }
  F32(1 + object % 10) / 10.0 * (F32(frame + object) * (0.03 + 0.001 * F32(object % 37))).sin()
}

// What a game sends in one frame. In a scene that isn't placed, it sends only the motions.
data Frame { motions: List<Motion>, places: List<Place>, listener: Point, right_ear: Point }

fn Scene.frame(self, number: Int, edit storm: Storm) -> Frame {
  if @is_stormy { storm.advance() }
  motions = List.filled_by(@objects, index => {
    if @is_stormy { return storm.motions[index] }
    Motion { speed: speed_of(index, number), pressure: 0.7 }
  })

  placed = if @is_placed { @objects } else { 0 }
  places = List.filled_by(placed, index => weather.place_of(index, number))
  (listener, right_ear) = weather.player_at(number)
  Frame { motions, places, listener, right_ear }
}

// A scene's objects in the package and in the plain version, and what each made of the last frame.
type Stage {
  scene: Scene,
  mixer: Mixer,
  objects: List<Object> = [],
  audio: [F32; frame_size] = [0.0; frame_size],
  pairs: [Stereo; frame_size] = [Stereo {}; frame_size],
  noises: List<Noise> = [],
  plain: PlainMixer,
  plain_audio: [Channels; frame_size] = [[0.0; 3]; frame_size],
  slips: List<Slip> = [],
}

fn Stage.new(scene: Scene, edit storm: Storm) -> Stage {
  var stage = Stage {
    scene,
    mixer: Mixer(scene.rate, scene.voices),
    plain: PlainMixer(scene.rate, scene.voices),
  }

  for index in 0..scene.objects {
    material = if scene.is_stormy {
      storm.next_material()
    } else {
      materials[index % materials.size]
    }

    stage.objects.push(stage.mixer.add(material))
    stage.plain.add(material)
  }

  stage
}

fn Stage.play_package(edit self, frame: Frame) {
  if @scene.is_placed {
    ([x, y, z], ear) = (frame.listener, frame.right_ear)
    @mixer.move_listener(Place(x, y, z), Direction(ear[0], ear[1], ear[2]))
  }

  for index, place in frame.places { @mixer.place(@objects[index], place) }
  for index, motion in frame.motions { @mixer.move(@objects[index], motion.speed, motion.pressure) }

  @noises.clear()
  for at in 0..frame_size by @scene.block {
    if @scene.is_stereo {
      @mixer.render_with(edit @pairs[at..at + @scene.block], noise => @noises.push(noise))
    } else {
      @mixer.render_with(edit @audio[at..at + @scene.block], noise => @noises.push(noise))
    }
  }
}

fn Stage.play_plain(edit self, frame: Frame) {
  if @scene.is_placed { @plain.move_listener(frame.listener, frame.right_ear) }
  for index, place in frame.places { @plain.place(index, [place.x, place.y, place.z]) }
  for index, motion in frame.motions { @plain.move(index, motion.speed, motion.pressure) }

  @slips.clear()
  for edit sample in @plain_audio { sample = @plain.next(edit @slips) }
}

fn Stage.noises_agree(self) -> Bool {
  if @noises.size != @slips.size { return false }
  for index, slip in @slips {
    if not slip.is_heard_as(@noises[index], @objects, @scene.is_placed) { return false }
  }

  true
}

fn Stage.audio_agrees(self) -> Bool {
  for index, [mono, left, right] in @plain_audio {
    agrees = if @scene.is_stereo {
      F64(@pairs[index].left).is_near(left, 0.0001)
        and F64(@pairs[index].right).is_near(right, 0.0001)
    } else {
      F64(@audio[index]).is_near(mono, 0.0001)
    }

    if not agrees { return false }
  }

  true
}

data Totals { noises: Int = 0, package_time: Duration = 0s, plain_time: Duration = 0s }
data Disagreement { frame: Int }

fn time_and_compare(scene: Scene) -> Totals {
  var storm = Storm(), totals = Totals {}
  var stage = Stage(scene, edit storm)
  for number in 0..scene.seconds * scene.rate / frame_size {
    frame = scene.frame(number, edit storm)
    start = Clock.monotonic()
    stage.play_package(frame)
    middle = Clock.monotonic()
    stage.play_plain(frame)
    totals.plain_time += Clock.monotonic() - middle
    totals.package_time += middle - start
    totals.noises += stage.noises.size

    if not (stage.noises_agree() and stage.audio_agrees()) { fail Disagreement { frame: number } }
  }

  totals
}

fn Scene.title(self) -> Text {
  var cast: Text = "{@objects} objects"
  if @is_stormy { cast += " in a storm" }
  if @is_placed { cast += ", placed" }
  if @is_stereo { cast += ", in stereo" }
  "{cast}, {@voices} voices, {@rate} Hz, blocks of {@block}"
}

fn Totals.report(self, seconds: Int) -> Text {
  share = 100.0 * @package_time.float_seconds() / F64(seconds)
  ratio = @plain_time.float_seconds() / @package_time.float_seconds()
  "{@noises} noises, {share.to_fixed(3)}% of a core, {ratio.to_fixed(1)} times the plain speed"
}

fn main() {
  for scene in scenes {
    totals = time_and_compare(scene)
    Console.print("{scene.title()}: {totals.report(scene.seconds)}")
  }
}
