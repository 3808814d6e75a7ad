// Plays made-up games through the package and the plain version, and compares them.
import creaks { Direction, Material, Mixer, Object, Place, SampleRate, Tone }
import random { Rng }
import ./helpers { record, record_stereo }
import ./plain { PlainMixer, Point, Slip }

// `mixer` renders each frame whole, in mono, and a copy of it does so in stereo. `chopped` renders
// it in blocks of any size, each of which may be either.
type Game {
  rng: Rng,
  mixer: Mixer,
  chopped: Mixer,
  plain: PlainMixer,
  objects: List<Object> = [],
  removed: Set<Int> = Set(),
  slips: Int = 0,
  has_places: Bool = false,
  has_ranges: Bool = false,
}

fn Game.new(seed: u32, rate: SampleRate, voices: Size, objects: Size) -> Game {
  mixer = Mixer(rate, voices)
  var game = Game { rng: random.new(seed), mixer, chopped: mixer, plain: PlainMixer(rate, voices) }
  for _ in 0..objects { game.add() }
  game
}

// A number in the range, which is often one of its ends.
fn Game.between(edit self, low: F32, high: F32) -> F32 {
  match @rng.below(8) {
    0 => low
    1 => high
    else => low + (high - low) * F32(@rng.below(1000)) / 1000.0
  }
}

fn Game.add(edit self) {
  var tones = List<Tone>()
  for _ in 0..1 + @rng.below(6) {
    tones.push(Tone {
      hertz: @between(20.0, F32(@mixer.sample_rate) / 2.0 - 1.0),
      decay: @between(0.001, if @rng.chance(0.1) { 10.0 } else { 0.004 }),
      gain: @between(0.0, 1.0),
    })
  }

  material = Material { roughness: @between(0.0, 1.0), tones }
  @objects.push(@mixer.add(material))
  _ = @chopped.add(material)
  @plain.add(material)
}

fn Game.remove(edit self, index: Int) {
  expect @mixer.remove(@objects[index]) == not @removed.has(index)
  _ = @chopped.remove(@objects[index])
  @plain.remove(index)
  @removed.add(index)
}

fn Game.move(edit self, index: Int) {
  if @removed.has(index) {
    expect @mixer.move(@objects[index], speed: 1.0, pressure: 1.0) fails :unknown_object
    return
  }

  speed = if @rng.chance(0.25) { 0.0 } else { @between(-1.0, 1.0) }
  @move_all_three(index, speed, pressure: @between(0.0, 1.0) * @between(0.001, 1.0))
}

fn Game.move_all_three(edit self, index: Int, speed: F32, pressure: F32) {
  @mixer.move(@objects[index], speed, pressure)
  @chopped.move(@objects[index], speed, pressure)
  @plain.move(index, speed, pressure)
}

// The room is often so small that an object is within a metre, or is given the same gains again.
fn Game.point(edit self) -> Point {
  reach = [F32(0), 0.5, 3.0, 3.0, 30.0, 100_000.0][@rng.below(6)]
  [@between(-reach, reach), @between(-reach, reach), @between(-reach, reach)]
}

fn Game.place(edit self, index: Int) {
  point = if @rng.chance(0.2) { none } else { some(@point()) }
  place = if point is some([x, y, z]) { some(Place(x, y, z)) } else { none }
  if @removed.has(index) {
    expect @mixer.place(@objects[index], place) fails :unknown_object
    return
  }

  @mixer.place(@objects[index], place)
  @chopped.place(@objects[index], place)
  @plain.place(index, point)
}

fn Game.move_listener(edit self) {
  [x, y, z] = @point()
  ear = [@between(-1.1, 1.1), @between(-1.1, 1.1), @between(-1.1, 1.1)]
  right_ear = Direction(ear[0], ear[1], ear[2]) catch _ { return }
  @mixer.move_listener(Place(x, y, z), right_ear)
  @chopped.move_listener(Place(x, y, z), right_ear)
  @plain.move_listener([x, y, z], ear)
}

fn Game.set_range(edit self) {
  metres = [F32(1), 3.0, 30.0, 100_000.0, @between(1.0, 50.0)][@rng.below(5)]
  range = if @rng.chance(0.2) { none } else { some(metres) }
  @mixer.set_range(range)
  @chopped.set_range(range)
  @plain.set_range(range)
}

fn Game.rearrange(edit self) {
  for _ in 0..@rng.below(@objects.size / 2 + 1) { @place(@rng.below(@objects.size)) }
  if @rng.chance(0.2) { @move_listener() }
  if @has_ranges and @rng.chance(0.3) { @set_range() }
}

fn bits_of(pair: creaks.Stereo) -> (u32, u32) { (pair.left.bits(), pair.right.bits()) }

fn Game.render(edit self, samples: Size) {
  voiced = @objects.filter(object => @mixer.has_voice(object))
  var twin = copy @mixer
  (whole, stereo) = (record(edit @mixer, samples), record_stereo(edit twin, samples))
  expect stereo.noises == whole.noises
  expect whole.noises.all(noise => voiced.has(noise.object))

  var slips = List<Slip>()
  for at, played in whole.audio {
    // Only the order in which the voices are added up differs.
    [mono, left, right] = @plain.next(edit slips)
    expect F64(played).is_near(mono, 0.0001)
    expect F64(stereo.audio[at].left).is_near(left, 0.0001)
    expect F64(stereo.audio[at].right).is_near(right, 0.0001)
  }

  expect whole.noises.size == slips.size
  for at, slip in slips {
    expect slip.is_heard_as(whole.noises[at], @objects, @has_places)
  }

  @slips += slips.size

  var done = 0, noises = List<creaks.Noise>()
  while done < samples {
    size = min(@rng.below(if @rng.chance(0.5) { 3 } else { 90 }), samples - done)
    if @rng.chance(0.5) {
      block = record_stereo(edit @chopped, size)
      expect block.audio.map(bits_of) == stereo.audio[done..done + size].map(bits_of)
      noises.extend(block.noises)
    } else {
      block = record(edit @chopped, size)
      expect block.audio.map(sample => sample.bits())
        == whole.audio[done..done + size].map(sample => sample.bits())
      noises.extend(block.noises)
    }

    done += size
  }

  expect noises == whole.noises
}

fn Game.play(edit self, frames: Size) {
  for _ in 0..frames {
    if @has_places { @rearrange() }
    for _ in 0..@rng.below(@objects.size + 1) { @move(@rng.below(@objects.size)) }
    if @has_places { @rearrange() }
    if @rng.chance(0.3) { @add() }
    if @rng.chance(0.3) and @objects.size > 0 { @remove(@rng.below(@objects.size)) }
    @render(@rng.below(150))
    @compare_voices()
  }
}

fn Game.compare_voices(self) {
  for index, object in @objects { expect @mixer.has_voice(object) == @plain.has_voice(index) }
}

fn Game.try_each_kind(edit self) {
  @has_places = each(false, true)
  @has_ranges = @has_places and each(false, true)
}

type Few = Int where 0 <= it <= 36

test "a game sounds the same as in the plain version, whatever the block size" (
  seed: u32,
  rate: SampleRate,
  voices: Few,
  objects: Few,
) {
  var game = Game(seed, rate, voices, objects)
  game.try_each_kind()
  game.play(8)
}

test "a long, crowded game sounds the same as in the plain version" {
  var game = Game(7, each(8000, 44_100), voices: each(3, 17, 50), objects: 60)
  game.try_each_kind()
  game.play(60)
  expect game.slips > 100
}

test "a game whose objects tremble, and seldom slip, sounds the same as in the plain version" {
  set_time_limit(120s)
  var game = Game(each(1, 2), 8000, voices: 3, objects: 12)
  for _ in 0..300 {
    for index in 0..12 {
      game.move_all_three(index, game.between(-0.01, 0.01), pressure: 0.5)
    }

    game.render(100)
    game.compare_voices()
  }

  expect game.slips > 0
}

test "a game with hundreds of voices sounds the same as in the plain version" {
  set_time_limit(120s)
  var game = Game(11, each(8000, 48_000, 192_000), voices: 300, objects: 450)
  game.try_each_kind()
  for index in 0..450 { game.move(index) }
  game.play(12)
  expect game.objects.count(object => game.mixer.has_voice(object)) > 256
}
