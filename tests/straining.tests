// An object's strain follows its motion while it has no voice.
import creaks { Mixer, Object }
import ./helpers { chime, record }

test "a rope that sways in silence makes no noise beside a door that's eased open" {
  var mixer = Mixer(48_000, voices: 1)
  (rope, door) = (mixer.add(creaks.rope), mixer.add(creaks.door))
  is_door_first = each(false, true)
  sway = [F32(0.09), 0.0, -0.09, -0.09, 0.0, 0.09]
  for frame in 0..600 {
    if is_door_first { mixer.move(door, speed: 0.005, pressure: 0.7) }
    mixer.move(rope, sway[frame % sway.size], pressure: 0.5)
    if not is_door_first { mixer.move(door, speed: 0.005, pressure: 0.7) }
    expect record(edit mixer, 800).noises.all(noise => noise.object == door)
  }
}

// One voice, and two objects that want it.
type Pair { mixer: Mixer, quiet: Object, loud: Object }

fn Pair.new() -> Pair {
  var mixer = Mixer(8000, voices: 1)
  (quiet, loud) = (mixer.add(chime(0.1)), mixer.add(chime(0.5)))
  Pair { mixer, quiet, loud }
}

fn Pair.push(edit self, object: Object) { @mixer.move(object, speed: 0.5, pressure: 1.0) }

// Renders a block, and returns the samples of the quiet one's noises.
fn Pair.render(edit self, samples: Size) -> List<Int> {
  noises = record(edit @mixer, samples).noises
  noises.filter(noise => noise.object == @quiet).map(noise => noise.sample)
}

fn Pair.push_quiet_alone(edit self) -> List<Int> {
  expect @mixer.remove(@loud)
  @push(@quiet)
  @render(40)
}

test "an object that's had to wait for a voice slips when it would have with one" {
  var pair = Pair()
  pair.push(pair.loud)
  pair.push(pair.quiet)
  expect pair.render(10) == [] and pair.push_quiet_alone() == [16, 36]
}

test "a slip without a voice is lost, and the object goes on from no strain at its next move" {
  var pair = Pair()
  pair.push(pair.quiet)
  expect pair.render(10) == []
  pair.push(pair.loud)
  expect pair.render(15) == [] and pair.push_quiet_alone() == [41, 61]
}

test "strain that's gathered without a voice is kept at rest" {
  var pair = Pair()
  pair.push(pair.loud)
  pair.push(pair.quiet)
  expect pair.render(10) == []
  pair.mixer.move(pair.quiet, speed: 0.0, pressure: 1.0)
  expect pair.render(100) == [] and pair.push_quiet_alone() == [116, 136]
}
