const pace = Pace(8000)
const voice = 101

fn surfaces(roughness: F32) -> Friction {
  var friction = Friction(voice + 1)
  friction.put(voice, Contact(seed: 1), roughness)
  friction
}

// Returns the samples at which the voice slips, and checks that no other does.
fn Friction.slips(edit self, speed: Speed, pressure: Pressure, samples: Int) -> List<Int> {
  motion = Motion { speed, pressure }
  if motion.is_rest() { @rest(voice) } else { _ = @move(voice, motion, pace) }

  var found = List<Int>(), in_use = Voices {}
  in_use.add(voice)
  slide = pace.slide
  for start in 0..samples by slide + 1 {
    size = i32(min(samples - start, slide + 1))
    slipped = @run(in_use, slide, size)
    if slipped == Voices {} { continue }
    strike = @slip(voice, slide, size)
    expect slipped == in_use and strike.size > 0.0
    found.push(start + strike.sample)
  }

  found
}

fn gaps(slips: [Int]) -> Set<Int> {
  Set.of(List.filled_by(slips.size - 1, i => slips[i + 1] - slips[i]))
}

// A speed of 0.5 adds a sixteenth at each sample, and a slide takes 4 samples.
test "a smooth surface strains, slips and slides in even time" {
  var friction = surfaces(0.0)
  expect friction.slips(each(0.5, -0.5), 1.0, 60) == [16, 36, 56]
}

test "a period that isn't a whole number of samples is right on average" {
  var friction = surfaces(0.0)
  slips = friction.slips(0.75, 1.0, 1500)
  expect gaps(slips) == Set.of([14, 15])
  expect slips[99] - slips[0] == 1452  // 99 * (4 + 10 2/3)
}

test "a rough surface slips less often, and unevenly" {
  var smooth = surfaces(0.0), rough = surfaces(1.0)
  slips = rough.slips(0.5, 1.0, 2000)
  expect slips.size * 2 < smooth.slips(0.5, 1.0, 2000).size
  expect gaps(slips).size > 10
}

test "the lightest touch at full speed still waits for each slide" {
  var friction = surfaces(each(0.0, 1.0))
  expect gaps(friction.slips(1.0, 0.001, 100)) == Set.of([5])
}

test "letting off the pressure frees the strain in one slip" {
  var friction = surfaces(0.0)
  expect friction.slips(0.5, 1.0, 15) == []
  expect friction.slips(0.01, 0.1, 50) == [0]
}

test "an object that only trembles never slips" {
  var friction = surfaces(0.0)
  for _ in 0..20 {
    expect friction.slips(0.5, 1.0, 10) + friction.slips(-0.5, 1.0, 10) == []
  }
}

test "an object at rest keeps its strain, and doesn't slip" {
  var friction = surfaces(0.0)
  expect friction.slips(0.5, 1.0, 15) == []
  (speed, pressure) = each((F32(0), F32(0.01)), (F32(1), F32(0)), (F32(-1e-30), F32(0.01)))
  expect friction.slips(speed, pressure, 100) == []
  expect friction.slips(0.5, 1.0, 2) == [1]
}

test "a contact carries on where it left off" {
  var first = surfaces(0.7), second = Friction(voice + 1)
  _ = first.slips(-0.9, 0.2, each(48..60))
  second.put(voice, first.contact(voice), 0.7)
  expect second.slips(-0.9, 0.2, 100) == first.slips(-0.9, 0.2, 100)
}

// If so small a pull were lost in rounding, the plain version would stick for good too.
test "the slowest motion at the highest rate still overcomes the strongest grip" {
  fine = Pace(192_000)
  grip = 1.0 + max_drift + max_jitter
  creep = Motion { speed: least_speed, pressure: 1.0 }
  strain = grip * creep.drive(1.0, fine).load - 0.00001

  var friction = Friction(voice + 1), in_use = Voices {}
  in_use.add(voice)
  friction.put(voice, Contact { seed: 1, strain, grip }, 1.0)
  _ = friction.move(voice, creep, fine)
  expect friction.run(in_use, fine.slide, 10) == Voices {}
  expect friction.run(in_use, fine.slide, 20) == in_use
}
