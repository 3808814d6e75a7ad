// An object's strain follows its motion while it has no voice.
import creaks { Material, Mixer, Object }
import math { pi }
import random { Rng }
import ./helpers { Contest, chime, loud_chime, quiet_chime, record, shove }

test "a rope that sways in silence makes no noise, and gives way to a door that's eased open" {
  var mixer = Mixer(48_000, voices: 1), heard = List<creaks.Noise>()
  (rope, door) = (mixer.add(creaks.rope), mixer.add(creaks.door))
  is_door_first = each(false, true)
  sway = [F32(0.09), 0.0, -0.09, -0.09, 0.0, 0.09]
  for frame in 0..600 {
    if is_door_first { mixer.move(door, speed: 0.005, pressure: 0.7) }
    mixer.move(rope, sway[frame % sway.size], pressure: 0.5)
    if not is_door_first { mixer.move(door, speed: 0.005, pressure: 0.7) }
    heard.extend(record(edit mixer, 800).noises)
    if frame >= 120 { expect mixer.has_voice(door) }
  }

  expect heard.size >= 43 and heard.all(noise => noise.object == door)
}

test "a swaying rope that would slip just once alone makes no noise, and gives way to a door" {
  set_time_limit(120s)
  (sway, speed, least) = each((0.012, F32(0.002), 39), (0.014, F32(0.004), 82))
  var mixer = Mixer(48_000, voices: 1), heard = List<creaks.Noise>()
  (rope, door) = (mixer.add(creaks.rope), mixer.add(creaks.door))
  for frame in 0..1200 {
    mixer.move(rope, F32(sway * (pi * F64(frame) / 15.0).sin()), pressure: 0.5)
    mixer.move(door, speed, pressure: 0.7)
    heard.extend(record(edit mixer, 800).noises)
    if frame >= 120 { expect mixer.has_voice(door) }
  }

  expect heard.size >= least and heard.all(noise => noise.object == door)
}

// The rival is five times as loud, so it has the voice whenever it wants it.
fn outmatched(roughness: F32 = 0.0) -> Contest {
  Contest(Material { ..quiet_chime, roughness }, rival: loud_chime)
}

// Renders a block, and returns the samples of the subject's noises.
fn Contest.render(edit self, samples: Size) -> List<Int> {
  noises = record(edit @mixer, samples).noises
  noises.filter(noise => noise.object == @subject).map(noise => noise.sample)
}

fn Contest.shove_without_rival(edit self, samples: Size = 40) -> List<Int> {
  expect @mixer.remove(@rival)
  shove(edit @mixer, @subject)
  @render(samples)
}

test "an object that's had to wait for a voice slips when it would have with one" {
  var contest = outmatched()
  shove(edit contest.mixer, contest.rival)
  shove(edit contest.mixer, contest.subject)
  expect contest.render(10) == [] and contest.shove_without_rival() == [16, 36]
}

fn noises_after_waiting(samples: Size, roughness: F32) -> List<Int> {
  var contest = outmatched(roughness)
  shove(edit contest.mixer, contest.subject)
  expect contest.render(10) == []
  shove(edit contest.mixer, contest.rival)
  expect contest.render(samples) == []
  contest.shove_without_rival(45)
}

test "a slip without a voice is lost, and the object goes on from the strain beyond it" {
  expect noises_after_waiting(15, roughness: 0.0) == [32, 52]
}

test "an object goes on from no strain if its new grip can't hold the strain beyond a lost slip" {
  expect noises_after_waiting(30, roughness: 0.0) == [56, 76]
  expect noises_after_waiting(40, roughness: 0.5) == [84]
}

test "letting off the pressure frees the earlier strain, whether that slip is heard or lost" {
  var contest = outmatched()
  shove(edit contest.mixer, contest.subject)
  expect contest.render(14) == []
  contest.mixer.move(contest.subject, speed: 0.5, pressure: 0.5)

  // A slide takes 4 samples.
  var heard = copy contest
  expect heard.render(15) == [14, 26]
  shove(edit contest.mixer, contest.rival)
  expect contest.render(1) == [] and contest.mixer.remove(contest.rival)
  contest.mixer.move(contest.subject, speed: 0.5, pressure: 0.5)
  expect contest.render(14) == [22]
}

test "strain that's gathered without a voice is kept at rest" {
  var contest = outmatched()
  shove(edit contest.mixer, contest.rival)
  shove(edit contest.mixer, contest.subject)
  expect contest.render(10) == []
  contest.mixer.move(contest.subject, speed: 0.0, pressure: 1.0)
  expect contest.render(100) == [] and contest.shove_without_rival() == [116, 136]
}

// In steady motion, a noise's strength shows the grip that it slipped from.
test "a lost slip changes the grip as a heard one does, and only once between two moves" (
  seed: u32,
) {
  var rng = random.new(seed)
  var contest = outmatched(roughness: F32(rng.between(1, 8)) / 8.0)
  var alone = copy contest
  shove(edit alone.mixer, alone.subject)
  due = record(edit alone.mixer, 1000).noises

  // It's heard for some slips, and then waits for a voice until at least one more is past.
  (heard, wait) = (rng.below(3), rng.between(2, 200))
  shove(edit contest.mixer, contest.subject)
  expect contest.render(due[heard].sample - rng.below(8)).size == heard
  shove(edit contest.mixer, contest.rival)
  expect contest.render(due[heard].sample + wait - contest.mixer.now) == []

  expect contest.mixer.remove(contest.rival)
  shove(edit contest.mixer, contest.subject)
  later = record(edit contest.mixer, 400).noises
  expect later[..3].map(noise => noise.strength)
    == due[heard + 1..heard + 4].map(noise => noise.strength)
}

// An object in a crowd, and its twin, which has a voice to itself.
type Twins {
  rng: Rng,
  material: Material,
  crowd: Mixer,
  solitude: Mixer,
  object: Object,
  twin: Object,
  bully: Object? = none,
  lost_slips: Int = 0,
  noises: Int = 0,
}

fn Twins.new(seed: u32, material: Material) -> Twins {
  var crowd = Mixer(8000, voices: 1), solitude = Mixer(8000, voices: 1)
  (object, twin) = (crowd.add(material), solitude.add(material))
  Twins { rng: random.new(seed), material, crowd, solitude, object, twin }
}

// A lost slip has no slide, so the twin is given that time back. If it has slipped again by then,
// it's replaced by one that has no strain.
fn Twins.move(edit self, speed: F32, pressure: F32) {
  if @lost_slips > 0 { @lost_slips += record(edit @solitude, 4).noises.size }
  if replace(edit @lost_slips, 0) > 1 {
    expect @solitude.remove(@twin)
    @twin = @solitude.add(@material)
  }

  @crowd.move(@object, speed, pressure)
  @solitude.move(@twin, speed, pressure)
}

// The object makes just its twin's noises while it has a voice, and none while it hasn't.
fn Twins.render(edit self, samples: Size) {
  (has_voice, lead) = (@crowd.has_voice(@object), @solitude.now - @crowd.now)
  heard = record(edit @crowd, samples).noises.filter(noise => noise.object == @object)
  due = record(edit @solitude, samples).noises
    .map(noise => creaks.Noise { ..noise, object: @object, sample: noise.sample - lead })
  expect heard == if has_voice { due } else { [] }
  if not has_voice { @lost_slips += due.size }
  @noises += due.size
}

// Something much louder may come and take the voice, or go and leave it free.
fn Twins.jostle(edit self) {
  if not @rng.chance(0.3) { return }
  if @bully.take() is some(bully) {
    expect @crowd.remove(bully)
    return
  }

  bully = @crowd.add(chime(1.0, decay: 0.1))
  @crowd.move(bully, speed: 1.0, pressure: 1.0)
  @bully = bully
}

test "any sway that's silent with a voice to itself is silent in a crowd" (seed: u32) {
  var twins = Twins(seed, Material { ..chime(0.1), roughness: each(0.0, 0.1) })
  var position = 0.0
  for _ in 0..40 {
    // A pressure of 1 holds at least 1, and full speed goes an eighth of that in a sample.
    target = if twins.rng.chance(0.2) { position } else { 1.98 * twins.rng.float() - 0.99 }
    twins.move(speed: F32((target - position) / 2.0), pressure: 1.0)
    position = target

    early = twins.rng.below(17)
    twins.render(early)
    twins.jostle()
    twins.render(16 - early)
  }

  expect twins.noises == 0
}

// These speeds and pressures are in eighths, so nothing is rounded, and the surface is smooth, so
// every grip is the same. A block outlasts a slide, which would wait at rest without a voice.
test "however its voice comes and goes, an object slips as it would alone, but for what's lost" (
  seed: u32,
) {
  var twins = Twins(seed, chime(0.1))
  for _ in 0..40 {
    twins.move(F32(twins.rng.between(-6, 6)) / 8.0, pressure: F32(twins.rng.between(0, 8)) / 8.0)
    twins.render(twins.rng.between(4, 12))
    twins.jostle()
    twins.render(twins.rng.between(4, 12))
  }

  expect twins.noises > 0
}
