// A game's physics keeps many objects trembling, too little to slip. These tests judge who should
// have a voice by what can be heard, and not by the mixer's own idea of loudness.
import creaks { Material, Mixer, Object }
import random { Rng }
import ./helpers { Contest, Take, chime, record }

test "a door that's eased open is heard, though another trembles in silence" {
  var mixer = Mixer(8000, voices: 1), heard = List<creaks.Noise>()
  (trembling, eased) = (mixer.add(creaks.door), mixer.add(creaks.door))
  for frame in 0..100 {
    mixer.move(trembling, speed: if frame % 2 == 0 { 0.005 } else { -0.005 }, pressure: 1.0)
    mixer.move(eased, speed: 0.005, pressure: 0.7)
    heard.extend(record(edit mixer, 160).noises)
  }

  expect heard.size >= 3 and heard.all(noise => noise.object == eased)
}

// What the subject does in one frame.
data Frame { speed: F32, pressure: F32 = 1.0, samples: Size = 8 }

fn Contest.play(edit self, frames: [Frame], rival_speed: F32, rival_pressure: F32 = 1.0) -> Take {
  var whole = Take { audio: [], noises: [] }
  for frame in frames {
    @mixer.move(@subject, frame.speed, frame.pressure)
    @mixer.move(@rival, rival_speed, rival_pressure)
    block = record(edit @mixer, frame.samples)
    whole.audio.extend(block.audio)
    whole.noises.extend(block.noises)
  }

  whole
}

// Moves the subject for a frame of 800 while the rival is eased open. Returns who made each noise.
fn Contest.ease_rival(edit self, speed: F32) -> List<Object> {
  heard = @play([Frame { speed, samples: 800 }], rival_speed: 0.002, rival_pressure: 0.7)
  heard.noises.map(noise => noise.object)
}

test "a door that trembles widely gives way in a second, until it goes far enough to slip" {
  var doors = Contest(creaks.door, rival: creaks.door, rate: 48_000), heard = List<Object>()
  for frame in 0..600 {
    heard.extend(doors.ease_rival(speed: if frame % 2 == 0 { 0.05 } else { -0.05 }))
    if frame >= 65 { expect doors.mixer.has_voice(doors.rival) }
  }

  expect heard.size >= 18 and not heard.has(doors.subject)
  for frame in 600..=603 {
    expect doors.ease_rival(speed: 0.05).has(doors.subject) == (frame == 603)
    expect doors.mixer.has_voice(doors.subject) == (frame >= 602)
  }
}

fn repeated(frames: [Frame], times: Size) -> List<Frame> {
  List.filled_by(times * frames.size, index => frames[index % frames.size])
}

// Goes out by 0.375 and comes back, which is less than any of these pressures holds. Each leg has
// its own speed and pressure, and may be followed by a rest, or by a motion that lasts for no
// samples.
fn tremor(edit rng: Rng) -> List<Frame> {
  var frames = List<Frame>()
  outward: F32 = if rng.chance(0.5) { 1.0 } else { -1.0 }
  for leg in 0..6 {
    samples = 1 << rng.below(4)
    frames.push(Frame {
      speed: (if leg < 3 { outward } else { -outward }) / F32(samples),
      pressure: F32(0.4 + 0.6 * rng.float()),
      samples,
    })

    if rng.chance(0.2) { frames.push(Frame { speed: 0.0 }) }
    if rng.chance(0.1) { frames.push(Frame { speed: 1.0, pressure: 0.0 }) }
    if rng.chance(0.1) { frames.push(Frame { speed: 1.0, samples: 0 }) }
  }

  frames
}

test "however an object has been trembling in silence, a quiet one is heard as if it were alone" (
  seed: u32,
) {
  set_time_limit(120s)
  var rng = random.new(seed)
  material = Material { ..chime(0.5), roughness: F32(rng.float()) }
  var alone = Contest(material, rival: chime(0.5))
  var crowded = copy alone
  tremble = tremor(edit rng)
  still = tremble.map(frame => Frame { ..frame, speed: 0.0 })
  expect crowded.play(repeated(tremble, 60), rival_speed: 0.0).is_silent()
  _ = alone.play(repeated(still, 60), rival_speed: 0.0)

  expected = alone.play(repeated(still, 8), rival_speed: 0.2)
  expect not expected.is_silent()
  expect crowded.play(repeated(tremble, 8), rival_speed: 0.2) == expected
}

// These take no time, and leave an object trembling.
const shiver: List<Frame> = [
  Frame { speed: 1.0, samples: 0 },
  Frame { speed: -1.0, samples: 0 },
  Frame { speed: 1.0, samples: 0 },
]

// The rival is so faint that it only wins when the other counts for nothing.
test "any silent tremor gives way to the faintest rival, after just a second of motion" (
  seed: u32,
) {
  set_time_limit(120s)
  var rng = random.new(seed), in_motion = 0
  material = Material { ..chime(0.5), roughness: F32(rng.float()) }
  var contest = Contest(material, rival: chime(0.00001))
  _ = contest.play(shiver, rival_speed: 0.5)
  while in_motion < 9000 {
    for quick in tremor(edit rng) {
      frame = Frame { ..quick, speed: quick.speed / 64.0, samples: quick.samples * 64 }
      is_moving = frame.speed != 0.0 and frame.pressure != 0.0
      heard = contest.play([frame], rival_speed: 0.5).noises
      expect heard.all(noise => noise.object == contest.rival)
      expect contest.mixer.has_voice(contest.rival) == (not is_moving or in_motion >= 8000)
      if is_moving { in_motion += frame.samples }
    }
  }
}

test "a tremor's second is exact at any rate, and passes with a voice or without" {
  rate = each(8000, 44_100)
  var contest = Contest(chime(0.5), rival: chime(0.00001), rate)
  bully = contest.mixer.add(chime(1.0))
  _ = contest.play(shiver, rival_speed: 0.5)
  contest.mixer.move(bully, speed: each(0.0, 1.0), pressure: 1.0)
  _ = contest.play([Frame { speed: 0.0005, samples: rate - 1 }], rival_speed: 0.5)
  expect contest.mixer.remove(bully)

  _ = contest.play([Frame { speed: -0.0005, samples: 1 }], rival_speed: 0.5)
  expect contest.mixer.has_voice(contest.subject)
  _ = contest.play([Frame { speed: 0.0005, samples: 1 }], rival_speed: 0.5)
  expect contest.mixer.has_voice(contest.rival)
}

// A second of trembling, with a strain that's always less than a half.
const long_tremor: List<Frame> = shiver
  + repeated([Frame { speed: 0.005, samples: 500 }, Frame { speed: -0.005, samples: 500 }], 8)

test "an object that's trembled for a second may take a free voice, and counts in full once it slips" {
  var contest = Contest(chime(0.5), rival: chime(0.25))
  _ = contest.play(long_tremor + [Frame { speed: 0.0, samples: 64 }], rival_speed: 0.0)
  expect not contest.mixer.has_voice(contest.subject)
  expect contest.play([Frame { speed: 0.5, samples: 20 }], rival_speed: 0.0).noises.size == 1

  // Its ringing has died away by the end of this, so only its motion keeps the voice.
  _ = contest.play([Frame { speed: 0.001, samples: 1000 }], rival_speed: 0.0)
  _ = contest.play([Frame { speed: 0.5 }], rival_speed: 0.5)
  expect contest.mixer.has_voice(contest.subject)
}

test "an object that's trembled for a second is still as loud as its ringing" {
  (rival_gain, keeps_voice) = each((F32(0.1), true), (F32(1), false))
  var contest = Contest(chime(0.5, decay: 10.0), rival: chime(rival_gain))
  expect contest.play([Frame { speed: 0.5, samples: 21 }], rival_speed: 0.0).noises.size == 1
  expect contest.play(long_tremor, rival_speed: 0.0).noises == []
  _ = contest.play([Frame { speed: 0.5 }], rival_speed: 0.5)
  expect contest.mixer.has_voice(contest.subject) == keeps_voice
}

test "an object that's trembled for a second still beats one that's fading out of range" {
  var contest = Contest(chime(0.5), rival: chime(0.25))
  _ = contest.play(long_tremor + [Frame { speed: 0.005, samples: 50 }], rival_speed: 0.5)
  expect contest.mixer.has_voice(contest.rival)

  contest.mixer.set_range(10.0)
  contest.mixer.place(contest.rival, creaks.Place(0.0, 0.0, 20.0))
  _ = contest.play([Frame { speed: -0.005 }], rival_speed: 0.5)
  expect contest.mixer.has_voice(contest.subject)
}

// A rough surface slips at first, until it catches on a spot that holds the whole sway.
test "a wide sway that has settled into silence gives way to a quieter object" {
  var contest = Contest(Material { ..chime(0.5), roughness: 1.0 }, rival: chime(0.05))
  samples = each(5, 6, 7, 8)
  forth = Frame { speed: 1.0, pressure: 0.125, samples }
  frames = repeated([forth, Frame { ..forth, speed: -1.0 }], 100)
  expect not contest.play(frames, rival_speed: 0.0).is_silent()
  expect contest.play(frames, rival_speed: 0.0).is_silent()

  heard = contest.play(frames, rival_speed: 0.5).noises
  expect heard.size == 10 * samples and heard.all(noise => noise.object == contest.rival)
}

fn Take.power(self) -> F32 { @audio.sum(sample => sample * sample) / F32(@audio.size) }

// One rattles so hard that it slips both ways, and the others get somewhere as they tremble.
test "an object that keeps turning back, but does sound, keeps its voice from a quieter one" {
  (forth, back, samples) =
    each((F32(1), F32(-1), 24), (F32(0.2), F32(-0.1), 8), (F32(0.2), F32(-0.18), 8))
  frames = repeated([Frame { speed: forth, samples }, Frame { speed: back, samples }], 200)
  var alone = Contest(chime(0.5), rival: chime(0.04))
  var crowded = copy alone, rival_alone = copy alone
  expected = alone.play(frames, rival_speed: 0.0)
  rival = rival_alone.play([Frame { speed: 0.0, samples: 2000 }], rival_speed: 0.2)
  expect expected.power() > 2.0 * rival.power() > 0.0
  expect crowded.play(frames, rival_speed: 0.2) == expected
}

test "an object that has lost its voice by trembling wins it back once it gets going" {
  var contest = Contest(chime(0.5), rival: chime(0.25))
  _ = contest.play(
    repeated([Frame { speed: 0.25 }, Frame { speed: -0.25 }], 100),
    rival_speed: 0.25,
  )
  expect contest.mixer.has_voice(contest.rival)

  // It takes four of these frames to reach a slip, and one more to pass it.
  _ = contest.play(repeated([Frame { speed: each(0.25, -0.25) }], 6), rival_speed: 0.25)
  expect contest.mixer.has_voice(contest.subject)
}
