import ./materials { Body, Material, Tone }
import ./rows { lanes, zeros }

const slide = 4

// This slips at sample 16, and then every 20, with a strike of 0.25.
const push = Motion { speed: 0.25, pressure: 0.5 }

fn bank_with(voice: Voice, gain: F32) -> Bank {
  tones = List.filled(2, Tone { hertz: 500.0, decay: 0.002, gain })
  var bank = Bank(first_voice: 0, max_voices)
  body = Body(Material { roughness: 0.0, tones }, 8000)
  bank.start(voice, Contact(seed: 1), body.roughness, body.energy, body.modes, Gains {})
  bank.move(voice, push, Pace(8000))
  bank
}

// Runs a tick, and returns the sample, the voice and the loudness of each slip.
fn Bank.play(edit self, edit mix: [Row; tick]) -> List<(Int, Int, F32)> {
  var found = List<(Int, Int, F32)>(), slips = Slips(max_voices), no_right = List<Row>()
  for start in 0..tick by slide {
    @run(slide, start, edit mix[start..start + slide], edit no_right, edit slips)
    count = slips.sort(slide)
    for slip in slips.sorted[..count] {
      found.push((start + slip.sample, slip.voice, slip.loudness))
    }
  }

  found
}

test "a slip is reported in its lane, at the sample and the size that it's heard" {
  voice = each(0..lanes) + each(0, max_voices - lanes)
  var bank = bank_with(voice, 0.5), mix = [zeros; tick], first = zeros
  expect bank.play(edit mix) == [(16, voice, 0.25), (36, voice, 0.25), (56, voice, 0.25)]

  first[voice % lanes] = 0.25
  expect mix[..16].all(row => row == zeros) and mix[16] == first
}

test "a slip that makes no sound isn't reported" {
  var bank = bank_with(3, 0.0), mix = [zeros; tick]
  expect bank.play(edit mix) == [] and mix == [zeros; tick]
}

test "a lane is finished only when it's both at rest and silent" {
  var bank = bank_with(3, 0.25), mix = [zeros; tick]
  bank.end_tick()
  expect bank.finished_voices().groups[0] == 0

  _ = bank.play(edit mix)
  bank.move(3, Motion { speed: 0.0, pressure: 0.0 }, Pace(8000))
  bank.end_tick()
  expect bank.finished_voices().groups[0] == 0

  _ = bank.play(edit mix)
  bank.end_tick()
  expect bank.finished_voices().groups[0] == 1 << 3
}

test "a lane that's stopped neither rings nor slips" {
  var bank = bank_with(3, 0.25), before = [zeros; tick], after = [zeros; tick]
  _ = bank.play(edit before)
  bank.end_tick()
  bank.stop(3)
  expect bank.is_idle() and bank.play(edit after) == [] and after == [zeros; tick]
}
