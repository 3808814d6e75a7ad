const fine = Tone { hertz: 440.0, decay: 0.1, gain: 0.5 }

fn body_with(tone: Tone) -> Body {
  Body(Material { roughness: 0.5, tones: [fine, tone] }, 48_000)
}

test "a mode turns at its tone's pitch, and falls by 60 dB in its decay" {
  mode = body_with(Tone { hertz: 6000.0, decay: 0.01, gain: 0.25 }).modes[1]
  expect mode.sine.atan2(mode.cosine).to_degrees().is_near(45.0, 0.001)
  expect mode.sine.hypot(mode.cosine).powi(480).is_near(0.001, 0.000001)
  expect mode.gain == 0.25
}

test "a tone that's out of range is refused, and named" {
  expect body_with(Tone { ..fine, hertz: each(19.0, 24_000.0, F32.nan()) }) fails :hertz(1)
}

test "a tone that would never die away, or would never sound, is refused" {
  decay: F32 = each(0.0, -1.0, 10.5, F32.infinity(), F32.nan())
  expect body_with(Tone { ..fine, decay }) fails :decay(1)
}

test "a gain or a roughness outside 0 to 1 is refused" {
  bad: F32 = each(-0.1, 1.1, F32.nan())
  expect body_with(Tone { ..fine, gain: bad }) fails :gain(1)
  expect Body(Material { roughness: bad, tones: [fine] }, 48_000) fails :roughness
}

test "a material has one to six tones" {
  tones = List.filled(each(0, 7), fine)
  expect Body(Material { roughness: 0.5, tones }, 48_000) fails :tone_count
  expect Body(Material { roughness: 0.5, tones: List.filled(6, fine) }, 48_000).modes[5].gain == 0.5
}

type Step = Int where 0 <= it <= 100_000

// No proof reaches through `pow` and `cos`, so this is what shows that every tone dies away. A
// sample's rounding can add no more than 2 parts in ten million.
test "every tone that's allowed shrinks by far more than rounding can add" (
  rate: SampleRate,
  pitch: Step,
  length: Step,
) {
  hertz = 20.0 + (F32(rate) / 2.0 - 20.01) * (F32(pitch) / 100_000.0)
  decay: F32 = each(10.0, 0.001 + 9.99 * F32(length) / 100_000.0)
  mode = Body(Material { roughness: 0.0, tones: [Tone { hertz, decay, gain: 1.0 }] }, rate).modes[0]
  expect F64(mode.sine).hypot(F64(mode.cosine)) < 1.0 - 0.000003
}
