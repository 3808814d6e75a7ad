import math { tau }
import ./materials { Body, Material, Tone }

const lane = 11

fn tuned(tones: List<Tone>, rate: materials.SampleRate) -> Tuning {
  var tuning = Tuning()
  tuning.put(lane, Body(Material { roughness: 0.0, tones }, rate).modes)
  tuning
}

fn Ringing.sample(edit self, tuning: Tuning, strike: F32) -> F32 {
  var strikes = zeros, mix = zeros
  strikes[lane] = strike
  @step(tuning, strikes, edit mix)
  mix[lane]
}

test "a strike rings each tone as a fading cosine" {
  tones: List<Tone> = [
    Tone { hertz: 20.0, decay: 10.0, gain: 0.5 },
    Tone { hertz: 3000.0, decay: 0.02, gain: 0.25 },
  ]
  rate = each(8000, 192_000)
  tuning = tuned(tones, rate)
  var ringing = Ringing()
  for sample in 0..2000 {
    time = F64(sample) / F64(rate)
    slow = 0.5 * F64(0.001).pow(time / 10.0) * (tau * 20.0 * time).cos()
    quick = 0.25 * F64(0.001).pow(time / 0.02) * (tau * 3000.0 * time).cos()
    heard = ringing.sample(tuning, if sample == 0 { 1.0 } else { 0.0 })
    expect F64(heard).is_near(slow + quick, 0.0001)
  }
}

test "a tone rings until it's down 120 dB, and is then exactly silent" {
  tuning = tuned([Tone { hertz: 500.0, decay: 0.01, gain: 1.0 }], 8000)
  var ringing = Ringing()
  _ = ringing.sample(tuning, 1.0)
  for _ in 0..159 { _ = ringing.sample(tuning, 0.0) }
  expect ringing.silence_faint_modes() == 1 << lane

  for _ in 0..6 { _ = ringing.sample(tuning, 0.0) }
  expect ringing.silence_faint_modes() == 0
  expect ringing == Ringing()
}
