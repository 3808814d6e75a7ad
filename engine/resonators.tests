import math { tau }
import ./materials { Body, Material, Tone }

const voice = 27

fn tuned(tones: List<Tone>, rate: materials.SampleRate) -> Resonators {
  var resonators = Resonators(voice + 1)
  resonators.put(voice, Body(Material { roughness: 0.0, tones }, rate).modes)
  resonators
}

fn Resonators.sample(edit self, strike: F32) -> F32 {
  var mix = [zeros]
  @strike(voice, 0, strike)
  @run(0, edit mix)
  mix[0][voice % lanes]
}

test "a strike rings each tone as a cosine that dies away" {
  tones: List<Tone> = [
    Tone { hertz: 20.0, decay: 10.0, gain: 0.5 },
    Tone { hertz: 3000.0, decay: 0.02, gain: 0.25 },
  ]
  rate = each(8000, 192_000)
  var ringing = tuned(tones, rate)
  for sample in 0..2000 {
    time = F64(sample) / F64(rate)
    slow = 0.5 * F64(0.001).pow(time / 10.0) * (tau * 20.0 * time).cos()
    quick = 0.25 * F64(0.001).pow(time / 0.02) * (tau * 3000.0 * time).cos()
    heard = ringing.sample(if sample == 0 { 1.0 } else { 0.0 })
    expect F64(heard).is_near(slow + quick, 0.0001)
  }
}

test "a tone rings until it's down 120 dB, and is then exactly silent" {
  var ringing = tuned([Tone { hertz: 500.0, decay: 0.01, gain: 1.0 }], 8000)
  _ = ringing.sample(1.0)
  for _ in 0..159 { _ = ringing.sample(0.0) }
  ringing.end_tick()
  expect not ringing.is_silent(voice)

  for _ in 0..6 { _ = ringing.sample(0.0) }
  ringing.end_tick()
  expect ringing.is_silent(voice)
    and ringing.rows.all(row => row.real == zeros and row.imaginary == zeros)
}

fn Resonators.powers(self) -> List<Row> {
  var powers = List.filled(max_voices / lanes, zeros)
  @measure(edit powers)
  powers
}

type ToneCount = Int where 0 <= it <= max_tones
type Tier = Int where 0 <= it < max_voices / lanes

test "a voice rings on undisturbed while the others in its lane come and go" (
  changes: List<(Tier, ToneCount)>,
) {
  var alone = Resonators(max_voices), mix = [zeros; 3]
  alone.put(voice, [
    Mode { cosine: 0.6, sine: 0.7, gain: 0.5 },
    Mode { cosine: 0.9, sine: 0.1, gain: 1.0 },
  ])
  alone.strike(voice, 1, 1.0)
  alone.run(0, edit mix)

  var crowded = copy alone, counts = [0; max_voices / lanes]
  for (tier, count) in changes {
    if tier == voice / lanes { continue }
    crowded.put(tier * lanes + voice % lanes, List.filled(count, Mode {
      cosine: 0.5,
      sine: 0.5,
      gain: 1.0,
    }))

    counts[tier] = count
    expect Int(crowded.height) == 2 + counts.sum()
  }

  var expected = [zeros; 5], heard = [zeros; 5]
  alone.run(3, edit expected)
  crowded.run(3, edit heard)
  expect heard == expected and crowded.powers() == alone.powers()
}

test "a strike doesn't land again on the next object to have the voice" {
  var ringing = tuned([Tone { hertz: 500.0, decay: 0.01, gain: 1.0 }], 8000), mix = [zeros]
  _ = ringing.sample(1.0)
  ringing.put(voice, [])
  ringing.end_tick()
  ringing.put(voice, [Mode { cosine: 0.5, sine: 0.5, gain: 1.0 }])
  ringing.run(0, edit mix)
  expect mix == [zeros]
}
