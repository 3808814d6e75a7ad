# creaks
Creaking doors, floorboards and ropes, synthesized from a game's motion. Each sounding object runs
its own stick-and-slip model in one SIMD lane, so a door that's eased open pops and groans, and one
that's flung squeals. With the audio comes a timed noise for each slip, for your creatures to hear.

## Using it
Add the package with `stet add PATH/TO/THIS/FOLDER game/creaks`.

```stet
import game/creaks { Material, Mixer, Tone }

fn main() {
  var mixer = Mixer(48_000, voices: 64)
  door = mixer.add(creaks.door)  // There's also creaks.floorboard and creaks.rope.
  gate = mixer.add(Material {
    roughness: 0.05,
    tones: [
      Tone { hertz: 620.0, decay: 0.4, gain: 0.05 },
      Tone { hertz: 1710.0, decay: 0.2, gain: 0.03 },
    ],
  })

  var audio = [F32(0); 800]  // One frame, at 60 a second.
  for _ in 0..60 {
    mixer.move(door, speed: 0.005, pressure: 0.7)
    mixer.move(gate, speed: 0.0, pressure: 0.5)
    for noise in mixer.render(edit audio) {
      if noise.object == door { Console.print("a creak of {noise.loudness} at {noise.sample}") }
    }

    // Send `audio` to the speakers here.
  }
}
```

| Call | What it does |
|-|-|
| `Mixer(sample_rate, voices)` | Makes a mixer, at 8000 to 192,000 Hz. `voices` is the most objects that can sound at once. |
| `add(material)` | Adds an object, and returns its name in this mixer. You can add more objects than there are voices. |
| `move(object, speed, pressure)` | Sets its motion until the next `move`. Speed is from -1 to 1, and pressure from 0 to 1, so scale and clamp what your physics gives you. Anything else fails. |
| `render(edit audio)` | Fills a block of any size with mono audio, which isn't clipped, and returns its noises, earliest first. |
| `render_with(edit audio, hear)` | Does the same for an audio callback. It passes each noise to a closure, and doesn't allocate. |
| `remove(object)` | Forgets an object, and cuts off its sound. |
| `has_voice(object)`, `now` | Say whether an object has a voice, and how many samples have been rendered. |

- **A material** has a `roughness` from 0, which sings, to 1, which crackles, and one to six tones.
  A tone has a pitch in `hertz` from 20 to under half the sample rate, a `decay` of 0.001 to 10
  seconds in which it falls by 60 dB, and a `gain` from 0 to 1.
- **A noise** is one slip: its `object`, its `sample` on the mixer's count, and its `loudness`, which
  is the jump that it made in the audio. A squeal is hundreds of them a second. Distance is up to you.
- **When voices run out,** the quietest object is dropped, which may be the one that's asking. It
  makes no noises until it has a voice again, and it asks each time that it's moved. So call `move`
  for each moving object in every frame.

## The demo
    stet build demo/main.stet -o tmp/demo && tmp/demo tmp/house.wav

This writes nine seconds of a door, a board and a rope, and prints which of them woke the creature.

## Speed
    stet build bench/storm.stet -o tmp/storm && time tmp/storm 10
    stet build bench/main.stet -o tmp/bench && tmp/bench

The first plays ten minutes of a large house in a storm, with 2000 objects on 256 voices, and takes
about 2.2 seconds. The second gives this table, which is the share of one core of a 3.4 GHz EPYC that
`move` and `render_with` took, at 48 kHz. The plain version took 8% for 256 voices. On x86-64, expect
it to be far slower without AVX2.

| Objects | Voices | AVX-512 | AVX2 |
|-:|-:|-:|-:|
| 64 | 64 | 0.13% | 0.2% |
| 256 | 256 | 0.4% | 0.65% |
| 2000, in the storm | 256 | 0.4% | 0.65% |
| 2000, mostly moving | 256 | 0.7% | 1.0% |
| 2048 | 2048 | 3.3% | 5.2% |

About two thirds of the storm's time goes to ringing the tones of the objects that have a voice, so
materials with fewer tones cost less. A voice takes about 260 bytes and an object about 30. A material
takes 17, and 12 for each tone, and objects of the same material usually share those.

## What's proved
- Every noise that `render` returns is from an object that had a voice when the call began. No object
  has two voices, no two share one, and a removed object has none.
- An object is known from its `add`, and unknown after its `remove`. Adding or removing one doesn't
  change which of the others are known, or which voices they have.
- The voice that's chosen for a newcomer is a free one if there is one. Otherwise it's the one with the
  least loudness on record, and only if that's under the newcomer's. Measuring loudness, and acting on
  the choice, are only tested.
- `move` fails exactly when the object is unknown or a number is out of range, and then changes nothing.
- `move` never allocates or frees memory. Nor does `render_with`, which is proved with one sample
  closure that doesn't either.

## What's only tested
- Slips fall on the same samples, with the same loudness, as in the plain version (tests/plain.stet),
  and the audio matches it to 0.0001. The built vector code is compared too, with up to 2048 voices.
- The audio and the noises are the same, bit for bit, whatever the block size.
- Four minutes of the storm give the same digests of audio and noises as before the package was tuned.
- While no voice is cut off, the audio can be rebuilt from the noises and the materials alone.
- An object at rest never slips, and fades to exact zeros. A dropped one is silent within 2 ms.
- An object keeps its own material while others come and go.
- A bad material is refused, and the audio is always finite.

Indexes, and that a voice which slips has an owner, are checked at run time.
