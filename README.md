# creaks
Creaking doors, floorboards and ropes, synthesized from a game's motion. Each sounding object runs
its own stick-and-slip model in one SIMD lane, so a door that's eased open pops and groans, and one
that's flung squeals. With the audio comes a timed noise for each slip, for your creatures to hear.
Objects and the listener can have places, the listener can have a range, and the audio can be mono or
stereo.

## Using it
Add the package with `stet add PATH/TO/THIS/FOLDER game/creaks`.

```stet
import game/creaks { Direction, Material, Mixer, Place, Stereo, Tone }

fn main() {
  var mixer = Mixer(48_000, voices: 64)
  door = mixer.add(creaks.door)  // There's also creaks.floorboard and creaks.rope.
  gate = mixer.add(Material {
    roughness: 0.05,
    tones: [
      Tone { hertz: 620.0, decay: 0.4, gain: 0.05 },
      Tone { hertz: 1710.0, decay: 0.2, gain: 0.03 },
    ],
  })

  mixer.place(door, Place(1.0, 0.0, 2.0))
  mixer.place(gate, Place(-8.0, 0.0, 20.0))
  mixer.set_range(40.0)
  creature = Place(0.0, -3.0, 6.0)

  var audio = [Stereo {}; 800]  // One frame, at 60 a second. For mono, use [F32(0); 800].
  for frame in 0..60 {
    mixer.move_listener(Place(0.0, 0.0, F32(frame) / 60.0), right_ear: Direction(1.0, 0.0, 0.0))
    mixer.move(door, speed: 0.005, pressure: 0.7)
    mixer.move(gate, speed: 0.0, pressure: 0.5)
    for noise in mixer.render(edit audio) {
      Console.print("a creak of {noise.loudness_at(creature)} at {noise.sample}")
    }

    // Send `audio` to the speakers here.
  }
}
```

| Call | What it does |
|-|-|
| `Mixer(sample_rate, voices)` | Makes a mixer, at 8000 to 192,000 Hz. `voices` is the most objects that can sound at once. Any other rate, or a negative number of voices, fails with a `BadMixer`, which is `sample_rate` or else `voices`. |
| `add(material)` | Adds an object, and returns its name in this mixer. You can add more objects than there are voices. |
| `move(object, speed, pressure)` | Sets its motion until the next `move`. Speed is from -1 to 1, and pressure from 0 to 1, so scale and clamp what your physics gives you. Anything else fails. |
| `place(object, place)` | Gives it a place, or takes that away with `none`. It fails for an object that's been removed. |
| `move_listener(place, right_ear)` | Sets the listener's place, and the direction of its right ear. They start as (0, 0, 0) and (1, 0, 0). |
| `set_range(metres)` | Gives the listener a range, from 1 to 100,000, or takes it away with `none`. Any other number fails with `BadRange`. The listener starts with none, and keeps its range when it's moved. |
| `render(edit audio)` | Fills a block of any size with audio, which isn't clipped, and returns its noises, earliest first. A block of `F32`s is mono, and one of `Stereo` pairs is stereo. Each pair counts as one sample, and any block may be either. |
| `render_with(edit audio, hear)` | Does the same for an audio callback. It passes each noise to a closure, and doesn't allocate. |
| `remove(object)` | Forgets an object, and cuts off its sound. |
| `has_voice(object)`, `now` | Say whether an object has a voice, and how many samples have been rendered. |

- **A material** has a `roughness` from 0, which sings, to 1, which crackles, and one to six tones.
  A tone has a pitch in `hertz` from 20 to under half the sample rate, a `decay` of 0.001 to 10
  seconds in which it falls by 60 dB, and a `gain` from 0 to 1.
- **A place** is `Place(x, y, z)`, in metres, which fails unless each is from -100,000 to 100,000.
  `Direction(x, y, z)` fails unless its length is from 0.5 to 2, which is otherwise ignored. An object
  starts with no place, and is then always where the listener is.
- **An object's level** is 1 within a metre of the listener, and beyond that 1 divided by its
  distance. Its *side* is how many metres it lies toward the right ear, times its level. Its gain is
  the level in mono, level × √(1 − 0.96 × side) on the left, and level × √(1 + 0.96 × side) on the
  right.
- **Gains glide** to their new values in 20 ms, so nothing clicks. An object that gains a voice starts
  at its gains. So in each frame, move the listener and place the objects before you `move` them.
- **An object that's out of range,** being farther from the listener than its range, has gains of 0.
  It's silent and makes no noises, even for a creature beside it. Its surfaces go on as usual, and it
  may have a voice, which costs as much as any other. But when they run out, it loses to any object
  that's in range, even a silent one. Nothing fades toward the edge, and `loudness_at` takes no notice
  of the range.
- **Crossing the range** is instant if the object is too faint to hear. That's when the root of the
  sum of the squares of its tones' amplitudes is under 0.0001, at level 1 and with each tone's gain
  counted. Otherwise it's a glide. So one that's ringing aloud as it leaves, by moving or by a change
  of range, fades for 20 ms, and its slips meanwhile are noises at full strength. Bringing it into
  range and out again between two samples doesn't restart that fade.
- **An object that slipped out of range** may be heard ringing when it comes in, with no noise for
  that slip.
- **A noise** is one slip: its `object`, its `sample` on the mixer's count, and its `loudness`, which
  is the jump that it made, or would have made, in the mono audio. A squeal is hundreds of them a
  second, and each is only its own jump, however the ringing builds up. So a squeal that builds to
  full scale can be quieter to a creature than one that stays faint. A noise's `strength` is its
  loudness at level 1, and its `place` is the one that its object had then, or else the listener's.
  `loudness_at(place)` says how loud it is to a creature there.
- **When voices run out,** the quietest object is dropped, which may be the one that's asking. It
  makes no noises until it has a voice again, and it asks each time that it's moved. So call `move`
  for each moving object in every frame. Each call is judged by itself, so move those that have a
  voice first. Otherwise one may be cut off on the strength of its last frame's motion. Objects are
  judged at their level for the listener, so one that's far from the player may be dropped, and make
  no noises, though a creature is beside it.
- **Without a voice,** an object's strain still follows its motion, though it may differ from the
  plain version's by rounding. If it has gone far enough to slip by its next `move`, that slip is
  lost. It makes no sound and no noise, but gives the new grip that a heard slip would. The object goes
  on from the strain that it gathered beyond that slip, with no slide. If that's more than its new grip
  holds at the same pressure, it goes on from no strain, and its grip still changes only once.
- **A sway that turns back within rounding of a slip** may slip in a crowd, and not alone. At the
  slowest speeds, rounding can be a tenth of the way to a slip.
- **An object that's trembling,** having turned back twice without a slip, counts as ever quieter.
  Once it has spent a second in motion like that, its motion counts for nothing from its next `move`,
  and it's only as loud as its ringing. Time at rest neither adds to that second nor restarts it. It
  may still take a voice that's free or out of range, and it counts in full again once it has gone far
  enough to slip. So in a crowd, such an object can lose its first slip. One that does go on slipping,
  but trembles in between, may take a voice and lose it again before each slip.
- **How loud an object counts** is partly an estimate, which leaves out how one slip's ringing adds
  to the next one's, or cancels it. So among fast squeals, or materials that are smooth and ring
  long, the one that's dropped can be much the louder. In steady motion at 48 kHz, it has been
  louder by 11 dB among the stock materials, 27 dB with the gate above, and 37 dB with a smooth tone
  that rings for 2 seconds.
- **An object's name is for its own mixer.** Another mixer may take it for one of its own objects.

## The demo
    stet build demo/main.stet -o tmp/demo && tmp/demo tmp/house.wav

This writes nine seconds of stereo, in which the player walks past a door, a board and a rope, and
prints which of them woke the creature in the cellar.

## Speed
    stet build bench/storm.stet -o tmp/storm && time tmp/storm 10
    stet build bench/main.stet -o tmp/bench && tmp/bench

The first plays ten minutes of a large house in a storm, with 2000 objects on 256 voices, and takes
about 2.4 seconds. The second gives this table, which is the share of one core of a 3.4 GHz EPYC that
`move` and `render_with` took, at 48 kHz. The plain version took 8% for 256 voices. On x86-64, expect
it to be far slower without AVX2.

| Objects | Voices | AVX-512 | AVX2 |
|-:|-:|-:|-:|
| 64 | 64 | 0.13% | 0.2% |
| 256 | 256 | 0.4% | 0.7% |
| 2000, in the storm | 256 | 0.4% | 0.7% |
| 2000, mostly moving | 256 | 0.7% | 1.1% |
| 2048 | 2048 | 3.5% | 5.8% |

About two thirds of the storm's time goes to ringing the tones of the objects that have a voice, so
materials with fewer tones cost less. A voice takes about 530 bytes and an object about 100. A material
takes 17, and 12 for each tone, and objects of the same material usually share those.

Those times are for mono, with nothing placed. `tmp/storm 10 256 stereo` plays the storm in stereo,
with everything placed and a walking listener. On a Xeon, that took about 1.8 times as long with
AVX-512, and 1.9 times with AVX2. Once objects are placed, mono costs more too, though less than
stereo.

## What's proved
The *plain version* runs one object, one sample at a time. It's in engine/rubbing.stet, ringing.stet,
gliding.stet and playing.stet, and most of the claims are in engine/mixers.stet. Of the audio itself,
only the final silence is proved. The rest of this list is about noises, voices, tones and gains.

- **Nothing stops a game in its audio callback.** `move`, `place`, `move_listener`, `set_range` and
  `remove` never panic. The first four and `render_with` always end. No index or sum in the package
  can fail. Its only two panics are for a mixer that's asked for 2^32 objects, tones or voices, or for
  its 2^63rd sample.
- **`move`, `place`, `move_listener`, `set_range` and `render_with` never allocate** or free memory.
  Nor do `Place`, `Direction` and `loudness_at`.
- **`Mixer`, `move`, `add`, `place`, `set_range`, `Place` and `Direction` fail exactly when** the object
  is unknown or a number is outside the limits above, and then change nothing.
- **An object with a voice makes the plain version's noises, whatever the block size, in mono or
  stereo.** Each slip that has any loudness, even too little to show in the audio, is reported once,
  in order, with its object, sample, loudness, strength and place. Nothing else is. A block also leaves
  each voice's surfaces, tones and gains as the plain version does, and frees the same voices at the
  same samples.
- **A voice's tones are struck by just its own slips,** at their samples and sizes.
- **A noise's loudness at a place** is its strength times its level from there.
- **A dropped, removed or resting object alerts nobody,** in `render` or in `render_with`.
- **Once no object has had a voice for 2 ms, every sample is exactly zero,** in mono or in both ears,
  even in the middle of a block. A free voice has no tones left. Only dropping or removing an object
  starts the 2 ms glide to zero.
- **`place`, `move_listener` and `set_range` drop nobody,** and leave every object's surfaces and tones
  as they were. Moving the listener keeps its range.
- **Gains follow the object's place and the listener.** A voice starts at its gains, and glides to new
  ones, unless it crosses the range while too faint to hear. A glide begins where the gains are, and
  changes none by more than 0.01 in a sample. A call that gives it the same gains doesn't restart it,
  and a fade that's interrupted between two samples goes on from where it was.
- **An object that's out of range never takes a voice from another,** and counts as having no loudness.
  One that's in range heads for the gains that it would with no range.
- **No object in range is dropped or refused a voice while one that's out of range has one.**
- **An object that has been out of range at every sample for 20 ms makes no noises,** whatever is
  called between those samples. engine/range_laws.stet proves this a call at a time: a fade is at most
  20 ms, no call adds to it, each sample uses it up, and no noise comes after it.
- **When voices run out, the one that counts as quietest is dropped.** `move` gives a newcomer a
  free voice if there is one. Otherwise it takes the voice that's quietest at that moment, if and
  only if that's quieter than the newcomer. Loudness is as NOTES.md defines it, at the level that
  each is heading for and with out of range as the least, and isn't proved to match what's heard.
- **An object that's counted as having trembled for a second drops nobody in range** when it's moved,
  and is then only as loud as its ringing.
- **One object doesn't disturb another.** Apart from that dropping, `add`, `move` and `remove` leave
  every other object's voice, surfaces and tones as they were. No object has two voices, and no two
  share one.
- **An object that loses its voice goes on with the strain and the motion that it had.** Its next
  `move` adds all the strain since then in one sum. Turning back undoes strain as it does with a voice,
  and rest keeps it.
- **A lost slip changes an object's grip just as a heard one does,** once, and leaves it the strain
  that's described above.
- **An object keeps its own material** from its `add` to its `remove`, and that's what its voice
  plays. It starts with no strain and no place, whatever was removed before it.

What's said of `render_with` is proved for `F32` and `Stereo`, with the closures that this package,
proved.stet and the benchmark pass it. Whether your own closure panics, ends or allocates is up to you.
Running out of memory, in `Mixer`, `add`, `remove` or `render`, isn't covered.

## What's only tested
- **Adding up the audio, and multiplying it by each ear's gains.** Tests show that the audio matches a
  second plain version (tests/plain.stet) to 0.0001, in mono and in each ear, with the same noises.
  It's the same, bit for bit, whatever the block size, and whichever earlier blocks were stereo. No
  leap of an object or the listener makes it click. While nothing is placed and no voice is cut off,
  it can be rebuilt from the noises and the materials alone, and a noise's loudness is the jump that
  it made.
- **That a removed object stays unknown,** and its name is never taken for a later object's.
- **That an object without a voice keeps its place** while objects are moved or removed.
- **That an object out of range adds exact zeros to the audio,** in mono and in both ears, after its
  20 ms, even if it's cut off as it fades. So is that crossing the range doesn't click. NOTES.md has
  an open question on one that's cut off just before it leaves.
- **That an object at rest does fade.** It's proved to be silenced and freed once it's faint enough.
  That every allowed tone shrinks, and that the longest ring ends, is tested.
- **A dropped voice's glide to zero** in each ear, and that it then leaves no trace in the audio while
  others play on.
- **The formulas that the claims share with the code:** a tone's pitch and decay, a material's total
  gain, scaling the right ear's direction to a length of 1, and the estimate of how loud a motion
  will be. For the stock materials at five speeds, one
  pressure and 8000 Hz, an object that would sound 3 dB louder gets the voice. That isn't so of all.
- **Counting a trembling object's second,** with a voice or without, so that it gives way on time to
  one that can be heard, while one that rattles aloud or gets going doesn't.
- **That a sway which is silent alone is silent in a crowd.** How close that one sum comes to adding
  each sample's strain isn't proved.
- **That the audio is always finite.**
- **The built vector code,** which is compared with the plain version, with up to 2048 voices. Four
  minutes of the storm have to give fixed digests of audio and noises, with 256 voices and with 2000.
  With 2000, no slip is lost, and the mono digests are those from before there were places. The stereo
  storm has its own.
- **That a game can add the package** and release the example above, or an audio callback, without
  proving the engine again. That takes two minutes, so run `sh slow/import.sh` by hand.
