# creaks
This Stet package makes the sound of creaking doors, floorboards and ropes from a game's motion. In
each frame, you tell it how fast each object is moving and how hard it's pressed. It gives you back
the audio, and a list of the noises in that audio, so that a lurking creature can hear what the player
heard. A door that's eased open pops and groans, and one that's flung squeals.

## Making a door creak
Add the package to your game with `stet add PATH/TO/THIS/FOLDER game/creaks`. This program eases a
door open for a second, while the player walks toward it and a creature listens from behind it.

```stet
import game/creaks { Direction, Mixer, Place, Stereo }

fn main() {
  var mixer = Mixer(48_000, voices: 64)
  door = mixer.add(creaks.door)  // There's also creaks.floorboard and creaks.rope.
  mixer.place(door, Place(1.0, 0.0, 2.0))
  creature = Place(1.0, 0.0, 5.0)

  var audio = [Stereo {}; 800]  // One frame, at 60 a second. For mono, use [F32(0); 800].
  for frame in 0..60 {
    mixer.move_listener(Place(0.0, 0.0, F32(frame) / 60.0), right_ear: Direction(1.0, 0.0, 0.0))
    mixer.move(door, speed: 0.005, pressure: 0.7)
    for noise in mixer.render(edit audio) {
      loudness = noise.loudness_at(creature)
      Console.print("The creature hears {loudness.to_fixed(4)} at sample {noise.sample}.")
    }

    // Send `audio` to the speakers here.
  }
}
```

It prints a line for each pop of the door. Your game decides how loud a noise has to be to wake the
creature.

```text
The creature hears 0.0045 at sample 8735.
The creature hears 0.0046 at sample 17699.
The creature hears 0.0045 at sample 26457.
The creature hears 0.0047 at sample 35456.
The creature hears 0.0047 at sample 44622.
```

## How it works
While an object's surfaces are stuck together, its motion builds up *strain*, as if it were winding
a spring. When the strain is more than their *grip* can hold, the surfaces *slip*. A slip strikes the
object's *tones*, which ring and then die away. The surfaces slide for half a millisecond, and catch
again with a new grip. Each slip that's heard is reported to you as a *noise*.

An object needs a *voice* in order to sound, and a mixer has as many voices as you ask for. An object
gets one when you move it, and gives it back once it's at rest and silent. When the voices run out,
the quietest object is *dropped*, which means that it goes without.

The *listener* is the player's ears. The audio is what's heard at the listener's place.

## What every game needs
In each frame, make your calls in this order.
1. Move the listener, and place the objects. An object that gains a voice then starts at the right
   loudness.
2. Call `move` for every object that's moving, and for any that has just stopped. A dropped object
   asks for a voice again only when it's moved. Move those that have a voice first, since each call is
   judged by itself, and one might otherwise be dropped on the strength of its last frame's motion.
3. Render the audio, and pass its noises to your creatures.

| Call | What it does |
|-|-|
| `Mixer(sample_rate, voices)` | It makes a mixer, at 8000 to 192,000 Hz. `voices` is the most objects that can sound at once. Any other rate, or a negative number of voices, fails with a `BadMixer`, which is `sample_rate` or else `voices`. |
| `add(material)` | It adds an object, and returns its name in this mixer. You can add more objects than there are voices. |
| `move(object, speed, pressure)` | It sets the object's motion until the next `move`. Speed is from -1 to 1, and pressure from 0 to 1, and if either is 0 the object is at rest. Any other number fails, so scale and clamp what your physics gives you. |
| `place(object, place)` | It gives the object a place, or takes that away with `none`. Like `move`, it fails for an object that's been removed. |
| `move_listener(place, right_ear)` | It sets the listener's place, and the direction of its right ear. They start as (0, 0, 0) and (1, 0, 0). |
| `set_range(metres)` | It gives the listener a range, from 1 to 100,000, or takes it away with `none`. Any other number fails with `BadRange`. The listener starts with none, and keeps its range when it's moved. |
| `render(edit audio)` | It fills a block of any size with audio, which isn't clipped, and returns its noises, earliest first. A block of `F32`s is mono, and one of `Stereo` pairs is stereo. Each pair counts as one sample, and any block may be either. |
| `render_with(edit audio, hear)` | It does the same for an audio callback. It passes each noise to a closure, and doesn't allocate. |
| `remove(object)` | It forgets an object, and cuts off its sound. |
| `has_voice(object)`, `now` | They say whether an object has a voice, and how many samples have been rendered. |

### Noises
A noise has the `object` that slipped, and the `sample` at which it did, counting from the mixer's
first. Its `loudness` is the jump that it made in the mono audio, or would have made if the block was
stereo. Its `strength` is its loudness within a metre of it. Its `place` is the one that its object
had then, or else the listener's. `loudness_at(place)` says how loud it is to a creature there.

An object that has no voice makes no noises, so a dropped object never alerts a creature.

### Materials
You can describe your own material, and pass it to `add` in place of a stock one.

```stet
const gate = creaks.Material {
  roughness: 0.05,
  tones: [
    creaks.Tone { hertz: 620.0, decay: 0.4, gain: 0.05 },
    creaks.Tone { hertz: 1710.0, decay: 0.2, gain: 0.03 },
  ],
}
```

Its `roughness` is from 0, which sings, to 1, which crackles, and it has one to six tones. A tone has
a pitch in `hertz` from 20 to under half the sample rate, a `decay` of 0.001 to 10 seconds in which it
falls by 60 dB, and a `gain` from 0 to 1.

### Places
A place is `Place(x, y, z)`, in metres, which fails unless each is from -100,000 to 100,000.
`Direction(x, y, z)` fails unless its length is from 0.5 to 2, which is otherwise ignored. An object
starts with no place, and is then always where the listener is.

An object's *level* is 1 within a metre of the listener, and beyond that 1 divided by its distance.
Its *side* is how many metres it lies toward the right ear, times its level. Its sound is multiplied
by its *gains*, which are the level in mono, level × √(1 − 0.96 × side) on the left, and
level × √(1 + 0.96 × side) on the right.

Nothing clicks when things change. An object that gains a voice starts at its gains, and they *glide*
to any new values in 20 ms. When an object is dropped or removed, its sound is brought down to zero in
about 2 ms, which is its *cut-off*.

## Giving the listener a range
An object that's farther from the listener than its range is *out of range*, and has gains of 0. It's
silent and makes no noises, even for a creature beside it. The range makes nothing quieter as it
nears the edge, and `loudness_at` takes no notice of it.

The surfaces of such an object go on as usual, and it may have a voice, which costs as much as any
other. But when the voices run out, it loses to any object that's in range, even a silent one.

An object glides as it crosses the range. So one that's ringing aloud as it leaves, by moving or by a
change of range, *fades* for 20 ms, and its slips meanwhile are noises at full strength. Bringing it
into range and out again between two samples doesn't restart that fade.

An object that's too faint to hear crosses at once. That's when the root of the sum of the squares of
its tones' amplitudes is under 0.0001, at level 1 and with each tone's gain counted.

## When voices run out
The object that's dropped may be the one that's asking for a voice. Objects are judged at their level
for the listener, so one that's far from the player may be dropped, and make no noises, though a
creature is beside it.

Without a voice, an object's strain still follows its motion. If it has gone far enough to slip by its
next `move`, that slip is *lost*. It makes no sound and no noise, but gives the new grip that a heard
slip would. The object goes on from the strain that it gathered beyond that slip, with no slide. If
that's more than its new grip holds at the same pressure, it goes on from no strain, and its grip
still changes only once.

An object that has turned back twice without a slip is *trembling*, and counts as ever quieter. Once
it has spent a second in motion like that, its motion counts for nothing from its next `move`, and
it's only as loud as its ringing. Time at rest neither adds to that second nor restarts it. It may
still take a voice that's free or out of range, and it counts in full again once it has gone far
enough to slip.

## Limits that few games meet
- **The object that's dropped can be much the louder.** How loud an object counts is partly an
  estimate, which leaves out how one slip's ringing adds to the next one's, or cancels it. That matters
  among fast squeals, or materials that are smooth and ring long. In steady motion at 48 kHz, the one
  that's dropped has been louder by 11 dB among the stock materials, 27 dB with the gate above, and
  37 dB with a smooth tone that rings for 2 seconds.
- **A loud squeal can be quieter to a creature than a faint one.** A squeal is hundreds of noises a
  second, and each is only its own jump, even if the ringing builds up to full scale.
- **A trembling object can lose its first slip in a crowd.** One that does go on slipping, but
  trembles in between, may take a voice and lose it again before each slip.
- **A sway that turns back within rounding of a slip may slip in a crowd, and not alone.** Strain
  that's gathered without a voice is rounded differently. At the slowest speeds, rounding can be a
  tenth of the way to a slip.
- **An object that slipped out of range may be heard ringing when it comes in,** with no noise for
  that slip.
- **An object that's cut off just before it leaves the range can leave a trace after 20 ms.** That
  happens only while other voices keep being cut off less than 2 ms apart. The trace is over 85 dB
  down, and makes no noise.
- **An object's name is for its own mixer.** Another mixer may take it for one of its own objects.

NOTES.md has the finer rules, such as who wins a tie.

## The demo
This writes nine seconds of stereo, in which the player walks past a door, a board and a rope, and
prints which of them woke the creature in the cellar.

    stet build demo/main.stet -o tmp/demo && tmp/demo tmp/house.wav

## Speed
Each voice runs in one SIMD lane. These two programs time the package.

    stet build bench/storm.stet -o tmp/storm && time tmp/storm 10
    stet build bench/main.stet -o tmp/bench && tmp/bench

The first plays ten minutes of a large house in a storm, with 2000 objects on 256 voices, and takes
about 2.4 seconds. The second gives this table, which is the share of one core of a 3.4 GHz EPYC that
`move` and `render_with` took, at 48 kHz. A version that runs one object at a time took 8% for 256
voices. On x86-64, expect the package to be far slower without AVX2.

| Objects | Voices | AVX-512 | AVX2 |
|-:|-:|-:|-:|
| 64 | 64 | 0.13% | 0.2% |
| 256 | 256 | 0.4% | 0.7% |
| 2000, in the storm | 256 | 0.4% | 0.7% |
| 2000, mostly moving | 256 | 0.7% | 1.1% |
| 2048 | 2048 | 3.5% | 5.8% |

About two thirds of the storm's time goes to ringing the tones of the objects that have a voice, so
materials with fewer tones cost less. A voice takes about 530 bytes and an object about 100. A material
takes 17, and 12 for each tone, and objects of the same material usually share those.

Those times are for mono, with nothing placed. `tmp/storm 10 256 stereo` plays the storm in stereo,
with everything placed and a walking listener. On a Xeon, that took about 1.8 times as long with
AVX-512, and 1.9 times with AVX2. Once objects are placed, mono costs more too, though less than
stereo.

## What's proved
The compiler proves each of these for every input. Some compare the package with a *plain version*,
which runs one object, one sample at a time. Of the audio itself, only the final silence is proved.
The rest of this list is about noises, voices, tones and gains.

The plain version is in engine/rubbing.stet, ringing.stet, gliding.stet and playing.stet. Most of the
claims are in engine/mixers.stet, rendering.stet and range_laws.stet.

- **Nothing stops a game in its audio callback.** `move`, `place`, `move_listener`, `set_range` and
  `remove` never panic. The first four and `render_with` always end. No index or sum in the package
  can fail. Its only two panics are for a mixer that's asked for 2^32 objects, tones or voices, or for
  its 2^63rd sample.
- **`move`, `place`, `move_listener`, `set_range` and `render_with` never allocate** or free memory.
  Nor do `Place`, `Direction` and `loudness_at`.
- **`Mixer`, `move`, `add`, `place`, `set_range`, `Place` and `Direction` fail exactly when** the object
  is unknown or a number is outside the limits above, and then change nothing.
- **An object with a voice makes the plain version's noises, whatever the block size, in mono or
  stereo.** Each slip that has any loudness, even too little to show in the audio, is reported once,
  in order, with its object, sample, loudness, strength and place. Nothing else is. A block also leaves
  each voice's surfaces, tones and gains as the plain version does, and frees the same voices at the
  same samples.
- **A voice's tones are struck by just its own slips,** at their samples and sizes.
- **A noise's loudness at a place** is its strength times its level from there.
- **A dropped, removed or resting object alerts nobody,** in `render` or in `render_with`.
- **Once no object has had a voice for 2 ms, every sample is exactly zero,** in mono or in both ears,
  even in the middle of a block. A free voice has no tones left. Only dropping or removing an object
  starts a cut-off.
- **`place`, `move_listener` and `set_range` drop nobody,** and leave every object's surfaces and tones
  as they were. Moving the listener keeps its range.
- **Gains follow the object's place and the listener.** A voice starts at its gains, and glides to new
  ones, unless it crosses the range while too faint to hear. A glide begins where the gains are, and
  changes none by more than 0.01 in a sample. A call that gives it the same gains doesn't restart it,
  and a fade that's interrupted between two samples goes on from where it was.
- **An object that's out of range never takes a voice from another,** and counts as having no loudness.
  One that's in range heads for the gains that it would with no range.
- **No object in range is dropped or refused a voice while one that's out of range has one.**
- **An object that has been out of range at every sample for 20 ms makes no noises,** whatever is
  called between those samples. engine/range_laws.stet proves this a call at a time: a fade is at most
  20 ms, no call adds to it, each sample uses it up, and no noise comes after it.
- **When voices run out, the one that counts as quietest is dropped.** `move` gives a newcomer a
  free voice if there is one. Otherwise it takes the voice that's quietest at that moment, if and
  only if that's quieter than the newcomer. Loudness is as NOTES.md defines it, at the level that
  each is heading for and with out of range as the least, and isn't proved to match what's heard.
- **An object that's counted as having trembled for a second drops nobody in range** when it's moved,
  and is then only as loud as its ringing.
- **One object doesn't disturb another.** Apart from that dropping, `add`, `move` and `remove` leave
  every other object's voice, surfaces and tones as they were. No object has two voices, and no two
  share one.
- **An object that loses its voice goes on with the strain and the motion that it had.** Its next
  `move` adds all the strain since then in one sum. Turning back undoes strain as it does with a voice,
  and rest keeps it.
- **A lost slip changes an object's grip just as a heard one does,** once, and leaves it the strain
  that's described above.
- **An object keeps its own material** from its `add` to its `remove`, and that's what its voice
  plays. It starts with no strain and no place, whatever was removed before it.

What's said of `render_with` is proved for `F32` and `Stereo`, with the closures that this package,
proved.stet and the benchmark pass it. Whether your own closure panics, ends or allocates is up to you.
Running out of memory, in `Mixer`, `add`, `remove` or `render`, isn't covered.

## What's only tested
Tests check each of these, but no proof covers them.

- **The tones are added up, and multiplied by each ear's gains, correctly.** The audio matches a
  second plain version (tests/plain.stet) to 0.0001, in mono and in each ear, with the same noises.
  It's the same, bit for bit, whatever the block size, and whichever earlier blocks were stereo. No
  leap of an object or the listener makes it click. While nothing is placed and no voice is cut off,
  it can be rebuilt from the noises and the materials alone, and a noise's loudness is the jump that
  it made.
- **A removed object stays unknown,** and its name is never taken for a later object's.
- **An object without a voice keeps its place** while objects are moved or removed.
- **An object out of range adds exact zeros to the audio,** in mono and in both ears, after its 20 ms,
  even if it's cut off as it fades. The limits above have the one exception. Crossing the range
  doesn't click.
- **An object at rest does die away.** It's proved to be silenced and freed once it's faint enough.
  That every allowed tone shrinks, and that the longest ring ends, is tested.
- **A dropped voice's cut-off goes to zero in each ear,** and then leaves no trace in the audio while
  others play on.
- **The formulas that the claims share with the code are right.** Those are a tone's pitch and decay, a
  material's total gain, scaling the right ear's direction to a length of 1, and the estimate of how
  loud a motion will be. For the stock materials at five speeds, one pressure and 8000 Hz, an object
  that would sound 3 dB louder gets the voice. That isn't so of all.
- **A trembling object's second is counted correctly,** with a voice or without, so that it gives way
  on time to one that can be heard, while one that rattles aloud or gets going doesn't.
- **A sway that's silent alone is silent in a crowd.** Without a voice, its strain is added up in one
  sum, and how close that comes to adding each sample's isn't proved.
- **The audio is always finite.**
- **The built vector code agrees with the plain version,** with up to 2048 voices. Four minutes of the
  storm have to give fixed digests of audio and noises, in mono and in stereo, with 256 voices and
  with 2000. With 2000, no slip is lost.
- **A game can add the package** and release the example above, or an audio callback, without proving
  the engine again. That test takes two minutes, so run `sh slow/import.sh` by hand.
