# Reviews

## 2027-01-08, at dc58407
**What I tried,** through a built caller. 1000 random games matched a model of my own in audio, noises
and who has a voice. They had 8000 to 192,000 Hz, 0 to 513 voices, mixed mono and stereo blocks, places,
ranges, removals and bad numbers. The longest rings, at the lowest and highest pitches, end in exact
zeros. 200,000 objects on 100,000 voices take seconds. The demo and slow/import.sh work. I also tried
the gaps that README.md and NOTES.md name, and found one bug.

### Bug: an object that's out of range can alert creatures forever, while the audio is exact zeros
**Input.** At 48,000 Hz with one voice, set a range of 10. Add a stock door, place it at (0, 0, 9.9),
move it at speed 0.4 and pressure 1, and render 4800. Then the door and the listener travel together,
as on a train. In each frame f from 0, in the order that README.md gives:
1. Move the listener to (0, 0, f / 8), with its right ear along (1, 0, 0).
2. Place the door at (0, 0, f / 8 + 10.0625).
3. Move the door as before, and render one mono block.

**The right answer** is 5 noises, all in the first 20 ms, and then none. The door is 10.0625 metres off
at every one of those samples. The ticket says that it "makes no noises", README.md allows "20 ms more",
and SPEC.md and rule 2 have a creature hear only what the player heard.

**What it did** in a minute:

| Block | Noises | Of those, in blocks of exact zeros | The last one |
|-:|-:|-:|-|
| 800 | 255 | 18 | after 0.93 s |
| 128 | 11,874 | 11,419 | still coming, at 223 a second |

The audio is under 0.000001 after 0.2 s, and exactly zero after 1.8 s. The late noises have a loudness
of 1.4e-45, but their full strength, so `loudness_at` beside the door is about 0.2. That's four times
what wakes the demo's creature. With steps 1 and 2 swapped, it gives the right 5.

It needs no travel. Leave the door at (0, 0, 20), start with a range of 40, and in each frame set the
range to 40 and then to 10, as a default and an override. Blocks of 128 give the same 11,874 noises.
With 256 such doors, those blocks also took 15 to 20 times as long to render, for about 0.4 s.

NOTES.md says that each such call starts a new 20 ms. That doesn't allow noises that aren't in the audio.

### For the owner to decide
The program follows its rules in each of these, but they could hurt a game. All are at 48,000 Hz.
- **A jittery door loses slip after slip to a crowd that nobody can hear.** Take 8 voices, a range of
  40, a stock door with no place, and eight stock ropes at (0, 0, 60). In each frame of 800, move the
  ropes at speed 0.4, and then the door at 0.02, -0.018 and 0 in turn, all at pressure 1. In 30 s the
  door makes 15 noises alone, and 1 beside the silent ropes. It trembles for over a second before each
  slip, so it counts for nothing, and loses the tie. README.md warns only of a lost "first slip".
  Should an object that's in range always beat one that isn't?
- **The player can hear ringing that no creature heard.** With a range of 10, place an object at
  (0, 0, 10.5), with roughness 0.05 and one tone (620 Hz, decay 2, gain 0.5). Move it at speed 0.4 and
  pressure 1 for 4800 samples, stop it, and step a metre toward it. The audio reaches 0.12, and there's
  never a noise.
- **The open question in NOTES.md.** With a range of 10, a squealing door that's sent 5000 metres off
  makes 5 more noises, at full strength and at its new place.
- **A bad sample rate stops the game.** `Mixer(7999, …)`, with a rate that's read at run time, panics.
  Rule 6 says that a bad number is refused.

Two gaps that you've already accepted are still there. The dropped object can be much the louder (by
20 dB in my try), and `remove` with another mixer's object can remove one of this mixer's.

### What's called proved
In a scratch copy, I made three slips at once, and all 450 claims were still proved. `remove` let a
removed object's name be given out again, `remove` took away another object's place, and the vector
code gave the left ear the right ear's gain. No claim says that a glide ends, either.

## 2027-01-08, a second review, at 286d918
**What I tried,** through built callers. The first review compared the program with its rules, so I
looked for the harms that the earlier tickets forbid. I set about 2300 smooth sways against an eased
door, and tried muted tones, the faintest rings, the slowest speeds, and speeds that meet a tone's
pitch. That found two bugs. The code hasn't changed, so the first review's is still open too.

These held. The storm has the same digests with AVX-512 and with AVX2. Builds from before ranges and
before places give them too, in about the same time. A game can key a Map by `Object`, render into a
16-bit sample type of its own, and copy a mixer and get the same noises from the copy.

### Bug: a rope that sways in silence can keep taking a door's voice, and never gives way
**Input.** At 48,000 Hz with one voice, add a stock rope and then a stock door. In each frame f from 0,
move the rope at speed 0.012 × sin(π × f / 15) and pressure 0.5, move the door at speed 0.002 and
pressure 0.7, and render 800. Move whichever has the voice first, as README.md says.

**The right answer** is that the door has the voice after a second or so, and makes nearly all its
noises. Rule 4 says that an object that has trembled in silence for a second "doesn't keep or take a
voice from one that I can hear", and SPEC.md drops the quietest. With a voice to itself, this rope
slips once, in frame 13, and never again. It gets nowhere, and it turns back 3% past its first slip,
which isn't rounding.

**What it did:**

| Time | The rope's noises | Times it took the voice | The door's noises | Those with a voice each |
|-|-:|-:|-:|-:|
| 1 minute | 0 | 240 | 42 | 131 |
| 10 minutes | 0 | 2400 | 253 | 1431 |

The rope had the voice after two frames in three. Top speeds from 0.0118 to 0.0124 do the same, while
at 0.0116 or 0.0126 the rope gives way, and the door makes at least 128 of its 131. With a top speed of
0.014 and the door at 0.004, the door makes 25 of its 264. A swaying door or floorboard can do it too.

NOTES.md lets a lost slip end a tremor, so by the letter this rope is never "trembling". I count it
because it's the harm that the ticket in 82d2438 asked to end: a silent sway keeps an eased door from
being heard. A cure may need the owner to change one of that ticket's rules.

### Smaller bug: a muted tone lets a silent object sound, and alert creatures, from out of range
**Input.** At 48,000 Hz with one voice, set a range of 10. Add an object with roughness 0 and two tones,
(700 Hz, decay 0.01, gain 0.5) and (300 Hz, decay 10, gain 0). Place it at (0, 0, 1), move it at speed
0.4 and pressure 1, and render 4800. Stop it, and render 480,000, of which the last 9.9 s are exact
zeros. Place it at (0, 0, 5000), move it as before, and render 4800.

**The right answer** is zeros and no noises, as it is without the muted tone. The ticket says that an
object out of range is "silent" and "makes no noises". NOTES.md allows 20 ms more only to avoid a
click, and says that one "whose tones are all silent" crosses at once.

**What it did.** The audio reached 0.29, and there were 7 noises, each of strength 0.32.

### For the owner to decide
- **A squeal at full scale can be quieter to a creature than a faint one.** At 48,000 Hz, move
  README.md's gate at pressure 0.7 for half a second. At speed 0.718 its ringing builds up to 1.04, and
  its loudest noise is 0.0495, which wouldn't wake the demo's creature. At speed 1 the audio reaches
  only 0.079, but a noise of 0.061 would. A noise's loudness is its own jump, as README.md says. Is
  that enough for a creature to "hear exactly what the player heard"?
- **NOTES.md's open question covers objects that nobody can hear ringing.** Use a stock door in the
  smaller bug, and stop it for just 0.2 s, by when its audio is under 0.0000003. Pushed 5000 metres off,
  it bursts out at 0.14, with 5 noises. After 0.3 s it's silent. A game that reuses objects could meet
  this.
- **"But for rounding" can be a tenth of the way to a slip,** at the slowest speeds. At 192,000 Hz and
  pressure 1, a stock rope first slips after 36.0 s at speed 0.000114, and after 29.9 s at 0.000115.
  At the first speed, and moved 60 times a second, one that turns back after 34.5 s is silent alone.
  If it has no voice for its first 30 s, it makes a noise at 33.1 s.
