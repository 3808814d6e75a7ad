# Reviews

## 2027-01-08, at dc58407
**What I tried,** through a built caller. 1000 random games matched a model of my own in audio, noises
and who has a voice. They had 8000 to 192,000 Hz, 0 to 513 voices, mixed mono and stereo blocks, places,
ranges, removals and bad numbers. The longest rings, at the lowest and highest pitches, end in exact
zeros. 200,000 objects on 100,000 voices take seconds. The demo and slow/import.sh work. I also tried
the gaps that README.md and NOTES.md name, and found one bug.

### Bug: an object that's out of range can alert creatures forever, while the audio is exact zeros
**Input.** At 48,000 Hz with one voice, set a range of 10. Add a stock door, place it at (0, 0, 9.9),
move it at speed 0.4 and pressure 1, and render 4800. Then the door and the listener travel together,
as on a train. In each frame f from 0, in the order that README.md gives:
1. Move the listener to (0, 0, f / 8), with its right ear along (1, 0, 0).
2. Place the door at (0, 0, f / 8 + 10.0625).
3. Move the door as before, and render one mono block.

**The right answer** is 5 noises, all in the first 20 ms, and then none. The door is 10.0625 metres off
at every one of those samples. The ticket says that it "makes no noises", README.md allows "20 ms more",
and SPEC.md and rule 2 have a creature hear only what the player heard.

**What it did** in a minute:

| Block | Noises | Of those, in blocks of exact zeros | The last one |
|-:|-:|-:|-|
| 800 | 255 | 18 | after 0.93 s |
| 128 | 11,874 | 11,419 | still coming, at 223 a second |

The audio is under 0.000001 after 0.2 s, and exactly zero after 1.8 s. The late noises have a loudness
of 1.4e-45, but their full strength, so `loudness_at` beside the door is about 0.2. That's four times
what wakes the demo's creature. With steps 1 and 2 swapped, it gives the right 5.

It needs no travel. Leave the door at (0, 0, 20), start with a range of 40, and in each frame set the
range to 40 and then to 10, as a default and an override. Blocks of 128 give the same 11,874 noises.
With 256 such doors, those blocks also took 15 to 20 times as long to render, for about 0.4 s.

NOTES.md says that each such call starts a new 20 ms. That doesn't allow noises that aren't in the audio.

### For the owner to decide
The program follows its rules in each of these, but they could hurt a game. All are at 48,000 Hz.
- **A jittery door loses slip after slip to a crowd that nobody can hear.** Take 8 voices, a range of
  40, a stock door with no place, and eight stock ropes at (0, 0, 60). In each frame of 800, move the
  ropes at speed 0.4, and then the door at 0.02, -0.018 and 0 in turn, all at pressure 1. In 30 s the
  door makes 15 noises alone, and 1 beside the silent ropes. It trembles for over a second before each
  slip, so it counts for nothing, and loses the tie. README.md warns only of a lost "first slip".
  Should an object that's in range always beat one that isn't?
- **The player can hear ringing that no creature heard.** With a range of 10, place an object at
  (0, 0, 10.5), with roughness 0.05 and one tone (620 Hz, decay 2, gain 0.5). Move it at speed 0.4 and
  pressure 1 for 4800 samples, stop it, and step a metre toward it. The audio reaches 0.12, and there's
  never a noise.
- **The open question in NOTES.md.** With a range of 10, a squealing door that's sent 5000 metres off
  makes 5 more noises, at full strength and at its new place.
- **A bad sample rate stops the game.** `Mixer(7999, …)`, with a rate that's read at run time, panics.
  Rule 6 says that a bad number is refused.

Two gaps that you've already accepted are still there. The dropped object can be much the louder (by
20 dB in my try), and `remove` with another mixer's object can remove one of this mixer's.

### What's called proved
In a scratch copy, I made three slips at once, and all 450 claims were still proved. `remove` let a
removed object's name be given out again, `remove` took away another object's place, and the vector
code gave the left ear the right ear's gain. No claim says that a glide ends, either.
