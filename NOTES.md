# Notes

## Open questions
- **What is "the quietest" when an object has only just begun to move?** It has made no sound yet,
  so by its sound alone it would always be the next to go. Here an object's loudness is the greater
  of how hard it's ringing and how hard its present motion would keep it ringing, on average. The
  object that asks for a voice is judged with the rest, and loses a tie.
- **Is the estimate of a motion's loudness good enough?** It adds up the slips' energies, as if their
  ringing never reinforced or cancelled. In steady motion at 48 kHz, the object that's dropped can
  then be the louder, by 11 dB among the stock materials, 27 dB with the README's gate, and 37 dB
  with a smooth tone that rings for 2 seconds. An estimate that allows for it is within 6 dB in steady
  motion. But it follows each resonance as a pitch sweeps through it, so in the storm it cut voices
  off 1.3 to 4 times as often, and lost more of the sound. This one loses at most 1.4 dB more there
  than the best choice would.
- **Should a frame's moves be judged together?** Each `move` is judged at once, against the motions
  that the others last had. So of two doors that swell together on one voice, the quieter can cut off
  the louder's ringing in most frames, if it's moved first. Choosing in `render` would end that, but
  `has_voice` would then be out of date between a move and the next block.
- **Should each voice that's cut off have its own glide?** They share one, so with a cut every 32
  samples at 48 kHz, the first takes 11 ms to fall by 60 dB. It alerts nobody. Separate glides would
  each end in 2 ms, but would change the audio of a crowded scene.
- **Should a mixer refuse another mixer's object?** It can't tell one from its own. To do so, it would
  need an id from the game, or a port.
- **Does distance count?** The spec has no listener, so the audio is mono, and loudness is as it is
  at the object. The game knows where each object is, and decides how far a noise carries.
- **How many tones is "a few"?** One to six.
- **How literal is "sample by sample"?** Each object has a lane, where every sample's strain is added
  by itself and its tones ring at every sample. But a lane is tested for a slip after strides of
  samples, and goes back to find the exact one. The slip's new grip is then drawn outside the vector
  code. The answers are those of testing at every sample.

## Rules that must always hold
1. Every slip falls on the same sample as in the plain version, however I cut the audio into blocks.
2. A creature hears exactly what the player heard: each slip in the audio is reported once, at its
   sample and its size, and nothing else is reported.
3. An object at rest never slips, and fades to samples that are exactly zero.
4. When voices run out, the quietest is dropped, and nothing is dropped while a voice is free. An
   object that has trembled in silence for a second of motion doesn't keep or take a voice from one
   that I can hear.
5. A dropped voice never alerts a creature. Nor does a slip that's lost without a voice, then or
   later.
6. No number that my game sends can wreck the audio. A bad one is refused, and changes nothing.
7. Moving objects and rendering audio needn't touch the heap, so they can run in an audio callback.
8. Moving objects and rendering audio never stop my game with a panic.
9. An object sounds of its own material, whatever other objects come and go.
10. An object that would never slip with a voice to itself makes no noise in a crowd, but for
    rounding.

## Other rules
- A speed under 0.0001 or a pressure under 0.001 is rest, so that a game's damping can't hold a voice
  forever.
- An object keeps its strain at rest, so small nudges add up to a slip. One that turns back has to
  undo its strain first, so slight trembling is silent.
- A slip that's lost leaves the object's grip as it was, and has no slide. An object that's dropped
  in the half millisecond of a slide finishes it before it strains again. Without a voice, only time
  in motion counts toward that.
- An object that has turned back twice since its last slip, heard or lost, is trembling. A new one
  faces forward, so a first move backward is a turn. Until its second is up, it's expected to go as far
  for each slip as it has trembled without one. That second passes with a voice or without.
- An object slips fewer than 2000 times a second, however fast it moves.
- A tone is silenced once it's 120 dB below a full strike. A resting object's voice is freed when all
  its tones are. Both happen only at every 64th sample of the mixer's count.
- A voice that's dropped or removed glides to zero in 2 ms, in place of a click. That makes no noise
  event. If another is cut off meanwhile, what's left of the first joins its glide.
- Of voices that are equally quiet, the lowest numbered is dropped.
- A dropped object doesn't come back by itself when a voice is freed, but at its next `move`.
- A slip of a material whose gains are all 0 isn't reported.
- The same calls give the same sound. An object's randomness comes from the order in which it was
  added, so adding objects in another order changes their creaks.
