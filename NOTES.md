# Notes

## Rules that must always hold
1. Every slip falls on the same sample as in the plain version. The audio and its noises are the same
   however I cut them into blocks, in mono or in stereo. Whether a block is mono or stereo changes no
   noise and no later sample.
2. A creature hears exactly what the player heard: each slip in the audio is reported once, at its
   sample and its size in the mono audio, and nothing else is reported.
3. An object at rest never slips, and dies away to samples that are exactly zero, in mono and in both
   ears.
4. When voices run out, the quietest is dropped, and nothing is dropped while a voice is free.
   - An object that's out of range never takes a voice from another. No object in range is dropped or
     refused a voice while one that's out of range has one, even if I can still hear that one fading.
   - An object that has trembled in silence for a second of motion doesn't keep or take a voice from
     one that's in range and that I can hear, unless it turns back within rounding of a slip. It may
     take the voice of one that's fading out of range.
5. A dropped voice never alerts a creature. Nor does a slip that's lost without a voice, then or
   later, though it changes the object's grip just as a heard one does.
6. No number that my game sends can wreck the audio. A bad one is refused, and changes nothing.
7. Moving and placing objects, moving the listener, setting its range, and rendering in mono or stereo
   can all run in my audio callback. They needn't touch the heap, and never stop my game with a panic.
8. An object sounds of its own material, whatever other objects come and go.
9. An object that would never slip with a voice to itself makes no noise in a crowd, but for rounding.
10. Moving the listener or an object never makes a click or a noise, drops nobody, and doesn't change
    when or how hard an object slips while it keeps its voice.
11. An object that has been out of range at every sample for 20 ms alerts nobody, whatever I call
    between those samples. It's silent too, unless it was cut off while it was in range. Such an
    object stays in the shared cut-off even if it then leaves, so a trace of it lasts for as long as
    others go on being cut off less than 2 ms apart.

## Other rules
### Motion
- A speed under 0.0001 or a pressure under 0.001 is rest, so that a game's damping can't hold a voice
  forever.
- An object keeps its strain at rest, so small nudges add up to a slip. One that turns back has to
  undo its strain first, so slight trembling is silent.
- An object slips fewer than 2000 times a second, however fast it moves.
- The strain beyond a lost slip is only what the object gathered after it. So a slip that comes of
  letting off the pressure frees all the earlier strain, whether it's heard or lost.
- An object that's dropped in the half millisecond of a slide finishes it before it strains again.
  Without a voice, only time in motion counts toward that.
- The same calls give the same sound. An object's randomness comes from the order in which it was
  added, so adding objects in another order changes their creaks.

### Voices
- When voices run out, an object's loudness is the greater of how hard it's ringing and how hard its
  present motion would keep it ringing, on average, with its sound multiplied by the level that it's
  heading for. Its side doesn't count. Objects that are out of range all tie.
- The object that asks for a voice loses a tie. Of voices that are free, or equally quiet, it takes
  the lowest numbered. Noises on the same sample come in the order of their voices.
- A lost slip ends a tremor, as a heard one does. A new object faces forward, so a first move backward
  is a turn. Until a trembling object's second is up, it's expected to go as far for each slip as it
  has trembled without one. That second passes with a voice or without.
- A tone is silenced once it's 120 dB below a full strike. A resting object's voice is freed when all
  its tones are. Both happen only at every 64th sample of the mixer's count.

### Glides, fades and cut-offs
- Each gain glides in a straight line from where it is, and its 20 ms are rounded down to whole
  samples. The next sample takes the first step.
- An object that's brought into range and out again between two samples ends its fade if it's now too
  faint to hear. One that's taken out and in again starts a new 20 ms, from where its gains are.
- A cut-off starts, in each ear, from what that ear last heard. Voices that are cut off in range share
  one, which each of them starts again. So with a cut every 32 samples at 48 kHz, the first takes
  11 ms to fall by 60 dB.
- A voice that's out of range when it's cut off, or has been since the last sample, leaves the shared
  cut-off alone. It has one of its own, which takes 2 ms or the rest of its fade, whichever is less.

### What's reported and refused
- A slip of a material whose gains are all 0 isn't reported. One that's far away but in range is,
  however faint, unless its loudness rounds to 0.
- A direction's length is rounded to an F32 before it's judged, so (0, 1.2, 1.6) is accepted. So is
  a distance that's compared with the range, so that place is within a range of 2.
- When two things are wrong with a motion or a material, the first is named. A motion's order is its
  object, its speed and its pressure. A material's is its roughness, its number of tones, and then
  each tone's pitch, decay and gain in turn.
