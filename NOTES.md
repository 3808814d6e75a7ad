# Notes

## Open questions
- **May a silent trembler take the voice of an object that's still fading out of range?** Rule 20
  says that it must, and by the letter rule 4 says that it mustn't, since the fade can be heard. It
  does take it, so up to 20 ms of that fade is cut to 2 ms.
- **Does rule 18 cover an object that's cut off while it's in range, and leaves afterward?** Its last
  sample is then part of the shared glide, which rule 15 keeps as it is. If other voices go on being
  cut off less than 2 ms apart, a trace of it stays in their sound after 20 ms, over 85 dB down. It
  makes no noise.

## Rules that must always hold
1. Every slip falls on the same sample as in the plain version, however I cut the audio into blocks.
2. A creature hears exactly what the player heard: each slip in the audio is reported once, at its
   sample and its size in the mono audio, and nothing else is reported.
3. An object at rest never slips, and fades to samples that are exactly zero.
4. When voices run out, the quietest is dropped, and nothing is dropped while a voice is free. An
   object that has trembled in silence for a second of motion doesn't keep or take a voice from one
   that I can hear, unless it turns back within rounding of a slip.
5. A dropped voice never alerts a creature. Nor does a slip that's lost without a voice, then or
   later.
6. No number that my game sends can wreck the audio. A bad one is refused, and changes nothing.
7. Moving objects and rendering audio needn't touch the heap, so they can run in an audio callback.
8. Moving objects and rendering audio never stop my game with a panic.
9. An object sounds of its own material, whatever other objects come and go.
10. An object that would never slip with a voice to itself makes no noise in a crowd, but for
    rounding.
11. A game that places nothing, sets no range and loses no slip gets the mono audio and the noises
    that it got before there were places, to the bit, and about as fast.
12. Moving the listener or an object never makes a click or a noise, drops nobody, and doesn't change
    when or how hard an object slips while it keeps its voice.
13. Stereo audio and its noises are the same at any block size, and fade to exact zeros in both ears.
    Whether a block is mono or stereo changes no noise and no later sample.
14. Placing, moving the listener and rendering in stereo can run in my audio callback, with no heap
    and no panic.
15. A game that sets no range and loses no slip gets the audio and the noises that it got before there
    were ranges, to the bit, and about as fast.
16. An object that's out of range never takes a voice from another object.
17. I can set the range in my audio callback, with no heap and no panic.
18. An object that has been out of range at every sample for 20 ms is silent and alerts nobody,
    whatever I call between those samples.
19. A lost slip changes an object's grip just as a heard one does, and still alerts nobody.
20. No object in range is dropped or refused a voice while one that's out of range has one.

## Other rules
- A speed under 0.0001 or a pressure under 0.001 is rest, so that a game's damping can't hold a voice
  forever.
- An object keeps its strain at rest, so small nudges add up to a slip. One that turns back has to
  undo its strain first, so slight trembling is silent.
- The strain beyond a lost slip is only what the object gathered after it. So a slip that comes of
  letting off the pressure frees all the earlier strain, whether it's heard or lost.
- An object that's dropped in the half millisecond of a slide finishes it before it strains again.
  Without a voice, only time in motion counts toward that.
- When voices run out, an object's loudness is the greater of how hard it's ringing and how hard its
  present motion would keep it ringing, on average, with its sound multiplied by the level that it's
  heading for. Its side doesn't count. Objects that are out of range all tie, below any that's in
  range. The object that asks for a voice is judged with the rest, and loses a tie.
- An object that has turned back twice since its last slip, heard or lost, is trembling. A new one
  faces forward, so a first move backward is a turn. Until its second is up, it's expected to go as
  far for each slip as it has trembled without one. That second passes with a voice or without.
- An object slips fewer than 2000 times a second, however fast it moves.
- A tone is silenced once it's 120 dB below a full strike. A resting object's voice is freed when all
  its tones are. Both happen only at every 64th sample of the mixer's count.
- A voice that's dropped or removed glides to zero in 2 ms, in place of a click, in each ear from what
  that ear last heard. That makes no noise event. If another is cut off meanwhile, what's left of the
  first joins its glide. So with a cut every 32 samples at 48 kHz, the first takes 11 ms to fall by
  60 dB.
- A voice that's out of range when it's cut off, or has been since the last sample, leaves that shared
  glide alone. It has one of its own, which takes 2 ms or the rest of its fade, whichever is less.
- When an object with a voice gets new gains, each glides there in a straight line from where it is,
  over 20 ms, rounded down to whole samples. The next sample takes the first step. A call that leaves
  it heading for the same three gains doesn't restart the glide. An object that gains a voice starts
  at its gains.
- An object that's ringing aloud glides in and out of range like that too. One that's brought into
  range and out again between two samples goes on with its fade, unless it's now too faint to hear,
  which ends the fade. One that's taken out and in again starts a new 20 ms, from where its gains are.
- Of voices that are equally quiet, the lowest numbered is dropped.
- A dropped object doesn't come back by itself when a voice is freed, but at its next `move`.
- A slip of a material whose gains are all 0 isn't reported. One that's far away but in range is,
  however faint, unless its loudness rounds to 0.
- A direction's length is rounded to an F32 before it's judged, so (0, 1.2, 1.6) is accepted. So is
  a distance that's compared with the range, so that place is within a range of 2.
- The same calls give the same sound. An object's randomness comes from the order in which it was
  added, so adding objects in another order changes their creaks.
