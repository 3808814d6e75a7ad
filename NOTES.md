# Notes

## Open questions
- **What is "the quietest" when an object has only just begun to move?** It has made no sound yet,
  so by its sound alone it would always be the next to go. Here an object's loudness is the greater
  of how hard it's ringing and how hard its present motion would keep it ringing, on average. The
  object that asks for a voice is judged with the rest, and loses a tie.
- **Does distance count?** The spec has no listener, so the audio is mono, and loudness is as it is
  at the object. The game knows where each object is, and decides how far a noise carries.
- **How many tones is "a few"?** One to six.

## Rules that must always hold
1. Every slip falls on the same sample as in the plain version, however I cut the audio into blocks.
2. A creature hears exactly what the player heard: each slip in the audio is reported once, at its
   sample and its size, and nothing else is reported.
3. An object at rest never slips, and fades to samples that are exactly zero.
4. When voices run out, the quietest is dropped, and nothing is dropped while a voice is free.
5. A dropped voice never alerts a creature.
6. No number that my game sends can wreck the audio. A bad one is refused, and changes nothing.
7. Moving objects and rendering audio needn't touch the heap, so they can run in an audio callback.
