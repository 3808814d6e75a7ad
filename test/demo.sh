#!/bin/sh
# Builds the demo, and checks its story and its WAV file.
set -e
work=$(mktemp -d)
trap 'rm -rf "$work"' EXIT

stet build demo/main.stet -o "$work/demo"
"$work/demo" "$work/house.wav" > "$work/story"
diff - "$work/story" <<'END'
The door is eased open: 208 slips, and the creature sleeps on.
A board takes a step: 40 slips, and the creature wakes at 4.372 s.
A rope sways in the loft: 35 slips, and the creature sleeps on.
The door is flung shut: 282 slips, and the creature wakes at 7.467 s.
END

# A 44-byte header, and 515 frames of 800 two-byte samples.
test "$(head -c 4 "$work/house.wav")" = RIFF
test "$(wc -c < "$work/house.wav")" -eq $((44 + 515 * 800 * 2))
