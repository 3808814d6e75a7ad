#!/bin/sh
# Builds the demo, and checks its story and its WAV file.
set -e
work=$(mktemp -d)
trap 'rm -rf "$work"' EXIT

stet build demo/main.stet -o "$work/demo"
"$work/demo" "$work/house.wav" > "$work/story"
diff - "$work/story" <<'END'
The door is eased open: 208 slips, and the creature sleeps on.
A board takes a step: 40 slips, and the creature wakes at 4.191 s.
A rope sways in the loft: 35 slips, and the creature sleeps on.
The door is flung shut: 282 slips, and the creature wakes at 7.519 s.
END

# A 44-byte header, and 515 frames of 800 four-byte pairs.
test "$(head -c 4 "$work/house.wav")" = RIFF
test "$(wc -c < "$work/house.wav")" -eq $((44 + 515 * 800 * 4))

# Prints which ear is the louder in the half second from a frame.
louder_ear() {
  od -An -v -t d2 -w4 -j $((44 + $1 * 800 * 4)) -N $((30 * 800 * 4)) "$work/house.wav" |
    awk '{ lean += $2 * $2 - $1 * $1 } END { print (lean > 0 ? "right" : lean < 0 ? "left" : "none") }'
}

# The door is on the player's right, and the rope is on their left.
test "$(louder_ear 90)" = right
test "$(louder_ear 345)" = left
