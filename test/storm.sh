#!/bin/sh
# Plays the storm, and checks that its sound hasn't changed by a bit: first with a voice for every
# object, and then with too few. Each is played in mono, and in stereo with everything placed.
set -e
work=$(mktemp -d)
trap 'rm -rf "$work"' EXIT

stet build bench/storm.stet -o "$work/storm"
"$work/storm" 4 2000 > "$work/heard"
"$work/storm" 4 2000 stereo >> "$work/heard"
"$work/storm" 4 256 >> "$work/heard"
"$work/storm" 4 256 stereo >> "$work/heard"
diff - "$work/heard" <<'END'
6951069 noises, with digest 3550575602, and audio with digest 3130535767
6951069 noises, with digest 608953643, and audio with digest 3772828741
6382049 noises, with digest 3213033095, and audio with digest 4264408327
6315297 noises, with digest 780421085, and audio with digest 1638537172
END
