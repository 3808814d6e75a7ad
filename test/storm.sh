#!/bin/sh
# Plays the storm, and checks that its sound hasn't changed by a bit: first with a voice for every
# object, and then with too few. Each is played in mono, and in stereo with everything placed.
set -e
work=$(mktemp -d)
trap 'rm -rf "$work"' EXIT

stet build bench/storm.stet -o "$work/storm"
"$work/storm" 4 2000 > "$work/heard"
"$work/storm" 4 2000 stereo >> "$work/heard"
"$work/storm" 4 256 >> "$work/heard"
"$work/storm" 4 256 stereo >> "$work/heard"
diff - "$work/heard" <<'END'
6951069 noises, with digest 3550575602, and audio with digest 3130535767
6951069 noises, with digest 608953643, and audio with digest 3772828741
6387177 noises, with digest 2397969802, and audio with digest 1474629792
6319754 noises, with digest 619564976, and audio with digest 3016449598
END
