#!/bin/sh
# Plays the storm, and checks that it sounds the same, to the bit, as before the package was tuned.
set -e
work=$(mktemp -d)
trap 'rm -rf "$work"' EXIT

stet build bench/storm.stet -o "$work/storm"
"$work/storm" 4 > "$work/heard"
diff - "$work/heard" <<'END'
6375269 noises, with digest 364197205, and audio with digest 3989221272
END
