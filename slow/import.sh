#!/bin/sh
# Adds the package to a new program, as a game would, and releases the README's example, with
# a block of each kind rendered as an audio callback would.
set -e
package=$PWD
work=$(mktemp -d)
trap 'rm -rf "$work"' EXIT

stet new "$work/game" tool empty
cd "$work/game"
rm -f src/main.tests
sed -n '/^```stet$/,/^```$/{/^```/!p}' "$package/README.md" > src/main.stet
sed -i 's/^fn main() {$/&\n  call_back()/' src/main.stet
cat >> src/main.stet <<'END'

fn call_back() {
  var mixer = Mixer(8000, voices: 1), mono = [F32(0); 40], stereo = [Stereo {}; 40], last = 0
  mixer.move(mixer.add(creaks.door), speed: 1.0, pressure: 1.0)
  mixer.render_with(edit mono, noise => { last = noise.sample })
  mixer.set_range(10.0)
  mixer.render_with(edit stereo, noise => { last = noise.sample })
  if last >= 40 { Console.print("called back") }
}
END

# A game is warned of the README's two panics, and of no unproved guard.
stet add "$package" game/creaks > "$work/added" 2>&1
cat "$work/added"
grep -qF 'has 2 calls of `panic`. ' "$work/added"

# A `proved require` on a function that's `pub`, and not `internal`, would have every game's release
# prove the engine again, which takes minutes.
stet release > "$work/released" 2>&1 || { cat "$work/released"; exit 1; }
if grep '^Proved' "$work/released"; then exit 1; fi
out/main > "$work/heard"

# It has to print just what the README shows.
{ echo 'called back'; sed -n '/^```text$/,/^```$/{/^```/!p}' "$package/README.md"; } | diff - "$work/heard"
