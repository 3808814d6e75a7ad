#!/bin/sh
# Adds the package to a new program, as a game would, and releases the README's example.
set -e
package=$PWD
work=$(mktemp -d)
trap 'rm -rf "$work"' EXIT

stet new "$work/game" tool empty
cd "$work/game"
rm -f src/main.tests
sed -n '/^```stet$/,/^```$/{/^```/!p}' "$package/README.md" > src/main.stet

# A game is warned of the README's two panics, and of no unproved guard.
stet add "$package" game/creaks > "$work/added" 2>&1
cat "$work/added"
grep -qF 'has 2 calls of `panic`. ' "$work/added"

# A `proved require` on a function that's `pub`, and not `internal`, would have every game's release
# prove the engine again, which takes minutes.
stet release > "$work/released" 2>&1 || { cat "$work/released"; exit 1; }
if grep '^Proved' "$work/released"; then exit 1; fi
out/main > "$work/heard"
grep -q '^a creak of ' "$work/heard"
