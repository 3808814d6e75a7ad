#!/bin/sh
# Runs the benchmark, which fails if the built vector code ever disagrees with the plain version.
set -e
work=$(mktemp -d)
trap 'rm -rf "$work"' EXIT

stet build bench/main.stet -o "$work/bench"
"$work/bench"
