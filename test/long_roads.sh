#!/bin/sh
# Measures long roads over a million squares, on an optimized build. It fails if the whole roads'
# overlaps differ from those of their parts, or take several times as long to find.
set -eu

folder=$(mktemp -d)
trap 'rm -rf "$folder"' EXIT
stet build bench/roads.stet -o "$folder/bench"
"$folder/bench"
