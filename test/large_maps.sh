#!/bin/sh
# Runs the benchmark's maps at 100,000 zones or corners, on an optimized build. It fails if a map
# loses any ground or count, or if its overlaps don't add up to the area that they should.
set -eu

folder=$(mktemp -d)
trap 'rm -rf "$folder"' EXIT
stet build bench/main.stet -o "$folder/bench"
"$folder/bench" 100000
