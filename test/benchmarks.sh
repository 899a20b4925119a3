#!/bin/sh
# Runs each benchmark on an optimized build. They check their own answers.
set -eu

folder=$(mktemp -d)
trap 'rm -rf "$folder"' EXIT

run() {
  echo "$1, given $2"
  stet build "$1" -o "$folder/bench"
  "$folder/bench" "$2"
}

# Fails if a map of 100,000 zones or corners loses any ground or count, or has the wrong area.
run bench/main.stet 100000

# Fails if a balanced total, on a map of 100,000 targets, is a unit from its due.
run bench/balanced.stet 100000

# Fails if whole roads' overlaps differ from their parts', or take several times as long to find.
run bench/roads.stet 100
