#!/bin/sh
# Balances maps of 100,000 targets, on an optimized build. It fails if a total is a unit from its due.
set -eu

folder=$(mktemp -d)
trap 'rm -rf "$folder"' EXIT
stet build bench/balanced.stet -o "$folder/bench"
"$folder/bench" 100000
