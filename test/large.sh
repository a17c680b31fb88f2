#!/bin/sh
# The tests run vector code a lane at a time. This runs the real instructions, on the largest
# layouts and on large and odd sectors. The benchmark panics if a repair or a heal gives a wrong
# byte, or a scrub a wrong verdict.
set -e

folder=$(mktemp -d)
trap 'rm -rf "$folder"' EXIT
stet build bench/main.stet -o "$folder/widest"
stet build bench/main.stet --no-avx512 -o "$folder/narrow"

for bench in "$folder/widest" "$folder/narrow"; do
  "$bench" 2 128 4096 4
  "$bench" 256 1 4096 4
  "$bench" 6 32 4177 4
  "$bench" 16 16 1048576 1
done
