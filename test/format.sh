#!/bin/sh
# The tests run vector code a lane at a time. This checks that the real instructions write the stored
# format, both with AVX-512, if this machine has it, and without.
set -e

folder=$(mktemp -d)
trap 'rm -rf "$folder"' EXIT
stet build format_check/main.stet -o "$folder/widest"
stet build format_check/main.stet --no-avx512 -o "$folder/narrow"

"$folder/widest"
"$folder/narrow"
