#!/bin/sh
# A program that adds the package proves part of it again, and that can fail although the package's
# own proof passes. So this releases such programs, and checks what they print.
set -e
. importers/project.sh

for program in importers/*.stet; do
  expect_release "$program" "$(sed -n 's|^// Prints: ||p' "$program")" <"$program"
done

# A call that's added to the package has to be added to the list. If it returns bytes or positions,
# its line has to use them, untested, since a caller who mustn't panic needs to know that they fit.
for name in $(sed -nE 's/^pub fn (Code|Plan|Layout)\.([a-z_]+)\(.*/\2/p' sdcode.stet core/*.stet); do
  grep -qF ".$name(" importers/calls.txt || { echo "calls.txt doesn't call $name"; exit 1; }
done

expect_calls_release "every call" <importers/calls.txt

[ "$failures" = 0 ]
