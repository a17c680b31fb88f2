#!/bin/sh
# Releases programs that make the package's calls, and checks what they print (RELEASING.md, rule 1).
set -e
. importers/project.sh

expect_releases importers/calls/*.stet
expect_strict_release importers/calls/every_call.stet

# expect_calls TYPES PROGRAM fails unless the program calls each public method of those types.
expect_calls() {
  for name in $(sed -nE "s/^pub fn ($1)\.([a-z_]+)\(.*/\2/p" sdcode.stet core/*.stet); do
    grep -qF ".$name(" "$2" || { echo "$2 doesn't call $name"; exit 1; }
  done
}

expect_calls 'Code|Plan|Layout' importers/calls/every_call.stet
expect_calls 'Code|Plan' importers/constants/every_call.stet

[ "$failures" = 0 ]
