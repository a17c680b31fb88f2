#!/bin/sh
# Releases a program whose claims rest on those of a repair and an update. From an empty cache, that
# would take test/importers.sh over a minute.
set -e
. tests/importers/project.sh

program=slow/promises.stet
expect_release "$program" "$(sed -n 's|^// Prints: ||p' "$program")" <"$program"

[ "$failures" = 0 ]
