#!/bin/sh
# Releases a program whose claims rest on those of a repair and an update. It has a script of its
# own, since from an empty cache it would take test/importers.sh over a minute.
set -e
. importers/project.sh

program=importers/promises/main.stet
expect_release "$program" "$(sed -n 's|^// Prints: ||p' "$program")" <"$program"

[ "$failures" = 0 ]
