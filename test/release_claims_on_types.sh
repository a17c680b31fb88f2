#!/bin/sh
# Releases programs with a type whose claims name calls, which then have to be known to return
# (RELEASING.md, rule 3).
set -e
. importers/project.sh

expect_releases importers/claims_on_types/*.stet

[ "$failures" = 0 ]
