#!/bin/sh
# Releases programs whose claims name the calls that change no group, though they never run those
# calls (RELEASING.md, rule 2).
set -e
. importers/project.sh

expect_releases importers/claims_on_unrun_reads/*.stet

[ "$failures" = 0 ]
