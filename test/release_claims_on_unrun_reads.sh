#!/bin/sh
# Code that only a claim reaches is proved on stricter terms than code that runs. So this releases
# programs whose claims name the calls that change no group, though they never run those calls.
set -e
. importers/project.sh

expect_releases importers/claims_on_unrun_reads/*.stet

[ "$failures" = 0 ]
