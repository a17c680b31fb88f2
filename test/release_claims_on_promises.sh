#!/bin/sh
# Releases programs whose claims rest on what the calls that they run promise, so that they have to
# prove those promises again (RELEASING.md, rule 5).
set -e
. importers/project.sh

expect_releases importers/claims_on_promises/*.stet

[ "$failures" = 0 ]
