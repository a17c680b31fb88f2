#!/bin/sh
# Releases programs whose claims reach every call that changes a group. What's asked of that code
# depends on which of it also runs, so each program runs at most one call (RELEASING.md, rule 2).
set -e
. importers/project.sh

add_module edits.stet <importers/claims_on_unrun_edits/edits.stet
expect_releases importers/claims_on_unrun_edits/runs_*.stet

[ "$failures" = 0 ]
