#!/bin/sh
# A claim that rests on a heal's promises has the importer prove those too. From an empty cache, that
# would take test/release_claims_on_promises.sh over a minute.
set -e
. importers/project.sh

expect_releases importers/claims_on_a_heal/*.stet

[ "$failures" = 0 ]
