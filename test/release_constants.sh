#!/bin/sh
# Releases programs that keep the package's values in constants (RELEASING.md, rule 4).
set -e
. importers/project.sh

expect_releases importers/constants/*.stet

[ "$failures" = 0 ]
