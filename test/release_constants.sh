#!/bin/sh
# A value in a constant is worked out by the build, which changes what an importer has to prove. So
# this releases programs that keep the package's values in constants.
set -e
. importers/project.sh

expect_releases importers/constants/*.stet

[ "$failures" = 0 ]
