#!/bin/sh
# A program that adds the package proves part of it again, and that can fail although the package's
# own proof passes. So this releases such programs, and checks what they print.
set -e
. tests/importers/project.sh

sed -n '/^```stet$/,/^```$/{/^```/!p;}' README.md >"$project/example"
expect_release "README.md's example" "intact: true" <"$project/example"

for program in tests/importers/*.stet; do
  expect_release "$program" "$(sed -n 's|^// Prints: ||p' "$program")" <"$program"
done

[ "$failures" = 0 ]
