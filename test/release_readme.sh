#!/bin/sh
# Callers copy README.md's examples, so this releases each one, and checks that it prints what
# README.md shows.
set -e
. importers/project.sh

# block LANGUAGE NUMBER prints one of README.md's blocks in that language.
block() {
  awk -v fence="\`\`\`$1" -v wanted="$2" \
    '/^```/ { inside = $0 == fence && ++seen == wanted; next } inside' README.md
}

# One stores and repairs a group, and the other follows the rule for a power cut.
for number in 1 2; do
  block stet $number >"$folder/example"
  expect_release "README.md's example $number" "$(block text $number)" <"$folder/example"
done

[ "$failures" = 0 ]
