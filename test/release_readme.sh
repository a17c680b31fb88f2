#!/bin/sh
# Callers copy README.md's examples, so this releases each one, and checks what it prints.
set -e
. importers/project.sh

# expect_example NUMBER OUTPUT releases one of README.md's examples.
expect_example() {
  awk -v wanted="$1" '/^```/ { inside = /stet/ && ++seen == wanted; next } inside' README.md \
    >"$folder/example"
  expect_release "README.md's example $1" "$2" <"$folder/example"
}

expect_example 1 "intact: true"
expect_example 2 "read 7 sectors, and got 7"
expect_example 3 "wrong: [row 3 of drive 4]
every survivor was checked"
expect_example 4 "[9, 2, 3, 4, 5, 6, 7]"  # Healing, or encoding first, would lose some of this.

[ "$failures" = 0 ]
