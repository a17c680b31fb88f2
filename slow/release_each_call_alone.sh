#!/bin/sh
# What an importer has to prove depends on which calls it makes. So this releases every_call.stet
# again for each of its functions, without the others. It starts from an empty cache, as a new user
# would.
set -e
. importers/project.sh

export STET_CACHE="$folder/cache"
all=importers/calls/every_call.stet

for name in $(sed -nE 's/^fn (call_[a-z_]+)\(.*/\1/p' "$all"); do
  # This drops the other functions, and main's calls of them.
  awk -v kept="$name(" '/^fn / { is_other = /call_/ && !index($0, kept) }
    !is_other && (!/^  call_/ || index($0, kept))' "$all" >"$folder/$name"
  expect_releases "$folder/$name"
  expect_strict_release "$folder/$name"
done

[ "$failures" = 0 ]
