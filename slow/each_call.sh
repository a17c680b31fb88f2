#!/bin/sh
# What an importer has to prove depends on which calls it makes. So this releases a program for each
# public call, which makes only that one. It starts from an empty cache, as a new user would.
set -e
. importers/project.sh
export STET_CACHE="$folder/cache"

while read -r call; do
  echo "$call" >"$folder/call"
  expect_calls_release "$call" <"$folder/call"
done <importers/calls.txt

[ "$failures" = 0 ]
