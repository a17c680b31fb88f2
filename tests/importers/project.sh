# Makes a separate project that has added the package, as README.md says to. A script reads this in
# with `.`, from the top of the package.

project=$(mktemp -d)
trap 'rm -rf "$project"' EXIT
package=$PWD
(cd "$project" && stet new . tool empty && stet add "$package" home/sdcode) >"$project/log" 2>&1 ||
  { cat "$project/log"; exit 1; }

failures=0

# expect_release NAME OUTPUT proves and releases the program on its input, and runs the release.
# It counts a failure and goes on, so that one run shows every program that's refused.
expect_release() {
  sed 's|^import sdcode|import home/sdcode|' >"$project/src/main.stet"
  rm -rf "$project/proofs"  # No program gets a saved proof from the one before.
  if ! (cd "$project" && stet prove && stet release) >"$project/log" 2>&1; then
    echo "$1: REFUSED"
    cat "$project/log"
    failures=$((failures + 1))
  elif ! output=$("$project/out/main") || [ "$output" != "$2" ]; then
    echo "$1: WRONG: expected '$2', but it printed '$output'"
    failures=$((failures + 1))
  else
    echo "$1: released"
  fi
}
