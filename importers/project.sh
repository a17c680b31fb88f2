# Makes a separate project that has added the package, as README.md says to. A script reads this in
# with `.`, from the top of the package.

folder=$(mktemp -d)
trap 'rm -rf "$folder"' EXIT
package=$PWD
project=$folder/project
mkdir "$project"
(cd "$project" && stet new . tool empty && stet add "$package" home/sdcode) >"$folder/log" 2>&1 ||
  { cat "$folder/log"; exit 1; }

failures=0

# add_module FILE puts its input in the project, where the package has another name.
add_module() { sed 's|^import sdcode|import home/sdcode|' >"$project/src/$1"; }

# expect_release NAME OUTPUT proves and releases the program on its input, and runs the release.
# It counts a failure and goes on, so that one run shows every program that's refused.
expect_release() {
  add_module main.stet
  rm -rf "$project/proofs"  # No program gets a saved proof from the one before.
  if ! (cd "$project" && stet prove && stet release) >"$folder/log" 2>&1; then
    echo "$1: REFUSED"
    cat "$folder/log"
    failures=$((failures + 1))
  elif ! output=$("$project/out/main") || [ "$output" != "$2" ]; then
    echo "$1: WRONG: expected '$2', but it printed '$output'"
    failures=$((failures + 1))
  else
    echo "$1: released"
  fi
}

# expect_releases PROGRAM... releases each file, which has to print what its "// Prints:" lines say.
expect_releases() {
  for program in "$@"; do
    expect_release "$program" "$(sed -n 's|^// Prints: ||p' "$program")" <"$program"
  done
}

# expect_strict_release PROGRAM does the same, with `must not panic` added at the top.
expect_strict_release() {
  { echo 'must not panic'; cat "$1"; } >"$folder/strict"
  expect_release "$1, which must not panic" "$(sed -n 's|^// Prints: ||p' "$1")" <"$folder/strict"
}
