# Makes a separate project that has added the package, as README.md says to. A script reads this in
# with `.`, from the top of the package.

folder=$(mktemp -d)
trap 'rm -rf "$folder"' EXIT
package=$PWD
project=$folder/project
mkdir "$project"
(cd "$project" && stet new . tool empty && stet add "$package" home/sdcode) >"$folder/log" 2>&1 ||
  { cat "$folder/log"; exit 1; }

failures=0

# expect_release NAME OUTPUT proves and releases the program on its input, and runs the release.
# It counts a failure and goes on, so that one run shows every program that's refused.
expect_release() {
  sed 's|^import sdcode|import home/sdcode|' >"$project/src/main.stet"
  rm -rf "$project/proofs"  # No program gets a saved proof from the one before.
  if ! (cd "$project" && stet prove && stet release) >"$folder/log" 2>&1; then
    echo "$1: REFUSED"
    cat "$folder/log"
    failures=$((failures + 1))
  elif ! output=$("$project/out/main") || [ "$output" != "$2" ]; then
    echo "$1: WRONG: expected '$2', but it printed '$output'"
    failures=$((failures + 1))
  else
    echo "$1: released"
  fi
}

# Prints a program that makes each call on its input, as importers/calls.txt has them, and
# then prints "done". It prints a failure too, so that the code for its message is built. The
# layout is a parameter, so that what's proved of the call can't depend on its numbers.
program_of() {
  echo 'import sdcode { Code, Layout, Position }'
  echo 'const sector = Position { row: 0, drive: 1 }'
  number=0
  while read -r call; do
    number=$((number + 1))
    echo "fn call_$number(drives: Int, rows: Int, size: Int) { $call }"
  done

  echo 'fn main() {'
  for each in $(seq "$number"); do
    echo "  call_$each(4, 3, 1) catch problem { Console.print(\"{problem}\") }"
  done

  echo '  Console.print("done")'
  echo '}'
}

# expect_calls_release NAME releases that program as it is, and again with `must not panic`.
expect_calls_release() {
  program_of >"$folder/plain"
  expect_release "$1" done <"$folder/plain"

  { echo 'must not panic'; cat "$folder/plain"; } >"$folder/strict"
  expect_release "$1, which must not panic" done <"$folder/strict"
}
