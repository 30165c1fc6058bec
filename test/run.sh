#!/bin/sh
# Tests the output and exit codes of the built program, $PROGRAM. It runs in an empty folder.
set -eu

# Runs a command, saves what it prints in the files out and err, and checks its exit code.
expect_exit() {
  expected_code=$1
  shift
  code=0
  "$@" > out 2> err || code=$?
  if [ "$code" != "$expected_code" ]; then
    echo "$*: expected exit code $expected_code, but got $code: $(cat err)"
    exit 1
  fi
}

expect_text() {
  grep -qF -- "$2" "$1" || { echo "expected '$2' in $1, but got: $(cat "$1")"; exit 1; }
}

example="$(dirname "$0")/../example"
expect_exit 1 "$PROGRAM" check "$example"
expect_text out '4 faults, affecting 2 of 3 finished batches'

expect_exit 0 "$PROGRAM" check "$example" TAB-101
expect_text out 'TAB-101: no faults'

expect_exit 2 "$PROGRAM" check missing
expect_text err 'no such file or folder'

# Recipes that can't be read mustn't look like a site that has none.
cp -R "$example" site
for target in gone.csv ../gone.csv; do
  ln -sf "$target" site/recipes.csv
  ln -sf "$target" site/ingredients.csv
  expect_exit 2 "$PROGRAM" check site TAB-101
  expect_text err 'site/recipes.csv'
done

# A report that couldn't be written mustn't look like a pass.
if [ -e /dev/full ]; then
  expect_exit 3 sh -c '"$0" check "$1" TAB-101 > /dev/full' "$PROGRAM" "$example"
fi

expect_exit 0 "$PROGRAM" --help
expect_text out usage
