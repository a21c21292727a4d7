#!/bin/sh
# Tests the output and exit codes of the built program, $PROGRAM. It runs in an empty folder.
set -eu

# Runs a command, saves what it prints in the files out and err, and checks its exit code.
expect_exit() {
  expected_code=$1
  shift
  code=0
  "$@" > out 2> err || code=$?
  if [ "$code" != "$expected_code" ]; then
    echo "$*: expected exit code $expected_code, but got $code: $(cat err)"
    exit 1
  fi
}

expect_text() {
  grep -qF -- "$2" "$1" || { echo "expected '$2' in $1, but got: $(cat "$1")"; exit 1; }
}


example=$(dirname "$0")/../example
expect_exit 0 "$PROGRAM" "$example/archive.tle" --maneuvers "$example/maneuvers.csv" --out results
diff "$example/summary.txt" out

# A cleaned history has nothing left to clean.
expect_exit 0 "$PROGRAM" results/cleaned.tle --out again
cmp results/cleaned.tle again/cleaned.tle

# The evidence is safe under another name too.
ln -s results/cleaned.tle link.tle
expect_exit 2 "$PROGRAM" link.tle --out results
expect_text err 'would be overwritten'

cp "$example/archive.tle" evidence.tle
mkdir hard leaving
ln -s evidence.tle changes.csv
ln evidence.tle hard/set-aside.csv
ln -s hard alias
for folder in . hard alias results/../hard; do
  expect_exit 2 "$PROGRAM" evidence.tle --out "$folder"
  expect_text err 'would be overwritten'
done

mkdir weekly
ln evidence.tle weekly/decay.csv
expect_exit 2 "$PROGRAM" evidence.tle --out weekly
expect_text err 'would be overwritten'

expect_exit 2 "$PROGRAM" /dev/stdin --out hard < evidence.tle
expect_text err 'would be overwritten'

# The limits in package.stet don't let a link lead out of the results' folder.
ln -s ../evidence.tle leaving/changes.csv
expect_exit 3 "$PROGRAM" evidence.tle --out leaving
expect_text err 'access is denied'

# This path leads nowhere when it's checked, but would lead to the evidence once `new` was made.
expect_exit 3 "$PROGRAM" hard/set-aside.csv --out new/../hard
cmp "$example/archive.tle" evidence.tle
cmp "$example/archive.tle" hard/set-aside.csv

expect_exit 2 "$PROGRAM" missing --out results
expect_text err 'no such file or folder'

expect_exit 0 "$PROGRAM" --help
expect_text out usage
