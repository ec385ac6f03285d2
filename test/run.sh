#!/bin/sh
# Tests the output and exit codes of the built program, $PROGRAM. It runs in an empty folder.
set -eu

# Runs a command, saves what it prints in the files out and err, and checks its exit code.
expect_exit() {
  expected_code=$1
  shift
  code=0
  "$@" > out 2> err || code=$?
  if [ "$code" != "$expected_code" ]; then
    echo "$*: expected exit code $expected_code, but got $code: $(cat err)"
    exit 1
  fi
}

expect_text() {
  grep -qF -- "$2" "$1" || { echo "expected '$2' in $1, but got: $(cat "$1")"; exit 1; }
}

echo '{"name": "brick", "base": "a", "parts": [{"name": "a", "mass_mg": 5}]}' > brick.json
expect_exit 0 "$PROGRAM" brick.json --out brick.urdf
expect_text out '1 part, 1 link'
expect_text brick.urdf '<mass value="0.000005"/>'

expect_exit 2 "$PROGRAM" brick.json --out brick.json
expect_text err 'would overwrite'

expect_exit 2 "$PROGRAM" missing --out brick.urdf
expect_text err 'no such file or folder'

# A report that's lost mustn't pass for a run with nothing to report.
if [ -w /dev/full ]; then
  expect_exit 3 sh -c '"$PROGRAM" brick.json --out brick.urdf > /dev/full'
  expect_text err 'the report is incomplete'
fi

expect_exit 0 "$PROGRAM" --help
expect_text out usage
