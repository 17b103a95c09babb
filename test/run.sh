#!/bin/sh
# Tests the output and exit codes of the built program, $PROGRAM. It runs in an empty folder.
set -eu

# Runs a command, saves what it prints in the files out and err, and checks its exit code.
expect_exit() {
  expected_code=$1
  shift
  code=0
  "$@" > out 2> err || code=$?
  if [ "$code" != "$expected_code" ]; then
    echo "$*: expected exit code $expected_code, but got $code: $(cat err)"
    exit 1
  fi
}

expect_text() {
  grep -qF -- "$2" "$1" || { echo "expected '$2' in $1, but got: $(cat "$1")"; exit 1; }
}

printf 'floor 0\nsupply S\nvalve V\napartment A\npipe S V A\n' > in
expect_exit 0 "$PROGRAM" in pictures
expect_text out 'Close 1 valve: V'

expect_exit 2 "$PROGRAM" missing pictures
expect_text err 'no such file or folder'

expect_exit 0 "$PROGRAM" --help
expect_text out usage

# A leftover that can't be looked at is still pointed out, and doesn't hold up the notices.
ln -s ../in pictures/shutoff-a.svg
expect_exit 0 "$PROGRAM" in pictures
expect_text out 'Close 1 valve: V'
expect_text err "shutoff-a.svg isn't from these records"

# A job that isn't there leaves not even a folder. The option may come first.
expect_exit 2 "$PROGRAM" in job --only V
[ ! -e job ] || { echo "a refused job made its folder"; exit 1; }
expect_exit 0 "$PROGRAM" --only a in job
[ "$(ls job)" = shutoff-A.svg ] || { echo "one job saved: $(ls job)"; exit 1; }
