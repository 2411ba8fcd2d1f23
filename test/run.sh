#!/bin/sh
# Tests the output and exit codes of the built program, $PROGRAM. It runs in an empty folder.
set -eu

# Runs a command, saves what it prints in the files out and err, and checks its exit code.
expect_exit() {
  expected_code=$1
  shift
  code=0
  "$@" > out 2> err || code=$?
  if [ "$code" != "$expected_code" ]; then
    echo "$*: expected exit code $expected_code, but got $code: $(cat err)"
    exit 1
  fi
}

expect_text() {
  grep -qF -- "$2" "$1" || { echo "expected '$2' in $1, but got: $(cat "$1")"; exit 1; }
}

unset RESULTS_URL
expect_exit 2 "$PROGRAM" spring --team 1
expect_text err "RESULTS_URL isn't set"

# A token isn't sent to another machine over plain http. This is refused before any call is made.
expect_exit 2 env RESULTS_URL=http://results.invalid RESULTS_TOKEN=secret "$PROGRAM" spring --team 1 --no-notes
expect_text err https

expect_exit 0 "$PROGRAM" --help
expect_text out usage
