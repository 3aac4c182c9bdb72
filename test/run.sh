#!/bin/sh
# Tests the exit codes of the built program, $PROGRAM, where no server answers at $URL.
set -eu

# Runs a command, and checks its exit code and a part of what it prints.
expect() {
  expected_code=$1
  expected_text=$2
  shift 2
  code=0
  "$@" > out 2>&1 || code=$?
  if [ "$code" != "$expected_code" ] || ! grep -qF -- "$expected_text" out; then
    echo "$*: expected $expected_code and '$expected_text', but got $code: $(cat out)"
    exit 1
  fi
}

expect 0 usage "$PROGRAM" --help
expect 2 --as-of "$PROGRAM" --source "$URL"
expect 3 "can't use the catalog" "$PROGRAM" --source "$URL" --as-of 2009-03-31
