#!/bin/sh
# Tests the output and exit codes of the built program, $PROGRAM. It runs in an empty folder.
set -eu

# Runs a command, saves what it prints in the files out and err, and checks its exit code.
expect_exit() {
  expected_code=$1
  shift
  code=0
  "$@" > out 2> err || code=$?
  if [ "$code" != "$expected_code" ]; then
    echo "$*: expected exit code $expected_code, but got $code: $(cat err)"
    exit 1
  fi
}

expect_text() {
  grep -qF -- "$2" "$1" || { echo "expected '$2' in $1, but got: $(cat "$1")"; exit 1; }
}

waggle() { "$PROGRAM" --latitude 51.5 --longitude 0 "$@"; }

cat > runs.csv <<END
dance,time,angle,duration
a,2026-06-13T12:00:00Z,20,1
a,2026-06-13T12:00:00Z,30,1
a,2026-06-13T12:00:00Z,40,1
END

expect_exit 0 waggle runs.csv
expect_text out '210° SSW'

expect_exit 2 waggle missing.csv
expect_text err 'no such file or folder'

expect_exit 0 "$PROGRAM" --help
expect_text out usage
