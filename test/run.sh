#!/bin/sh
# Tests the output and exit codes of the built program, $PROGRAM. It runs in an empty folder.
set -eu

# Runs a command, saves what it prints in the files out and err, and checks its exit code.
expect_exit() {
  expected_code=$1
  shift
  code=0
  "$@" > out 2> err || code=$?
  if [ "$code" != "$expected_code" ]; then
    echo "$*: expected exit code $expected_code, but got $code: $(cat err)"
    exit 1
  fi
}

expect_text() {
  grep -qF -- "$2" "$1" || { echo "expected '$2' in $1, but got: $(cat "$1")"; exit 1; }
}

waggle() { "$PROGRAM" --latitude 51.5 --longitude 0 "$@"; }

cat > runs.csv <<END
dance,time,angle,duration
a,2026-06-13T12:00:00Z,20,1
a,2026-06-13T12:00:00Z,30,1
a,2026-06-13T12:00:00Z,40,1
END

expect_exit 0 waggle runs.csv
expect_text out '210° SSW'

expect_exit 2 waggle missing.csv
expect_text err 'no such file or folder'

echo 'a,2026-06-13T12:00:00Z,NaN,1' | cat runs.csv - > damaged.csv
expect_exit 1 waggle damaged.csv
expect_text out '4 runs in 1 dance: 3 accepted, 1 rejected'
expect_text err "1 run couldn't be read"

# README.md's way to join files is safe for one that has no final line break.
printf %s "$(cat runs.csv)" > unfinished.csv
awk 1 unfinished.csv runs.csv > both.csv
expect_exit 0 waggle both.csv
expect_text out '6 runs in 1 dance: 6 accepted, 0 rejected'

cat unfinished.csv runs.csv > both.csv
expect_exit 2 waggle both.csv
expect_text err 'line 4'

# A lost report is 3 even with unreadable rows, since 1 would say that it was printed.
with_closed_output() { "$@" >&-; }
with_full_disk() { "$@" > /dev/full; }
for file in runs.csv damaged.csv; do
  expect_exit 3 with_closed_output waggle "$file"
  expect_text err 'the output is incomplete'

  if [ -c /dev/full ]; then
    expect_exit 3 with_full_disk waggle "$file"
    expect_text err 'the disk is full'
  fi
done

expect_exit 0 "$PROGRAM" --help
expect_text out usage
expect_text out '--declination DEGREES'
expect_text out 'east positive, west negative'
