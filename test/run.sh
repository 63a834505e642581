#!/bin/sh
# Tests the output and exit codes of the built program, $PROGRAM. It runs in an empty folder.
set -eu
. "$(dirname "$0")/helpers.sh"

# Runs a command, saves what it prints in the files out and err, and checks its exit code.
expect_exit() {
  expected_code=$1
  shift
  code=0
  "$@" > out 2> err || code=$?
  if [ "$code" != "$expected_code" ]; then
    echo "$*: expected exit code $expected_code, but got $code: $(cat err)"
    exit 1
  fi
}

printf 'disk,rack\na1,A\nb1,B\n' > racks.csv
printf 'block,disk\nx,a1\nx,b1\n' > placement.csv
printf 'time,event,disk\n2026-12-09T02:10:00Z,down,a1\n' > down.csv
printf 'time,event,disk\n2026-12-09T02:15:00Z,returned,a1\n' > back.csv

expect_exit 0 "$PROGRAM" racks.csv placement.csv back.csv down.csv
expect_text out 'No data was destroyed.'
expect_text out '#1 LAST COPY: block x'

expect_exit 1 "$PROGRAM" racks.csv placement.csv back.csv
expect_text err 'back.csv:2: disk a1 returns'

expect_exit 2 "$PROGRAM" racks.csv placement.csv missing.csv
expect_text err 'no such file or folder'

if [ -w /dev/full ]; then
  expect_exit 3 sh -c '"$PROGRAM" racks.csv placement.csv down.csv > /dev/full'
  expect_text err 'the output is incomplete'
fi

expect_exit 0 "$PROGRAM" --help
expect_text out usage
