#!/bin/sh
# Tests the output and exit codes of the built program, $PROGRAM. It runs in an empty folder.
set -eu

# Runs a command, saves what it prints in the files out and err, and checks its exit code.
expect_exit() {
  expected_code=$1
  shift
  code=0
  "$@" > out 2> err || code=$?
  if [ "$code" != "$expected_code" ]; then
    echo "$*: expected exit code $expected_code, but got $code: $(cat err)"
    exit 1
  fi
}

expect_text() {
  grep -qF -- "$2" "$1" || { echo "expected '$2' in $1, but got: $(cat "$1")"; exit 1; }
}

examples=$(dirname "$0")/../examples

expect_exit 0 "$PROGRAM" --tolerance 30s "$examples/outage.mbox"
diff "$examples/outage.txt" out

# The same archive, with CR LF line endings and through a pipe.
awk '{ printf "%s\r\n", $0 }' "$examples/outage.mbox" | expect_exit 0 "$PROGRAM" -t 30s
diff "$examples/outage.txt" out

# README.md's walk through a survey, its corrections and the timeline.
expect_exit 0 "$PROGRAM" -t 30s --survey "$examples/outage.mbox"
diff "$examples/survey.txt" out
expect_exit 0 "$PROGRAM" -t 30s --clocks "$examples/clocks.txt" "$examples/outage.mbox"
diff "$examples/corrected.txt" out
diff /dev/null err

# Only --zone chooses the zone.
expect_exit 0 env TZ=Asia/Tokyo "$PROGRAM" -t 30s --zone America/New_York "$examples/outage.mbox"
diff "$examples/new_york.txt" out
expect_exit 0 env TZ=Asia/Tokyo "$PROGRAM" -t 30s "$examples/outage.mbox"
diff "$examples/outage.txt" out
expect_exit 2 "$PROGRAM" -t 30s --zone localtime "$examples/outage.mbox"
expect_text err 'no time zone is named "localtime"'

expect_exit 2 "$PROGRAM" -t 30s missing
expect_text err 'no such file or folder'

if [ -w /dev/full ]; then
  expect_exit 3 sh -c '"$0" -t 30s "$1" > /dev/full' "$PROGRAM" "$examples/outage.mbox"
  expect_text err 'the output is incomplete'
fi

expect_exit 0 "$PROGRAM" --help
expect_text out usage
