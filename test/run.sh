#!/bin/sh
# Tests the output and exit codes of the built program, $PROGRAM. It runs in an empty folder.
set -eu

# Runs a command, saves what it prints in the files out and err, and checks its exit code.
expect_exit() {
  expected_code=$1
  shift
  code=0
  "$@" > out 2> err || code=$?
  if [ "$code" != "$expected_code" ]; then
    echo "$*: expected exit code $expected_code, but got $code: $(cat err)"
    exit 1
  fi
}

expect_text() {
  grep -qF -- "$2" "$1" || { echo "expected '$2' in $1, but got: $(cat "$1")"; exit 1; }
}

cat > forecast.csv <<END
time,wind
2027-01-07T06:00:00Z,5
2027-01-07T07:00:00Z,7.5
2027-01-07T08:00:00Z,9
END
printf 'step,duration,wind_limit\nlift,40m,8\n' > visit.csv

expect_exit 0 "$PROGRAM" forecast.csv visit.csv
expect_text out 'from 2027-01-07T06:00:00Z to 2027-01-07T06:20:00Z'
expect_text out 'tightest margin of 0.5'

expect_exit 1 "$PROGRAM" forecast.csv visit.csv --max-gap 30m

expect_exit 2 "$PROGRAM" missing visit.csv
expect_text err 'no such file or folder'

if [ -w /dev/full ]; then
  expect_exit 3 sh -c '"$PROGRAM" forecast.csv visit.csv > /dev/full'
fi

expect_exit 0 "$PROGRAM" --help
expect_text out usage
expect_text out --suggest-later
