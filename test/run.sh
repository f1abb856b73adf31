#!/bin/sh
# Tests the output and exit codes of the built program, $PROGRAM. It runs in an empty folder.
set -eu

# Runs a command, saves what it prints in the files out and err, and checks its exit code.
expect_exit() {
  expected_code=$1
  shift
  code=0
  "$@" > out 2> err || code=$?
  if [ "$code" != "$expected_code" ]; then
    echo "$*: expected exit code $expected_code, but got $code: $(cat err)"
    exit 1
  fi
}

expect_text() {
  grep -qF -- "$2" "$1" || { echo "expected '$2' in $1, but got: $(cat "$1")"; exit 1; }
}

printf 'asset,type,in_service\nP1,pump,2025-01-01\n' > assets.csv
printf 'asset,date\nP1,2025-06-01\nP1,2025-06-02\n' > requests.csv
expect_exit 0 "$PROGRAM" assets.csv requests.csv --as-of 2026-12-31
expect_text out '1 failure, from 2 requests'
expect_text out '0.5 repair visits expected'

expect_exit 1 "$PROGRAM" requests.csv assets.csv
expect_text err 'no column named type'

expect_exit 2 "$PROGRAM" assets.csv missing
expect_text err 'no such file or folder'

if [ -w /dev/full ]; then
  expect_exit 3 sh -c '"$PROGRAM" assets.csv requests.csv --as-of 2026-12-31 > /dev/full'
  expect_text err 'the report is incomplete'
fi

# Today is the local date. These two zones are a day apart, so UTC can't pass for both.
for zone in EAST-12 WEST12; do
  before=$(TZ=$zone date +%F)
  expect_exit 0 env TZ=$zone "$PROGRAM" assets.csv requests.csv
  # Midnight may have passed during the run.
  grep -qF "as of $before" out || expect_text out "as of $(TZ=$zone date +%F)"
done

expect_exit 2 env TZ=nowhere "$PROGRAM" assets.csv requests.csv
expect_text err "can't tell today's date"

expect_exit 0 "$PROGRAM" --help
expect_text out usage
expect_text out 'planned (yes or no)'
