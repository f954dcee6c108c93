#!/bin/sh
# Tests the output and exit codes of the built program, $PROGRAM. It runs in an empty folder.
set -eu

# Runs a command, saves what it prints in the files out and err, and checks its exit code.
expect_exit() {
  expected_code=$1
  shift
  code=0
  "$@" > out 2> err || code=$?
  if [ "$code" != "$expected_code" ]; then
    echo "$*: expected exit code $expected_code, but got $code: $(cat err)"
    exit 1
  fi
}

expect_text() {
  grep -qF -- "$2" "$1" || { echo "expected '$2' in $1, but got: $(cat "$1")"; exit 1; }
}

printf '%s\n' part,inspector,reading 1,Ana,10 1,Ana,11 1,Ben,10 1,Ben,11 2,Ana,90 2,Ana,91 > in.csv
expect_exit 1 "$PROGRAM" in.csv
expect_text out '2     Ben        0 of 2'

printf '%s\n' 2,Ben,90 2,Ben,91 >> in.csv
expect_exit 0 "$PROGRAM" in.csv --svg chart.svg
expect_text chart.svg 'Part 2, Ben: 91 (line 9)'
expect_text out Acceptable

expect_exit 2 "$PROGRAM" --svg in.csv < in.csv
expect_text err 'would overwrite'
expect_text in.csv 2,Ben,91

expect_exit 2 "$PROGRAM" missing
expect_text err 'no such file or folder'

expect_exit 0 "$PROGRAM" --help
expect_text out usage
