#!/bin/sh
# Tests the output and exit codes of the built program, $PROGRAM. It runs in an empty folder.
set -eu

# Runs a command, saves what it prints in the files out and err, and checks its exit code.
expect_exit() {
  expected_code=$1
  shift
  code=0
  "$@" > out 2> err || code=$?
  if [ "$code" != "$expected_code" ]; then
    echo "$*: expected exit code $expected_code, but got $code: $(cat err)"
    exit 1
  fi
}

expect_text() {
  grep -qF -- "$2" "$1" || { echo "expected '$2' in $1, but got: $(cat "$1")"; exit 1; }
}

# The returned copy is in Windows-1252, as Excel saves it.
printf 'id,city,house\n01,Zürich,1-3\n02,Genève,7\n' > original.csv
printf 'id;city;house\r\n1;Z\374rich;01. M\344r\r\n2;Gen\350ve;9\r\n' > returned.csv
printf 'id,city,house\n01,Zürich,1-3\n02,Genève,9\n' > expected
expect_exit 0 "$PROGRAM" original.csv returned.csv --out result
cmp expected result/restored.csv
expect_text result/edits.csv 'cell edited'

expect_exit 3 "$PROGRAM" original.csv original.csv --out result
cmp expected result/restored.csv

expect_exit 2 "$PROGRAM" original.csv missing.csv --out other
expect_text err 'no such file or folder'

expect_exit 0 "$PROGRAM" --help
expect_text out usage
