#!/bin/sh
# Tests the output and exit codes of the built program, $PROGRAM. It runs in an empty folder.
set -eu

# Runs a command, saves what it prints in the files out and err, and checks its exit code.
expect_exit() {
  expected_code=$1
  shift
  code=0
  "$@" > out 2> err || code=$?
  if [ "$code" != "$expected_code" ]; then
    echo "$*: expected exit code $expected_code, but got $code: $(cat err)"
    exit 1
  fi
}

expect_text() {
  grep -qF -- "$2" "$1" || { echo "expected '$2' in $1, but got: $(cat "$1")"; exit 1; }
}

expect_exit 0 "$PROGRAM" resistor '4?2'
expect_text out '4.7 kΩ'

expect_exit 1 "$PROGRAM" resistor 4QQ
expect_text err 'no resistor scheme fits'

expect_exit 0 "$PROGRAM" --help
expect_text out usage

printf 'kind,value,tolerance,label\nresistor,4k75,1%%,fits\nresistor,4k7,10%%,too wide\n' > spares.csv
expect_exit 0 "$PROGRAM" resistor 472J --spares spares.csv
expect_text out 'Spare:       4.75 kΩ ±1%, fits (line 2)'
if grep -F 'too wide' out; then exit 1; fi

echo 472 > common.txt
expect_exit 0 "$PROGRAM" resistor 472 --common common.txt
expect_text out '1. 472 Ω'

expect_exit 2 "$PROGRAM" resistor 472 --spares missing.csv
expect_text err missing.csv
