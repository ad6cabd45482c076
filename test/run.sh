#!/bin/sh
# Tests the output and exit codes of the built program, $PROGRAM. It runs in an empty folder.
set -eu

# Runs a command, saves what it prints in the files out and err, and checks its exit code.
expect_exit() {
  expected_code=$1
  shift
  code=0
  "$@" > out 2> err || code=$?
  if [ "$code" != "$expected_code" ]; then
    echo "$*: expected exit code $expected_code, but got $code: $(cat err)"
    exit 1
  fi
}

expect_text() {
  grep -qF -- "$2" "$1" || { echo "expected '$2' in $1, but got: $(cat "$1")"; exit 1; }
}

cat > shift.txt <<END
shift 06:00-09:00
max-work 2h
min-break 20m
handover 5m
position LC
controller Ana LC
END
expect_exit 1 "$PROGRAM" shift.txt
expect_text out 'NEEDS ANOTHER PERSON'

echo 'controller Ben LC' >> shift.txt
expect_exit 0 "$PROGRAM" shift.txt
expect_text out 'Every open position is covered.'

# A draft that can't be written mustn't pass for a covered shift.
if [ -w /dev/full ]; then
  expect_exit 3 sh -c '"$PROGRAM" shift.txt > /dev/full'
  expect_text err 'the output is incomplete'
fi

expect_exit 2 "$PROGRAM" shift.txt --searches 0
expect_text err searches

expect_exit 2 "$PROGRAM" missing
expect_text err 'no such file or folder'

expect_exit 0 "$PROGRAM" --help
expect_text out usage
