#!/bin/sh
# Tests the output and exit codes of the built program, $PROGRAM. It runs in an empty folder.
set -eu

# Runs a command, saves what it prints in the files out and err, and checks its exit code.
expect_exit() {
  expected_code=$1
  shift
  code=0
  "$@" > out 2> err || code=$?
  if [ "$code" != "$expected_code" ]; then
    echo "$*: expected exit code $expected_code, but got $code: $(cat err)"
    exit 1
  fi
}

expect_text() {
  grep -qF -- "$2" "$1" || { echo "expected '$2' in $1, but got: $(cat "$1")"; exit 1; }
}

echo 'reads rate=4 burst=1 where opcode = "read"' > rules
printf 'time_ns,opcode,bytes\n0,read,512\n0,read,512\n9,flush,0\n' > trace
expect_exit 0 "$PROGRAM" rules trace
expect_text out 'reads         2        0      250000000           3'
expect_text out 'line 4, at 9 ns: opcode="flush" bytes=0'

cat trace | "$PROGRAM" rules - | diff out -

expect_exit 1 "$PROGRAM" trace rules
expect_text err 'line 1 of the rules'

expect_exit 2 "$PROGRAM" rules missing
expect_text err 'no such file or folder'

if [ -w /dev/full ]; then
  expect_exit 3 sh -c '"$PROGRAM" rules trace > /dev/full'
  expect_text err 'the report is incomplete'
fi

expect_exit 0 "$PROGRAM" --help
expect_text out usage
