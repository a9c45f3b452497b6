#!/bin/sh
# Tests the output and exit codes of the built program, $PROGRAM. It runs in an empty folder.
set -eu

# Runs the program, saves what it prints in the files out and err, and checks its exit code.
expect_exit() {
  expected=$1
  shift
  code=0
  "$PROGRAM" "$@" > out 2> err || code=$?
  [ "$code" = "$expected" ] || { echo "$*: exited with $code, not $expected: $(cat err)"; exit 1; }
}

expect_text() {
  grep -qF -- "$2" "$1" || { echo "expected '$2' in $1, but got: $(cat "$1")"; exit 1; }
}

echo 'setup lamp "LAMP ON" cleanup "LAMP OFF" do "EXPOSE"' > lamp.obs
expect_exit 0 compile lamp.obs
expect_text out 'send "EXPOSE" on-fail cleanup_lamp'

expect_exit 0 replay lamp.obs --fail 2
expect_text out 'stop failed: 1 setup succeeded, 1 cleanup attempted'

echo 'break' > bad.obs
expect_exit 1 compile - < bad.obs
expect_text err "-:1: there's no loop"
[ ! -s out ]

expect_exit 2 compile missing.obs
expect_text err 'no such file or folder'

if [ -c /dev/full ]; then
  code=0
  "$PROGRAM" compile lamp.obs > /dev/full 2> err || code=$?
  [ "$code" = 3 ]
  expect_text err 'the output is incomplete'
fi
