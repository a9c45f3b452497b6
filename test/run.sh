#!/bin/sh
# Tests the output and exit codes of the built program, $PROGRAM. It runs in an empty folder.
set -eu

echo 'setup lamp "LAMP ON" cleanup "LAMP OFF"' > lamp.obs
"$PROGRAM" compile lamp.obs | grep -qF "LAMP OFF"

code=0
echo 'break' | "$PROGRAM" compile - 2> err || code=$?
test "$code" = 1
grep -qF -- "-:1: there's no loop" err
