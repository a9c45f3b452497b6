#!/bin/sh
# Runs the deepest nesting that's allowed through the built program, with a duty at each level.
set -eu
. "$(dirname "$0")/helpers.sh"

{ numbered "if \"DEEPER\" { $setup" 0 999; numbered '}' 1000; } > deep.obs
"$PROGRAM" compile deep.obs > out
[ "$(grep -c 'send "OFF' out)" = 1999 ]  # Nothing can fail while the innermost is owed.
yeses=$(numbered yes 1000 | paste -s -d , -)
"$PROGRAM" replay deep.obs --answer "DEEPER=$yeses" --fail 2000 > out
grep -qxF 'stop failed: 999 setups succeeded, 999 cleanups attempted' out

# A failure at the bottom is passed up through every try.
{
  numbered "try { $setup" 0 999
  echo 'do "EXPOSE"'
  numbered '} recover { retry if "AGAIN" }' 1000
} > tries.obs
"$PROGRAM" replay tries.obs --fail-command EXPOSE --fail-command AGAIN > out
grep -qxF 'stop failed: 1,000 setups succeeded, 1,000 cleanups attempted, 1,000 failures caught' out
