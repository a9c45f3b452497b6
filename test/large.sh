#!/bin/sh
# Runs very long and very deep scripts through the built program, $PROGRAM.
set -eu

# 100,000 lines, with ten things open all night and a lamp that's sometimes handed on.
awk 'BEGIN {
  for (i = 0; i < 10; i++) printf "setup s%d \"OPEN %d\" cleanup \"CLOSE %d\"\n", i, i, i
  for (i = 0; i < 20000; i++) {
    printf "block target {\n block { setup lamp \"ON\" cleanup \"OFF\"\n"
    printf "  if \"KEEP\" { hand lamp to target } }\n do \"EXPOSE\"\n}\n"
  }
}' > long.obs
"$PROGRAM" compile long.obs > out
[ "$(grep -c 'send "CLOSE 0"' out)" = 2 ]  # One is for success, and every failure shares the other.
"$PROGRAM" replay long.obs --answer KEEP=yes,no,yes --fail 80010 --fail-command "CLOSE 9" > out
grep -qxF 'stop failed: 20,010 setups succeeded, 20,010 cleanups attempted' out

# The deepest nesting that's allowed, with something open at each level.
awk 'BEGIN {
  for (i = 0; i < 1000; i++) printf "if \"DEEPER\" { setup s%d \"ON\" cleanup \"OFF %d\"\n", i, i
  for (i = 0; i < 1000; i++) print "}"
}' > deep.obs
"$PROGRAM" compile deep.obs > out
[ "$(grep -c 'send "OFF' out)" = 1999 ]  # Nothing can fail while the innermost is owed.
yeses=$(awk 'BEGIN { for (i = 1; i < 1000; i++) printf "yes,"; print "yes" }')
"$PROGRAM" replay deep.obs --answer "DEEPER=$yeses" --fail 2000 > out
grep -qxF 'stop failed: 999 setups succeeded, 999 cleanups attempted' out

# 1,000 duties that are set up in one order and then in the other, so that every pair has two orders.
awk 'BEGIN {
  print "block {"
  for (i = 0; i < 1000; i++) printf "setup s%d \"ON\" cleanup \"OFF %d\"\n", i, i
  print "}"
  for (i = 999; i >= 0; i--) printf "setup s%d \"ON\" cleanup \"OFF %d\"\n", i, i
}' > reversed.obs
"$PROGRAM" replay reversed.obs --fail 3001 > out
grep -qxF 'check s0 by hand: its cleanup failed at step 3001' out
