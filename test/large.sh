#!/bin/sh
# Runs very long and very deep scripts through the built program, $PROGRAM.
set -eu

# 100,000 lines, with ten things open all night and a lamp that's sometimes handed on.
awk 'BEGIN {
  for (i = 0; i < 10; i++) printf "setup s%d \"OPEN %d\" cleanup \"CLOSE %d\"\n", i, i, i
  for (i = 0; i < 20000; i++) {
    printf "block target {\n block { setup lamp \"ON\" cleanup \"OFF\"\n"
    printf "  if \"KEEP\" { hand lamp to target } }\n do \"EXPOSE\"\n}\n"
  }
}' > long.obs
"$PROGRAM" compile long.obs > out
[ "$(grep -c 'send "CLOSE 0"' out)" = 2 ]  # One is for success, and every failure shares the other.
"$PROGRAM" replay long.obs --answer KEEP=yes,no,yes --fail 80010 --fail-command "CLOSE 9" > out
grep -qxF 'stop failed: 20,010 setups succeeded, 20,010 cleanups attempted' out

# The deepest nesting that's allowed, with something open at each level.
awk 'BEGIN {
  for (i = 0; i < 1000; i++) printf "if \"DEEPER\" { setup s%d \"ON\" cleanup \"OFF %d\"\n", i, i
  for (i = 0; i < 1000; i++) print "}"
}' > deep.obs
"$PROGRAM" compile deep.obs > out
[ "$(grep -c 'send "OFF' out)" = 1999 ]  # Nothing can fail while the innermost is owed.
yeses=$(awk 'BEGIN { for (i = 1; i < 1000; i++) printf "yes,"; print "yes" }')
"$PROGRAM" replay deep.obs --answer "DEEPER=$yeses" --fail 2000 > out
grep -qxF 'stop failed: 999 setups succeeded, 999 cleanups attempted' out

# 1,000 duties that are set up in one order and then in the other, so that every pair has two orders.
awk 'BEGIN {
  print "block {"
  for (i = 0; i < 1000; i++) printf "setup s%d \"ON\" cleanup \"OFF %d\"\n", i, i
  print "}"
  for (i = 999; i >= 0; i--) printf "setup s%d \"ON\" cleanup \"OFF %d\"\n", i, i
}' > reversed.obs
"$PROGRAM" replay reversed.obs --fail 3001 > out
grep -qxF 'check s0 by hand: its cleanup failed at step 3001' out

# 100,000 lines again, with a try and a retry for each target.
awk 'BEGIN {
  for (i = 0; i < 10; i++) printf "setup s%d \"OPEN %d\" cleanup \"CLOSE %d\"\n", i, i, i
  for (i = 0; i < 20000; i++) {
    printf "block target {\n try { setup lamp \"ON\" cleanup \"OFF\" do \"ARC\"\n"
    printf "  if \"KEEP\" { hand lamp to target } }\n recover { retry if \"AGAIN\" }\n}\n"
  }
}' > recovering.obs
"$PROGRAM" replay recovering.obs --answer AGAIN=yes,yes --fail-command ARC > out
grep -qxF 'stop ok: 20,012 setups succeeded, 20,012 cleanups attempted, 20,002 failures caught' out

# The deepest tries, each with something open. A failure at the bottom is passed up through them all.
awk 'BEGIN {
  for (i = 0; i < 1000; i++) printf "try { setup s%d \"ON\" cleanup \"OFF %d\"\n", i, i
  print "do \"EXPOSE\""
  for (i = 0; i < 1000; i++) print "} recover { retry if \"AGAIN\" }"
}' > tries.obs
"$PROGRAM" replay tries.obs --fail-command EXPOSE --fail-command AGAIN > out
grep -qxF 'stop failed: 1,000 setups succeeded, 1,000 cleanups attempted, 1,000 failures caught' out

# 2,400 duties in one try block, whose failures share a ladder down to the recover block.
awk 'BEGIN {
  print "try {"
  for (i = 0; i < 2400; i++) printf "setup s%d \"ON\" cleanup \"OFF %d\"\n", i, i
  print "} recover { retry if \"AGAIN\" }"
}' > wide.obs
"$PROGRAM" compile wide.obs > out
[ "$(grep -c 'send "OFF 0"' out)" = 3 ]  # These are for success, recovery and a failed cleanup.

# The first script again in Spanish. Only its comments should show the marks.
sed 's/lamp/lámpara/g; s/target/toño/g' long.obs > largo.obs
sed 's/lamp/lampara/g' long.obs | "$PROGRAM" compile - | sed '/#/s/lampara$/lámpara/' > expected
"$PROGRAM" compile largo.obs | cmp - expected

# 1,024 names that differ only in their marks, each with a flag of its own.
awk 'BEGIN {
  for (i = 0; i < 1024; i++) {
    name = ""
    for (bit = 1; bit < 1024; bit *= 2) name = name (int(i / bit) % 2 ? "ñ" : "n")
    printf "if \"USE\" { setup %s \"ON\" cleanup \"OFF\" hand %s to script }\n", name, name
  }
}' > alike.obs
"$PROGRAM" compile alike.obs > out
[ "$(grep '^  set n[n.0-9]*owed$' out | sort -u | wc -l)" -eq 1024 ]
