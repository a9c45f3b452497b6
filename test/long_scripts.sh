#!/bin/sh
# Runs scripts of 100,000 lines, which have only a few duties, through the built program.
set -eu
. "$(dirname "$0")/helpers.sh"

open_all_night() { numbered 'setup s@ "OPEN @" cleanup "CLOSE @"' 0 9; }

# Each target has a lamp that's sometimes handed on.
target='block target {\n block { setup lamp "ON" cleanup "OFF"\n'
target=$target'  if "KEEP" { hand lamp to target } }\n do "EXPOSE"\n}'
{ open_all_night; numbered "$target" 20000; } > long.obs
"$PROGRAM" compile long.obs > out
[ "$(grep -c 'send "CLOSE 0"' out)" = 2 ]  # One is for success, and every failure shares the other.
"$PROGRAM" replay long.obs --answer KEEP=yes,no,yes --fail 80010 --fail-command "CLOSE 9" > out
grep -qxF 'stop failed: 20,010 setups succeeded, 20,010 cleanups attempted' out

# The same script in Spanish. Only its comments should show the marks.
sed 's/lamp/lámpara/g; s/target/toño/g' long.obs > largo.obs
sed 's/lamp/lampara/g' long.obs | "$PROGRAM" compile - | sed '/#/s/lampara$/lámpara/' > expected
"$PROGRAM" compile largo.obs | cmp - expected

# Each target has a try and a retry.
target='block target {\n try { setup lamp "ON" cleanup "OFF" do "ARC"\n'
target=$target'  if "KEEP" { hand lamp to target } }\n recover { retry if "AGAIN" }\n}'
{ open_all_night; numbered "$target" 20000; } > recovering.obs
"$PROGRAM" replay recovering.obs --answer AGAIN=yes,yes --fail-command ARC > out
grep -qxF 'stop ok: 20,012 setups succeeded, 20,012 cleanups attempted, 20,002 failures caught' out
