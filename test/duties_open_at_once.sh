#!/bin/sh
# Runs scripts that have 1,000 duties or more open at once through the built program.
set -eu
. "$(dirname "$0")/helpers.sh"

# They're set up in one order and then in the other, so that every pair has two orders.
{ echo 'block {'; numbered "$setup" 0 999; echo '}'; numbered "$setup" 999 -1 0; } > reversed.obs
"$PROGRAM" replay reversed.obs --fail 3001 > out
grep -qxF 'check s0 by hand: its cleanup failed at step 3001' out

# They're in one try block, whose failures share a ladder down to the recover block.
{ echo 'try {'; numbered "$setup" 0 2399; echo '} recover { retry if "AGAIN" }'; } > wide.obs
"$PROGRAM" compile wide.obs > out
[ "$(grep -c 'send "OFF 0"' out)" = 3 ]  # These are for success, recovery and a failed cleanup.

# Their names differ only in their marks, and each has a flag of its own.
awk 'BEGIN {
  for (i = 0; i < 1024; i++) {
    name = ""
    for (bit = 1; bit < 1024; bit *= 2) name = name (int(i / bit) % 2 ? "ñ" : "n")
    printf "if \"USE\" { setup %s \"ON\" cleanup \"OFF\" hand %s to script }\n", name, name
  }
}' > alike.obs
"$PROGRAM" compile alike.obs > out
[ "$(grep '^  set n[n.0-9]*owed$' out | sort -u | wc -l)" -eq 1024 ]

# Each way to come by a duty is tried with each kind of exit after it. One takes a few seconds, and
# over a minute if the work grows with the cube of the duties.
code=0
for opening in \
  "$setup" \
  "if \"USE\" { $setup hand s@ to pass }" \
  "while \"RETRY\" { $setup if \"GOOD\" { hand s@ to pass break } }"
do
  for leaving in '' 'if "DAWN" { return }' 'if "CLOUDS" { continue }'; do
    { echo 'while "MORE" as pass {'; numbered "$opening $leaving" 0 2399; echo '}'; } > many.obs
    run_within 40 "$opening $leaving" compile many.obs || code=1
  done
done
exit $code
