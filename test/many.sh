#!/bin/sh
# Compiles scripts that have 2,400 duties open at once, with the built program, $PROGRAM. Each way
# to come by a duty is tried with each kind of exit after it. One takes a few seconds, and over a
# minute if the work grows with the cube of the duties.
set -eu

setup='setup s@ "ON" cleanup "OFF @"'
code=0
for opening in \
  "$setup" \
  "if \"USE\" { $setup hand s@ to pass }" \
  "while \"RETRY\" { $setup if \"GOOD\" { hand s@ to pass break } }"
do
  for leaving in '' 'if "DAWN" { return }' 'if "CLOUDS" { continue }'; do
    awk -v line="$opening $leaving" 'BEGIN {
      print "while \"MORE\" as pass {"
      for (i = 0; i < 2400; i++) { numbered = line; gsub(/@/, i, numbered); print numbered }
      print "}"
    }' > many.obs
    timeout 40 "$PROGRAM" compile many.obs > out ||
      { echo "failed, or took over 40 s: $opening $leaving"; code=1; }
  done
done
exit $code
