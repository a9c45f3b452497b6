#!/bin/sh
# Runs a survey of 20,000 targets, each with its own cleanup command, through the built program,
# $PROGRAM. That takes a second or two, and most of a minute if each duty costs a whole pass.
set -eu

awk 'BEGIN {
  print "setup dome \"OPEN\" cleanup \"CLOSE\""
  for (i = 0; i < 20000; i++) {
    printf "block {\n setup file \"OPEN FILE %d\" cleanup \"CLOSE FILE %d\"\n", i, i
    printf " do \"SLEW %d\"\n do \"EXPOSE\"\n}\n", i
  }
}' > survey.obs
timeout 15 "$PROGRAM" compile survey.obs > out || { echo "failed, or took over 15 s"; exit 1; }
[ "$(grep -c 'send "CLOSE FILE' out)" = 40000 ]  # Each has one for success and one for failure.
timeout 15 "$PROGRAM" replay survey.obs --fail 80000 > out
grep -qxF 'stop failed: 20,001 setups succeeded, 20,001 cleanups attempted' out
