#!/bin/sh
# Compiles scripts that have many duties open at once, with the built program, $PROGRAM.
set -eu

# Each of 2,400 fibers may be switched on for the night. That should take a few seconds.
awk 'BEGIN {
  for (i = 0; i < 2400; i++) {
    printf "if \"USE %d\" { setup s%d \"ON\" cleanup \"OFF %d\" hand s%d to script }\n", i, i, i, i
  }
}' > many.obs
timeout 40 "$PROGRAM" compile many.obs > out || { echo "it failed, or took over 40 s"; exit 1; }
