# Notes

## Open questions about the spec
- **What does the sequencer really read?** The spec gives no syntax, for scripts or for sequences, so
  both are made up here. The sequence assumes that a command reports failure, that a question is a
  command that also answers yes or no, and that a script can stop as `ok` or as `failed`.
- **Does a script go on after a cleanup fails?** Here it doesn't, since a lamp may still be on. The
  remaining cleanups are attempted, and the script stops as failed.
- **Which blocks can be handed a duty?** Here, any block around the `hand` line, whether that's
  further out or further in than the block that holds the duty now.
- **What counts as paths that disagree?** Copying the rest of the script for each path would do away
  with every flag. Here only cleanups are ever copied, so paths disagree if they reach the same exit
  of the script as it's written, and only some of them owe the cleanup there.

## Rules that must always hold
1. Whatever I set up successfully gets exactly one cleanup attempt, however the script ends.
2. A setup that failed, or never ran, gets no cleanup.
3. A cleanup that fails never skips the remaining ones, and the script then stops as failed.
4. A cleanup runs when the block that holds it is left, no sooner and no later, and those that fall
   due together run in the reverse order of their setups.
5. My sequence has a flag only where paths disagree about whether a cleanup is owed.
6. Exits that have the same cleanups left to do, and go on to the same place, share one path.
7. A replay shows what the printed sequence would do.
