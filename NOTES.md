# Notes

## Open questions about the spec
- **May a flag record the order of setups?** The spec only allows one for whether a cleanup is owed.
  So where paths meet, their setups have to fit one order, or the script is refused. That rules out
  restarting a lamp under an `if` while a newer shutter is open, unless the new setup has another
  name. A flag for the order would let all such scripts compile.
- **What does the sequencer really read?** The spec gives no syntax, for scripts or for sequences,
  so both are made up here. The sequence assumes that a command reports failure, that a question is
  a command that also answers yes or no, and that a script can stop as `ok` or as `failed`.
- **Does a script go on after a cleanup fails?** Here it doesn't, since a lamp may still be on. The
  remaining cleanups are attempted, and the script stops as failed.
- **Which blocks can be handed a duty?** Here, any block around the `hand` line, whether that's
  further out or further in than the block that holds the duty now.
- **What counts as paths that disagree?** Copying the rest of the script for each path would do away
  with every flag. Here only cleanups are ever copied, so paths disagree if they reach the same exit
  of the script as it's written, and only some of them owe the cleanup there. A cleanup that
  fails is part of its exit. So the path after it may read a flag that the exit's paths disagree
  about, even if those on which that cleanup runs all agree. And two exits count apart even with no
  command between them, so a `hand` that only moves a cleanup from one to the other still gets
  flags.

## Rules that must always hold
1. Whatever I set up successfully gets exactly one cleanup attempt, however the script ends.
2. A setup that failed, or never ran, gets no cleanup.
3. A cleanup that fails never skips the remaining ones, and the script then stops as failed.
4. A cleanup runs when the block that holds it is left, no sooner and no later, and those that fall
   due together run in the reverse order of their setups.
5. My sequence has a flag only where paths disagree about whether a cleanup is owed.
6. Exits that have the same cleanups left to do, and go on to the same place, share one path.
7. A replay shows what the printed sequence would do.

## Other rules
- Every loop asks a question, since the sequencer can't count.
- A question that's asked twice may get different answers, so every branch counts as a path.
- Setups with the same name and the same cleanup command are one duty. So if both branches of an
  `if` hand such a duty outward, the paths agree, and there's no flag.
- Each duty has its own flags, even if two are always owed together.
- A `hand` does nothing on a path where its duty isn't owed. It's refused if no path owes it there.
- A setup is refused if its name may still be owed, as when a loop hands it outward and goes around.
- Paths that meet are refused if no one order of setups fits what they may still owe, as with a, b
  on one and b, a on another, or with a, b and b, c and c, a on three. The message names only duties
  that the conflict needs. Different names on each path get around it, at the cost of flags.
- Once a path has owed two duties together, their order counts for as long as each may be owed on
  some path. So a script can be refused although no path still owes the two in that order.
- A statement that can never run is refused, and so is a block that has the name of one around it.
- A name has ASCII letters, digits and underscores, and isn't a keyword. A command is UTF-8, isn't
  blank, and has no control characters. Line breaks outside quotes don't matter.
- `#` starts a comment, which runs to the end of its line. A line ends with LF, CR LF or CR. Any
  other line break after a `#`, such as a form feed or U+2028, is refused.
- Blocks can be nested 1,000 deep.
- Only one of a script's mistakes is reported at a time.
- A replay prints its run and then exits with 2 if a `--fail` or `--fail-command` never took effect.
  It refuses an `--answer` for a question that isn't in the script.
