# Notes

## Open questions about the spec
None.

## Rules that must always hold
1. Whatever I set up successfully gets exactly one cleanup attempt, however the script ends, and
   however often I recover or retry.
2. A setup that failed, or never ran, gets no cleanup.
3. A cleanup that fails never skips the remaining ones, and no `try` catches it, since a lamp may
   still be on. Only the remaining cleanups are sent, and the script stops as failed.
4. A cleanup runs when the block that holds it is left, no sooner and no later, and those that fall
   due together run in the reverse order of their setups.
5. My sequence has a flag only where paths disagree about whether a cleanup is owed. It never has
   one to remember a failure, where to go next, or the order of setups.
6. Exits that have the same cleanups left to do, and go on to the same place, share one path. A
   failure is an exit too, caught or not.
7. A replay shows what the printed sequence would do.
8. A recover block starts only after all that its try block held has been cleaned up successfully,
   and catching a failure cleans up nothing that's held outside that block.
9. Every label and flag in my sequence is plain ASCII, whatever I name things.

## Other rules
- Scripts and sequences have the syntax in README.md. A command reports failure, a question is a
  command that also answers yes or no, and a script stops as `ok` or as `failed`.
- Any block around a `hand` line can be handed the duty, whether that's further out or further in
  than the block that holds it now.
- Only cleanups are ever copied. So paths disagree if they reach the same exit of the script as it's
  written, and only some of them owe the cleanup there. A cleanup that fails is part of its exit. So
  the path after it may read a flag that the exit's paths disagree about, even if those on which
  that cleanup runs all agree. And two exits count apart even with no command between them, so a
  `hand` that only moves a cleanup from one to the other still gets flags.
- Each command and `fail` in a try block is an exit of its own, and their paths meet at the recover
  block. The path of a `retry` meets the way into its try block.
- A recover block has no name. It's outside its try block, so a `hand` there can't name that.
- A `retry` in a try block that's inside a recover block starts the outer try again, but if its
  question fails, the inner one catches that.
- A `retry` outside any recover block is refused. So is a recover block that no failure can reach,
  at the line of the word `recover`. A cleanup's failure doesn't reach one, and nor does a failure
  that a try further in catches.
- Every loop and every `retry` asks a question, since the sequencer can't count.
- A question that's asked twice may get different answers, so every branch counts as a path.
- Setups with the same name and the same cleanup command are one duty. So if both branches of an
  `if` hand such a duty outward, the paths agree, and there's no flag.
- Each duty has its own flags, even if two are always owed together.
- A `hand` does nothing on a path where its duty isn't owed. It's refused if no path owes it there.
- A setup is refused if its name may still be owed, as when a loop hands it outward and goes around.
  The message gives the line of a setup that some path really leaves waiting there.
- Paths that meet are refused if no one order of setups fits what they may still owe, as with a, b
  on one and b, a on another, or with a, b and b, c and c, a on three. The message names only duties
  that the conflict needs, and is at a setup that can still be waiting there. The rule forbids
  restarting a lamp under an `if` while a newer shutter is open. Different names on each path get
  around it, at the cost of flags.
- Once a path has owed two duties together, their order counts for as long as each may be owed on
  some path. So a script can be refused although no path still owes the two in that order.
- A statement that can never run is refused, and so is a block that has the name of one around it.
- A name has ASCII letters, digits, underscores and `á é í ó ú ü ñ Á É Í Ó Ú Ü Ñ`, in any order. It
  isn't a keyword, but may begin like one. Names are matched, and shown to a person, as written.
- Labels and flags have those letters without their marks. Names that differ only in their marks
  are different names, so their labels and flags are numbered like any other repeats. Whichever is
  set up first in the script's text gets `lampara.owed`, and the next gets `lampara.2.owed`.
- Any other letter outside ASCII in a name is refused with "a name can't hold", the character and
  its code point, at the name's line. So is a separate accent, whether it combines with its letter
  or stands beside it, as `´` does.
- So is any other character right after a name that can't stand there. What can is a space, a tab, a
  form feed, a line's end, `#`, and the `"`, `{` or `}` that may come next after that kind of name.
  So `setup lamp{` is refused for its brace. `“`, `”` and the backtick just end the name, since
  they're most likely meant for quotes.
- A command is UTF-8, isn't blank, and has no control characters. Line breaks outside quotes don't
  matter.
- `#` starts a comment, which runs to the end of its line. A line ends with LF, CR LF or CR. Any
  other line break after a `#`, such as a form feed or U+2028, is refused.
- Blocks can be nested 1,000 deep.
- If the rest of a statement is missing or wrong, "expected …" gives the line of the last word,
  command or brace that belonged to it. Something that begins no statement is refused at its own.
- Only one of a script's mistakes is reported at a time.
- A replay prints its run and then exits with 2 if a `--fail` or `--fail-command` never took effect.
  That's reported after any answers that are left over. It refuses an `--answer` for a question that
  isn't in the script.
