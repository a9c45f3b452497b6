# Notes

## Open questions about the spec
- Should there be a flag where paths disagree, if it makes no difference to what's sent? The script
  `block { setup lamp "ON" cleanup "OFF" if "KEEP" { hand lamp to script } }` gets two flags, though
  `OFF` comes next on every path. SPEC.md could be read as ruling that out.

## Rules that must always hold
1. Whatever I set up successfully gets exactly one cleanup attempt, however the script ends, and
   however often I recover or retry.
2. A setup that failed, or never ran, gets no cleanup.
3. A cleanup that fails never skips the remaining ones, and no `try` catches it, since a lamp may
   still be on. Only the remaining cleanups are sent, and the script stops as failed.
4. A cleanup runs when the block that holds it is left, no sooner and no later, and those that fall
   due together run in the reverse order of their setups.
5. My sequence has a flag only where paths disagree about whether a cleanup is owed. It never has
   one to remember a failure, where to go next, or the order of setups.
6. Exits that have the same cleanups left to do, and go on to the same place, share one path. A
   failure is an exit too, caught or not.
7. A replay shows what the printed sequence would do.
8. A recover block starts only after all that its try block held has been cleaned up successfully,
   and catching a failure cleans up nothing that's held outside that block.
9. Every label and flag in my sequence is plain ASCII, whatever I name things.

## Other rules

### Duties and flags
- Setups with the same name and the same cleanup command are one duty. So if both branches of an
  `if` hand such a duty outward, the paths agree, and there's no flag. Each duty has its own flags,
  even if two are always owed together.
- Every branch counts as a path, since a question that's asked twice may get different answers. The
  paths of a try block's failures meet at its recover block, and a `retry` meets the way into its
  try block.
- Only cleanups are ever copied. So paths disagree if they reach the same exit of the script as it's
  written, and only some of them owe the cleanup there. Each command and `fail` in a try block is an
  exit of its own, and two exits count apart even with no command between them. A cleanup that fails
  is part of its exit, so the path after it may read any flag that the exit's paths disagree about.

### Scripts that are refused
Only one of a script's mistakes is reported at a time.

- A `hand` is refused if no path owes its duty there. If only some do, it does nothing on the
  others.
- A setup is refused if its name may still be owed, as when a loop hands it outward and goes around.
  The message gives the line of a setup that some path really leaves waiting there.
- Paths that meet are refused if no one order of setups fits what they may still owe, as with a, b
  on one and b, a on another, or with a, b and b, c and c, a on three. Once a path has owed two
  duties together, their order counts for as long as each may be owed on some path, even if none
  still owes both. So a lamp can't be restarted under an `if` while a newer shutter is open, unless
  each path gives it a different name. The message names only duties that the conflict needs, and is
  at a setup that can still be waiting there.
- A statement that can never run is refused. So is a recover block that no failure can reach, at the
  line of the word `recover`. A cleanup's failure doesn't reach one, and nor does a failure that a
  try further in catches.
- A `retry` outside any recover block is refused.
- A block can't have the name of one around it. A recover block has no name, and a `hand` there
  can't name its try block.
- Blocks can be nested 1,000 deep.
- If the rest of a statement is missing or wrong, "expected …" gives the line of the last word,
  command or brace that belonged to it. Something that begins no statement is refused at its own.

### The text of a script
- What can stand right after a name is a space, a tab, a form feed, a line's end, `#`, and the `"`,
  `{` or `}` that may come next after that kind of name. So `setup lamp{` is refused for its brace.
  An accent counts as separate whether it combines with its letter or stands beside it, as `´` does.
  "A name can't hold" is at the name's own line.
- A command is UTF-8, isn't blank, and has no control characters. Line breaks outside quotes don't
  matter.
- `#` starts a comment, which runs to the end of its line. A line ends with LF, CR LF or CR. Any
  other line break after a `#`, such as a form feed or U+2028, is refused.

### Replays
- A replay prints its run and then exits with 2 if a `--fail` or `--fail-command` never took effect.
  That's reported after any answers that are left over. It refuses an `--answer` for a question that
  isn't in the script.
