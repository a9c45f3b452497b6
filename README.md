# closeout

Compiles telescope scripts with scoped cleanup into a flat sequence of commands, flags and jumps, so
that every exit closes the shutters and lamps that were actually opened. It can also replay the
sequence, with a failure at any command that you choose.

Build it with `stet release -o out/closeout`, and then try these. `-` reads the script from standard
input.

    out/closeout compile examples/night.obs
    out/closeout replay examples/night.obs --answer "MORE TARGETS=yes" --fail 4

It exits with 1 for a mistake in the script, with 2 for a wrong option or a file that can't be read,
and with 3 if output was lost. A replay that ends in `stop failed` has worked, and exits with 0.

## Scripts

    # Observe until the list runs out, with an arc exposure before each target.
    setup shutter "SHUTTER OPEN" cleanup "SHUTTER CLOSE"

    while "MORE TARGETS" as target {
      block calibration {
        setup lamp "ARC LAMP ON" cleanup "ARC LAMP OFF"
        do "EXPOSE ARC"
        if "CLOUDS" { break }
        if "NEEDS REFERENCE" { hand lamp to target }  # Then it stays on for the target, too.
      }
      do "EXPOSE TARGET"
    }
    do "PARK"

| Statement | What it does |
|-|-|
| `do "COMMAND"` | Sends a command. In quotes, write `\"` for a quote and `\\` for a backslash. |
| `setup NAME "COMMAND" cleanup "COMMAND"` | Sends the first command. If that succeeds, this block holds the duty of sending the second when it's left. |
| `hand NAME to BLOCK` | Moves that duty to any named block around this line. The whole script is named `script`. Hand a duty outward to keep a lamp on longer, or inward to turn it off early. |
| `block NAME { … }` | Makes a block. The name is optional. |
| `if "QUESTION" { … } else if "QUESTION" { … } else { … }` | Sends a command that answers yes or no. Each branch is a block. |
| `while "QUESTION" as NAME { … }` | Loops. Each pass is a block, and `as NAME` is optional. |
| `break NAME`, `continue NAME` | Leaves a loop, or its current pass. With no name, it's the innermost loop. |
| `return` | Ends the script as `ok`. |
| `fail` | Acts as a command that has failed, but sends nothing. |
| `try NAME { … } recover { … }` | Runs the first block. If something in it fails, leaves it and runs the second. The name is optional. |
| `retry if "QUESTION"` | Can stand anywhere in a recover block. On yes, leaves the innermost one, and starts its try block afresh. |

An exit cleans up all that's held by the blocks that it leaves, newest setup first. If a command or
a question fails outside any try block, every cleanup that's still owed is attempted, and the script
stops as `failed`.

### Names

The name of a setup, block, loop or try block can have ASCII letters, digits, underscores and these
fourteen letters, in any position: `á é í ó ú ü ñ Á É Í Ó Ú Ü Ñ`. It can't be a keyword, but may
begin like one, as `doña` does. Names are matched exactly as they're written, so `lámpara` and
`lampara` are two names. Comments, replays and refusals spell them as the script does.

Any other letter, such as `ç` or `λ`, is refused with "a name can't hold". So is an accent that's
typed as a separate character after its letter, and anything else that follows a name directly and
can't stand there, such as a hyphen or a no-break space. The message gives its code point. Only `“`,
`”` and the backtick are taken for a wrong kind of quote instead.

### Recovering

This is examples/recovering.obs.

    # If the arc lamp won't strike, put the mirror back, and then try again or skip the arc.
    setup dome "DOME OPEN" cleanup "DOME CLOSE"

    while "MORE TARGETS" {
      try {
        setup mirror "MIRROR IN" cleanup "MIRROR OUT"
        setup lamp "ARC LAMP ON" cleanup "ARC LAMP OFF"
        do "EXPOSE ARC"
      } recover {
        retry if "TIME TO SPARE"
        do "LOG NO ARC"
      }
      do "EXPOSE TARGET"
    }
    do "PARK"

When a `do`, a setup or a question fails, or `fail` runs, the innermost try block around that line
is left. What it and the blocks inside it hold is cleaned up, even a duty that was handed inward.
What's held outside stays on, even a duty that was handed outward. Then the recover block runs, and
the script goes on after it. A recover block is outside its own try, so a failure there goes to the
next try around, or ends the script.

**A failed cleanup is never caught,** since a lamp may still be on. All that the whole script still
owes is attempted, and it stops as `failed`.

## Sequences

The script above compiles to this. The shutter needs no flag, since it's open on every path that has
to close it. The lamp has two, since it may or may not have been handed on.

      send "SHUTTER OPEN" on-fail failed                        # line 2, sets up shutter
    line_4:
      ask "MORE TARGETS" on-no line_13 on-fail cleanup_shutter  # line 4
      send "ARC LAMP ON" on-fail cleanup_shutter                # line 6, sets up lamp
      set lamp.owed
      set lamp.within_2
      send "EXPOSE ARC" on-fail cleanup_lamp                    # line 7
      ask "CLOUDS" on-no line_9 on-fail cleanup_lamp            # line 8
      send "ARC LAMP OFF" on-fail cleanup_shutter               # cleans up lamp
      jump line_13
    line_9:
      ask "NEEDS REFERENCE" on-no check_lamp on-fail cleanup_lamp  # line 9
      clear lamp.within_2
    check_lamp:
      jump line_11 unless lamp.within_2
      clear lamp.owed
      send "ARC LAMP OFF" on-fail cleanup_shutter               # cleans up lamp
    line_11:
      send "EXPOSE TARGET" on-fail check_lamp.2                 # line 11
      jump line_4 unless lamp.owed
      send "ARC LAMP OFF" on-fail cleanup_shutter               # cleans up lamp
      jump line_4
    line_13:
      send "PARK" on-fail cleanup_shutter                       # line 13
      send "SHUTTER CLOSE" on-fail failed                       # cleans up shutter
      stop ok
    check_lamp.2:
      jump cleanup_shutter unless lamp.owed
    cleanup_lamp:
      send "ARC LAMP OFF"                                       # cleans up lamp
    cleanup_shutter:
      send "SHUTTER CLOSE"                                      # cleans up shutter
    failed:
      stop failed

| Instruction | What the sequencer does |
|-|-|
| `send "COMMAND" on-fail LABEL` | Sends it, and jumps if it fails. With no `on-fail`, it goes on either way. |
| `ask "QUESTION" on-no LABEL on-fail LABEL` | The same, and goes on if the answer is yes. |
| `set FLAG`, `clear FLAG` | Writes a flag. None is read before the sequence has written it. |
| `jump LABEL`, `jump LABEL unless FLAG` | Jumps always, or if the flag is clear. |
| `stop ok`, `stop failed` | Ends the sequence. |

Where they're read, `lamp.owed` means that the lamp's cleanup is owed, and `lamp.within_2` that the
block that holds it is nested at least 2 deep, with the script itself at 0.

Labels and flags are plain ASCII. A name's letters lose their marks there, and keep their case, so
`lámpara` gives `cleanup_lampara` and `lampara.owed`. Repeats are numbered, so if the script goes on
to set up `lampara` too, that one's flag is `lampara.2.owed`.

## Replays

The replay above prints each command that's sent, with its step number.

    1  SHUTTER OPEN   ok      line 2, sets up shutter
    2  MORE TARGETS   yes     line 4
    3  ARC LAMP ON    ok      line 6, sets up lamp
    4  EXPOSE ARC     FAILED  line 7
    5  ARC LAMP OFF   ok      cleans up lamp
    6  SHUTTER CLOSE  ok      cleans up shutter
    stop failed: 2 setups succeeded, 2 cleanups attempted

If a try catches a failure, its row gives the line of that `try`, and the `stop` line counts it. A
`fail` statement has no row, and isn't counted. This is examples/recovering.obs with `--answer
"MORE TARGETS=yes" --fail 4`.

     1  DOME OPEN      ok      line 2, sets up dome
     2  MORE TARGETS   yes     line 4
     3  MIRROR IN      ok      line 6, sets up mirror
     4  ARC LAMP ON    FAILED  line 7, sets up lamp, caught by line 5
     5  MIRROR OUT     ok      cleans up mirror
     6  TIME TO SPARE  no      line 10
     7  LOG NO ARC     ok      line 11
     8  EXPOSE TARGET  ok      line 13
     9  MORE TARGETS   no      line 4
    10  PARK           ok      line 15
    11  DOME CLOSE     ok      cleans up dome
    stop ok: 2 setups succeeded, 2 cleanups attempted, 1 failure caught

Each of these options can be repeated.

- `--fail 4` fails the fourth command that's sent. Replay with no failures to see the numbers.
- `--fail-command "ARC LAMP OFF"` fails that command whenever it's sent.
- `--answer "CLOUDS=no,yes"` gives a question's answers in order. Any other answer is no.

After the table, each question that has answers left over gets a line on standard error, in the
order that you first gave them. Repeated options count together, and a question that fails uses no
answer. The exit code doesn't change, since a chosen failure may rightly end a run early.

    closeout: --answer: this run used 0 of 1 for "CLOUDS"

## What's proved, and what's tested

**Checked on every compile, by a check that's proved.** Before it prints anything, the compiler
follows every path through the finished sequence, and panics if one could break a rule below. It's
proved that a sequence that passes keeps these rules in every replay that ends. That's so whichever
commands fail, whatever the answers are, however often it recovers or retries, and whatever flags an
earlier script left set.

- Each setup that succeeds gets exactly one cleanup attempt, before the same thing is set up again.
  No other cleanup is attempted.
- After a cleanup fails, or any other failure that no try catches, only cleanups are sent. They go
  newest setup first, and the sequence stops as `failed`.
- At all other times cleanups go newest setup first too, with one exception. If a `hand` may keep a
  newer setup on after an older one is cleaned up, the check lets those two go in either order,
  anywhere in the script.

The check sees the sequence and not the script. It takes the compiler's word for which commands are
setups, which cleanup command goes with each, which failures a try catches, and which pairs of
setups get that exception. Nor does it know where a block ends, where a recover block starts, or
whether every line of the script made it into the sequence. All of that is only tested.

**Proved, with no check.**

- The printed text has the sequence's instructions, in order, and nothing else but labels and
  comments. Each command comes back unchanged from its quotes, each jump leads to the right
  instruction, and different flags have different names.
- Every label and flag in the printed text is plain ASCII, whatever the names are. Which plain
  letter stands for each Spanish one is only tested.
- Each step of a replay has its instruction's own command, and fails exactly if that step or that
  command was chosen to fail.
- When a block is left, the compiler keeps track of just the cleanups that a block further out may
  hold. Working out which block holds each, and sending it at the right exit, are only tested.

The first two are for a sequencer that reads the text as src/reading.stet does. They don't cover
what the comments say.

**Only tested,** mostly on made-up scripts against plain models (src/rules.tests and
src/flags.tests):

- that the compiler's sequences pass the check, that printing them doesn't panic, and that replays
  end
- that a sequence does what its script says: which commands it has, which exit each cleanup runs at,
  the order of two cleanups that get the exception for `hand`, and how it stops when no command has
  failed, or each failure was caught
- that a recover block starts only once all that its try block held has been cleaned up, and that
  catching a failure cleans up nothing that's held outside
- that a replay's table marks and counts just the failures that are caught, each with the right line
- that each exit reads just the flags for what its paths disagree about, and that every flag decides
  something. The path after a failed cleanup may read any flag that its exit leaves in doubt
- that no flag is read before it's written, and that equal paths are shared
- that a replay gives the chosen answers and reports those that are left over, and that the printed
  text, run by itself, sends the same commands
- that a script is refused only for a reason that NOTES.md lists. The rule on the order of setups
  also refuses a few scripts that would be safe
- that the setup which "may still be waiting" is one that some path leaves waiting there
- that a statement that breaks off is refused at the line of its last part
- which characters a name can hold, that others are refused, and that names are matched and shown as
  they're written
- the command line, the rest of the table that a replay prints, and the refusals of a stray `retry`
  and of a recover block that can never run, by examples

## Speed

A script of 100,000 lines compiles in about a second, even with 20,000 different names or cleanup
commands that are open in turn. If each of those needs flags, it takes two to four. The check
follows them through the whole sequence, 64 at a time, so four times as many lines and cleanups take
about 15 seconds. 5,000 that are open all at once take two or three.

Handing many open duties out of order makes the sequence itself long, as each step then needs its
own path for failures. Closing 300 early, oldest first and each under an `if`, gives 95,000 lines in
about a second. Closing 1,000 that way gives a million lines, and takes over half a minute.

The same goes for a try block that hands many of its setups outward, between others that it keeps.
600 setups with every other one handed out give 140,000 lines, in under a minute. If it keeps
them all, or hands each out as soon as it's set up, 2,400 take about a second. If it sets them all
up first, and then sends a command before each `hand`, 200 take about 15 seconds.

src/compiler.stet lists the passes. NOTES.md has the rules, and says what's refused.
