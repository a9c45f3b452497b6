# closeout

An observatory's sequencer knows only commands, flags and jumps. So a script that turns on a lamp
has to turn it off again at every way out, including each command that might fail. closeout lets you
write nested blocks instead, and name each cleanup once, beside its setup. It compiles them into a
flat sequence in which every exit closes just the shutters and lamps that were actually opened. It
can also replay that sequence with a failure at any command that you choose, without a telescope.

## A first script

Build the program with `stet release -o out/closeout`. This script is examples/night.obs. It keeps
the shutter open all night, and turns on an arc lamp for each target.

    # Observe until the list runs out, with an arc exposure before each target.
    setup shutter "SHUTTER OPEN" cleanup "SHUTTER CLOSE"

    while "MORE TARGETS" as target {
      block calibration {
        setup lamp "ARC LAMP ON" cleanup "ARC LAMP OFF"
        do "EXPOSE ARC"
        if "CLOUDS" { break }
        if "NEEDS REFERENCE" { hand lamp to target }  # Then it stays on for the target, too.
      }
      do "EXPOSE TARGET"
    }
    do "PARK"

`compile` prints the sequence. The shutter needs no flag, since it's open on every path that has to
close it. The lamp has two, since it may or may not have been handed on.

    $ out/closeout compile examples/night.obs
      send "SHUTTER OPEN" on-fail failed                        # line 2, sets up shutter
    line_4:
      ask "MORE TARGETS" on-no line_13 on-fail cleanup_shutter  # line 4
      send "ARC LAMP ON" on-fail cleanup_shutter                # line 6, sets up lamp
      set lamp.owed
      set lamp.within_2
      send "EXPOSE ARC" on-fail cleanup_lamp                    # line 7
      ask "CLOUDS" on-no line_9 on-fail cleanup_lamp            # line 8
      send "ARC LAMP OFF" on-fail cleanup_shutter               # cleans up lamp
      jump line_13
    line_9:
      ask "NEEDS REFERENCE" on-no check_lamp on-fail cleanup_lamp  # line 9
      clear lamp.within_2
    check_lamp:
      jump line_11 unless lamp.within_2
      clear lamp.owed
      send "ARC LAMP OFF" on-fail cleanup_shutter               # cleans up lamp
    line_11:
      send "EXPOSE TARGET" on-fail check_lamp.2                 # line 11
      jump line_4 unless lamp.owed
      send "ARC LAMP OFF" on-fail cleanup_shutter               # cleans up lamp
      jump line_4
    line_13:
      send "PARK" on-fail cleanup_shutter                       # line 13
      send "SHUTTER CLOSE" on-fail failed                       # cleans up shutter
      stop ok
    check_lamp.2:
      jump cleanup_shutter unless lamp.owed
    cleanup_lamp:
      send "ARC LAMP OFF"                                       # cleans up lamp
    cleanup_shutter:
      send "SHUTTER CLOSE"                                      # cleans up shutter
    failed:
      stop failed

`replay` runs the sequence, and prints each command that's sent with its step number. Here there's
one target, and the fourth command fails. The lamp is still turned off, and the shutter closed.

    $ out/closeout replay examples/night.obs --answer "MORE TARGETS=yes" --fail 4
    1  SHUTTER OPEN   ok      line 2, sets up shutter
    2  MORE TARGETS   yes     line 4
    3  ARC LAMP ON    ok      line 6, sets up lamp
    4  EXPOSE ARC     FAILED  line 7
    5  ARC LAMP OFF   ok      cleans up lamp
    6  SHUTTER CLOSE  ok      cleans up shutter
    stop failed: 2 setups succeeded, 2 cleanups attempted

Give `-` in place of a file to read the script from standard input. The program exits with 1 for a
mistake in the script, with 2 for a wrong option or a file that can't be read, and with 3 if output
was lost. A replay that ends in `stop failed` has worked, and exits with 0.

## Writing scripts

Any command may fail, and a question is a command that also answers yes or no. Every loop and every
retry asks a question, since the sequencer can't count. NOTES.md lists the scripts that are refused.

| Statement | What it does |
|-|-|
| `do "COMMAND"` | Sends a command. In quotes, write `\"` for a quote and `\\` for a backslash. |
| `setup NAME "COMMAND" cleanup "COMMAND"` | Sends the first command. If that succeeds, this block holds the duty of sending the second when it's left. |
| `hand NAME to BLOCK` | Moves that duty to any named block around this line. The whole script is named `script`. Hand a duty outward to keep a lamp on longer, or inward to turn it off early. |
| `block NAME { … }` | Makes a block. The name is optional. |
| `if "QUESTION" { … } else if "QUESTION" { … } else { … }` | Sends a command that answers yes or no. Each branch is a block. |
| `while "QUESTION" as NAME { … }` | Loops. Each pass is a block, and `as NAME` is optional. |
| `break NAME`, `continue NAME` | Leaves a loop, or its current pass. With no name, it's the innermost loop. |
| `return` | Ends the script as `ok`. |
| `fail` | Acts as a command that has failed, but sends nothing. |
| `try NAME { … } recover { … }` | Runs the first block. If something in it fails, leaves it and runs the second. The name is optional. |
| `retry if "QUESTION"` | Can stand anywhere in a recover block. On yes, leaves the innermost one, and starts its try block afresh. |

An exit cleans up all that's held by the blocks that it leaves, newest setup first. If a command or
a question fails outside any try block, every cleanup that's still owed is attempted, and the script
stops as `failed`.

### Recovering from a failure

This script is examples/recovering.obs.

    # If the arc lamp won't strike, put the mirror back, and then try again or skip the arc.
    setup dome "DOME OPEN" cleanup "DOME CLOSE"

    while "MORE TARGETS" {
      try {
        setup mirror "MIRROR IN" cleanup "MIRROR OUT"
        setup lamp "ARC LAMP ON" cleanup "ARC LAMP OFF"
        do "EXPOSE ARC"
      } recover {
        retry if "TIME TO SPARE"
        do "LOG NO ARC"
      }
      do "EXPOSE TARGET"
    }
    do "PARK"

When a `do`, a setup or a question fails, or `fail` runs, the innermost try block around that line
is left. What it and the blocks inside it hold is cleaned up, even a duty that was handed inward.
What's held outside stays on, even a duty that was handed outward. Then the recover block runs, and
the script goes on after it. A recover block is outside its own try, so a failure there goes to the
next try around, or ends the script.

**A failed cleanup is never caught,** since a lamp may still be on. All that the whole script still
owes is attempted, and it stops as `failed`.

### Two mistakes that aren't noticed

**A retry doesn't turn on again what was handed into its try block.** If the exposure below fails,
the lamp is turned off, since the try block holds it. The retry doesn't go back as far as the setup,
and this time the `hand` does nothing. So the arc is exposed in the dark, and the script stops as
`ok`. Put the setup inside the try block if each attempt needs it.

    setup lamp "LAMP ON" cleanup "LAMP OFF"
    try arc {
      hand lamp to arc
      do "EXPOSE ARC"
    } recover {
      retry if "AGAIN"
    }

**Two names for one lamp aren't noticed.** The compiler doesn't know what a command does, so it
takes `lamp` and `arc` below for two things. The inner block turns the lamp off, and the flat is
exposed without it. A forgotten accent makes a second name too. Give each thing one name, and a
second setup of it is refused while the first may still be on.

    setup lamp "LAMP ON" cleanup "LAMP OFF"
    block {
      setup arc "LAMP ON" cleanup "LAMP OFF"
      do "EXPOSE ARC"
    }
    do "EXPOSE FLAT"

### Names

The name of a setup, block, loop or try block can have ASCII letters, digits, underscores and these
fourteen letters, in any position: `á é í ó ú ü ñ Á É Í Ó Ú Ü Ñ`. It can't be a keyword, but may
begin like one, as `doña` does. Names are matched exactly as they're written, so `lámpara` and
`lampara` are two names. Comments, replays and refusals spell them as the script does.

Any other letter, such as `ç` or `λ`, is refused with "a name can't hold". So is an accent that's
typed as a separate character after its letter, and anything else that follows a name directly and
can't stand there, such as a hyphen or a no-break space. The message gives its code point. Only `“`,
`”` and the backtick are taken for a wrong kind of quote instead.

## Reading a sequence

| Instruction | What the sequencer does |
|-|-|
| `send "COMMAND" on-fail LABEL` | Sends it, and jumps if it fails. With no `on-fail`, it goes on either way. |
| `ask "QUESTION" on-no LABEL on-fail LABEL` | The same, and goes on if the answer is yes. |
| `set FLAG`, `clear FLAG` | Writes a flag. None is read before the sequence has written it. |
| `jump LABEL`, `jump LABEL unless FLAG` | Jumps always, or if the flag is clear. |
| `stop ok`, `stop failed` | Ends the sequence. |

Where they're read, `lamp.owed` means that the lamp's cleanup is owed, and `lamp.within_2` that the
block that holds it is nested at least 2 deep, with the script itself at 0.

Labels and flags are plain ASCII. A name's letters lose their marks there, and keep their case, so
`lámpara` gives `cleanup_lampara` and `lampara.owed`. Labels and flags that would be the same are
numbered. So if the script sets up `lampara` further down, that one's flag is `lampara.2.owed`.

## Replaying

Each of these options can be repeated.

- `--fail 4` fails the fourth command that's sent. Replay with no failures to see the numbers.
- `--fail-command "ARC LAMP OFF"` fails that command whenever it's sent.
- `--answer "CLOUDS=no,yes"` gives a question's answers in order. Any other answer is no.

After the table, each question that has answers left over gets a line on standard error, in the
order that you first gave them. Repeated options count together, and a question that fails uses no
answer. The exit code doesn't change, since a chosen failure may rightly end a run early.

    closeout: --answer: this run used 0 of 1 for "CLOUDS"

If a try catches a failure, its row gives the line of that `try`, and the `stop` line counts it. A
`fail` statement has no row, and isn't counted.

    $ out/closeout replay examples/recovering.obs --answer "MORE TARGETS=yes" --fail 4
     1  DOME OPEN      ok      line 2, sets up dome
     2  MORE TARGETS   yes     line 4
     3  MIRROR IN      ok      line 6, sets up mirror
     4  ARC LAMP ON    FAILED  line 7, sets up lamp, caught by line 5
     5  MIRROR OUT     ok      cleans up mirror
     6  TIME TO SPARE  no      line 10
     7  LOG NO ARC     ok      line 11
     8  EXPOSE TARGET  ok      line 13
     9  MORE TARGETS   no      line 4
    10  PARK           ok      line 15
    11  DOME CLOSE     ok      cleans up dome
    stop ok: 2 setups succeeded, 2 cleanups attempted, 1 failure caught

## What's proved, and what's only tested

**Checked on every compile, by a check that's proved.** Before it prints anything, the compiler
follows every path through the finished sequence, and panics if one could break a rule below. It's
proved that a sequence that passes keeps these rules in every replay that ends. That's so whichever
commands fail, whatever the answers are, however often it recovers or retries, and whatever flags an
earlier script left set.

- Each setup that succeeds gets exactly one cleanup attempt, before the next setup with the same
  name and cleanup. No other cleanup is attempted.
- After a cleanup fails, or any other failure that no try catches, only cleanups are sent. They go
  newest setup first, and the sequence stops as `failed`.
- At all other times cleanups go newest setup first too, with one exception. If a `hand` may keep a
  newer setup on after an older one is cleaned up, the check lets those two go in either order,
  anywhere in the script.

The check sees the sequence and not the script. It takes the compiler's word for which commands are
setups, which cleanup command goes with each, which failures a try catches, and which pairs of
setups get that exception. Nor does it know where a block ends, where a recover block starts, or
whether every line of the script made it into the sequence. All of that is only tested.

**Proved, with no check.**

- The printed text has the sequence's instructions, in order, and nothing else but labels and
  comments. Each command comes back unchanged from its quotes, each jump leads to the right
  instruction, and different flags have different names.
- Every label and flag in the printed text is plain ASCII, whatever the names are. Which plain
  letter stands for each Spanish one is only tested.
- Each step of a replay has its instruction's own command, and fails exactly if that step or that
  command was chosen to fail.
- When a block is left, the compiler keeps track of just the cleanups that a block further out may
  hold. Working out which block holds each, and sending it at the right exit, are only tested.

The first two are for a sequencer that reads the text as src/reading.stet does. They don't cover
what the comments say.

**Only tested.** Most of the rest is tried on made-up scripts, and compared with plain models of
what a script means (src/rules.tests and src/flags.tests).

- A sequence does what its script says. It has the script's commands, runs each cleanup at the right
  exit and in the right order even after a `hand`, and stops with the right outcome. A recover block
  starts only once all that its try block held has been cleaned up, and what's held outside stays
  on.
- Each exit reads just the flags for what its paths disagree about. Every flag decides something,
  and none is read before it's written. Equal paths are shared.
- A script is refused only for a reason that this page or NOTES.md gives, and the message has the
  right line. The rule on the order of setups also refuses a few scripts that would be safe.
- Names hold just the characters above, and are matched and shown as they're written.
- A replay gives the chosen answers, reports those that are left over, and marks the failures that
  are caught. The printed sequence, run by itself, sends the same commands.
- The compiler's sequences pass the check, printing them doesn't panic, and replays end.

The command line, the layout of a replay's table and some of the refusals are only tested by
examples, in src/end_to_end and beside each module.

## Speed

A script that's written by hand compiles at once. A generated one is fast too if it has only a few
duties open at a time: 100,000 lines with 20,000 different duties take a second or two. A few
thousand duties that are all open at once take about as long, if their blocks close them in the
usual order.

These shapes of script are slow.

- **Many open duties are closed early, each under an `if`.** Each exit then needs its own path for
  failures, whichever order they're closed in. Three hundred take about a second, and a thousand can
  take a minute or more and give millions of lines.
- **A try block hands many of its setups outward,** under an `if`, between others that it keeps, or
  with a command before each `hand`. Two hundred take several seconds, and twice as many can take
  minutes and gigabytes of memory. It's fast if the block keeps them all, or hands each one out as
  soon as it's set up.
- **A very long script has very many different duties.** The check's time grows with the one times
  the other, so 80,000 targets that each have their own cleanup take 10 to 15 seconds.

## Finding your way in the code

Start with src/compiler.stet, which calls the passes in order. Each module begins by saying what
it's for, and many have a `.tests` file of the same name. src/end_to_end runs whole commands, and
the scripts in test/ run the built program, mostly on very large input. To check a change, run
`stet prove --thorough` and then `stet test --thorough --scripts`.
