# Reviews

## 2027-01-07, at 90c9d81

I found one bug, which is about speed. I found no wrong sequence, missed cleanup or panic.

### What I tried

- About 680,000 random scripts with `hand`, loops, `try`, `retry` and Spanish names. For each that
  compiled, I ran the printed text beside an interpreter of my own, over every answer and every
  failure. They sent the same commands and stopped the same way. No flag was read before it was
  written, and each one decided something. Each "may still be waiting" refusal had a real path.
- 95,000 damaged scripts: cut short, or with stray quotes, braces, line endings and bad bytes. Each
  exited with 0 or 1.
- The 16 given cases, odd letters and accents in names, commands that hold `#`, `=`, commas or
  quotes, odd replay options, a link, a pipe, UTF-16, and a sequence fed back in as a script.
- Scripts of 100,000 lines, nesting 999 deep, 50,000 `else if`s, and a name of a million letters.

### Bug: a long script with only two names takes most of a minute

Each target opens a file, and its cleanup command says which file to close.

    awk 'BEGIN {
      print "setup dome \"OPEN\" cleanup \"CLOSE\""
      for (i = 0; i < 20000; i++) {
        printf "block {\n setup file \"OPEN FILE %d\" cleanup \"CLOSE FILE %d\"\n", i, i
        printf " do \"SLEW %d\"\n do \"EXPOSE\"\n}\n", i
      }
    }' > survey.obs
    tmp/main compile survey.obs > /dev/null

- **Right:** about a second. README.md says so of 100,000 lines, unless there are many names, many
  duties are handed out of order, or a try hands many outward. This has 100,001 lines, two names,
  at most two things open, and no `hand` or `try`.
- **Seen:** 49 s. It's 4 s for 5,000 targets and 15 s for 10,000. With `"CLOSE FILE"` as every
  cleanup, all 20,000 take 0.14 s. Only a generated script is likely to be this long.

### For the owner to decide

Each of these is as README.md or NOTES.md allows, but could hurt a user.

1. **Two names for one lamp aren't noticed, and a forgotten accent now makes two names.** After
   `setup lámpara "LAMP ON" cleanup "LAMP OFF"`, an inner block that does the same as `lampara`
   compiles, and turns the lamp off before the outer block's exposure. Spelled alike, it's refused.
2. **A replay doesn't say that an answer went unused.** With `if "A" { if "CLOUDS" { return } }` and
   `--answer CLOUDS=yes`, it never asks `CLOUDS`, and ends with `stop ok` and exit 0. Someone may
   think that they've rehearsed clouds. An unused `--fail` exits with 2.
3. **A lamp can't be restarted under an `if` while a newer shutter is open.** It's refused with
   "paths that meet have set these up in different orders: lamp, shutter", at the lamp's first
   setup. The message doesn't give the line of the restart.
4. **A try block that hands each of its setups outward under an `if` gets slow quickly.** With lines
   like `setup s1 "ON" cleanup "OFF 1" if "KEEP" { hand s1 to script }`, 100 take 0.6 s, 200 take
   11 s, and 400 take two and a half minutes. README.md's worst figure for a try is half a minute.
5. **Some flags make no difference to what's sent.** The whole script
   `block { setup lamp "ON" cleanup "OFF" if "KEEP" { hand lamp to script } }` gets two flags,
   though `OFF` comes next on every path. SPEC.md could be read as ruling that out.

### Also noticed

In README.md, "The script above" under Sequences, and the replay that follows it, mean
examples/night.obs. The script that's just above them is now examples/recovering.obs.

## 2027-01-07, a second review, at a1db048

I found two bugs: a refusal that blames the wrong line, and a slow case that README.md calls fast.
I found no wrong sequence, wrong replay or panic. I looked where the review above didn't.

### What I tried

- About 450,000 random scripts, many of which turn things off early and restart them, against my own
  search of every path. Nothing compiled that should be refused. Each refusal was right, apart from
  point 2 below. That search checked the line that a refusal is at, but not its "from line", nor the
  line of a refusal about order.
- For the 169,000 that compiled: just the names that paths disagree about had flags, no two
  instructions did the same thing and went to the same places, and the text was the same as before
  the Spanish ticket. Three replays of each matched my interpreter in every row, count, "check … by
  hand" line and exit code.
- Nearly every Unicode character in a command, through both `compile` and `replay`, and 16,000
  different ones in a name.
- A full disk, closed input and output, a folder, odd file names, a letter split across two reads of
  a pipe, commands that begin with a dash, and 20,000 `--answer` options.
- Thirty shapes of large script, mostly with `try` and `hand`, and large ones that are refused.

### Bug 1: "may still be waiting" can name a setup that's always been cleaned up

    block calibration {
      if "QUICK ARC" {
        setup lamp "LAMP LOW" cleanup "LAMP OFF"
        hand lamp to calibration
      } else {
        setup lamp "LAMP HIGH" cleanup "LAMP OFF"
        hand lamp to script
      }
      do "EXPOSE ARC"
    }
    setup lamp "LAMP LOW" cleanup "LAMP OFF"

- **Right:** refused at line 11, "from line 6". Line 3's lamp is turned off at line 10 on every path,
  and only line 6's can still be on. With `calibration` for `script` in line 7, it compiles.
- **Seen:** `a.obs:11: lamp may still be waiting for its cleanup, from line 3`. That sends the
  scripter to the branch that's correct, and nothing points to the one that's wrong. It's the same
  when the two setups are in a try block and its recover block.

### Bug 2: a try block that hands all its setups outward can take minutes

It sets everything up, and then checks each thing and hands it on, newest first.

    awk -v n=300 'BEGIN {
      print "try {"
      for (i = 0; i < n; i++) printf "setup s%d \"ON %d\" cleanup \"OFF %d\"\n", i, i, i
      for (i = n - 1; i >= 0; i--) printf "do \"CHECK %d\" hand s%d to script\n", i, i
      print "} recover { }"
    }' > checked.obs
    tmp/main compile checked.obs | wc -l

- **Right:** README.md says of a try block's setups, "If it keeps them all or hands them all out,
  2,400 take about a second." This hands out all 300, with no `if`. The rules on flags may force a
  sequence this long, and then it's the promise that's wrong.
- **Seen:** 115 s, 1.8 GB of memory and 4.7 million lines, from 602. It's 2 s for 100 and 26 s for
  200. A like script with 600 had taken 12 GB when I stopped it at 100 s. With 20 it takes no time,
  and gives 2,428 lines, so only a generated script is likely to be slow.

### For the owner to decide

Each of these is as README.md or NOTES.md allows, but could hurt a user.

1. **A retry can run its try block with the lamp off, and end as `ok`.** After a setup of `lamp`,
   take `try arc { hand lamp to arc do "EXPOSE ARC" } recover { retry if "AGAIN" }`. With `--fail 2
   --answer AGAIN=yes`, the lamp is turned off and the arc is exposed again in the dark. The second
   `hand` does nothing, and neither `compile` nor `replay` warns of it.
2. **A safe script can be refused for "different orders".** NOTES.md admits this, and it was about 1
   in 300 of my refusals about order. In this one, no paths that meet owe the two in different
   orders. The message is at line 1, and gives no hint of what to change.

       setup lamp "LAMP ON" cleanup "LAMP OFF"
       setup shutter "OPEN" cleanup "CLOSE"
       while "MORE" as pass {
         if "CLOUDS" { block b { hand shutter to b } }
         else { block b { hand lamp to b } setup lamp "LAMP ON" cleanup "LAMP OFF" hand lamp to pass }
       }

3. **Some names still send a scripter looking for a missing quote,** as the Spanish ticket
   complained. `setup lámpara-arco "ON" cleanup "OFF"` gets "expected a command in double quotes".
   So do `n°1`, and a `lámpara` that was pasted with an invisible soft hyphen in it.
4. **A missing word is reported at whatever comes next.** A `do` with no command on line 1, followed
   by blank lines and a comment, is refused at line 5, which is a correct `do "X"`. A missing
   `recover` at the end of a seven-line file is refused at line 8.
5. **Closing duties early is slow even when they're in order.** README.md warns only of handing them
   out of order. With 1,000 open, and `if "Q" { block b { hand s999 to b } }` for each, newest first,
   it takes three minutes and gives three million lines.
