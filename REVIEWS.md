# Reviews

## 2027-01-07, at 90c9d81

I found one bug, which is about speed. I found no wrong sequence, missed cleanup or panic.

### What I tried

- About 680,000 random scripts with `hand`, loops, `try`, `retry` and Spanish names. For each that
  compiled, I ran the printed text beside an interpreter of my own, over every answer and every
  failure. They sent the same commands and stopped the same way. No flag was read before it was
  written, and each one decided something. Each "may still be waiting" refusal had a real path.
- 95,000 damaged scripts: cut short, or with stray quotes, braces, line endings and bad bytes. Each
  exited with 0 or 1.
- The 16 given cases, odd letters and accents in names, commands that hold `#`, `=`, commas or
  quotes, odd replay options, a link, a pipe, UTF-16, and a sequence fed back in as a script.
- Scripts of 100,000 lines, nesting 999 deep, 50,000 `else if`s, and a name of a million letters.

### Bug: a long script with only two names takes most of a minute

Each target opens a file, and its cleanup command says which file to close.

    awk 'BEGIN {
      print "setup dome \"OPEN\" cleanup \"CLOSE\""
      for (i = 0; i < 20000; i++) {
        printf "block {\n setup file \"OPEN FILE %d\" cleanup \"CLOSE FILE %d\"\n", i, i
        printf " do \"SLEW %d\"\n do \"EXPOSE\"\n}\n", i
      }
    }' > survey.obs
    tmp/main compile survey.obs > /dev/null

- **Right:** about a second. README.md says so of 100,000 lines, unless there are many names, many
  duties are handed out of order, or a try hands many outward. This has 100,001 lines, two names,
  at most two things open, and no `hand` or `try`.
- **Seen:** 49 s. It's 4 s for 5,000 targets and 15 s for 10,000. With `"CLOSE FILE"` as every
  cleanup, all 20,000 take 0.14 s. Only a generated script is likely to be this long.

### For the owner to decide

Each of these is as README.md or NOTES.md allows, but could hurt a user.

1. **Two names for one lamp aren't noticed, and a forgotten accent now makes two names.** After
   `setup lámpara "LAMP ON" cleanup "LAMP OFF"`, an inner block that does the same as `lampara`
   compiles, and turns the lamp off before the outer block's exposure. Spelled alike, it's refused.
2. **A replay doesn't say that an answer went unused.** With `if "A" { if "CLOUDS" { return } }` and
   `--answer CLOUDS=yes`, it never asks `CLOUDS`, and ends with `stop ok` and exit 0. Someone may
   think that they've rehearsed clouds. An unused `--fail` exits with 2.
3. **A lamp can't be restarted under an `if` while a newer shutter is open.** It's refused with
   "paths that meet have set these up in different orders: lamp, shutter", at the lamp's first
   setup. The message doesn't give the line of the restart.
4. **A try block that hands each of its setups outward under an `if` gets slow quickly.** With lines
   like `setup s1 "ON" cleanup "OFF 1" if "KEEP" { hand s1 to script }`, 100 take 0.6 s, 200 take
   11 s, and 400 take two and a half minutes. README.md's worst figure for a try is half a minute.
5. **Some flags make no difference to what's sent.** The whole script
   `block { setup lamp "ON" cleanup "OFF" if "KEEP" { hand lamp to script } }` gets two flags,
   though `OFF` comes next on every path. SPEC.md could be read as ruling that out.

### Also noticed

In README.md, "The script above" under Sequences, and the replay that follows it, mean
examples/night.obs. The script that's just above them is now examples/recovering.obs.
