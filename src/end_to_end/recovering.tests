// Replays of scripts that have `try` and `recover`.
import server/scenarios
import ../main { expect_replay }

const arcs = """
  setup dome "DOME OPEN" cleanup "DOME CLOSE"
  while "MORE TARGETS" \{
    try \{
      setup mirror "MIRROR IN" cleanup "MIRROR OUT"
      setup lamp "LAMP ON" cleanup "LAMP OFF"
      do "EXPOSE ARC"
    } recover \{
      do "LOG NO ARC"
    }
    do "EXPOSE TARGET"
  }
  """

test "a lamp that won't strike is skipped, and the night goes on" with scenarios {
  options = `--answer "MORE TARGETS=yes,yes" --fail 4`
  expect_replay(arcs, options, """
     1  DOME OPEN      ok      line 1, sets up dome
     2  MORE TARGETS   yes     line 2
     3  MIRROR IN      ok      line 4, sets up mirror
     4  LAMP ON        FAILED  line 5, sets up lamp, caught by line 3
     5  MIRROR OUT     ok      cleans up mirror
     6  LOG NO ARC     ok      line 8
     7  EXPOSE TARGET  ok      line 10
     8  MORE TARGETS   yes     line 2
     9  MIRROR IN      ok      line 4, sets up mirror
    10  LAMP ON        ok      line 5, sets up lamp
    11  EXPOSE ARC     ok      line 6
    12  LAMP OFF       ok      cleans up lamp
    13  MIRROR OUT     ok      cleans up mirror
    14  EXPOSE TARGET  ok      line 10
    15  MORE TARGETS   no      line 2
    16  DOME CLOSE     ok      cleans up dome
    stop ok: 4 setups succeeded, 4 cleanups attempted, 1 failure caught

    """)
}

test "a failure still counts as caught if a cleanup then fails" with scenarios {
  options = `--answer "MORE TARGETS=yes,yes" --fail 5 --fail-command "LAMP OFF"`
  stderr = "closeout: --answer: this run used 1 of 2 for \"MORE TARGETS\"\n"
  expect_replay(
    arcs,
    options,
    """
      1  DOME OPEN     ok      line 1, sets up dome
      2  MORE TARGETS  yes     line 2
      3  MIRROR IN     ok      line 4, sets up mirror
      4  LAMP ON       ok      line 5, sets up lamp
      5  EXPOSE ARC    FAILED  line 6, caught by line 3
      6  LAMP OFF      FAILED  cleans up lamp
      7  MIRROR OUT    ok      cleans up mirror
      8  DOME CLOSE    ok      cleans up dome
      stop failed: 3 setups succeeded, 3 cleanups attempted, 1 failure caught
      check lamp by hand: its cleanup failed at step 6

      """,
    stderr,
  )
}

test "a caught failure leaves on what's been handed outward" with scenarios {
  script = """
    while "MORE TARGETS" as target \{
      try \{
        setup guider "GUIDER ON" cleanup "GUIDER OFF"
        do "FIND STAR"
        hand guider to target
        do "FOCUS"
      } recover \{
        do "LOG TROUBLE"
      }
      do "EXPOSE"
    }
    """
  expect_replay(
    script,
    `--answer "MORE TARGETS=yes,yes" --fail 3 --fail 10`,
    """
       1  MORE TARGETS  yes     line 1
       2  GUIDER ON     ok      line 3, sets up guider
       3  FIND STAR     FAILED  line 4, caught by line 2
       4  GUIDER OFF    ok      cleans up guider
       5  LOG TROUBLE   ok      line 8
       6  EXPOSE        ok      line 10
       7  MORE TARGETS  yes     line 1
       8  GUIDER ON     ok      line 3, sets up guider
       9  FIND STAR     ok      line 4
      10  FOCUS         FAILED  line 6, caught by line 2
      11  LOG TROUBLE   ok      line 8
      12  EXPOSE        ok      line 10
      13  GUIDER OFF    ok      cleans up guider
      14  MORE TARGETS  no      line 1
      stop ok: 2 setups succeeded, 2 cleanups attempted, 2 failures caught

      """,
  )
}

test "a cleanup that fails inside a try block ends the script" with scenarios {
  script = """
    setup dome "DOME OPEN" cleanup "DOME CLOSE"
    try \{
      setup guider "GUIDER ON" cleanup "GUIDER OFF"
      block \{
        setup lamp "LAMP ON" cleanup "LAMP OFF"
        do "EXPOSE ARC"
      }
      do "EXPOSE TARGET"
    } recover \{
      do "LOG TROUBLE"
    }
    do "PARK"
    """
  expect_replay(
    script,
    `--fail 5`,
    """
      1  DOME OPEN   ok      line 1, sets up dome
      2  GUIDER ON   ok      line 3, sets up guider
      3  LAMP ON     ok      line 5, sets up lamp
      4  EXPOSE ARC  ok      line 6
      5  LAMP OFF    FAILED  cleans up lamp
      6  GUIDER OFF  ok      cleans up guider
      7  DOME CLOSE  ok      cleans up dome
      stop failed: 3 setups succeeded, 3 cleanups attempted
      check lamp by hand: its cleanup failed at step 5

      """,
  )
}

test "a fail statement that's caught has no row, and isn't counted" with scenarios {
  expect_replay(
    `try { fail } recover { do "LOG" }`,
    "",
    """
      1  LOG  ok  line 1
      stop ok: 0 setups succeeded, 0 cleanups attempted

      """,
  )
}
