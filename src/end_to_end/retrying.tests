// Replays of scripts that have `retry`.
import server/scenarios
import ../main { expect_replay, recovering }

test "a retry starts the try block afresh, until the answer is no" with scenarios {
  script = """
    setup dome "DOME OPEN" cleanup "DOME CLOSE"
    try \{
      setup lamp "LAMP ON" cleanup "LAMP OFF"
      do "EXPOSE ARC"
    } recover \{
      setup fan "FAN ON" cleanup "FAN OFF"
      retry if "AGAIN"
      fail
    }
    do "PARK"
    """
  expect_replay(
    script,
    `--answer AGAIN=yes --fail-command "EXPOSE ARC"`,
    """
       1  DOME OPEN   ok      line 1, sets up dome
       2  LAMP ON     ok      line 3, sets up lamp
       3  EXPOSE ARC  FAILED  line 4, caught by line 2
       4  LAMP OFF    ok      cleans up lamp
       5  FAN ON      ok      line 6, sets up fan
       6  AGAIN       yes     line 7
       7  FAN OFF     ok      cleans up fan
       8  LAMP ON     ok      line 3, sets up lamp
       9  EXPOSE ARC  FAILED  line 4, caught by line 2
      10  LAMP OFF    ok      cleans up lamp
      11  FAN ON      ok      line 6, sets up fan
      12  AGAIN       no      line 7
      13  FAN OFF     ok      cleans up fan
      14  DOME CLOSE  ok      cleans up dome
      stop failed: 5 setups succeeded, 5 cleanups attempted, 2 failures caught

      """,
  )
}

test "a retry's question that fails is caught by the next try around" with scenarios {
  script = """
    setup heater "HEATER ON" cleanup "HEATER OFF"
    setup dome "DOME OPEN" cleanup "DOME CLOSE"
    try outer \{
      setup guider "GUIDER ON" cleanup "GUIDER OFF"
      try inner \{
        hand heater to inner
        if "CLOUDS" \{
          fail
        }
        do "EXPOSE"
      } recover \{
        retry if "AGAIN"
      }
    } recover \{
      do "CALL OPERATOR"
    }
    do "PARK"
    """
  expect_replay(
    script,
    `--answer CLOUDS=yes --fail-command AGAIN`,
    """
       1  HEATER ON      ok      line 1, sets up heater
       2  DOME OPEN      ok      line 2, sets up dome
       3  GUIDER ON      ok      line 4, sets up guider
       4  CLOUDS         yes     line 7
       5  HEATER OFF     ok      cleans up heater
       6  AGAIN          FAILED  line 12, caught by line 3
       7  GUIDER OFF     ok      cleans up guider
       8  CALL OPERATOR  ok      line 15
       9  PARK           ok      line 17
      10  DOME CLOSE     ok      cleans up dome
      stop ok: 3 setups succeeded, 3 cleanups attempted, 1 failure caught

      """,
  )
}

test "a retry doesn't turn on again what was handed into its try block" with scenarios {
  script = """
    setup lamp "LAMP ON" cleanup "LAMP OFF"
    try arc \{
      hand lamp to arc
      do "EXPOSE ARC"
    } recover \{
      retry if "AGAIN"
    }
    do "PARK"
    """
  expect_replay(
    script,
    "--answer AGAIN=yes --fail 2",
    """
      1  LAMP ON     ok      line 1, sets up lamp
      2  EXPOSE ARC  FAILED  line 4, caught by line 2
      3  LAMP OFF    ok      cleans up lamp
      4  AGAIN       yes     line 6
      5  EXPOSE ARC  ok      line 4
      6  PARK        ok      line 8
      stop ok: 1 setup succeeded, 1 cleanup attempted, 1 failure caught

      """,
  )
}

test "the example that recovers observes its target without an arc" with scenarios {
  answers = `--answer "MORE TARGETS=yes" --answer "TIME TO SPARE=yes"`
  expect_replay(recovering, answers + ` --fail-command "ARC LAMP ON"`, """
     1  DOME OPEN      ok      line 2, sets up dome
     2  MORE TARGETS   yes     line 4
     3  MIRROR IN      ok      line 6, sets up mirror
     4  ARC LAMP ON    FAILED  line 7, sets up lamp, caught by line 5
     5  MIRROR OUT     ok      cleans up mirror
     6  TIME TO SPARE  yes     line 10
     7  MIRROR IN      ok      line 6, sets up mirror
     8  ARC LAMP ON    FAILED  line 7, sets up lamp, caught by line 5
     9  MIRROR OUT     ok      cleans up mirror
    10  TIME TO SPARE  no      line 10
    11  LOG NO ARC     ok      line 11
    12  EXPOSE TARGET  ok      line 13
    13  MORE TARGETS   no      line 4
    14  PARK           ok      line 15
    15  DOME CLOSE     ok      cleans up dome
    stop ok: 3 setups succeeded, 3 cleanups attempted, 2 failures caught

    """)
}
