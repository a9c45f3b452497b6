// What `compile` prints, and how the text of a script is read.
import server/scenarios
import ../main { expect_replay, expect_sequence }

test "compile prints the sequence" with scenarios {
  script = `do "PARK"`
  expect_sequence(script, """
      send "PARK" on-fail failed                                # line 1
      stop ok
    failed:
      stop failed

    """)
}

test "leaving an outer loop by name cleans up both passes" with scenarios {
  script = """
    setup dome "DOME OPEN" cleanup "DOME CLOSE"
    while "MORE TARGETS" as target \{
      setup guider "GUIDER ON" cleanup "GUIDER OFF"
      while "MORE FILTERS" \{
        setup shutter "SHUTTER OPEN" cleanup "SHUTTER CLOSE"
        if "TOO LOW" \{
          continue target
        } else if "DAWN" \{
          break target
        } else \{
          do "EXPOSE"
        }
      }
    }
    do "PARK"
    """
  expect_sequence(script, """
      send "DOME OPEN" on-fail failed                           # line 1, sets up dome
    line_2:
      ask "MORE TARGETS" on-no line_15 on-fail cleanup_dome     # line 2
      send "GUIDER ON" on-fail cleanup_dome                     # line 3, sets up guider
    line_4:
      ask "MORE FILTERS" on-no cleanup_guider on-fail cleanup_guider.2  # line 4
      send "SHUTTER OPEN" on-fail cleanup_guider.2              # line 5, sets up shutter
      ask "TOO LOW" on-no line_8 on-fail cleanup_shutter        # line 6
      send "SHUTTER CLOSE" on-fail cleanup_guider.2             # cleans up shutter
      jump cleanup_guider
    line_8:
      ask "DAWN" on-no line_11 on-fail cleanup_shutter          # line 8
      send "SHUTTER CLOSE" on-fail cleanup_guider.2             # cleans up shutter
      send "GUIDER OFF" on-fail cleanup_dome                    # cleans up guider
      jump line_15
    line_11:
      send "EXPOSE" on-fail cleanup_shutter                     # line 11
      send "SHUTTER CLOSE" on-fail cleanup_guider.2             # cleans up shutter
      jump line_4
    cleanup_guider:
      send "GUIDER OFF" on-fail cleanup_dome                    # cleans up guider
      jump line_2
    line_15:
      send "PARK" on-fail cleanup_dome                          # line 15
      send "DOME CLOSE" on-fail failed                          # cleans up dome
      stop ok
    cleanup_shutter:
      send "SHUTTER CLOSE"                                      # cleans up shutter
    cleanup_guider.2:
      send "GUIDER OFF"                                         # cleans up guider
    cleanup_dome:
      send "DOME CLOSE"                                         # cleans up dome
    failed:
      stop failed

    """)
}

test "a retry shares its cleanup with the loop that its try block starts with" with scenarios {
  script = """
    try \{
      while "MORE FLATS" \{
        setup lamp "LAMP ON" cleanup "LAMP OFF"
      }
    } recover \{
      setup lamp "LAMP ON" cleanup "LAMP OFF"
      retry if "AGAIN"
      return
    }
    do "PARK"
    """
  expect_sequence(script, """
    line_2:
      ask "MORE FLATS" on-no line_10 on-fail line_6             # line 2
      send "LAMP ON" on-fail line_6                             # line 3, sets up lamp
      jump cleanup_lamp
    line_6:
      send "LAMP ON" on-fail failed                             # line 6, sets up lamp
      ask "AGAIN" on-no cleanup_lamp.2 on-fail cleanup_lamp.3   # line 7
    cleanup_lamp:
      send "LAMP OFF" on-fail failed                            # cleans up lamp
      jump line_2
    cleanup_lamp.2:
      send "LAMP OFF" on-fail failed                            # cleans up lamp
      jump done
    line_10:
      send "PARK" on-fail failed                                # line 10
    done:
      stop ok
    cleanup_lamp.3:
      send "LAMP OFF"                                           # cleans up lamp
    failed:
      stop failed

    """)
}

test "a byte-order mark, carriage returns and escapes are read as they're meant" with scenarios {
  script = "\u{feff}"
    + `setup dome "DOME OPEN" cleanup "DOME CLOSE"  # All night.`
    + "\r"
    + `do "LOG \"M42\" C:\\NIGHT #1"`
    + "\r\n"
  expect_sequence(script, """
      send "DOME OPEN" on-fail failed                           # line 1, sets up dome
      send "LOG \\"M42\\" C:\\\\NIGHT #1" on-fail cleanup_dome      # line 2
      send "DOME CLOSE" on-fail failed                          # cleans up dome
      stop ok
    cleanup_dome:
      send "DOME CLOSE"                                         # cleans up dome
    failed:
      stop failed

    """)
}

test "lines that end with a carriage return aren't lost in a comment" with scenarios {
  script = "do \"EXPOSE\"  # The last one.\rdo \"PARK\"\r"
  expect_replay(
    script,
    "",
    """
      1  EXPOSE  ok  line 1
      2  PARK    ok  line 2
      stop ok: 0 setups succeeded, 0 cleanups attempted

      """,
  )
}
