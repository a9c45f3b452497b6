// The line and the message for a script that's refused.
import server/scenarios
import ../main { expect_refusal }

test "a missing word is blamed on the line where its statement breaks off" with scenarios {
  no_recover = """
    try \{
      setup lamp "LAMP ON" cleanup "LAMP OFF"
      do "EXPOSE ARC"
      if "CLOUDS" \{
        fail
      }
    }

    """
  (script, message) = each<(Text, Text)>(
    ("do\n\n\n# Now the target.\ndo \"EXPOSE\"\n", "1: expected a command in double quotes"),
    (no_recover, "7: expected recover, to say what follows a failure"),
  )
  expect_refusal(script, message)
}

test "a recover block that no failure reaches is refused" with scenarios {
  script = """
    try \{
      try \{
        do "EXPOSE"
      } recover \{
      }
    } recover \{
      do "LOG TROUBLE"
    }
    """
  expect_refusal(script, "6: this recover block can never run, as no failure reaches it")
}

test "a setup that's refused is told of the one that's really still waiting" with scenarios {
  script = """
    block calibration \{
      if "QUICK ARC" \{
        setup lamp "LAMP LOW" cleanup "LAMP OFF"
        hand lamp to calibration
      } else \{
        setup lamp "LAMP HIGH" cleanup "LAMP OFF"
        hand lamp to script
      }
      do "EXPOSE ARC"
    }
    setup lamp "LAMP LOW" cleanup "LAMP OFF"
    """
  expect_refusal(script, "11: lamp may still be waiting for its cleanup, from line 6")
}

test "a retry that reaches a setup which may still be owed is refused" with scenarios {
  script = """
    try \{
      setup lamp "LAMP ON" cleanup "LAMP OFF"
      hand lamp to script
      do "EXPOSE ARC"
    } recover \{
      retry if "AGAIN"
    }
    """
  expect_refusal(script, "2: lamp may still be waiting for its cleanup, from line 2")
}

test "a conflict of order is refused at the setup that can still be waiting" with scenarios {
  script = """
    block calibration \{
      if "QUICK ARC" \{
        setup lamp "LAMP ON" cleanup "LAMP OFF"
        hand lamp to calibration
      } else \{
        setup lamp "LAMP ON" cleanup "LAMP OFF"
        hand lamp to script
      }
    }
    setup shutter "SHUTTER OPEN" cleanup "SHUTTER CLOSE"
    if "FLICKERS" \{
      block now \{
        hand lamp to now
      }
      setup lamp "LAMP ON" cleanup "LAMP OFF"
      hand lamp to script
    }
    """
  expect_refusal(script, "6: paths that meet have set these up in different orders: lamp, shutter")
}
