// How names are spelled in sequences, replays and refusals, and which are refused.
import server/scenarios { CommandResult, run_command, write_file }
import ../main { expect_refusal, expect_replay, expect_sequence, with_tool }

const noche = """
  setup cúpula "DOME OPEN" cleanup "DOME CLOSE"
  block calibración \{
    setup lámpara "ARC LAMP ON" cleanup "ARC LAMP OFF"
    do "EXPOSE ARC"
    if "NEEDS REFERENCE" \{
      hand lámpara to script
    }
  }
  do "EXPOSE TARGET"
  """

test "Spanish names lose their marks in labels and flags, and keep them in comments"
    with scenarios {
  stdout = """
      send "DOME OPEN" on-fail failed                           # line 1, sets up cúpula
      send "ARC LAMP ON" on-fail cleanup_cupula.2               # line 3, sets up lámpara
      set lampara.owed
      set lampara.within_1
      send "EXPOSE ARC" on-fail cleanup_lampara                 # line 4
      ask "NEEDS REFERENCE" on-no check_lampara on-fail cleanup_lampara  # line 5
      clear lampara.within_1
    check_lampara:
      jump line_9 unless lampara.within_1
      clear lampara.owed
      send "ARC LAMP OFF" on-fail cleanup_cupula.2              # cleans up lámpara
    line_9:
      send "EXPOSE TARGET" on-fail check_lampara.2              # line 9
      jump cleanup_cupula unless lampara.owed
      send "ARC LAMP OFF" on-fail cleanup_cupula.2              # cleans up lámpara
    cleanup_cupula:
      send "DOME CLOSE" on-fail failed                          # cleans up cúpula
      stop ok
    check_lampara.2:
      jump cleanup_cupula.2 unless lampara.owed
    cleanup_lampara:
      send "ARC LAMP OFF"                                       # cleans up lámpara
    cleanup_cupula.2:
      send "DOME CLOSE"                                         # cleans up cúpula
    failed:
      stop failed

    """
  with_tool(() => {
    write_file("noche.obs", noche)
    expect run_command("compile noche.obs") == CommandResult { stdout }
  })
}

test "each Spanish letter keeps its case, and commands are sent as written" with scenarios {
  script = """
    setup Ñandú "CÁMARA ON" cleanup "CÁMARA OFF"
    setup áéíóúüñ_ÁÉÍÓÚÜÑ "GUIDER ON" cleanup "GUIDER OFF"
    do "EXPOSE"
    """
  expect_sequence(script, """
      send "CÁMARA ON" on-fail failed                           # line 1, sets up Ñandú
      send "GUIDER ON" on-fail cleanup_Nandu                    # line 2, sets up áéíóúüñ_ÁÉÍÓÚÜÑ
      send "EXPOSE" on-fail cleanup_aeiouun_AEIOUUN             # line 3
      send "GUIDER OFF" on-fail cleanup_Nandu                   # cleans up áéíóúüñ_ÁÉÍÓÚÜÑ
      send "CÁMARA OFF" on-fail failed                          # cleans up Ñandú
      stop ok
    cleanup_aeiouun_AEIOUUN:
      send "GUIDER OFF"                                         # cleans up áéíóúüñ_ÁÉÍÓÚÜÑ
    cleanup_Nandu:
      send "CÁMARA OFF"                                         # cleans up Ñandú
    failed:
      stop failed

    """)
}

test "names that differ only in their marks get numbered flags" with scenarios {
  script = """
    if "NEON" \{
      setup lámpara "NEON ON" cleanup "NEON OFF"
      hand lámpara to script
    }
    if "ARGON" \{
      setup lampara "ARGON ON" cleanup "ARGON OFF"
      hand lampara to script
    }
    do "EXPOSE ARC"
    """
  expect_sequence(script, """
      clear lampara.owed
      clear lampara.2.owed
      ask "NEON" on-no line_5 on-fail failed                    # line 1
      send "NEON ON" on-fail failed                             # line 2, sets up lámpara
      set lampara.owed
    line_5:
      ask "ARGON" on-no line_9 on-fail check_lampara.3          # line 5
      send "ARGON ON" on-fail check_lampara.3                   # line 6, sets up lampara
      set lampara.2.owed
    line_9:
      send "EXPOSE ARC" on-fail check_lampara.2                 # line 9
      jump check_lampara unless lampara.2.owed
      send "ARGON OFF" on-fail check_lampara.3                  # cleans up lampara
    check_lampara:
      jump done unless lampara.owed
      send "NEON OFF" on-fail failed                            # cleans up lámpara
    done:
      stop ok
    check_lampara.2:
      jump check_lampara.3 unless lampara.2.owed
      send "ARGON OFF"                                          # cleans up lampara
    check_lampara.3:
      jump failed unless lampara.owed
      send "NEON OFF"                                           # cleans up lámpara
    failed:
      stop failed

    """)
}

test "a replay spells names as the script does" with scenarios {
  options = `--fail 5 --fail-command "ARC LAMP OFF" --answer "NEEDS REFERENCE=yes"`
  expect_replay(noche, options, """
    1  DOME OPEN        ok      line 1, sets up cúpula
    2  ARC LAMP ON      ok      line 3, sets up lámpara
    3  EXPOSE ARC       ok      line 4
    4  NEEDS REFERENCE  yes     line 5
    5  EXPOSE TARGET    FAILED  line 9
    6  ARC LAMP OFF     FAILED  cleans up lámpara
    7  DOME CLOSE       ok      cleans up cúpula
    stop failed: 2 setups succeeded, 2 cleanups attempted
    check lámpara by hand: its cleanup failed at step 6

    """)
}

test "a loop and a try block can have names that begin like keywords" with scenarios {
  script = """
    while "MORE TARGETS" as doña \{
      try toño \{
        block \{
          setup guía "GUIDER ON" cleanup "GUIDER OFF"
          hand guía to toño
        }
        do "EXPOSE"
      } recover \{
        do "LOG SKIPPED"
        break doña
      }
    }
    do "PARK"
    """
  options = `--fail 3 --answer "MORE TARGETS=yes,yes"`
  stderr = "closeout: --answer: this run used 1 of 2 for \"MORE TARGETS\"\n"
  expect_replay(
    script,
    options,
    """
      1  MORE TARGETS  yes     line 1
      2  GUIDER ON     ok      line 4, sets up guía
      3  EXPOSE        FAILED  line 7, caught by line 2
      4  GUIDER OFF    ok      cleans up guía
      5  LOG SKIPPED   ok      line 9
      6  PARK          ok      line 13
      stop ok: 1 setup succeeded, 1 cleanup attempted, 1 failure caught

      """,
    stderr,
  )
}

test "a refusal spells names as the script does" with scenarios {
  script = """
    setup cúpula "DOME OPEN" cleanup "DOME CLOSE"
    hand lámpara to script
    """
  expect_refusal(script, "2: nothing named lámpara is waiting for its cleanup here")
}

test "a name with any other letter is refused" with scenarios {
  (script, message) = each(
    (
      "do \"SLEW\"\nblock calibração \{\n  do \"EXPOSE ARC\"\n}\n",
      "2: a name can't hold ç (U+00E7)",
    ),
    (`setup λ "ARC LAMP ON" cleanup "ARC LAMP OFF"`, "1: a name can't hold λ (U+03BB)"),
    (
      "do \"SLEW\"\n\nsetup la\u{301}mpara \"ARC LAMP ON\" cleanup \"ARC LAMP OFF\"\n",
      "3: a name can't hold \u{301} (U+0301), an accent that's typed as a separate character",
    ),
  )
  expect_refusal(script, message)
}

test "a name with a hyphen, a sign or something invisible in it is refused for that"
    with scenarios {
  (script, message) = each(
    (
      "do \"SLEW\"\nsetup lámpara-arco \"LAMP ON\" cleanup \"LAMP OFF\"\n",
      "2: a name can't hold - (U+002D)",
    ),
    (
      "do \"SLEW\"\n\nwhile \"MORE TARGETS\" as n°1 \{\n  do \"EXPOSE\"\n}\n",
      "3: a name can't hold ° (U+00B0)",
    ),
    ("setup lám\u{ad}para \"ON\" cleanup \"OFF\"", "1: a name can't hold \u{ad} (U+00AD)"),
    ("setup lámpara\u{a0}\"ON\" cleanup \"OFF\"", "1: a name can't hold \u{a0} (U+00A0)"),
  )
  expect_refusal(script, message)
}
