import ./script { Command }

test "prints each kind of instruction, with a label only where one is needed" {
  sequence = Sequence {
    duties: [Duty { name: "lamp", cleanup: "OFF" }, Duty { name: "lamp", cleanup: "DIM" }],
    instructions: [
      :write(:owed(1), false),
      :set_up(0, Box.of(Command { text: "ON", line: 1 }), 10),
      :ask(Box.of(Command { text: "MORE", line: 2 }), 5, 9),
      :run(Box.of(Command { text: `SAY "A\B"`, line: 3 }), 9),
      :jump(2),
      :write(:held_within(0, 2), true),
      :jump_unless(:owed(1), 8),
      :clean_up(0, 10),
      :stop(:ok),
      :clean_up(0, 10),
      :stop(:failed),
    ],
  }

  expect print(sequence) == """
      clear lamp.2.owed
      send "ON" on-fail failed                                  # line 1, sets up lamp
    line_2:
      ask "MORE" on-no note_lamp on-fail cleanup_lamp           # line 2
      send "SAY \\"A\\\\B\\"" on-fail cleanup_lamp                  # line 3
      jump line_2
    note_lamp:
      set lamp.within_2
      jump done unless lamp.2.owed
      send "OFF" on-fail failed                                 # cleans up lamp
    done:
      stop ok
    cleanup_lamp:
      send "OFF"                                                # cleans up lamp
    failed:
      stop failed

    """
}

test "labels and flags lose their marks, and are numbered if that makes them the same" {
  sequence = Sequence {
    duties: ["lámpara", "lampara", "lampará"].map(name => Duty { name, cleanup: "OFF" }),
    instructions: [
      :jump(1),
      :write(:owed(0), true),
      :jump_unless(:owed(1), 4),
      :jump_unless(:held_within(2, 1), 5),
      :jump_unless(:owed(0), 6),
      :clean_up(0, 7),
      :clean_up(1, 7),
      :stop(:failed),
    ],
  }

  expect print(sequence) == """
      jump note_lampara
    note_lampara:
      set lampara.owed
      jump check_lampara unless lampara.2.owed
      jump cleanup_lampara unless lampara.3.within_1
    check_lampara:
      jump cleanup_lampara.2 unless lampara.owed
    cleanup_lampara:
      send "OFF" on-fail failed                                 # cleans up lámpara
    cleanup_lampara.2:
      send "OFF"                                                # cleans up lampara
    failed:
      stop failed

    """
}
