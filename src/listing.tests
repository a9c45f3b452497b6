import ./script { Command }

test "prints each kind of instruction, with a label only where one is needed" {
  sequence = Sequence {
    duties: [Duty { name: "lamp", cleanup: "OFF" }, Duty { name: "lamp", cleanup: "DIM" }],
    instructions: [
      :write(:owed(1), false),
      :set_up(0, Box.of(Command { text: "ON", line: 1 }), 10),
      :ask(Box.of(Command { text: "MORE", line: 2 }), 5, 9),
      :run(Box.of(Command { text: `SAY "A\B"`, line: 3 }), 9),
      :jump(2),
      :write(:held_within(0, 2), true),
      :jump_unless(:owed(1), 8),
      :clean_up(0, 10),
      :stop(:ok),
      :clean_up(0, 10),
      :stop(:failed),
    ],
  }

  expect print(sequence) == """
      clear lamp.2.owed
      send "ON" on-fail failed                                  # line 1, sets up lamp
    line_2:
      ask "MORE" on-no note_lamp on-fail cleanup_lamp           # line 2
      send "SAY \\"A\\\\B\\"" on-fail cleanup_lamp                  # line 3
      jump line_2
    note_lamp:
      set lamp.within_2
      jump done unless lamp.2.owed
      send "OFF" on-fail failed                                 # cleans up lamp
    done:
      stop ok
    cleanup_lamp:
      send "OFF"                                                # cleans up lamp
    failed:
      stop failed

    """
}
