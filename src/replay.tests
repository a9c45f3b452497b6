import ./compiler

const night: Str = embed "../examples/night.obs"

// Returns the commands that were sent, with a ! after each one that failed.
fn sent(script: Str, plan: Plan) -> Text {
  run = replay(compiler.compile(script), plan)
  commands = run.events.map(event => event.command + if event.reply == :failed { "!" } else { "" })
  "{commands.join(", ")} -> {run.outcome.name}"
}

fn failing(steps: [Int]) -> Plan { Plan { failing_steps: Set.of(steps) } }

const three = `setup a "A+" cleanup "A-" setup b "B+" cleanup "B-" setup c "C+" cleanup "C-" do "X"`

test "a failed setup gets no cleanup, and the earlier ones get theirs" {
  expect sent(three, Plan {}) == "A+, B+, C+, X, C-, B-, A- -> ok"
  expect sent(three, failing([1])) == "A+! -> failed"
  expect sent(three, failing([3])) == "A+, B+, C+!, B-, A- -> failed"
}

test "a failing cleanup isn't repeated, and doesn't skip the others" {
  expect sent(three, failing([5])) == "A+, B+, C+, X, C-!, B-, A- -> failed"
  expect sent(three, failing([4, 5, 6, 7])) == "A+, B+, C+, X!, C-!, B-!, A-! -> failed"
  expect sent(three, Plan { failing_commands: Set.of(["A-"]) })
    == "A+, B+, C+, X, C-, B-, A-! -> failed"
}

test "a handed duty is cleaned up by its new block, in just the passes that handed it on" {
  answers = Map.of_pairs<Text, List<Bool>>([
    ("MORE TARGETS", [true, true, true]),
    ("NEEDS REFERENCE", [true, false]),
    ("CLOUDS", [false, false, true]),
  ])
  start = "MORE TARGETS, ARC LAMP ON, EXPOSE ARC, CLOUDS"

  expect sent(night, Plan { answers })
    == [
      "SHUTTER OPEN",
      "{start}, NEEDS REFERENCE, EXPOSE TARGET, ARC LAMP OFF",
      "{start}, NEEDS REFERENCE, ARC LAMP OFF, EXPOSE TARGET",
      "{start}, ARC LAMP OFF",
      "PARK, SHUTTER CLOSE -> ok",
    ].join(", ")
}

test "a flag that an earlier script left set causes no cleanup" {
  script = `if "Q" { setup a "A+" cleanup "A-" hand a to script }`
  expect sent(script, Plan { leftover_flags: Set.of([Flag.owed(0)]) }) == "Q -> ok"
}

test "else if asks in order, and a plain break or continue means the innermost loop" {
  script = """
    while "OUTER" \{
      setup a "A+" cleanup "A-"
      while "INNER" \{
        setup b "B+" cleanup "B-"
        if "P" \{ continue } else if "Q" \{ break } else \{ do "X" }
        do "Y"
      }
      do "Z"
    }
    """
  answers = Map.of_pairs<Text, List<Bool>>([
    ("OUTER", [true]),
    ("INNER", [true, true, true]),
    ("P", [true]),
    ("Q", [false, true]),
  ])

  expect sent(script, Plan { answers })
    == "OUTER, A+, INNER, B+, P, B-, INNER, B+, P, Q, X, Y, B-, INNER, B+, P, Q, B-, Z, A-, OUTER -> ok"
}

const arc = `setup a "A+" cleanup "A-" `
  + `try { setup b "B+" cleanup "B-" setup c "C+" cleanup "C-" do "X" } `
  + `recover { do "LOG" } do "Y"`

test "a caught failure cleans up just the try block, and the script goes on" {
  expect sent(arc, Plan {}) == "A+, B+, C+, X, C-, B-, Y, A- -> ok"
  expect sent(arc, failing([3])) == "A+, B+, C+!, B-, LOG, Y, A- -> ok"
  expect sent(arc, failing([4])) == "A+, B+, C+, X!, C-, B-, LOG, Y, A- -> ok"
}

test "a failure in a recover block, or after it, ends the script" {
  expect sent(arc, failing([2, 3])) == "A+, B+!, LOG!, A- -> failed"
  expect sent(arc, failing([2, 4])) == "A+, B+!, LOG, Y!, A- -> failed"
}

test "a failed cleanup is never caught" {
  expect sent(arc, failing([5])) == "A+, B+, C+, X, C-!, B-, A- -> failed"
  expect sent(arc, failing([4, 5])) == "A+, B+, C+, X!, C-!, B-, A- -> failed"
  expect sent(arc, failing([4, 6])) == "A+, B+, C+, X!, C-, B-!, A- -> failed"
}

fn retrying(steps: [Int]) -> Plan {
  Plan { ..failing(steps), answers: Map.of_pairs<Text, List<Bool>>([("AGAIN", [true, true])]) }
}

test "a retry cleans up its recover block first, and a failed cleanup stops it" {
  script = `try { do "X" } recover { setup a "A+" cleanup "A-" block { retry if "AGAIN" } do "Y" }`
  expect sent(script, retrying([1])) == "X!, A+, AGAIN, A-, X -> ok"
  expect sent(script, retrying([1, 4])) == "X!, A+, AGAIN, A-! -> failed"
  expect sent(script, retrying([1, 3])) == "X!, A+, AGAIN!, A- -> failed"
  expect sent(script, failing([1])) == "X!, A+, AGAIN, Y, A- -> ok"
}

test "a retry in a try block starts the outer try again, and the inner one catches its failure" {
  script = `try { do "X" } recover { try { retry if "AGAIN" } recover { do "LOG" } }`
  expect sent(script, retrying([1])) == "X!, AGAIN, X -> ok"
  expect sent(script, retrying([1, 2])) == "X!, AGAIN!, LOG -> ok"
}

test "a retry can go back to a try block that starts with a loop, a try or a failure" {
  again = ` recover { retry if "AGAIN" }`
  expect sent(`try { while "Q" {} }` + again, retrying([1])) == "Q!, AGAIN, Q -> ok"
  expect sent(`try { try { do "X" }` + again + " }" + again, retrying([1, 2]))
    == "X!, AGAIN!, AGAIN, X -> ok"
  expect sent(`try { fail }` + again, retrying([])) == "AGAIN, AGAIN, AGAIN -> ok"
}

test "names that differ only in their marks are handed and cleaned up apart" {
  script = `block { setup á "1+" cleanup "1-" setup a "2+" cleanup "2-" hand a to script } do "X"`
  expect sent(script, Plan {}) == "1+, 2+, 1-, X, 2- -> ok"
}
