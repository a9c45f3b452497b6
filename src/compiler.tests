import ./listing
import ./sequence { Overtaking }

// Returns the listing on one line, with no comments.
fn compiled(script: Str) -> Text {
  listing.print(compile(script).sequence)
    .lines()
    .map(line => line.cut('#').0.trim())
    .join("; ")
    .replace(":;", ":")
    .replace(`"`, "")
}

const a = `setup a "A+" cleanup "A-"`
const b = `setup b "B+" cleanup "B-"`

test "an empty script stops" { expect compiled("") == "stop ok" }

test "failures share one ladder, which each joins at what it owes" {
  expect compiled("{a} {b} do \"X\"")
    == "send A+ on-fail failed; send B+ on-fail cleanup_a; send X on-fail cleanup_b; "
      + "send B- on-fail cleanup_a; send A- on-fail failed; stop ok; "
      + "cleanup_b: send B-; cleanup_a: send A-; failed: stop failed"
}

test "returns share the path of the script's end, and fail shares that of a failed command" {
  expect compiled(a + ` if "P" { return } if "Q" { fail } do "X"`)
    == "send A+ on-fail failed; ask P on-no line_1 on-fail cleanup_a.2; jump cleanup_a; "
      + "line_1: ask Q on-no line_1.2 on-fail cleanup_a.2; jump cleanup_a.2; "
      + "line_1.2: send X on-fail cleanup_a.2; cleanup_a: send A- on-fail failed; stop ok; "
      + "cleanup_a.2: send A-; failed: stop failed"
}

test "a loop has one cleanup path for going around, and one for leaving" {
  exits = ` if "P" { break } if "Q" { continue } `.repeat(5)
  sequence = compiled(`while "MORE" { ` + a + exits + "}")
  expect sequence.count("send A- on-fail") == 2 and sequence.count("send A-;") == 1
}

test "a duty that's handed over on every path needs no flag" {
  script = """
    if "Q" \{ setup a "NEON" cleanup "A-" hand a to script }
    else \{ setup a "ARGON" cleanup "A-" hand a to script }
    """
  expect compiled(script)
    == "ask Q on-no line_2 on-fail failed; send NEON on-fail failed; jump cleanup_a; "
      + "line_2: send ARGON on-fail failed; cleanup_a: send A- on-fail failed; stop ok; "
      + "failed: stop failed"
}

test "only the duty that paths disagree about gets a flag" {
  sequence = compiled(a + ` if "Q" { ` + b + ` hand b to script } do "X"`)
  expect sequence.contains("unless b.owed") and not sequence.contains("a.owed")
  expect not sequence.contains("within")
}

test "an exit that leaves every block that may hold a duty needs no flag" {
  sequence = compiled(`block { ` + a + ` if "Q" { hand a to script } do "X" return }`)
  expect not sequence.contains("unless") and not sequence.contains("set ")
}

test "a flag is only written where a later jump can read it" {
  expect compiled(`if "Q" { ` + a + ` hand a to script } do "X"`)
    == "clear a.owed; ask Q on-no line_1 on-fail failed; send A+ on-fail failed; set a.owed; "
      + "line_1: send X on-fail check_a; jump done unless a.owed; send A- on-fail failed; "
      + "done: stop ok; check_a: jump failed unless a.owed; send A-; failed: stop failed"
}

test "a flag that a later pass reads is cleared by the cleanup" {
  sequence = compiled(a + ` while "MORE" { block now { hand a to now } }`)
  expect sequence.contains("unless a.owed; clear a.owed; send A-")
}

test "each of a hundred duties keeps just the writes that it would have by itself" {
  target = each(
    `block t { if "Q" { setup a "A+" cleanup "A@" hand a to t } do "X" }`,
    `block t { block { setup a "A+" cleanup "A@" if "Q" { hand a to t } } do "X" }`,
  )
  (opening, closing) = each(("", ""), (`while "MORE" {`, "}"))
  targets = List.filled_by(100, number => target.replace("@", "{number}"))
  one = compiled(opening + target + closing)
  all = compiled(opening + targets.join(" ") + closing)
  for word in ["set ", "clear ", " unless "] { expect all.count(word) == 100 * one.count(word) }
}

test "an older duty is only allowed to go first where a hand calls for it" {
  early = Set.of([Overtaking { older: 0, newer: 1 }])
  expect compile("{a} {b} block now \{ hand a to now }").overtakings == early
  expect compile("block \{ {a} {b} hand b to script }").overtakings == early
  expect compile("block \{ {a} {b} hand a to script hand b to script }").overtakings.is_empty()
  expect compile("{a} block \{ {b} hand b to script }").overtakings.is_empty()
}

test "the way into a loop shares a path with the way around it" {
  expect compiled("block \{ {a} }\nwhile \"MORE\" \{ {a} }").count("send A-") == 1
}

test "a try block's failures share one ladder, which leads into the recover block with no flag" {
  expect compiled("try \{ {a} {b} do \"X\" do \"Y\" }\nrecover \{ do \"LOG\" }")
    == "send A+ on-fail line_2; send B+ on-fail cleanup_a; send X on-fail cleanup_b; "
      + "send Y on-fail cleanup_b; send B- on-fail cleanup_a.2; send A- on-fail failed; jump done; "
      + "cleanup_b: send B- on-fail cleanup_a.2; cleanup_a: send A- on-fail failed; "
      + "line_2: send LOG on-fail failed; done: stop ok; cleanup_a.2: send A-; failed: stop failed"
}

test "a try block that ends shares its path with a failure that has nothing to recover" {
  expect compiled("try \{ {a} do \"X\" } recover \{}").count("send A-") == 1
}

test "the way into a try block shares a path with a retry" {
  script = "block \{ {a} }\ntry \{ do \"X\" } recover \{ {a} retry if \"AGAIN\" return }"
  expect compiled(script).count("send A- on-fail") == 2  // The other is for the return.
}

test "a retry shares a path with the loop or the retry that its try block starts with" {
  again = `recover { ` + a + ` retry if "AGAIN" return }`

  // One path goes back and one returns. The inner retry's question also has one for its failure.
  (first, paths) = each((`while "MORE" { ` + a + " }", 2), (`try { do "X" } ` + again, 3))
  before = each("", "hand b to script")
  expect compiled("{b} try \{ {before} {first} }\n{again}").count("send A- on-fail") == paths
}
