import random
import ./model
import ./names { keywords }
import ./samples

fn refusal(text: Str) -> Text {
  _ = parse(text) catch mistake { return "{mistake.line}: {mistake.message}" }
  "accepted"
}

fn command(text: Str, line: Int) -> Command { Command { text, line } }

test "reads every kind of statement" {
  script = parse("""
    # The night's plan.
    while "MORE" as targets \{
      block \{
        setup lamp "ON" cleanup "OFF"  # It's a # comment.
        hand lamp to targets
      }
      if "A" \{ break } else if "B" \{ continue targets } else \{ do "SAY #1" }
    }
    if "C" \{ fail }
    return
    """)

  pass: List<Statement> = [
    :block([:set_up(0, command("ON", 4)), :hand("lamp", 1, 5)]),
    :choose(
      [
        Branch { question: command("A", 7), body: [:break_loop(1)] },
        Branch { question: command("B", 7), body: [:continue_loop(1)] },
      ],
      [:run(command("SAY #1", 7))],
    ),
  ]

  expect script.duties == [Duty { name: "lamp", cleanup: "OFF" }]
  expect script.body == [
    :repeat(Branch { question: command("MORE", 2), body: pass }),
    :choose([Branch { question: command("C", 9), body: [:finish(:failed)] }], []),
    :finish(:ok),
  ]
}

test "setups share a duty only if both the name and the cleanup are the same" {
  script = parse(`setup a "1" cleanup "X" setup a "2" cleanup "X" setup a "3" cleanup "Y"`)
  expect script.body
    == [:set_up(0, command("1", 1)), :set_up(0, command("2", 1)), :set_up(1, command("3", 1))]
}

test "reads escapes, accents, a byte-order mark and Windows line endings" {
  expect parse("\u{feff}\r\n" + `do "CÚPULA \"A\\B\""` + "\r\n").body
    == [:run(command(`CÚPULA "A\B"`, 2))]
}

// Puts a comment on some of the lines, and ends them with each of the endings in turn.
fn dressed(source: Str, edit rng: random.Rng, endings: [Text]) -> Text {
  var text = ""
  for index, line in source.lines() {
    comment = if rng.chance(0.5) { ` # do "CÚPULA" } #` } else { "" }
    text.add("{line}{comment}{endings[index % endings.size]}")
  }

  text
}

test "comments and line endings change no statement and no line number" (seed: u32) {
  endings = each<List<Text>>(["\n"], ["\r\n"], ["\r"], ["\n", "\r\n", "\r"])
  source = samples.make_up(seed).source()
  var rng = random.new(seed)
  expect parse(dressed(source, edit rng, endings)) == parse(source)
}

// These are all of the line breaks in Unicode. An editor or a terminal may show any of them as one.
test "what follows a line break is read or refused, and never lost in a comment" {
  ending = each("\n", "\r\n", "\r", "\u{b}", "\u{c}", "\u{85}", "\u{2028}", "\u{2029}")
  text = "\ndo \"EXPOSE\" # The last one.{ending}do \"PARK\""
  if ending is "\n" | "\r\n" | "\r" {
    expect parse(text).body == [:run(command("EXPOSE", 2)), :run(command("PARK", 3))]
  } else {
    expect refusal(text) == "2: this comment has a line break that isn't LF, CR LF or CR"
  }
}

test refusal {
  ""                                     => "accepted"
  "\nretrun"                             => "2: expected do, setup, hand, block, if, while, try, retry, break, continue, return or fail"
  `do SLEW`                              => "1: expected a command in double quotes"
  "do \"SLEW\ndo \"X\""                  => "1: this command has no closing quote"
  `do " "`                               => "1: a command can't be blank"
  "do \"A\tB\""                          => "1: a command can't hold a control character"
  `do "A\n"`                             => `1: in a command, \ can only come before " or \`
  `setup "ON" cleanup "OFF"`             => "1: expected a name for what's set up"
  "setup lamp \"ON\"\n\ndo \"X\""        => "1: expected cleanup, to say what undoes lamp"
  `hand lamp script`                     => "1: expected to, and the block that takes lamp"
  `block a {} hand lamp to a`            => "1: no block around this line is named a"
  `block script {}`                      => "1: a block around this one is already named script"
  "do \"A\"\n\u{c}\ndo \"B\""            => "accepted"
  `block a {} block a {}`                => "accepted"
  `if "Q" do "X"`                        => `1: expected {`
  "block \{\nblock \{\n}\n"              => `1: this { is never closed`
  "\n}"                                  => "2: this } has no block to close"
  "block \{ break\n}"                    => "1: there's no loop around this line"
  `while "Q" { block a { continue a } }` => "1: a isn't a loop"
  "return\ndo \"X\""                     => "2: this can never run, as every path has left before it"
  `if "Q" { return } else { block { fail } } do "X"` =>
    "1: this can never run, as every path has left before it"
  `if "Q" { return } while "R" { fail } do "X"` => "accepted"
}

// Returns the words, commands and braces of a made-up line. Only its commands start with a capital.
fn tokens_of(line: Str) -> List<Text> {
  model.words_of(line)
    .map(word => if word[0] is 'A'..='Z' { samples.in_quotes(word) } else { word })
}

test "wherever a statement breaks off, it's refused at the line of its last part" (seed: u32) {
  set_time_limit(120s)
  var rng = random.new(seed), text = ""
  gaps: List<Text> = [" ", "\n", "\n\n  # A comment.\n"]
  for line in samples.make_up(seed).source().lines() {
    tokens = tokens_of(line)
    for index, token in tokens {
      text.add(gaps[rng.below(gaps.size)] + token)
      last_line = text.count("\n") + 1

      // A statement can end with its line, without an `else`, or without a loop's name.
      if tokens.get(index + 1) is none | some("else") or token is "break" | "continue" {
        stray = refusal("{text}\n\n?")
        expect stray.starts_with("{last_line + 2}: expected do, setup, ")
          or stray.starts_with("{last_line + 2}: this can never run")
      } else {
        for rest in ["", "\n", "\n\n?", "\n# The next statement.\nreturn\n"] {
          expect refusal(text + rest).starts_with("{last_line}: expected ")
        }
      }
    }
  }
}

test "a command is caught by the innermost try block around it, which a recover block is outside" {
  script = parse("""
    try outer \{
      try
      \{ setup lamp "ON" cleanup "OFF" hand lamp to outer fail }
      recover \{ do "LOG" }
    } recover \{ do "CALL" }
    """)

  inner = Try {
    body: [
      :set_up(0, Command { text: "ON", line: 3, caught_by: 2 }),
      :hand("lamp", 1, 3),
      :finish(:failed),
    ],
    recover: [:run(Command { text: "LOG", line: 4, caught_by: 1 })],
    failures: 2,
  }

  expect script.body
    == [:attempt(Try { body: [:attempt(inner)], recover: [:run(command("CALL", 5))], failures: 1 })]
}

test "a try needs a recover block that a failure can reach" {
  unreachable = "2: this recover block can never run, as no failure reaches it"
  body =
    each("", "return", "block \{}", `try { do "X" } recover {}`, `try { fail } recover { return }`)
  expect refusal("try \{ {body} }\nrecover\n\{}") == unreachable
  expect refusal(`try { do "X" }`) == "1: expected recover, to say what follows a failure"
  expect refusal(`try { try { fail } recover { fail } } recover {}`) == "accepted"
  expect refusal(`try { if "Q" {} } recover {} try { while "Q" {} } recover {}`) == "accepted"
}

test "what follows a try can run if either of its blocks can reach its end" {
  expect refusal(`try { fail } recover {} do "Y"`) == "accepted"
  expect refusal(`try { do "X" } recover { fail } do "Y"`) == "accepted"
  expect refusal(`try { do "X" return } recover { fail } do "Y"`)
    == "1: this can never run, as every path has left before it"
}

test "a try block's name is only known inside it, and isn't a loop's" {
  expect refusal(`try arc { fail } recover { hand lamp to arc }`)
    == "1: no block around this line is named arc"
  expect refusal(`while "Q" { try arc { do "X" break arc } recover {} }`) == "1: arc isn't a loop"
}

test "a retry has to be inside a recover block, and ask a question" {
  outside = "2: there's no recover block around this retry"
  expect refusal("\nretry\nif \"Q\"") == outside
  expect refusal("try \{\nretry if \"Q\" } recover \{}") == outside
  expect refusal("try \{ fail } recover \{}\nblock \{ retry if \"Q\" }") == outside
  expect refusal(`try { fail } recover { retry }`)
    == "1: expected if, and a question that says when to retry"
  expect refusal(`try { fail } recover { while "P" { retry if "Q" do "X" } }`) == "accepted"
}

test "the words for recovering can't be names" {
  word = each("try", "recover", "retry")
  expect refusal("setup {word} \"ON\" cleanup \"OFF\"") == "1: expected a name for what's set up"
  expect refusal("setup {word}_1 \"ON\" cleanup \"OFF\"") == "accepted"
}

test "blocks can be nested 1,000 deep" {
  expect refusal(`block {`.repeat(1000) + "}".repeat(1000)) == "accepted"
  expect refusal(`block {`.repeat(1001)) == "1: blocks are nested more than 1000 deep"
}

test "a name may begin like any keyword, wherever it stands" {
  name = "{each(keywords)}{each("ña", "Á")}"
  text = "while \"Q\" as {name} \{ setup {name} \"ON\" cleanup \"OFF\" hand {name} to {name} "
    + "if \"R\" \{ break {name} } continue {name} } "
    + "block {name} \{} try {name} \{ fail } recover \{}"
  script = parse(text)
  expect script.duties == [Duty { name, cleanup: "OFF" }]
  expect script.body[0] is :repeat(pass) and pass.body[1] == :hand(name, 1, 1)
}

test "a keyword isn't found at the start of a name" {
  expect refusal(`setupñ "ON" cleanup "OFF"`).starts_with("1: expected do, setup, ")
  expect refusal(`blockñ {}`).starts_with("1: expected do, setup, ")
  expect refusal(`while "Q" asñ {}`) == `1: expected {`
  expect refusal(`block ño { hand guía toño }`) == "1: expected to, and the block that takes guía"
}

test "names are matched exactly as they're written" {
  expect refusal(`block año { hand a to ano }`) == "1: no block around this line is named ano"
  expect refusal(`block año { hand a to aÑo }`) == "1: no block around this line is named aÑo"
  expect refusal(`block año { block año {} }`) == "1: a block around this one is already named año"
  expect refusal(`block año { block ano { block scrípt { block dó {} } } }`) == "accepted"
  expect parse(`setup á "ON" cleanup "OFF" setup a "ON" cleanup "OFF"`).duties.size == 2
}

test "any other letter, or a separate accent, is refused anywhere in any name" {
  apart = "an accent that's typed as a separate character"
  (c, found) = each<(Text, Text)>(
    ("ç", "ç (U+00E7)"),
    ("À", "À (U+00C0)"),
    ("º", "º (U+00BA)"),
    ("λ", "λ (U+03BB)"),
    ("星", "星 (U+661F)"),
    ("𝛼", "𝛼 (U+1D6FC)"),
    ("\u{301}", "\u{301} (U+0301), {apart}"),
    ("\u{303}", "\u{303} (U+0303), {apart}"),
    ("´", "´ (U+00B4), {apart}"),
  )
  start = each("setup", "hand", "hand a to", "block", "try", `while "Q" as`, "break", "continue")
  name = "{each("", "la", "ñ", "do")}{c}{each("", "x")}"
  expect refusal("{start} # The name is below.\n{name}\n") == "2: a name can't hold {found}"
}

test "a space, a comment or any kind of double quote just ends a name" {
  rest = each(" “ON”", "“ON”", "”ON”", "`ON`", " -1", " λ")
  expect refusal("setup lámpara{rest}") == "1: expected a command in double quotes"
  expect refusal("setup “ON”") == "1: expected a name for what's set up"
  expect refusal("setup ñ\"ç\"cleanup\"a\u{301}\" block ñ#λ\n\{}") == "accepted"
}

// Each place for a name: what comes before it, the punctuation that can touch it, and the rest.
const name_places: List<(Text, Text, Text)> = [
  ("setup", `"`, `"ON" cleanup "OFF"`),
  ("hand", "", "to script"),
  ("block \{ hand a to", "}", "}"),
  ("block", "\{", "\{}"),
  ("try", "\{", "\{ fail } recover \{}"),
  (`while "Q" as`, "\{", "\{}"),
  (`while "Q" { break`, "}", "}"),
  (`while "Q" { continue`, "}", "}"),
]

fn expect_judged_after_names(c: Char) {
  for (start, punctuation, rest) in name_places {
    verdict = refusal("{start}\nlámpara{c}\n{rest}")
    if " \t\n\r\u{c}#“”`{punctuation}".contains("{c}") or is_name_char(c) {
      expect not verdict.contains("can't hold")
    } else {
      expect verdict.starts_with("2: a name can't hold {c} (U+{Int(c).hex(4).upper_ascii()})")
    }
  }
}

test "any character that can't stand right after a name is named in the refusal" (c: Char) {
  expect_judged_after_names(c)
}

test "so is each character of Latin-1, and of Unicode's spaces and punctuation" {
  (first, end) = each((0, 0x100), (0x2000, 0x2070))
  for code in first..end {
    expect_judged_after_names(Char.of(u32(code)) else panic("these are all characters"))
  }
}

test "a keyword that's followed by what no statement has is taken for the start of a name" {
  expect refusal(`block do-over {}`) == "1: a name can't hold - (U+002D)"
  expect refusal("setup\ndo\"X\"") == "1: expected a name for what's set up"
  expect refusal("block \{ hand\nreturn}") == "1: expected the name of a setup"
}

test "an ASCII sign in a name isn't called an accent" {
  expect refusal(`block x^2 {}`) == "1: a name can't hold ^ (U+005E)"
}
