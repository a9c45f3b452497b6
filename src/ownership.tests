import random
import ./flow as flows
import ./parser
import ./refusals

// Describes what's owed at `do "HERE"`. "a?[0, 1]" means that a may be owed, by level 0 or 1.
fn owed_here(text: Str) -> Text {
  flow = flows.build(parser.parse(text))
  owed = analyze(flow) catch fault {
    mistake = refusals.explain(fault, flow)
    return "{mistake.line}: {mistake.message}"
  }

  id = flow.steps.find_where(step => step is :run(command, _, _) and command.text == "HERE")
    else return "accepted"
  debts = owed[id] else return "unreachable"

  debts
    .map(debt => {
      doubt = if debt.is_certain { "" } else { "?" }
      "{flow.duties[debt.duty].name}{doubt}{debt.holders}"
    })
    .join(" ")
}

const a = `setup a "A" cleanup "a"`
const b = `setup b "B" cleanup "b"`
const keep_a = `setup a "A" cleanup "a" hand a to script`
const keep_b = `setup b "B" cleanup "b" hand b to script`
const close_a = `block now { hand a to now }`
const close_b = `block now { hand b to now }`
const here = `do "HERE"`

fn when(body: Str) -> Text { `if "Q" { ` + body + " }" }
fn either(yes: Str, no: Str) -> Text { "{when(yes)} else \{ {no} }" }
fn repeatedly(body: Str) -> Text { `while "Q" { ` + body + " }" }

test "a block holds its setups until it ends, or hands them on" {
  expect owed_here("{a} block \{ {b} {here} }") == "a[0] b[1]"
  expect owed_here("{a} block \{ {b} } {here}") == "a[0]"
  expect owed_here("block \{ {a} {keep_b} } {here}") == "b[0]"
  expect owed_here("{a} {b} {close_a} {here}") == "b[0]"
}

test "paths that disagree leave a doubt, and paths that agree don't" {
  expect owed_here("{when(keep_a)} {here}") == "a?[0]"
  expect owed_here("{a} {when(close_a)} {here}") == "a?[0]"
  expect owed_here("block \{ {a} {when("hand a to script")} {here} }") == "a[0, 1]"
  expect owed_here("block \{ {a} {when("hand a to script")} } {here}") == "a?[0]"
  expect owed_here("{either(keep_a, keep_a)} {here}") == "a[0]"
  expect owed_here("{either(keep_a, "return")} {here}") == "a[0]"
}

test "a later pass of a loop counts as a path" {
  expect owed_here("{a} {repeatedly("{here} {close_a}")}") == "a?[0]"
  expect owed_here("{a} {repeatedly("{here} {close_a} break")}") == "a[0]"
  expect owed_here("{a} {repeatedly("{close_a} {keep_a}")} {here}") == "a[0]"
}

test "debts stay in the order of their setups" {
  expect owed_here("block \{ {a} {b} } {b} {a} {here}") == "b[0] a[0]"
  expect owed_here("{either(keep_b, "{keep_a} {keep_b}")} {here}") == "a?[0] b[0]"

  // The first two paths to meet have one duty each, and only the third shows their order.
  leaving = "{when("{close_a} break")}\n{when("{close_b} break")}"
  expect owed_here("{a}\n{b}\n{repeatedly(leaving)} {here}") == "a?[0] b?[0]"
}

test "a name can't be set up while it may still be owed" {
  expect owed_here("{when(keep_a)}\n{a}")
    == "2: a may still be waiting for its cleanup, from line 1"
  expect owed_here(repeatedly(keep_a)) == "1: a may still be waiting for its cleanup, from line 1"
  expect owed_here(repeatedly("{keep_a} break")) == "accepted"
}

test "the setup that's blamed isn't one that every path has cleaned up" {
  rivals = "try \{ {a} hand a to inner } recover \{\n{keep_a} }"
  expect owed_here("block inner \{ {rivals} }\n{a}")
    == "3: a may still be waiting for its cleanup, from line 2"

  // Either of these can be waiting once it's been handed on.
  expect owed_here("block inner \{ {rivals} hand a to script }\n{a}")
    == "3: a may still be waiting for its cleanup, from line 1"
}

test "the setup that's blamed isn't an earlier one that only gets there on a later pass" {
  expect owed_here(repeatedly("{when("{keep_a} continue")}\n{when(keep_a)}\n{a}"))
    == "3: a may still be waiting for its cleanup, from line 2"
}

test "a hand needs something to hand over" {
  expect owed_here("block \{ {a} }\nhand a to script")
    == "2: nothing named a is waiting for its cleanup here"
  expect owed_here(repeatedly("{close_a} {keep_a}")) == "accepted"
}

test "paths that meet need one order of setups" {
  expect owed_here(either("{keep_a}\n{keep_b}", "\n{keep_b}\n{keep_a}"))
    == "1: paths that meet have set these up in different orders: a, b"
}

test "two duties that haven't been owed together don't have an order yet" {
  expect owed_here("{either(either(keep_a, keep_b), "{keep_b} {keep_a}")} {here}") == "b?[0] a?[0]"
  expect owed_here("{either("{keep_a} {keep_b} {close_a}", "{keep_b} {keep_a}")} {here}")
    == "b[0] a?[0]"

  // The fault here is that b is set up again, and not that it comes before a on the second pass.
  expect owed_here(repeatedly("block c \{ {either("{a} hand a to c", "\n{keep_b}")} }"))
    == "2: b may still be waiting for its cleanup, from line 2"
}

test "an order still counts when no path owes both of its duties any more" {
  a_or_b = "block \{ {a} {either(keep_b, "hand a to script")} }"
  expect owed_here(either(a_or_b, "{keep_b} {keep_a}"))
    == "1: paths that meet have set these up in different orders: a, b"
}

test "a refusal for order doesn't blame a duty that every path set up last" {
  rest = `setup c "C" cleanup "c" hand c to script setup d "D" cleanup "d" hand d to script`
  expect owed_here(either("{keep_a} {keep_b} {rest}", "{keep_b} {keep_a} {rest}"))
    == "1: paths that meet have set these up in different orders: a, b"
}

test "a refusal for order is at the first of the rival setups that can still be waiting" {
  holders: List<Text> = [each("inner", "script"), each("inner", "script"), each("inner", "script")]
  first = holders.find("script") else return
  rivals = holders.map(holder => when("{a} hand a to {holder}")).join(" else\n")
  expect owed_here("block inner \{ {rivals} }\n{b} {when("{close_a} {keep_a}")}")
    == "{first + 1}: paths that meet have set these up in different orders: a, b"
}

// Whether these names have one order that agrees with the order of setups on each of the paths.
fn have_one_order(names: [Text], paths: [List<Text>]) -> Bool {
  names.is_empty() or names.any(first => {
    paths.all(path => not path.has(first) or path.first_where(name => names.has(name)) == first)
      and have_one_order(names.filter(name => name != first), paths)
  })
}

fn are_all_to_blame(names: [Text], paths: [List<Text>]) -> Bool {
  not have_one_order(names, paths)
    and names.all(spared => have_one_order(names.filter(name => name != spared), paths))
}

// Each path is a branch of one `if`, on a line of its own.
fn meeting_of(paths: [List<Text>]) -> Text {
  paths
    .map(path => {
      when(path.map(name => "setup {name} \"ON\" cleanup \"OFF\" hand {name} to script").join(" "))
    })
    .join(" else\n")
}

test "paths are refused just if no order fits them all, and only those to blame are named" (
  seed: u32,
) {
  var rng = random.new(seed), names: List<Text> = ["a", "b", "c", "d", "e"]
  paths = List.filled_by(rng.between(2, 5), _ => {
    rng.shuffle(edit names)
    copy names[..rng.between(2, 5)]
  })

  verdict = owed_here(meeting_of(paths))
  if have_one_order(names, paths) {
    expect verdict == "accepted"
    return
  }

  // Paths meet one at a time, so the first few may be refused before the rest are looked at.
  listed = verdict.cut_text("different orders: ").1 else panic("it wasn't refused for its order")
  blamed: List<Text> = listed.split_text(", ").map(name => "{name}")
  counts = List.filled_by(paths.size, index => index + 1)
  expect counts.any(count => are_all_to_blame(blamed, paths[..count]))
}

test "three paths are refused if each has two duties, and their orders go around in a ring" {
  expect owed_here(meeting_of([["a", "b"], ["b", "c"], ["c", "a"]]))
    == "1: paths that meet have set these up in different orders: a, b, c"
}

test "the paths of a try block's failures meet at its recover block" {
  expect owed_here("{a} try \{ {b} fail } recover \{ {here} }") == "a[0]"
  expect owed_here("try \{ {keep_a} } recover \{ {here} }") == ""
  expect owed_here("try \{ {keep_a} fail } recover \{ {here} }") == "a?[0]"
  expect owed_here("{a} {b} try arc \{ hand a to arc fail } recover \{ {here} }") == "b[0]"
}

test "the refusals cover the paths of caught failures" {
  expect owed_here("try \{ {keep_a} fail } recover \{\n{a} }")
    == "2: a may still be waiting for its cleanup, from line 1"
  expect owed_here("try \{ {keep_a} } recover \{\nhand a to script }")
    == "2: nothing named a is waiting for its cleanup here"
  expect owed_here("{a} {b} try \{ do \"X\" {close_a} {keep_a} fail } recover \{}")
    == "1: paths that meet have set these up in different orders: a, b"
}

test "a retry counts as a path into its try block" {
  again = `recover { retry if "Q" }`
  expect owed_here("{a} try \{ {here} {close_a} fail } {again}") == "a?[0]"
  expect owed_here("try \{ {here} {a} } recover \{ {b} retry if \"Q\" }") == ""

  // Nothing can fail once this is handed outward, so no retry comes back with it.
  expect owed_here("try \{ {keep_a} } {again} {here}") == "a?[0]"
}
