// Prints a sequence. README.md describes the format.
import ./names { without_marks }
import ./reading { Page, Token, is_word, is_writable, spelled }
import ./script { Duty, DutyId }
import ./sequence { Flag, Instruction, Sequence, Target }

part proofs/listing

const comment_column = 56

// Makes names unique by numbering the repeats, as in lamp, lamp.2 and lamp.3.
type Names { uses: Map<Text, Int> = Map(), given: Set<Text> = Set() }

fn Names.unique(edit self, name: Str) -> Text {
  claim if is_word(name) { is_word(result) }
  claim not (old @given).has(result)
  claim every each: Text {
    @given.has(each) == (each == result or (old @given).has(each))
  }

  edit uses = @uses.get_or_insert(name, 0)
  loop {
    uses += 1
    numbered: Text = if uses == 1 { name } else { "{name}.{uses}" }
    if @given.add(numbered) { return numbered }
  }
}

type Printer { duties: [Duty], flag_prefixes: List<Text>, labels: Map<Target, Text> }
  claim are_distinct(@flag_prefixes)
  claim are_distinct_labels(@labels)
  claim every prefix in @flag_prefixes { is_word(prefix) }
  claim every _, label in @labels { is_word(label) }

spec fn are_distinct(names: [Text]) -> Bool {
  every i in 0..names.size {
    every j in 0..i { names[i] != names[j] }
  }
}

spec fn are_distinct_labels(labels: Map<Target, Text>) -> Bool {
  every at, label in labels {
    every other_at, other in labels { label != other or at == other_at }
  }
}

pub fn print(sequence: Sequence) -> Text {
  claim reading.read(result).is_listing_of(sequence)
  claim reading.read(result).has_ascii_words()

  printer = Printer {
    duties: sequence.duties,
    flag_prefixes: flag_prefixes(sequence.duties),
    labels: labels(sequence),
  }

  var text = ""
  for at, instruction in sequence.instructions {
    invariant reading.has_whole_lines(text)
    invariant printer.has_printed(reading.read(text), sequence.instructions, at, at)

    if printer.labels.get(at) is some(label) {
      proof reading.label_reads_back(label)
      proof reading.one_more_line(text, label.bytes + ":")
      text.add("{label}:\n")
    }

    prove printer.has_printed(reading.read(text), sequence.instructions, at, at + 1)
    line = printer.line(at, instruction)
    proof reading.one_more_line(text, line)
    text.add("{line}\n")
  }

  proof page_is_listing(printer, reading.read(text), sequence)
  text
}

// Returns a command as a script spells it.
pub fn quoted(command: Str) -> Text {
  claim result.bytes == reading.spelling(:string(command)) by {
    reading.escapes_by_replacing(command)
  }

  `"` + command.replace(`\`, `\\`).replace(`"`, `\"`) + `"`
}

fn flag_prefixes(duties: [Duty]) -> List<Text> {
  claim result.size == duties.size and are_distinct(result)
  claim every prefix in result { is_word(prefix) }

  var names = Names {}, prefixes = List<Text>()
  for duty in duties {
    invariant every prefix in prefixes { names.given.has(prefix) }

    prefixes.push(names.unique(without_marks(duty.name)))
  }

  prefixes
}

fn labels(sequence: Sequence) -> Map<Target, Text> {
  claim are_distinct_labels(result)
  claim every at, _ in result { 0 <= at < sequence.instructions.size }
  claim every _, label in result { is_word(label) }

  var is_target = List.filled(sequence.instructions.size, false)
  for at, instruction in sequence.instructions {
    if falls_through_on_failure(at, instruction) { continue }
    for target in instruction.targets() { is_target[target] = true }
  }

  var names = Names {}, labels = Map<Target, Text>()
  for at, instruction in sequence.instructions {
    invariant every _, label in labels { names.given.has(label) }

    if is_target[at] {
      labels[at] = names.unique(label_for(instruction, sequence.duties))
    }
  }

  labels
}

// Once a script is failing, a cleanup goes on the same way whether or not it fails too.
fn falls_through_on_failure(at: Target, instruction: Instruction) -> Bool {
  instruction is :clean_up(_, on_failure) and on_failure == at + 1
}

fn label_for(instruction: Instruction, duties: [Duty]) -> Text {
  claim is_word(result)

  match instruction {
    :run(command, _) | :set_up(_, command, _) | :ask(command, _, _) => "line_{command.line}"
    :clean_up(duty, _) => "cleanup_{without_marks(duties[duty].name)}"
    :write(:owed(duty) | :held_within(duty, _), _) => "note_{without_marks(duties[duty].name)}"
    :jump_unless(:owed(duty) | :held_within(duty, _), _) =>
      "check_{without_marks(duties[duty].name)}"
    :jump(_) => "onward"
    :stop(:ok) => "done"
    :stop(:failed) => "failed"
  }
}

fn Printer.line(self, at: Target, instruction: Instruction) -> Text {
  claim reading.tokens(result) == @tokens(at, instruction) and not result.has('\n')
  claim @tokens(at, instruction).all(is_writable)

  code = @code(at, instruction)
  comment = purpose(instruction, @duties) else {
    proof reading.line_reads_back(@tokens(at, instruction), code)
    return "  {code}"
  }

  proof reading.comment_is_ignored(
    @tokens(at, instruction),
    code,
    comment_column - code.char_count(),
    comment,
  )
  "  {code.pad_end(comment_column)}  # {comment}"
}

fn Printer.code(self, at: Target, instruction: Instruction) -> Text {
  claim [' '] + result.bytes == spelled(@tokens(at, instruction))
  claim @tokens(at, instruction).all(is_writable)

  match instruction {
    :run(command, on_failure) | :set_up(_, command, on_failure) =>
      "send {quoted(command.text)} on-fail {@labels[on_failure]}"
    :clean_up(duty, on_failure) => {
      send = "send {quoted(@duties[duty].cleanup)}"
      if falls_through_on_failure(at, instruction) { return send }
      "{send} on-fail {@labels[on_failure]}"
    }
    :ask(command, on_no, on_failure) =>
      "ask {quoted(command.text)} on-no {@labels[on_no]} on-fail {@labels[on_failure]}"
    :write(flag, true) => "set {@flag_name(flag)}"
    :write(flag, false) => "clear {@flag_name(flag)}"
    :jump(to) => "jump {@labels[to]}"
    :jump_unless(flag, to) => "jump {@labels[to]} unless {@flag_name(flag)}"
    :stop(outcome) => "stop {outcome.name}"
  }
}

fn Printer.flag_name(self, flag: Flag) -> Text {
  claim @flag_token(flag) == :word(result) and is_word(result)

  match flag {
    :owed(duty) => "{@flag_prefixes[duty]}.owed"
    :held_within(duty, level) => "{@flag_prefixes[duty]}.within_{level}"
  }
}

// Two flags that shared a name would be one flag to the sequencer.
pub proof fn flag_names_differ(printer: Printer, a: Flag, b: Flag) {
  require a != b
  claim if printer.flag_name(a) returns x and printer.flag_name(b) returns y { x != y }
}

// Says where a command comes from. Returns none for any other instruction.
pub fn purpose(instruction: Instruction, duties: [Duty]) -> Text? {
  claim if result is some(text) { not text.has('\n') }

  match instruction {
    :run(command, _) | :ask(command, _, _) => "line {command.line}"
    :set_up(duty, command, _) => "line {command.line}, sets up {duties[duty].name}"
    :clean_up(duty, _) => "cleans up {duties[duty].name}"
    :write(_, _) | :jump(_) | :jump_unless(_, _) | :stop(_) => none
  }
}
