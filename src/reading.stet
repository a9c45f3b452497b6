// How a sequencer reads a listing, in the format that README.md describes. This is only for proofs.
import ./script { Duty }
import ./sequence { Instruction, Sequence }

part proofs/reading

pub spec type Token = word([u8]) | string([u8])

// Splits a line into words and quoted strings, up to its comment.
pub spec fn tokens(line: [u8]) -> [Token] {
  decreases line.size

  if line.size == 0 or line[0] == '#' { return [] }
  if line[0] == ' ' { return tokens(line[1..]) }
  if line[0] == '"' and string_at(line[1..]) is some((text, rest)) {
    return [:string(text)] + tokens(rest)
  }

  end = line.find_or_end(' ')
  [:word(line[..end])] + tokens(line[end..])
}

// Reads up to a closing quote, and returns the string and what follows it.
pub spec fn string_at(text: [u8]) -> ([u8], [u8])? {
  decreases text.size
  claim if result is some((_, rest)) { rest.size < text.size }

  if text.size == 0 { return none }
  if text[0] == '"' { return ([], text[1..]) }
  size = if text[0] == '\\' and text.size > 1 { 2 } else { 1 }
  (string, rest) = try string_at(text[size..])
  ([text[size - 1]] + string, rest)
}

// A listing's statements in order, and each label with the position of the statement after it.
pub spec data Page { statements: List<List<Token>>, labels: List<(List<u8>, Int)> }

pub spec fn read(listing: [u8]) -> Page { read_lines(listing.parts('\n')) }

pub spec fn read_lines(lines: [List<u8>]) -> Page {
  last = lines.last() else return Page { statements: [], labels: [] }
  read_lines(lines[..lines.size - 1]).with_line(tokens(last))
}

pub spec fn Page.with_line(self, line: [Token]) -> Page {
  match line {
    [] => self
    [:word(word)] if word.last() == ':' => Page {
      ..self,
      labels: @labels + [(word[..word.size - 1], @statements.size)],
    }
    else => Page { ..self, statements: @statements + [line] }
  }
}

// The label marks this position, and no other.
pub spec fn Page.leads_to(self, label: [u8], target: Int) -> Bool {
  @labels.has((label, target)) and every (name, at) in @labels { name != label or at == target }
}

// Its labels, its flags and all else that's outside quotes and comments are plain ASCII.
pub spec fn Page.has_ascii_words(self) -> Bool {
  (every (label, _) in @labels {
    every c in label { c < 128 }
  })
    and every statement in @statements {
      every token in statement {
        if token is :word(word) {
          every c in word { c < 128 }
        }
      }
    }
}

// The page has the sequence's instructions and nothing else. Two of them name the same flag on the
// page exactly when they do in the sequence.
pub spec fn Page.is_listing_of(self, sequence: Sequence) -> Bool {
  code = sequence.instructions
  @statements.size == code.size
    and (every at, instruction in code { @says(at, instruction, sequence.duties) })
    and every i in 0..code.size {
      every j in 0..code.size {
        if code[i].flag() is some(a) and code[j].flag() is some(b) {
          (@statements[i].last() == @statements[j].last()) == (a == b)
        }
      }
    }
}

pub spec fn Page.says(self, at: Int, instruction: Instruction, duties: [Duty]) -> Bool {
  0 <= at < @statements.size and match (instruction, @statements[at]) {
    (:run(command, to) | :set_up(_, command, to), _) => @sends(at, command.text, to)
    (:clean_up(duty, to), _) => 0 <= duty < duties.size and @sends(at, duties[duty].cleanup, to)
    (
      :ask(question, on_no, on_failure),
      [:word("ask"), :string(text), :word("on-no"), :word(no), :word("on-fail"), :word(failure)],
    ) => text == question.text and @leads_to(no, on_no) and @leads_to(failure, on_failure)
    (:jump(to), [:word("jump"), :word(label)]) => @leads_to(label, to)
    (:jump_unless(_, to), [:word("jump"), :word(label), :word("unless"), :word(_)]) =>
      @leads_to(label, to)
    (:write(_, true), [:word("set"), :word(_)]) => true
    (:write(_, false), [:word("clear"), :word(_)]) => true
    (:stop(:ok), [:word("stop"), :word("ok")]) => true
    (:stop(:failed), [:word("stop"), :word("failed")]) => true
    else => false
  }
}

pub spec fn Page.sends(self, at: Int, command: [u8], on_failure: Int) -> Bool {
  match @statements.get(at) {
    [:word("send"), :string(text)] => text == command and on_failure == at + 1
    [:word("send"), :string(text), :word("on-fail"), :word(label)] =>
      text == command and @leads_to(label, on_failure)
    else => false
  }
}
