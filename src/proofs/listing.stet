// Why a listing reads back as its sequence.
part of listing

// What an instruction's line is meant to say.
spec fn Printer.tokens(self, at: Int, instruction: Instruction) -> [Token] {
  match instruction {
    :run(command, on_failure) | :set_up(_, command, on_failure) => [
      :word("send"),
      :string(command.text),
      :word("on-fail"),
      @label_token(on_failure),
    ]
    :clean_up(duty, on_failure) if on_failure == at + 1 => [:word("send"), @cleanup_token(duty)]
    :clean_up(duty, on_failure) => [
      :word("send"),
      @cleanup_token(duty),
      :word("on-fail"),
      @label_token(on_failure),
    ]
    :ask(command, on_no, on_failure) => [
      :word("ask"),
      :string(command.text),
      :word("on-no"),
      @label_token(on_no),
      :word("on-fail"),
      @label_token(on_failure),
    ]
    :write(flag, true) => [:word("set"), @flag_token(flag)]
    :write(flag, false) => [:word("clear"), @flag_token(flag)]
    :jump(to) => [:word("jump"), @label_token(to)]
    :jump_unless(flag, to) => [:word("jump"), @label_token(to), :word("unless"), @flag_token(flag)]
    :stop(:ok) => [:word("stop"), :word("ok")]
    :stop(:failed) => [:word("stop"), :word("failed")]
  }
}

spec fn Printer.label_token(self, to: Target) -> Token {
  if @labels.get(to) is some(label) { :word(label) } else { :word("") }
}

spec fn Printer.cleanup_token(self, duty: DutyId) -> Token {
  if 0 <= duty < @duties.size { :string(@duties[duty].cleanup) } else { :word("") }
}

spec fn Printer.flag_token(self, flag: Flag) -> Token {
  match flag {
    :owed(duty) if 0 <= duty < @flag_prefixes.size => :word(@flag_prefixes[duty].bytes + ".owed")
    :held_within(duty, level) if 0 <= duty < @flag_prefixes.size =>
      :word(@flag_prefixes[duty].bytes + ".within_" + signed_decimal(level))
    else => :word("")
  }
}

// The page holds the statements before `count`, and the labels before `label_count`.
spec fn Printer.has_printed(
  self,
  page: Page,
  code: [Instruction],
  count: Int,
  label_count: Int,
) -> Bool {
  page.statements.size == count
    and count <= code.size
    and (every at in 0..count {
      page.statements[at] == @tokens(at, code[at]) and page.statements[at].all(is_writable)
    })
    and (every (name, at) in page.labels { @label_token(at) == :word(name) and name.size > 0 })
    and every at, label in @labels { at >= label_count or page.labels.has((label, at)) }
}

proof fn page_is_listing(printer: Printer, page: Page, sequence: Sequence) {
  require printer.duties == sequence.duties
  require printer.has_printed(
    page, sequence.instructions, sequence.instructions.size, sequence.instructions.size,
  )
  require every at, _ in printer.labels { 0 <= at < sequence.instructions.size }
  claim page.is_listing_of(sequence)
  claim page.has_ascii_words()
}
