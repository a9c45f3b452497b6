// Why a listing reads back as its sequence.
part of listing

// What an instruction's line is meant to say.
spec fn Printer.tokens(self, at: Int, instruction: Instruction) -> [Token] {
  match instruction {
    :run(command, on_failure) | :set_up(_, command, on_failure) => [
      :word("send"),
      :string(command.text),
      :word("on-fail"),
      @label_token(on_failure),
    ]
    :clean_up(duty, on_failure) if on_failure == at + 1 => [:word("send"), @cleanup_token(duty)]
    :clean_up(duty, on_failure) => [
      :word("send"),
      @cleanup_token(duty),
      :word("on-fail"),
      @label_token(on_failure),
    ]
    :ask(command, on_no, on_failure) => [
      :word("ask"),
      :string(command.text),
      :word("on-no"),
      @label_token(on_no),
      :word("on-fail"),
      @label_token(on_failure),
    ]
    :write(flag, true) => [:word("set"), @flag_token(flag)]
    :write(flag, false) => [:word("clear"), @flag_token(flag)]
    :jump(to) => [:word("jump"), @label_token(to)]
    :jump_unless(flag, to) => [:word("jump"), @label_token(to), :word("unless"), @flag_token(flag)]
    :stop(:ok) => [:word("stop"), :word("ok")]
    :stop(:failed) => [:word("stop"), :word("failed")]
  }
}

spec fn Printer.label_token(self, to: Target) -> Token {
  if @labels.get(to) is some(label) { :word(label) } else { :word("") }
}

spec fn Printer.cleanup_token(self, duty: DutyId) -> Token {
  if 0 <= duty < @duties.size { :string(@duties[duty].cleanup) } else { :word("") }
}

spec fn Printer.flag_token(self, flag: Flag) -> Token {
  match flag {
    :owed(duty) if 0 <= duty < @flag_prefixes.size => :word(@flag_prefixes[duty].bytes + ".owed")
    :held_within(duty, level) if 0 <= duty < @flag_prefixes.size =>
      :word(@flag_prefixes[duty].bytes + ".within_" + signed_decimal(level))
    else => :word("")
  }
}
