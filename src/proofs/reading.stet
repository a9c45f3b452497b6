// How to spell tokens so that they read back.
part of reading

pub spec fn is_word(text: [u8]) -> Bool {
  text.size > 0 and every c in text { c < 128 and c != ' ' and c != '"' and c != '#' and c != '\n' }
}

pub spec fn is_writable(token: Token) -> Bool {
  match token {
    :word(word) => is_word(word)
    :string(text) => not text.has('\n')
  }
}

pub spec fn escaped(text: [u8]) -> [u8] {
  if text.size == 0 { return [] }
  (if text[0] == '"' or text[0] == '\\' { ['\\', text[0]] } else { [text[0]] }) + escaped(text[1..])
}

pub spec fn spelling(token: Token) -> [u8] {
  match token {
    :word(word) => word
    :string(text) => ['"'] + escaped(text) + ['"']
  }
}

// Each token comes after a space.
pub spec fn spelled(line: [Token]) -> [u8] {
  if line.size == 0 { [] } else { [' '] + spelling(line[0]) + spelled(line[1..]) }
}

pub proof fn escapes_by_replacing(text: [u8]) {
  claim text.replace(`\`, `\\`).replace(`"`, `\"`) == escaped(text)

  if text.size > 0 {
    escapes_by_replacing(text[1..])
    rest = text[1..].replace(`\`, `\\`)
    replaces_first(text[0], text[1..], '\\', `\\`)
    replaces_first(text[0], rest, '"', `\"`)
    replaces_first('\\', [text[0]] + rest, '"', `\"`)
  }
}

proof fn replaces_first(first: u8, rest: [u8], c: u8, by: [u8]) {
  claim ([first] + rest).replace([c], by)
    == (if first == c { by } else { [first] }) + rest.replace([c], by)

  text = [first] + rest
  prove text[1..] == rest
}

proof fn string_reads_back(text: [u8], rest: [u8]) {
  claim string_at(escaped(text) + ['"'] + rest) == (text, rest)
  claim escaped(text).has('\n') == text.has('\n')

  if text.size > 0 { string_reads_back(text[1..], rest) }
}

proof fn token_reads_back(token: Token, rest: [u8]) {
  require is_writable(token), rest.size == 0 or rest[0] == ' '
  claim tokens(spelling(token) + rest) == [token] + tokens(rest)
  claim not spelling(token).has('\n')

  if token is :string(text) { string_reads_back(text, rest) }
}

proof fn tokens_read_back(line: [Token], rest: [u8]) {
  require line.all(is_writable), rest.size == 0 or rest[0] == ' '
  claim tokens(spelled(line) + rest) == line + tokens(rest)
  claim not spelled(line).has('\n')

  if line.size > 0 {
    tokens_read_back(line[1..], rest)
    token_reads_back(line[0], spelled(line[1..]) + rest)
  }
}

pub proof fn line_reads_back(line: [Token], code: [u8]) {
  require line.all(is_writable), [' '] + code == spelled(line)
  claim tokens("  " + code) == line and not code.has('\n')

  tokens_read_back(line, [])
}

pub proof fn comment_is_ignored(line: [Token], code: [u8], padding: Int, comment: [u8]) {
  require line.all(is_writable), [' '] + code == spelled(line)
  claim tokens("  " + code + repeated_byte(' ', padding) + "  # " + comment) == line
  claim not code.has('\n')

  spaces = repeated_byte(' ', padding) + "  "
  rest = spaces + ['#'] + (" " + comment)
  comment_has_no_tokens(spaces, " " + comment)
  tokens_read_back(line, rest)
}

proof fn comment_has_no_tokens(spaces: [u8], comment: [u8]) {
  require every c in spaces { c == ' ' }
  claim tokens(spaces + ['#'] + comment) == []

  if spaces.size > 0 { comment_has_no_tokens(spaces[1..], comment) }
}

pub spec fn has_whole_lines(text: [u8]) -> Bool { text.size == 0 or text[text.size - 1] == '\n' }

pub proof fn one_more_line(text: [u8], line: [u8]) {
  require has_whole_lines(text), not line.has('\n')
  claim read(text + line + "\n") == read(text).with_line(tokens(line))

  parts_join(text + line, '\n', [])
  prove read(text + line + "\n") == read(text + line)
  if text.size > 0 {
    start = text[..text.size - 1]
    parts_join(start, '\n', line)
    parts_join(start, '\n', [])
    prove text == start + ['\n'] + [] and text + line == start + ['\n'] + line
    prove read(text) == read(start)
  } else {
    parts_one(line, '\n')
  }
}

pub proof fn label_reads_back(label: [u8]) {
  require is_word(label)
  claim tokens(label + ":") == [:word(label + ":")]
}
