// How a sequencer reads a listing, in the format that README.md describes. This is only for proofs.
part proofs/reading

pub spec type Token = word([u8]) | string([u8])

// Splits a line into words and quoted strings, up to its comment.
pub spec fn tokens(line: [u8]) -> [Token] {
  decreases line.size

  if line.size == 0 or line[0] == '#' { return [] }
  if line[0] == ' ' { return tokens(line[1..]) }
  if line[0] == '"' and string_at(line[1..]) is some((text, rest)) {
    return [:string(text)] + tokens(rest)
  }

  end = line.find_or_end(' ')
  [:word(line[..end])] + tokens(line[end..])
}

// Reads up to a closing quote, and returns the string and what follows it.
pub spec fn string_at(text: [u8]) -> ([u8], [u8])? {
  decreases text.size
  claim if result is some((_, rest)) { rest.size < text.size }

  if text.size == 0 { return none }
  if text[0] == '"' { return ([], text[1..]) }
  size = if text[0] == '\\' and text.size > 1 { 2 } else { 1 }
  (string, rest) = try string_at(text[size..])
  ([text[size - 1]] + string, rest)
}
