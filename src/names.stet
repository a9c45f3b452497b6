// The rules for names: what one can hold, what can stand right after it, and how labels and flags
// spell it.
import unicode

// This holds nothing that would break a listing's lines or words apart.
pub type Name = Text where it.size > 0 and not it.has('\n') and it.chars.all(is_name_char)

pub const keywords: List<Text> = [
  "as", "block", "break", "cleanup", "continue", "do", "else", "fail", "hand", "if", "recover",
  "retry", "return", "setup", "to", "try", "while",
]

pub fn is_name_byte(c: u8) -> Bool { c is 'a'..='z' | 'A'..='Z' | '0'..='9' | '_' }

pub fn is_name_char(c: Char) -> Bool { unmarked(c) is not none }

// Returns how labels and flags spell a character, or none if a name can't hold it.
fn unmarked(c: Char) -> Ascii? {
  match c {
    'á' => 'a'
    'é' => 'e'
    'í' => 'i'
    'ó' => 'o'
    'ú' | 'ü' => 'u'
    'ñ' => 'n'
    'Á' => 'A'
    'É' => 'E'
    'Í' => 'I'
    'Ó' => 'O'
    'Ú' | 'Ü' => 'U'
    'Ñ' => 'N'
    else => if Ascii.of(Int(c)) is some(byte) and is_name_byte(byte) { byte } else { none }
  }
}

// Different names may give the same result, as lámpara and lampara do.
pub fn without_marks(name: Name) -> Text {
  claim result.size > 0 and result.bytes.all(is_name_byte)

  if name.bytes.all(is_name_byte) { return name }  // Most names have none, and copying is faster.

  var plain = ""
  for c in name.chars {
    plain.push(unmarked(c) else panic("a name holds nothing else"))
  }

  plain
}

// A word is a run of the characters that a name can hold, and may be empty.
pub fn is_name(word: Str) -> Bool { not word.is_empty() and not keywords.has(word) }

// What a statement has next after a name, and the punctuation that needs no space before it.
pub table Follower | punctuation: Char? {
  keyword          | none
  command          | '"'
  opening_brace    | '{'
  statement_end    | '}'
}

// Whether the character right after a word looks like part of a name, though no name can hold it.
pub fn is_stray(c: Char, word: Str, follower: Follower) -> Bool {
  if word.is_empty() { return unicode.is_letter(c) or is_separate_accent(c) }
  if ends_any_word(c) or c == follower.punctuation { return false }

  // A keyword may be the start of the next statement, or of a name such as do-over.
  not (keywords.has(word) and Follower.all.any(any_follower => c == any_follower.punctuation))
}

// Curly quotes and backticks are most likely meant for quotes, and are left to be refused as that.
fn ends_any_word(c: Char) -> Bool { c is ' ' | '\t' | '\n' | '\u{c}' | '#' | '“' | '”' | '`' }

fn is_separate_accent(c: Char) -> Bool {
  Int(c) >= 128
    and unicode.category(c) is :nonspacing_mark | :spacing_mark | :enclosing_mark | :modifier_symbol
}

// The code point shows what's invisible, and tells apart letters that look alike, such as a Latin
// and a Cyrillic a.
pub fn cant_hold(c: Char) -> Text {
  message = "a name can't hold {c} (U+{Int(c).hex(4).upper_ascii()})"
  if is_separate_accent(c) {
    "{message}, an accent that's typed as a separate character"
  } else {
    message
  }
}
