// Reads the names and values of fields, and expands named strings.

import ./cursor { Cursor }

// The text of each @string, by its lower-case name.
pub type Strings = Map<Text, Text>

pub const name_ends = ascii_set(" \t\r\n\u{c}\"#%(),=@\{}")

const months: List<Text> = [
  "January", "February", "March", "April", "May", "June", "July", "August", "September", "October",
  "November", "December",
]

// Every BibTeX style defines jan to dec, so files use them without defining them.
pub fn standard_strings() -> Strings {
  Map.of(months, month => (month.first_bytes(3).lower_ascii(), month))
}

// Names ignore case, so this returns one in lower case. It's empty if there's no name here.
pub fn read_name(edit cursor: Cursor) -> Text { cursor.read_until(name_ends).lower_ascii() }

// Reads one or more pieces with # between them, and joins them.
pub fn read_value(edit cursor: Cursor, strings: Strings) -> Text {
  var value = read_piece(edit cursor, strings)
  loop {
    cursor.skip_blanks()
    if not cursor.accept('#') { return value }
    value.add(read_piece(edit cursor, strings))
  }
}

// Reads text in braces or quotes, a number, or the name of a string.
fn read_piece(edit cursor: Cursor, strings: Strings) -> Text {
  cursor.skip_blanks()
  if cursor.accept('{') { return read_delimited(edit cursor, '}') }
  if cursor.accept('"') { return read_delimited(edit cursor, '"') }

  word = read_name(edit cursor)
  if word.is_empty() { fail cursor.mistake(:missing_value) }
  if word.bytes.all(byte => byte.is_digit()) { return word }
  strings.get(word) else fail cursor.mistake(:undefined_string(word))
}

fn read_delimited(edit cursor: Cursor, closer: u8) -> Text {
  size = find_closer(cursor.rest, closer) else fail cursor.mistake(:unclosed_value)
  text = cursor.read_text(size)
  cursor.advance(1)
  text
}

// Finds the first `closer` that's outside all braces. A brace counts even after a backslash,
// because the journal's BibTeX will count it.
pub fn find_closer(bytes: [u8], closer: u8) -> Size? {
  var depth = 0
  for at, byte in bytes {
    if depth == 0 and byte == closer { return at }
    if depth == 0 and byte == '}' { return none }
    if byte == '{' { depth += 1 } else if byte == '}' { depth -= 1 }
  }

  none
}

// Puts a value on one line, with single spaces between its words and none around them.
pub fn collapse_spaces(value: Str) -> Text {
  var collapsed = ""
  collapsed.reserve(value.size)
  for word in value.words() {
    if not collapsed.is_empty() { collapsed.push(' ') }
    collapsed.add(word)
  }

  collapsed
}
