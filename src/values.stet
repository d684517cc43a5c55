// Reads the names and values of fields.

import ./cursor { Cursor }

pub const name_ends = ascii_set(" \t\r\n\u{c}\"#%(),=@\{}")

// Names ignore case, so this returns one in lower case. It's empty if there's no name here.
pub fn read_name(edit cursor: Cursor) -> Text { cursor.read_until(name_ends).lower_ascii() }

// Reads a number, or text in braces or quotes.
pub fn read_value(edit cursor: Cursor) -> Text {
  cursor.skip_blanks()
  if cursor.accept('{') { return read_delimited(edit cursor, '}') }
  if cursor.accept('"') { return read_delimited(edit cursor, '"') }

  word = read_name(edit cursor)
  if word.is_empty() or not word.bytes.all(byte => byte.is_digit()) {
    fail cursor.mistake(:missing_value)
  }

  word
}

fn read_delimited(edit cursor: Cursor, closer: u8) -> Text {
  size = find_closer(cursor.rest, closer) else fail cursor.mistake(:unclosed_value)
  text = cursor.read_text(size)
  cursor.advance(1)
  text
}

// Finds the first `closer` that's outside all braces. A brace counts even after a backslash,
// because the journal's BibTeX will count it.
pub fn find_closer(bytes: [u8], closer: u8) -> Size? {
  var depth = 0
  for at, byte in bytes {
    if depth == 0 and byte == closer { return at }
    if depth == 0 and byte == '}' { return none }
    if byte == '{' { depth += 1 } else if byte == '}' { depth -= 1 }
  }

  none
}

// Puts a value on one line, with single spaces between its words and none around them.
pub fn collapse_spaces(value: Str) -> Text {
  var collapsed = ""
  collapsed.reserve(value.size)
  for word in value.words() {
    if not collapsed.is_empty() { collapsed.push(' ') }
    collapsed.add(word)
  }

  collapsed
}
