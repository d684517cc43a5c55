// Reads the names and values of fields, and expands named strings.

import ./cursor { Cursor }
import ./spaces { Delimiters }
import ./well_formed {
  braces_of, has_no_delimiter, is_balanced, is_one_line, no_braces_are_balanced, only_braces_count,
  open_braces, open_braces_add_up, words_keep_braces,
}

// The text of each @string, by its lower-case name.
pub type Strings = Map<Text, Text>

pub spec fn are_balanced(strings: Strings) -> Bool {
  every _, text in strings { is_balanced(text) }
}

pub const name_ends = Delimiters(ascii_set(" \t\r\n\u{c}\"#%(),=@\{}"))

const months: List<Text> = [
  "January", "February", "March", "April", "May", "June", "July", "August", "September", "October",
  "November", "December",
]

// Every BibTeX style defines jan to dec, so files use them without defining them.
pub fn standard_strings() -> Strings {
  claim are_balanced(result)

  prove every month in months { is_balanced(month) }
  Map.of(months, month => (month.first_bytes(3).lower_ascii(), month))
}

// Names ignore case, so this returns one in lower case. It's empty if there's no name here.
pub fn read_name(edit cursor: Cursor) -> Text {
  claim if succeeds { has_no_delimiter(result) and result.bytes.first() != '@' }

  cursor.read_until(name_ends).lower_ascii()
}

// Reads one or more pieces with # between them, and joins them.
pub fn read_value(edit cursor: Cursor, strings: Strings) -> Text {
  claim if succeeds and are_balanced(strings) { is_balanced(result) }

  var value = read_piece(edit cursor, strings)
  loop {
    cursor.skip_space_and_comments()
    if not cursor.accept('#') { return value }
    piece = read_piece(edit cursor, strings)
    proof open_braces_add_up(value, piece)
    value.add(piece)
  }
}

// Reads text in braces or quotes, a number, or the name of a string.
fn read_piece(edit cursor: Cursor, strings: Strings) -> Text {
  claim if succeeds and are_balanced(strings) { is_balanced(result) }

  cursor.skip_space_and_comments()
  if accept_opener(edit cursor) is some(closer) { return read_delimited(edit cursor, closer) }

  word = read_name(edit cursor)
  proof no_braces_are_balanced(word)
  if word.is_empty() { fail cursor.mistake(:missing_value) }
  if word.bytes.all(byte => byte.is_digit()) { return word }
  strings.get(word) else fail cursor.mistake(:undefined_string(word))
}

// Steps over a brace or a quote if one comes next, and returns what will close it.
pub fn accept_opener(edit cursor: Cursor) -> u8? {
  if cursor.accept('{') { '}' } else if cursor.accept('"') { '"' } else { none }
}

// Even when this fails, it moves past all that it looked at. Otherwise reading would go on inside
// the value, where it might find false entries and scan the same bytes many times.
fn read_delimited(edit cursor: Cursor, closer: u8) -> Text {
  claim if succeeds { is_balanced(result) }

  start = cursor
  if not skip_past(edit cursor, closer) { fail start.mistake(:unclosed_value) }
  size = start.rest.size - cursor.rest.size - 1
  start.rest[..size].utf8() else fail start.mistake(:not_utf8)
}

// Moves past the first `closer` that's outside all braces. Returns false if it reaches an unmatched
// closing brace or the end first.
pub fn skip_past(edit cursor: Cursor, closer: u8) -> Bool {
  cursor.advance(enclosed_size(cursor.rest, closer))
  cursor.accept(closer)
}

// A brace counts even after a backslash, because the journal's BibTeX will count it.
fn enclosed_size(bytes: [u8], closer: u8) -> Size {
  claim result == bytes.size or (result < bytes.size and is_balanced(bytes[..result]))

  var depth = 0
  for at, byte in bytes {
    invariant open_braces(bytes[..at]) == depth

    if depth == 0 and (byte == closer or byte == '}') { return at }
    if byte == '{' { depth += 1 } else if byte == '}' { depth -= 1 }
  }

  bytes.size
}

// Puts a value on one line, with single spaces between its words and none around them.
pub fn collapse_spaces(value: Str) -> Text {
  claim is_one_line(result) and is_balanced(result) == is_balanced(value)

  proof words_keep_braces(value)
  var collapsed = ""
  collapsed.reserve(value.size)
  for word in value.words() {
    invariant braces_of(collapsed) + _rest.remaining().flat_map(later => braces_of(later))
      == braces_of(value)

    if not collapsed.is_empty() { collapsed.push(' ') }
    collapsed.add(word)
  }

  // Both have the same braces, which are all that balance depends on.
  proof only_braces_count(collapsed)
  proof only_braces_count(value)
  collapsed
}
