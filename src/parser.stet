// Reads the entries of a bibliography.

import ./cursor { Cursor }
import ./mistakes { Mistake }
import ./values { collapse_spaces, read_name, read_value }

// Values by their lower-case names, in the order that they were written.
pub type Fields = Map<Text, Text>

// `kind` is the word after the @, in lower case.
pub data Entry { line: Int, kind: Text, key: Text, fields: Fields }

pub data Source { entries: List<Entry> = [] }

const braced_key_ends = ascii_set(" \t\r\n\u{c},=\{}")
const parenthesized_key_ends = ascii_set(" \t\r\n\u{c},=\{})")

pub fn parse(text: [u8]) -> Source {
  var source = Source {}, cursor = Cursor { rest: text, line: 1 }
  loop {
    cursor.skip_blanks()
    if cursor.rest.is_empty() { return source }
    if cursor.accept('@') {
      source.entries.push(read_entry(edit cursor))
    } else {
      cursor.advance(1)
    }
  }
}

fn read_entry(edit cursor: Cursor) -> Entry {
  line = cursor.line
  kind = read_name(edit cursor)
  cursor.skip_blanks()
  closer: u8 = if cursor.accept('{') {
    '}'
  } else if cursor.accept('(') {
    ')'
  } else {
    fail cursor.mistake(:missing_key)
  }

  key = read_key(edit cursor, closer)
  Entry { line, kind, key, fields: read_fields(edit cursor, closer, line) }
}

fn read_key(edit cursor: Cursor, closer: u8) -> Text {
  missing = cursor.mistake(:missing_key)
  cursor.skip_blanks()
  key = cursor.read_until(if closer == ')' { parenthesized_key_ends } else { braced_key_ends })
  cursor.skip_blanks()

  // A word before = is the first field's name.
  if key.is_empty() or cursor.is_at('=') { fail missing }
  key
}

fn read_fields(edit cursor: Cursor, closer: u8, line: Int) -> Fields {
  var fields = Fields()
  loop {
    cursor.skip_blanks()
    has_comma = cursor.is_at(',')
    while cursor.accept(',') { cursor.skip_blanks() }
    if cursor.accept(closer) { return fields }
    if cursor.rest.is_empty() { fail Mistake { line, fault: :unclosed_entry } }
    if not has_comma { fail cursor.mistake(:missing_comma) }
    read_field(edit cursor, edit fields)
  }
}

fn read_field(edit cursor: Cursor, edit fields: Fields) {
  line = cursor.line
  name = read_name(edit cursor)
  if name.is_empty() { fail cursor.mistake(:missing_field_name) }
  cursor.skip_blanks()
  if not cursor.accept('=') { fail Mistake { line, fault: :missing_equals(name) } }
  value = collapse_spaces(read_value(edit cursor))

  // To keep either of two values would be a guess.
  if fields.get(name) is some(earlier) and earlier != value {
    fail Mistake { line, fault: :repeated_field(name) }
  }

  fields.put(name, value)
}
