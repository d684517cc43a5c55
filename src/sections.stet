// Cuts a bibliography at each line that begins with a header, such as `@article{`. Each section is
// read by itself, so a brace that's left open can't swallow the entries below it, and a file full
// of them is still read in one pass.

import ./cursor { Cursor, blanks, line_ends }
import ./spaces { Delimiters }

pub const kind_letters = ascii_set_where(c => c is 'a'..='z' | 'A'..='Z' | '0'..='9' | '_' | '-')
pub const braced_key_ends = Delimiters(ascii_set(" \t\r\n\u{c},=\{}"))
const line_blanks = Delimiters(ascii_set(" \t\u{c}"))
const comment_marks = Delimiters(ascii_set("% \t\u{c}"))

pub fn starts_with_header(bytes: [u8]) -> Bool {
  if not bytes.starts_with("@") { return false }
  kind_start = blanks.skip(bytes, 1)
  kind_end = bytes.skip(kind_start, kind_letters)
  kind_end > kind_start and bytes.get(blanks.skip(bytes, kind_end)) is some('{' | '(')
}

pub fn find_header(bytes: [u8]) -> Size? {
  for at in 0..bytes.size {
    if starts_with_header(bytes[at..]) { return at }
  }

  none
}

pub fn starts_with_commented_header(bytes: [u8]) -> Bool {
  if not bytes.starts_with("%") { return false }
  text = bytes[comment_marks.skip(bytes)..]
  starts_with_header(text) or starts_with_kind_and_key(text)
}

// With no @, it takes the whole of `article{key,` to tell a first line from prose.
fn starts_with_kind_and_key(bytes: [u8]) -> Bool {
  kind_end = bytes.skip(0, kind_letters)
  if kind_end == 0 or bytes.get(kind_end) != '{' { return false }
  rest = bytes[line_blanks.skip(bytes, kind_end + 1)..]
  key_end = braced_key_ends.find(rest) else return false
  key_end > 0 and rest[0] != '%' and rest.get(line_blanks.skip(rest, key_end)) == ','
}

// Returns a cursor over the next section, and moves `file` past it.
pub fn next_section(edit file: Cursor) -> Cursor {
  size = find_later_line(file.rest, starts_with_header) else file.rest.size
  section = Cursor { rest: file.rest[..size], line: file.line }
  file.advance(size)
  section
}

// Finds a line, other than the first, that begins in the wanted way after its indentation.
pub fn find_later_line(bytes: [u8], is_wanted: fn([u8]) -> Bool) -> Size? {
  var at = 0
  while bytes[at..].find_in(line_ends) is some(line_size) {
    at = blanks.skip(bytes, at + line_size + 1)
    if is_wanted(bytes[at..]) { return at }
  }

  none
}
