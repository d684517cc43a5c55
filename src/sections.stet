// Cuts a bibliography at each line that begins with a header, such as `@article{`. Each section is
// read by itself, so a brace that's left open can't swallow the entries below it, and a file full
// of them is still read in one pass.

import ./cursor { Cursor, white_space, line_ends }
import ./spaces { Delimiters }
import ./values { accept_opener, skip_past }

pub const kind_letters = ascii_set_where(c => c is 'a'..='z' | 'A'..='Z' | '0'..='9' | '_' | '-')
pub const openers = ascii_set("\{(")
pub const braced_key_ends = Delimiters(ascii_set(" \t\r\n\u{c},=\{}"))
const space_in_line = Delimiters(ascii_set(" \t\u{c}"))
const percents_and_space = Delimiters(ascii_set("% \t\u{c}"))

pub fn starts_with_header(bytes: [u8]) -> Bool {
  if not bytes.starts_with("@") { return false }
  kind_start = white_space.skip(bytes, 1)
  kind_end = bytes.skip(kind_start, kind_letters)
  kind_end > kind_start and bytes.get(white_space.skip(bytes, kind_end)) is some('{' | '(')
}

pub fn find_header(bytes: [u8]) -> Size? {
  for at in 0..bytes.size {
    if starts_with_header(bytes[at..]) { return at }
  }

  none
}

pub fn starts_with_commented_header(bytes: [u8]) -> Bool {
  if not bytes.starts_with("%") { return false }
  text = bytes[percents_and_space.skip(bytes)..]
  starts_with_header(text) or starts_with_kind_and_key(text)
}

// With no @, it takes the whole of `article{key,` to tell a first line from prose.
fn starts_with_kind_and_key(bytes: [u8]) -> Bool {
  kind_end = bytes.skip(0, kind_letters)
  if kind_end == 0 or bytes.get(kind_end) != '{' { return false }
  rest = bytes[space_in_line.skip(bytes, kind_end + 1)..]
  key_end = braced_key_ends.find(rest) else return false
  key_end > 0 and rest[0] != '%' and rest.get(space_in_line.skip(rest, key_end)) == ','
}

// Returns where each section ends. A value keeps its odd spaces, so a header that has one in it or
// before it doesn't cut a value that closes before the next plain header.
pub fn section_ends(text: [u8]) -> List<Size> {
  var ends = List<Size>(), odd_headers = List<Size>(), at = 0
  while at < text.size {
    at += find_later_line(text[at..], starts_with_header) else (text.size - at)
    if at < text.size and is_oddly_spaced(text, at) {
      odd_headers.push(at)
      continue
    }

    var ahead = Cursor { rest: text[(ends.last() else 0)..at], line: 1 }
    for header in odd_headers {
      if not passes_in_value(edit ahead, at - header) { ends.push(header) }
    }

    odd_headers.clear()
    ends.push(at)
  }

  ends
}

fn is_oddly_spaced(text: [u8], header: Size) -> Bool {
  start = text[..header].find_last_where(byte => line_ends.has(byte)) else 0
  size = text[header..].find_in(openers) else panic("a header has an opening brace")
  not text[start..header + size].is_ascii()
}

// Moves at least as far as the place where `left` bytes are left, and returns whether that's inside
// a value that ends as one in an entry would. Unlike `skip_dropped_value` in skipping.stet, this
// takes the entry to be open, so any comment may come before a value, and the value has to close.
fn passes_in_value(edit ahead: Cursor, left: Size) -> Bool {
  while ahead.rest.size > left {
    if ahead.accept('=') or ahead.accept('#') {
      ahead.skip_space_and_comments()
      closer = accept_opener(edit ahead) else continue
      if skip_past(edit ahead, closer) { ahead.skip_space_and_comments() } else { ahead.rest = [] }
    } else if starts_with_commented_header(ahead.rest) {
      ahead.advance(percents_and_space.skip(ahead.rest))
    } else if ahead.is_at('%') {
      ahead.skip_to_line_end()
    } else {
      ahead.advance(1)
    }
  }

  ahead.rest.size < left and ahead.rest.first() is some(',' | '#' | '}' | ')')
}

// Finds a line, other than the first, that begins in the wanted way after its indentation.
pub fn find_later_line(bytes: [u8], is_wanted: fn([u8]) -> Bool) -> Size? {
  var at = 0
  while bytes[at..].find_in(line_ends) is some(line_size) {
    at = white_space.skip(bytes, at + line_size + 1)
    if is_wanted(bytes[at..]) { return at }
  }

  none
}
