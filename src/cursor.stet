// A position in a bibliography's bytes, with its line number.

import ./mistakes { Fault, Mistake }
import ./spaces { Delimiters }

pub const white_space = Delimiters(ascii_set(" \t\r\n\u{c}"))
pub const line_ends = ascii_set("\r\n")

pub data Cursor { rest: [u8], line: Int }

pub fn Cursor.is_at(self, byte: u8) -> Bool { @rest.first() == byte }

pub fn Cursor.mistake(self, take fault: Fault) -> Mistake { Mistake { line: @line, fault } }

pub fn Cursor.advance(edit self, size: Int) {
  require 0 <= size <= @rest.size

  for at, byte in @rest[..size] {
    if byte == '\n' or (byte == '\r' and @rest.get(at + 1) != '\n') { @line += 1 }
  }

  @rest = @rest[size..]
}

// Steps over the byte if it comes next.
pub fn Cursor.accept(edit self, byte: u8) -> Bool {
  if not @is_at(byte) { return false }
  @advance(1)
  true
}

// A comment runs from % to the end of the line.
pub fn Cursor.skip_space_and_comments(edit self) {
  @skip_white_space()
  while @is_at('%') { @skip_line() }
}

// Skips commas, white space and comments, and returns whether there was a comma.
pub fn Cursor.skip_commas(edit self) -> Bool {
  @skip_space_and_comments()
  has_comma = @is_at(',')
  while @accept(',') { @skip_space_and_comments() }
  has_comma
}

pub fn Cursor.skip_white_space(edit self) { @advance(white_space.skip(@rest)) }

pub fn Cursor.skip_to_line_end(edit self) { @advance(@rest.find_in(line_ends) else @rest.size) }

// Skips the rest of the line, and the white space after it.
pub fn Cursor.skip_line(edit self) {
  @skip_to_line_end()
  @skip_white_space()
}

pub fn Cursor.read_text(edit self, size: Int) -> Text {
  require 0 <= size <= @rest.size

  // Even a failure moves past all that it looked at, or recovery would scan those bytes again.
  claim @rest.size == old @rest.size - size

  bytes = @rest[..size]
  @advance(size)
  bytes.utf8() else fail @mistake(:not_utf8)
}

pub fn Cursor.read_until(edit self, ends: Delimiters) -> Text {
  @read_text(ends.find(@rest) else @rest.size)
}
