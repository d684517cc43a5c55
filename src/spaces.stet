// Odd spaces, such as the no-break and thin ones that come with text pasted from a web page.

import ./well_formed { is_balanced, skeleton_decides }

pub fn is_odd_space(c: Char) -> Bool {
  c is '\u{a0}' | '\u{1680}' | '\u{2000}'..='\u{200a}' | '\u{202f}' | '\u{205f}' | '\u{3000}'
}

pub fn with_plain_spaces(text: Str) -> Text {
  claim is_balanced(result) == is_balanced(text) by { skeleton_decides(text, result) }

  if text.is_ascii() { return text }
  Text.from_chars(text.char_list().map(c => if is_odd_space(c) { ' ' } else { c }))
}

// Some ASCII characters and every odd space. The reader uses one for each set that has a space.
pub type Delimiters { pub readonly ascii: AsciiSet }

pub fn Delimiters.new(ascii: AsciiSet) -> Delimiters { Delimiters { ascii } }

// Returns where the first of them is.
pub fn Delimiters.find(self, bytes: [u8]) -> Size? {
  for at, byte in bytes {
    if @ascii.has(byte) or odd_space_size(bytes, at) is not none { return at }
  }

  none
}

// Returns where a run of them ends.
pub fn Delimiters.skip(self, bytes: [u8], start: Size = 0) -> Size {
  var at = start
  while bytes.get(at) is some(byte) {
    at += if @ascii.has(byte) { 1 } else { odd_space_size(bytes, at) else break }
  }

  at
}

fn odd_space_size(bytes: [u8], at: Size) -> Size? {
  if bytes[at] < 0x80 { return none }
  (c, size) = try bytes.decode_char(at)
  if is_odd_space(c) { size } else { none }
}
