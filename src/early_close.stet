// Looks past an entry's end for signs that it closed early. One closing brace too many would
// otherwise turn the rest of the entry into a note, with no warning.

import ./cursor { Cursor, line_ends, white_space }
import ./sections { find_header, find_later_line, starts_with_commented_header, starts_with_header }
import ./skipping { skip_entry_piece }
import ./values { Strings, name_ends, read_name }

// The entries of a section share one, so that each doesn't search the same text again. `unseen` is
// how many bytes at the section's end no search for a stray brace has reached.
pub type LookAhead { unseen: Size }

pub fn LookAhead.new(section: [u8]) -> LookAhead { LookAhead { unseen: section.size } }

// `rest` is what's left of the section after the entry's `closer`.
pub fn LookAhead.finds_early_close(edit self, rest: [u8], closer: u8, strings: Strings) -> Bool {
  starts_with_field(rest, closer, strings) or @finds_stray_brace(rest, closer)
}

// Quotes in a note hide an entry from this search, but the entry is still read. Its own search
// stops at any header, or a run of such entries would take quadratic time.
fn LookAhead.finds_stray_brace(edit self, bytes: [u8], closer: u8) -> Bool {
  size = if bytes.size > @unseen { find_header(bytes) else bytes.size } else { bytes.size }
  var ahead = Cursor { rest: bytes[..size], line: 1 }
  is_found = skip_to_stray_brace(edit ahead, closer)
  @unseen = min(@unseen, bytes.size - size + ahead.rest.size)
  is_found
}

// Looks, as far as the next item, for a brace that closes nothing and follows text that may have
// been cut off from an entry. That text is read as the rest of a broken entry would be.
fn skip_to_stray_brace(edit ahead: Cursor, closer: u8) -> Bool {
  size = ahead.rest.size
  var has_text = false, has_brace = false
  loop {
    gap = ahead.rest[..white_space.skip(ahead.rest)]
    begins_word = not gap.is_empty() or ahead.rest.size == size
    begins_line = gap.find_in(line_ends) is not none
    ahead.advance(gap.size)
    byte = ahead.rest.first() else return false
    match byte {
      '@' if begins_word or starts_with_header(ahead.rest) => return false
      '%' if begins_line and starts_with_commented_header(ahead.rest) => return false
      '%' | ',' => {}
      '}' if has_text => return true
      '}' => has_brace = true

      // In @book(k, title = {f(x})}), it's the value's own ) that closed the entry.
      ')' | '#' if closer == ')' and has_brace and not has_text => return true
      else => has_text = true
    }

    if byte == '%' { ahead.skip_to_line_end() } else { skip_entry_piece(edit ahead) }
  }
}

// Free text can have an = too, so this also wants a comma before the name, or a value after it.
// A field beneath a commented-out first line doesn't count, since it belongs to that line's entry.
fn starts_with_field(bytes: [u8], closer: u8, strings: Strings) -> Bool {
  var ahead = Cursor { rest: bytes, line: 1 }
  var has_comma = ahead.skip_commas()
  while ahead.accept(closer) or ahead.accept('}') {
    if ahead.skip_commas() { has_comma = true }
  }

  gap = bytes[..bytes.size - ahead.rest.size]
  if find_later_line(gap, starts_with_commented_header) is not none { return false }
  name_size = name_ends.find(ahead.rest) else return false
  ahead.advance(white_space.skip(ahead.rest, name_size))
  if name_size == 0 or not ahead.accept('=') { return false }
  has_comma or starts_with_value(ahead, closer, strings)
}

// A bare word only counts if it names a string, and is followed as one in an entry would be.
fn starts_with_value(take ahead: Cursor, closer: u8, strings: Strings) -> Bool {
  ahead.skip_space_and_comments()
  if ahead.rest.first() is some('{' | '"' | '0'..='9') { return true }
  name = read_name(edit ahead) catch _ { return false }
  ahead.skip_space_and_comments()
  strings.has(name) and (ahead.is_at(',') or ahead.is_at('#') or ahead.is_at(closer))
}
