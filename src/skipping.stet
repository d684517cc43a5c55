// Skips what lies between items. That's either a note, or what's left of an entry that was dropped
// because it's broken or commented out.

import ./cursor { Cursor, white_space }
import ./sections { braced_key_ends, openers, starts_with_commented_header, starts_with_header }
import ./values { accept_opener, skip_past }

// Text is skipped by whole words, so that an @ in an e-mail address or a leftover value begins
// nothing.
pub fn skip_free_word(edit cursor: Cursor, is_in_dropped_entry: Bool) {
  loop {
    if is_in_dropped_entry { skip_entry_piece(edit cursor) } else { skip_note_piece(edit cursor) }
    byte = cursor.rest.first() else return
    if byte == '%' or white_space.skip(cursor.rest) > 0 or starts_with_header(cursor.rest) {
      return
    }
  }
}

// Skips the line, and the rest of any value that begins on it. If that ends on another line that's
// commented out, the rest of that one is skipped in the same way.
pub fn skip_commented_first_line(edit cursor: Cursor) {
  var next_line = copy cursor, is_in_comment = true
  next_line.skip_line()
  skip_header_and_key(edit cursor)
  loop {
    while next_line.rest.size > cursor.rest.size {
      is_in_comment = next_line.is_at('%')
      next_line.skip_line()
    }

    if not is_in_comment or cursor.rest.size == next_line.rest.size { return }
    if cursor.is_at('%') { cursor.skip_line() } else { skip_entry_piece(edit cursor) }
  }
}

// A % or a quote inside a key is just a part of it. Without a comma after it, the word may be text
// that follows the entry, so it's left.
fn skip_header_and_key(edit cursor: Cursor) {
  opener = cursor.rest.find_in(openers) else panic("a header has an opening brace")
  cursor.advance(opener + 1)

  var ahead = cursor
  skip_space_and_plain_comments(edit ahead)
  key_size = braced_key_ends.find(ahead.rest) else return
  ahead.advance(key_size)
  skip_space_and_plain_comments(edit ahead)
  if ahead.accept(',') { cursor = ahead }
}

// It stops at a commented-out first line. If it looked past those, a run of such entries would take
// quadratic time.
fn skip_space_and_plain_comments(edit cursor: Cursor) {
  cursor.skip_white_space()
  while cursor.is_at('%') and not starts_with_commented_header(cursor.rest) { cursor.skip_line() }
}

// Steps over a braced group, or else one byte. A note's quotes needn't match, so they hide nothing.
fn skip_note_piece(edit cursor: Cursor) {
  if cursor.accept('{') { _ = skip_past(edit cursor, '}') } else { cursor.advance(1) }
}

// As in a note, but a value in quotes is stepped over whole too.
pub fn skip_entry_piece(edit cursor: Cursor) {
  if not skip_dropped_value(edit cursor) { skip_note_piece(edit cursor) }
}

// Steps over an = or a # and the text in braces or quotes after it, if those come next. The entry
// is already lost, so it doesn't matter whether the value closes, and a commented-out first line
// begins the next entry. Neither is so for `passes_in_value` in sections.stet.
fn skip_dropped_value(edit cursor: Cursor) -> Bool {
  var ahead = cursor
  if not (ahead.accept('=') or ahead.accept('#')) { return false }
  skip_space_and_plain_comments(edit ahead)
  closer = accept_opener(edit ahead) else return false
  _ = skip_past(edit ahead, closer)
  cursor = ahead
  true
}
