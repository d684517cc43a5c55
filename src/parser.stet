// Reads the entries of a bibliography, and goes on at the next one after a mistake.

import ./byte_order_marks { byte_order_mark, without_leading_marks }
import ./cursor { Cursor, white_space, line_ends }
import ./mistakes { Fault, Mistake }
import ./sections {
  braced_key_ends, find_header, find_later_line, kind_letters, section_ends,
  starts_with_commented_header, starts_with_header,
}
import ./skipping { skip_commented_first_line, skip_entry_piece, skip_free_word }
import ./spaces { Delimiters, with_plain_spaces }
import ./values {
  Strings, are_balanced, collapse_spaces, name_ends, read_name, read_value, skip_past,
}
import ./well_formed {
  are_fields, has_no_delimiter, is_balanced, is_entry_kind, is_label, is_value,
}

// Values by their lower-case names, in the order that they were written.
pub type Fields = Map<Text, Text>

// `kind` is the word after the @, in lower case.
pub data Entry { line: Int, kind: Text, fields: Fields }

pub type Body = sound(Entry) | broken(Mistake)

// One place where the file defines a key.
pub data Definition { key: Text, line: Int, body: Body }

// Everything that was read, in the file's order. `mistakes` includes those of broken definitions.
pub data Source {
  definitions: List<Definition> = [],
  preambles: List<Text> = [],
  mistakes: List<Mistake> = [],
  strings: Strings = values.standard_strings(),
}

pub spec fn Source.is_well_formed(self) -> Bool {
  are_well_formed(@definitions)
    and are_balanced(@strings)
    and every text in @preambles { is_value(text) }
}

pub spec fn are_well_formed(definitions: [Definition]) -> Bool {
  every definition in definitions {
    is_label(definition.key)
      and if definition.body is :sound(entry) { entry.is_well_formed() } else { true }
  }
}

pub spec fn Entry.is_well_formed(self) -> Bool { is_entry_kind(@kind) and are_fields(@fields) }

// `closer` is none if the type or the opening brace is missing.
data Header { line: Int, kind: Text, closer: u8? }

const parenthesized_key_ends = Delimiters(ascii_set(" \t\r\n\u{c},=\{})"))

pub fn parse(text: [u8]) -> Source {
  claim result.is_well_formed()

  // Most files have none, and needn't be copied.
  if not text.contains(byte_order_mark) { return read_sections(text) }
  read_sections(without_leading_marks(text))
}

fn read_sections(text: [u8]) -> Source {
  claim result.is_well_formed()

  var source = Source {}, file = Cursor { rest: text, line: 1 }
  for end in section_ends(text) {
    section = text[text.size - file.rest.size..end]
    source.read_section(Cursor { rest: section, line: file.line })
    file.advance(section.size)
  }

  source
}

fn Source.read_section(edit self, take cursor: Cursor) {
  claim if (old self).is_well_formed() { @is_well_formed() }

  var is_dropped = false               // Whether the latest item was broken or commented out.
  var unseen: Size = cursor.rest.size  // How much lies beyond every search for a stray brace.
  loop {
    cursor.skip_white_space()
    if cursor.rest.is_empty() { return }
    if cursor.accept('@') {
      is_dropped = false
      @read_item(edit cursor, edit unseen) catch mistake {
        is_dropped = true
        @mistakes.push(mistake)
      }
    } else if starts_with_commented_header(cursor.rest) {
      is_dropped = true
      skip_commented_first_line(edit cursor)
    } else if cursor.is_at('%') {
      cursor.skip_line()
    } else {
      skip_free_word(edit cursor, is_dropped)
    }
  }
}

// Reads what follows an @.
fn Source.read_item(edit self, edit cursor: Cursor, edit unseen: Size) {
  claim if (old self).is_well_formed() { @is_well_formed() }

  header = read_header(edit cursor)
  match header.kind {
    "comment" => skip_comment(edit cursor, header)
    "string" => @read_string(edit cursor, header)
    "preamble" => @preambles.push(collapse_spaces(read_last_value(edit cursor, header, @strings)))
    else => @read_definition(edit cursor, header, edit unseen)
  }
}

fn read_header(edit cursor: Cursor) -> Header {
  claim if succeeds and result.closer is not none { is_label(result.kind) }

  line = cursor.line
  cursor.skip_space_and_comments()
  kind = cursor.read_text(cursor.rest.skip(0, kind_letters)).lower_ascii()
  cursor.skip_space_and_comments()
  closer: u8? = if cursor.accept('{') { '}' } else if cursor.accept('(') { ')' } else { none }
  Header { line, kind, closer: if kind.is_empty() { none } else { closer } }
}

fn Header.mistake(self, take fault: Fault) -> Mistake { Mistake { line: @line, fault } }

fn skip_comment(edit cursor: Cursor, header: Header) {
  closer = header.closer else return
  _ = skip_past(edit cursor, closer)
}

fn Source.read_string(edit self, edit cursor: Cursor, header: Header) {
  claim if (old self).is_well_formed() { @is_well_formed() }

  cursor.skip_space_and_comments()
  name = read_name(edit cursor)
  value = {
    read_equals(edit cursor, name)
    read_last_value(edit cursor, header, @strings)
  } catch mistake {
    // The entries below mustn't silently get the text that this one was meant to replace.
    @strings.swap_remove(name)
    fail mistake
  }

  @strings.put(name, value)
}

fn read_last_value(edit cursor: Cursor, header: Header, strings: Strings) -> Text {
  claim if succeeds and are_balanced(strings) { is_balanced(result) }

  closer = header.closer else fail header.mistake(:missing_opener)
  value = read_value(edit cursor, strings)
  _ = skip_commas(edit cursor)
  if not cursor.accept(closer) { fail header.mistake(:unclosed_entry) }
  value
}

// Once its key is known, an entry with a mistake is still recorded, so that a citation of it is
// reported as broken and not as missing.
fn Source.read_definition(edit self, edit cursor: Cursor, header: Header, edit unseen: Size) {
  proved require header.closer is none or is_entry_kind(header.kind)

  claim if (old self).is_well_formed() { @is_well_formed() }

  key = read_key(edit cursor, header)
  fields = read_fields(edit cursor, header, @strings, edit unseen) catch mistake {
    @definitions.push(Definition { key, line: header.line, body: :broken(mistake) })
    fail mistake
  }

  body = Body.sound(Entry { line: header.line, kind: header.kind, fields })
  @definitions.push(Definition { key, line: header.line, body })
}

fn read_key(edit cursor: Cursor, header: Header) -> Text {
  claim if succeeds { is_label(result) }

  cursor.skip_space_and_comments()
  ends = if header.closer == ')' { parenthesized_key_ends } else { braced_key_ends }
  key = if starts_with_header(cursor.rest) { "" } else { cursor.read_until(ends) }
  cursor.skip_space_and_comments()

  // With neither a brace before it nor a comma after it, the word is unlikely to be a key.
  if header.closer is none and not cursor.is_at(',') { fail header.mistake(:missing_opener) }

  // A word before = is the first field's name.
  if key.is_empty() or cursor.is_at('=') { fail header.mistake(:missing_key) }
  key
}

fn read_fields(edit cursor: Cursor, header: Header, strings: Strings, edit unseen: Size) -> Fields {
  claim if succeeds and are_balanced(strings) { are_fields(result) }
  claim if header.closer is none { fails }

  closer = header.closer else fail header.mistake(:missing_opener)
  var fields = Fields()
  loop {
    has_comma = skip_commas(edit cursor)
    if cursor.accept(closer) { break }
    if cursor.rest.is_empty() { fail header.mistake(:unclosed_entry) }
    if not has_comma { fail cursor.mistake(:missing_comma) }
    read_field(edit cursor, edit fields, strings)
  }

  // One closing brace too many would otherwise turn the rest of the entry into a comment.
  if starts_with_field(cursor.rest, closer, strings)
      or has_stray_brace(cursor.rest, closer, edit unseen) {
    fail cursor.mistake(:closed_early)
  }

  fields
}

// Quotes in a note hide an entry from this search, but the entry is still read. Its own search
// stops at any header, or a run of such entries would take quadratic time.
fn has_stray_brace(bytes: [u8], closer: u8, edit unseen: Size) -> Bool {
  size = if bytes.size > unseen { find_header(bytes) else bytes.size } else { bytes.size }
  var ahead = Cursor { rest: bytes[..size], line: 1 }
  is_found = skip_to_stray_brace(edit ahead, closer)
  unseen = min(unseen, bytes.size - size + ahead.rest.size)
  is_found
}

// Looks, as far as the next item, for a brace that closes nothing and follows text that may have
// been cut off from an entry. That text is read as the rest of a broken entry would be.
fn skip_to_stray_brace(edit ahead: Cursor, closer: u8) -> Bool {
  size = ahead.rest.size
  var has_text = false, has_brace = false
  loop {
    gap = ahead.rest[..white_space.skip(ahead.rest)]
    begins_word = not gap.is_empty() or ahead.rest.size == size
    begins_line = gap.find_in(line_ends) is not none
    ahead.advance(gap.size)
    byte = ahead.rest.first() else return false
    match byte {
      '@' if begins_word or starts_with_header(ahead.rest) => return false
      '%' if begins_line and starts_with_commented_header(ahead.rest) => return false
      '%' | ',' => {}
      '}' if has_text => return true
      '}' => has_brace = true

      // In @book(k, title = {f(x})}), it's the value's own ) that closed the entry.
      ')' | '#' if closer == ')' and has_brace and not has_text => return true
      else => has_text = true
    }

    if byte == '%' { ahead.skip_to_line_end() } else { skip_entry_piece(edit ahead) }
  }
}

// Free text can have an = too, so this also wants a comma before the name, or a value after it.
// A field beneath a commented-out first line doesn't count, since it belongs to that line's entry.
fn starts_with_field(bytes: [u8], closer: u8, strings: Strings) -> Bool {
  var ahead = Cursor { rest: bytes, line: 1 }
  var has_comma = skip_commas(edit ahead)
  while ahead.accept(closer) or ahead.accept('}') {
    if skip_commas(edit ahead) { has_comma = true }
  }

  gap = bytes[..bytes.size - ahead.rest.size]
  if find_later_line(gap, starts_with_commented_header) is not none { return false }
  name_size = name_ends.find(ahead.rest) else return false
  ahead.advance(white_space.skip(ahead.rest, name_size))
  if name_size == 0 or not ahead.accept('=') { return false }
  has_comma or starts_with_value(ahead, closer, strings)
}

// A bare word only counts if it names a string, and is followed as one in an entry would be.
fn starts_with_value(take ahead: Cursor, closer: u8, strings: Strings) -> Bool {
  ahead.skip_space_and_comments()
  if ahead.rest.first() is some('{' | '"' | '0'..='9') { return true }
  name = read_name(edit ahead) catch _ { return false }
  ahead.skip_space_and_comments()
  strings.has(name) and (ahead.is_at(',') or ahead.is_at('#') or ahead.is_at(closer))
}

// Skips commas, white space and comments, and returns whether there was a comma.
fn skip_commas(edit cursor: Cursor) -> Bool {
  cursor.skip_space_and_comments()
  has_comma = cursor.is_at(',')
  while cursor.accept(',') { cursor.skip_space_and_comments() }
  has_comma
}

fn read_field(edit cursor: Cursor, edit fields: Fields, strings: Strings) {
  claim if are_balanced(strings) and are_fields(old fields) { are_fields(fields) }

  line = cursor.line
  name = read_name(edit cursor)
  read_equals(edit cursor, name)
  typed = read_value(edit cursor, strings)
  value = collapse_spaces(if name == "ids" { with_plain_spaces(typed) } else { typed })

  // To keep either of two values would be a guess.
  if fields.get(name) is some(earlier) and earlier != value {
    fail Mistake { line, fault: :repeated_field(name) }
  }

  fields.put(name, value)
}

// Reads the = after the name of a field or a string.
fn read_equals(edit cursor: Cursor, name: Str) {
  line = cursor.line
  if name.is_empty() { fail cursor.mistake(:missing_field_name) }
  cursor.skip_space_and_comments()
  if not cursor.accept('=') { fail Mistake { line, fault: :missing_equals(name) } }
}
