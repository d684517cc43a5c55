// Reads the entries of a bibliography, and goes on at the next one after a mistake.
// skipping.stet gets past the text between them, and early_close.stet checks where each one ends.

import ./byte_order_marks { byte_order_mark, without_leading_marks }
import ./cursor { Cursor }
import ./early_close { LookAhead }
import ./mistakes { Fault, Mistake }
import ./sections {
  braced_key_ends, kind_letters, section_ends, starts_with_commented_header, starts_with_header,
}
import ./skipping { skip_commented_first_line, skip_free_word }
import ./spaces { Delimiters, with_plain_spaces }
import ./values { Strings, are_balanced, collapse_spaces, read_name, read_value, skip_past }
import ./well_formed { are_fields, is_balanced, is_entry_kind, is_label, is_value }

// Values by their lower-case names, in the order that they were written.
pub type Fields = Map<Text, Text>

// `kind` is the word after the @, in lower case.
pub data Entry { line: Int, kind: Text, fields: Fields }

pub type Body = sound(Entry) | broken(Mistake)

// One place where the file defines a key.
pub data Definition { key: Text, line: Int, body: Body }

// Everything that was read, in the file's order. `mistakes` includes those of broken definitions.
pub data Source {
  definitions: List<Definition> = [],
  preambles: List<Text> = [],
  mistakes: List<Mistake> = [],
  strings: Strings = values.standard_strings(),
}

pub spec fn Source.is_well_formed(self) -> Bool {
  are_well_formed(@definitions)
    and are_balanced(@strings)
    and every text in @preambles { is_value(text) }
}

pub spec fn are_well_formed(definitions: [Definition]) -> Bool {
  every definition in definitions {
    is_label(definition.key)
      and if definition.body is :sound(entry) { entry.is_well_formed() } else { true }
  }
}

pub spec fn Entry.is_well_formed(self) -> Bool { is_entry_kind(@kind) and are_fields(@fields) }

// `closer` is none if the type or the opening brace is missing.
data Header { line: Int, kind: Text, closer: u8? }

const parenthesized_key_ends = Delimiters(ascii_set(" \t\r\n\u{c},=\{})"))

pub fn parse(text: [u8]) -> Source {
  claim result.is_well_formed()

  // Most files have none, and needn't be copied.
  if not text.contains(byte_order_mark) { return read_sections(text) }
  read_sections(without_leading_marks(text))
}

fn read_sections(text: [u8]) -> Source {
  claim result.is_well_formed()

  var source = Source {}, file = Cursor { rest: text, line: 1 }
  for end in section_ends(text) {
    section = text[text.size - file.rest.size..end]
    source.read_section(Cursor { rest: section, line: file.line })
    file.advance(section.size)
  }

  source
}

fn Source.read_section(edit self, take cursor: Cursor) {
  claim if (old self).is_well_formed() { @is_well_formed() }

  var is_dropped = false  // Whether the latest item was broken or commented out.
  var look_ahead = LookAhead(cursor.rest)
  loop {
    cursor.skip_white_space()
    if cursor.rest.is_empty() { return }
    if cursor.accept('@') {
      is_dropped = false
      @read_item(edit cursor, edit look_ahead) catch mistake {
        is_dropped = true
        @mistakes.push(mistake)
      }
    } else if starts_with_commented_header(cursor.rest) {
      is_dropped = true
      skip_commented_first_line(edit cursor)
    } else if cursor.is_at('%') {
      cursor.skip_line()
    } else {
      skip_free_word(edit cursor, is_dropped)
    }
  }
}

// Reads what follows an @.
fn Source.read_item(edit self, edit cursor: Cursor, edit look_ahead: LookAhead) {
  claim if (old self).is_well_formed() { @is_well_formed() }

  header = read_header(edit cursor)
  match header.kind {
    "comment" => skip_comment(edit cursor, header)
    "string" => @read_string(edit cursor, header)
    "preamble" => @preambles.push(collapse_spaces(read_last_value(edit cursor, header, @strings)))
    else => @read_definition(edit cursor, header, edit look_ahead)
  }
}

fn read_header(edit cursor: Cursor) -> Header {
  claim if succeeds and result.closer is not none { is_label(result.kind) }

  line = cursor.line
  cursor.skip_space_and_comments()
  kind = cursor.read_text(cursor.rest.skip(0, kind_letters)).lower_ascii()
  cursor.skip_space_and_comments()
  closer: u8? = if cursor.accept('{') { '}' } else if cursor.accept('(') { ')' } else { none }
  Header { line, kind, closer: if kind.is_empty() { none } else { closer } }
}

fn Header.mistake(self, take fault: Fault) -> Mistake { Mistake { line: @line, fault } }

fn skip_comment(edit cursor: Cursor, header: Header) {
  closer = header.closer else return
  _ = skip_past(edit cursor, closer)
}

fn Source.read_string(edit self, edit cursor: Cursor, header: Header) {
  claim if (old self).is_well_formed() { @is_well_formed() }

  cursor.skip_space_and_comments()
  name = read_name(edit cursor)
  value = {
    read_equals(edit cursor, name)
    read_last_value(edit cursor, header, @strings)
  } catch mistake {
    // The entries below mustn't silently get the text that this one was meant to replace.
    @strings.swap_remove(name)
    fail mistake
  }

  @strings.put(name, value)
}

fn read_last_value(edit cursor: Cursor, header: Header, strings: Strings) -> Text {
  claim if succeeds and are_balanced(strings) { is_balanced(result) }

  closer = header.closer else fail header.mistake(:missing_opener)
  value = read_value(edit cursor, strings)
  _ = cursor.skip_commas()
  if not cursor.accept(closer) { fail header.mistake(:unclosed_entry) }
  value
}

// Once its key is known, an entry with a mistake is still recorded, so that a citation of it is
// reported as broken and not as missing.
fn Source.read_definition(
  edit self,
  edit cursor: Cursor,
  header: Header,
  edit look_ahead: LookAhead,
) {
  proved require header.closer is none or is_entry_kind(header.kind)

  claim if (old self).is_well_formed() { @is_well_formed() }

  key = read_key(edit cursor, header)
  fields = read_fields(edit cursor, header, @strings, edit look_ahead) catch mistake {
    @definitions.push(Definition { key, line: header.line, body: :broken(mistake) })
    fail mistake
  }

  body = Body.sound(Entry { line: header.line, kind: header.kind, fields })
  @definitions.push(Definition { key, line: header.line, body })
}

fn read_key(edit cursor: Cursor, header: Header) -> Text {
  claim if succeeds { is_label(result) }

  cursor.skip_space_and_comments()
  ends = if header.closer == ')' { parenthesized_key_ends } else { braced_key_ends }
  key = if starts_with_header(cursor.rest) { "" } else { cursor.read_until(ends) }
  cursor.skip_space_and_comments()

  // With neither a brace before it nor a comma after it, the word is unlikely to be a key.
  if header.closer is none and not cursor.is_at(',') { fail header.mistake(:missing_opener) }

  // A word before = is the first field's name.
  if key.is_empty() or cursor.is_at('=') { fail header.mistake(:missing_key) }
  key
}

fn read_fields(
  edit cursor: Cursor,
  header: Header,
  strings: Strings,
  edit look_ahead: LookAhead,
) -> Fields {
  claim if succeeds and are_balanced(strings) { are_fields(result) }
  claim if header.closer is none { fails }

  closer = header.closer else fail header.mistake(:missing_opener)
  var fields = Fields()
  loop {
    has_comma = cursor.skip_commas()
    if cursor.accept(closer) { break }
    if cursor.rest.is_empty() { fail header.mistake(:unclosed_entry) }
    if not has_comma { fail cursor.mistake(:missing_comma) }
    read_field(edit cursor, edit fields, strings)
  }

  if look_ahead.finds_early_close(cursor.rest, closer, strings) {
    fail cursor.mistake(:closed_early)
  }

  fields
}

fn read_field(edit cursor: Cursor, edit fields: Fields, strings: Strings) {
  claim if are_balanced(strings) and are_fields(old fields) { are_fields(fields) }

  line = cursor.line
  name = read_name(edit cursor)
  read_equals(edit cursor, name)
  typed = read_value(edit cursor, strings)
  value = collapse_spaces(if name == "ids" { with_plain_spaces(typed) } else { typed })

  // To keep either of two values would be a guess.
  if fields.get(name) is some(earlier) and earlier != value {
    fail Mistake { line, fault: :repeated_field(name) }
  }

  fields.put(name, value)
}

// Reads the = after the name of a field or a string.
fn read_equals(edit cursor: Cursor, name: Str) {
  line = cursor.line
  if name.is_empty() { fail cursor.mistake(:missing_field_name) }
  cursor.skip_space_and_comments()
  if not cursor.accept('=') { fail Mistake { line, fault: :missing_equals(name) } }
}
