// Writes records as a bibliography. The parser has balanced each value's braces and put it on one
// line, so no value can end early or be taken for a header.

part writer_proofs

import ./records { Record }
import ./well_formed { is_label, is_one_line, is_value }

// The preambles and then the records, with an empty line between each and the next.
pub spec fn layout(preambles: [Text], records: [Record]) -> [u8] {
  (preambles.map(text => preamble_line(text) + "\n") + records.map(entry_layout)).join("\n")
}

spec fn entry_layout(record: Record) -> [u8] {
  first_line(record)
    + "\n"
    + record.fields.entry_list().flat_map(field => field_line(field.key, field.value) + "\n")
    + "}\n"
}

pub spec fn preamble_line(text: [u8]) -> [u8] { `@preamble{{`.bytes + text + "}}" }

pub spec fn first_line(record: Record) -> [u8] { "@".bytes + record.kind + `{` + record.key + "," }

spec fn field_line(name: [u8], value: [u8]) -> [u8] { "  ".bytes + name + ` = {` + value + "}," }

const white_space = ascii_set(" \t\r\n\u{c}")

// The lines that begin with an @, after any indentation.
pub spec fn opening_lines(text: [u8]) -> [[u8]] {
  text.parts('\n').filter(line => line.get(line.skip(0, white_space)) == '@')
}

pub fn write(preambles: [Text], records: [Record]) -> Text {
  claim result == layout(preambles, records)
  claim if are_writable(preambles, records) {
    opening_lines(result) == preambles.map(text => preamble_line(text)) + records.map(first_line)
  } by {
    layout_opens_each_once(preambles, records)
  }

  (preambles.map(text => "@preamble\{\{{text}}}\n") + records.map(entry_text)).join("\n")
}

fn entry_text(record: Record) -> Text {
  claim result == entry_layout(record)

  var text = "@{record.kind}\{{record.key},\n"
  for name, value in record.fields { text.add("  {name} = \{{value}},\n") }
  text + "}\n"
}
