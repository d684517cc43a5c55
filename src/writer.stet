// Writes records as a bibliography. The parser has balanced each value's braces and put it on one
// line, so no value can end early or be taken for a header.

import ./records { Record }

pub fn write(preambles: [Text], records: [Record]) -> Text {
  (preambles.map(text => "@preamble\{\{{text}}}\n") + records.map(entry_text)).join("\n")
}

fn entry_text(record: Record) -> Text {
  var text = "@{record.kind}\{{record.key},\n"
  for name, value in record.fields { text.add("  {name} = \{{value}},\n") }
  text + "}\n"
}
