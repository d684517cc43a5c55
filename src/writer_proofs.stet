// Shows that each preamble and each record opens just one line of the bibliography.

part of writer

spec fn are_writable(preambles: [Text], records: [Record]) -> Bool {
  preambles.all(text => is_value(text)) and records.all(record => record.is_well_formed())
}

proof fn cut_at_line_end(before: [u8], after: [u8]) {
  claim opening_lines(before + "\n" + after) == opening_lines(before) + opening_lines(after)
}

proof fn single_line(line: [u8]) {
  require is_one_line(line)

  claim opening_lines(line) == if line.get(line.skip(0, white_space)) == '@' { [line] } else { [] }
}

proof fn fields_open_nothing(fields: [MapEntry<Text, Text>], rest: [u8]) {
  require every field in fields {
    is_label(field.key) and field.key[0] != '@' and is_value(field.value)
  }

  claim opening_lines(fields.flat_map(field => field_line(field.key, field.value) + "\n") + rest)
    == opening_lines(rest)

  if fields.last() is some(last) {
    line = field_line(last.key, last.value)
    fields_open_nothing(fields[..fields.size - 1], line + "\n" + rest)
    cut_at_line_end(line, rest)
    prove line[0] == ' ' and line[1] == ' ' and line[2] == last.key[0]
    prove line.skip(0, white_space) == 2
  }
}

proof fn entry_opens_once(record: Record) {
  require record.is_well_formed()

  claim opening_lines(entry_layout(record)) == [first_line(record)]

  fields = record.fields.entry_list()
  fields_open_nothing(fields, "}\n")
  cut_at_line_end(
    first_line(record),
    fields.flat_map(field => field_line(field.key, field.value) + "\n") + "}\n",
  )
  single_line(first_line(record))
  cut_at_line_end("}", "")
  single_line("}")
  single_line("")
}

proof fn preamble_opens_once(text: [u8]) {
  require is_value(text)

  claim opening_lines(preamble_line(text) + "\n") == [preamble_line(text)]

  single_line(preamble_line(text))
}

proof fn blocks_open_once(blocks: [[u8]], lines: [[u8]]) {
  require blocks.size == lines.size,
    every at, block in blocks { opening_lines(block) == [lines[at]] }

  claim opening_lines(blocks.join("\n")) == lines

  if blocks.size > 1 {
    blocks_open_once(blocks[..blocks.size - 1], lines[..lines.size - 1])
    cut_at_line_end(blocks[..blocks.size - 1].join("\n"), blocks[blocks.size - 1])
  }
}

proof fn layout_opens_each_once(preambles: [Text], records: [Record]) {
  require are_writable(preambles, records)

  claim opening_lines(layout(preambles, records))
    == preambles.map(text => preamble_line(text)) + records.map(first_line)

  prove every text in preambles {
    opening_lines(preamble_line(text) + "\n") == [preamble_line(text)]
  } by {
    preamble_opens_once(text)
  }

  prove every record in records { opening_lines(entry_layout(record)) == [first_line(record)] } by {
    entry_opens_once(record)
  }

  blocks_open_once(
    preambles.map(text => preamble_line(text) + "\n") + records.map(entry_layout),
    preambles.map(text => preamble_line(text)) + records.map(first_line),
  )
}
