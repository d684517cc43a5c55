// Short ways to get at what `extract` returns.

import /bibreader { Extract, extract }
import /src/capitals { Style }
import /src/people as names { People }
import /src/records { Record }

// What a title comes out as, in both the record and the bibliography.
pub fn title_of(typed: Str, style: Style, names: [List<u8>] = []) -> Text {
  result = extract("@misc\{k, title = \{{typed}}}", ["k"], style, names)
  written = result.records[0].fields["title"]
  expect result.bibliography == "@misc\{k,\n  title = \{{written}},\n}\n"
  expect result.mistakes == []
  written
}

pub fn fields_of(record: Record) -> List<Text> {
  record.fields.map((name, value) => "{name}={value}")
}

pub fn parts_of(people: People) -> List<Text> {
  people.names.map(name => "{name.given}|{name.particle}|{name.family}|{name.suffix}")
}

pub fn keys_of(result: Extract) -> List<Text> { result.records.map(record => record.key) }

pub fn messages_of(result: Extract) -> List<List<u8>> {
  result.reports.map(report => report.message())
}

pub fn mistake_lines_of(result: Extract) -> List<Int> {
  result.mistakes.map(mistake => mistake.line)
}
