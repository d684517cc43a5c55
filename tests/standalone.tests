// Whatever is typed into one entry, its neighbors survive and the output reads back the same.

import /bibreader { Extract, extract }
import /src/capitals { Style }
import /src/parser { parse }

const scraps: List<Text> = [
  `{`,
  `}`,
  `{X}`,
  `"`,
  `\`,
  "$",
  "%",
  "#",
  "@",
  ",",
  "=",
  "(",
  ")",
  "~",
  " ",
  "\n",
  "\r",
  "é",
  "Word",
  " and ",
  `@misc{x,}`,
  `} # s # {`,
  `}, note = {`,
  `\v `,
]

type Scrap = Int where 0 <= it < scraps.size
type FieldName = title | author | crossref

fn check_reads_back(first: Extract, keys: [List<u8>]) {
  second = extract(first.bibliography, keys, :as_written)
  expect second.records == first.records
  expect second.bibliography == first.bibliography
  expect second.mistakes == []
}

fn check_typed(field: FieldName, typed: Str, style: Style) {
  // Text that defines a neighbor's key again rightly costs that neighbor, so their keys are too
  // long for it to spell.
  before = "before" + "_".repeat(typed.size)
  after = "after" + "_".repeat(typed.size)
  text = [
    `@string{s = "@book{y}"} @preamble{s}`,
    "@book\{{before}, year = 1}",
    "@inbook\{k, {field} = \{{typed}}, crossref = \{{after}}}",
    "@book\{{after}, title = \{\{V}}, month = jan}",
  ].join("\n")

  keys: List<List<u8>> = [before.bytes, after.bytes, "k"]
  first = extract(text, keys, style)
  expect first.records[0].fields.values() == ["1"]
  expect first.records[1].fields.values() == [`{V}`, "January"]
  check_reads_back(first, keys + ["x", "y"])
}

test "scraps in a field cost no neighbor, and read back" (
  field: FieldName,
  typed: List<Scrap>,
  style: Style,
) {
  check_typed(field, text_of(typed), style)
}

test "every three scraps in a field cost no neighbor, and read back" {
  field = each(FieldName.all)
  for a in scraps {
    for b in scraps {
      for c in scraps { check_typed(field, a + b + c, :title_case) }
    }
  }
}

test "any text in a field costs no neighbor, and reads back" (
  field: FieldName,
  typed: Text,
  style: Style,
) {
  check_typed(field, typed, style)
}

test "a header at the start of a line defines its key, even inside a value" {
  result = extract("@inbook\{k, title = \{\n@a\{after}}\n@book\{after}", ["after"], :as_written)
  expect result.reports[0].reason == :defined_twice([2, 3])
}

fn text_of(typed: [Scrap]) -> Text { typed.map(scrap => scraps[scrap]).join("") }

// Whatever the file turns out to define is cited.
fn check_file_reads_back(text: Str, style: Style) {
  keys = parse(text).definitions.map(definition => definition.key.bytes.upper_ascii())
  first = extract(text, keys, style)
  check_reads_back(first, keys)
  expect parse(first.bibliography).definitions.size == first.records.size
}

fn files_with(typed: Str) -> List<Text> {
  [
    "@misc\{{typed}, year = 1}",
    "@misc({typed}, year = 1)",
    "@{typed}\{k, year = 1}",
    "@misc\{k, {typed} = 1}",
    "@misc\{k, note = {typed}}",
    "@misc\{k, title = \"{typed}\"}",
    "@preamble\{\"{typed}\"} @misc\{k}",
    "@string\{s = \{{typed}}} @preamble\{s # s} @misc\{k, title = s # s}",
  ]
}

fn check_old_keys_read_back(ids: Str) {
  text = "@misc\{k, ids = \{{ids}}, year = 1}"
  keys = ids.split(',').map(part => copy part.trim().bytes) + ["k"]
  check_reads_back(extract(text, keys, :as_written), keys)
}

test "scraps or any text as old keys read back" (typed: List<Scrap>, other: Text) {
  check_old_keys_read_back(text_of(typed))
  check_old_keys_read_back(other)
}

test "every three scraps read back as an old key, and work just if they would as a present key" {
  for a in scraps {
    for b in scraps {
      for c in scraps {
        check_old_keys_read_back(a + b + c)
        key = (a + b + c).trim().bytes.list()
        as_present = extract(concat([`@misc{`, key, `, year = 1}`]), [key], :as_written)
        as_old = extract(concat([`@misc{k, ids = {`, key, `}, year = 1}`]), [key], :as_written)
        expect as_old.records == as_present.records
      }
    }
  }
}

test "scraps in any part of an item read back" (typed: List<Scrap>, style: Style) {
  for text in files_with(text_of(typed)) { check_file_reads_back(text, style) }
}

test "any text in any part of an item reads back" (typed: Text, style: Style) {
  for text in files_with(typed) { check_file_reads_back(text, style) }
}

test "every two scraps in any part of an item read back" {
  for a in scraps {
    for b in scraps {
      for text in files_with(a + b) { check_file_reads_back(text, :sentence_case) }
    }
  }
}

fn without_braces(title: Str) -> Text { title.replace(`{`, "").replace(`}`, "") }

fn check_listed(typed: Str, names: [List<u8>], style: Style) {
  text = "@book\{v, title = \{{typed}}, note = \{{typed}}}\n@inbook\{k, crossref = \{v}}"
  keys: List<List<u8>> = ["v", "k", "x"]
  plain = extract(text, keys, style)
  listed = extract(text, keys, style, names)
  expect listed.reports == plain.reports and listed.mistakes == plain.mistakes
  expect listed.records.size == plain.records.size
  for at, record in listed.records {
    var expected = copy plain.records[at]
    if record.fields.get("title") is some(title) {
      if style == :as_written {
        expect without_braces(title) == without_braces(expected.fields["title"])
      }

      expected.fields["title"] = title
    }

    expect record == expected
  }

  expect extract(listed.bibliography, keys, :as_written).records == listed.records
  if style == :as_written {
    expect extract(listed.bibliography, keys, style, names).records == listed.records
  }
}

test "a list changes only titles, and a second pass adds no braces" (
  parts: List<(List<Scrap>, Bool)>,
  others: List<List<u8>>,
  style: Style,
) {
  names = parts.filter(part => part.1).map(part => text_of(part.0).into_bytes())
  check_listed(parts.map(part => text_of(part.0)).join(" "), names + others, style)
}

test "a list changes only titles, and only once, with every two scraps around a name" {
  for a in scraps {
    for b in scraps {
      typed = "{a}Word{b}"
      for name in ["Word", "{a}Word", "Word{b}", typed] {
        check_listed(typed, [name.bytes], :as_written)
      }
    }
  }
}
