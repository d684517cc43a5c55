// Outside a value, and in `ids`, an odd space counts as a plain one.

import /bibreader { extract }
import /src/names { Name }

test "a pasted chapter keeps its own fields, and gets the latest string" {
  text = [
    `@string{j = "Old"}`,
    "@string\{j\u{a0}= \"New\"}",
    `@book{v, title = {Volume}}`,
    "@incollection\{c\u{a0}, crossref = \{v}, ids = \{x,\u{a0}ch},",
    "\u{a0}\u{a0}title = \{Chapter},",
    "\u{2003}author =\u{202f}\{A. One}, series = j, note = \{p.\u{a0}5}}",
  ].join("\n")

  result = extract(text, [each("ch", "c").bytes], :sentence_case)
  expect result.reports == [] and result.mistakes == []
  expect result.records[0].fields.map((name, value) => "{name}={value}")
    == ["title=Chapter", "author=A. One", "series=New", "note=p.\u{a0}5", "booktitle=Volume"]
  expect result.records[0].authors.names
    == [Name { given: "A.", particle: "", family: "One", suffix: "" }]
}

test "a title that's indented with no-break spaces beats its volume's" {
  text = `@book{v, title = {Volume}} @misc{c, crossref = {v},` + "\n\u{a0}\u{a0}title = \{Chapter}}"
  expect extract(text, ["c"], :sentence_case).records[0].fields["title"] == "Chapter"
}
