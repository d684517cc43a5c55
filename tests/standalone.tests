// Whatever is typed into one entry, its neighbors survive and the output reads back the same.

import /bibreader { extract }
import /src/capitals { Style }

const scraps: List<Text> = [
  `{`,
  `}`,
  `{X}`,
  `"`,
  `\`,
  "$",
  "%",
  "#",
  "@",
  ",",
  "=",
  "(",
  ")",
  "~",
  " ",
  "\n",
  "\r",
  "é",
  "Word",
  " and ",
  `@misc{x,}`,
  `} # s # {`,
  `}, note = {`,
  `\v `,
]

type Scrap = Int where 0 <= it < scraps.size
type FieldName = title | author | crossref

fn check_typed(field: FieldName, typed: Str, style: Style) {
  // Text that defines a neighbor's key again rightly costs that neighbor, so their keys are too
  // long for it to spell.
  before = "before" + "_".repeat(typed.size)
  after = "after" + "_".repeat(typed.size)
  text = [
    `@string{s = "@book{y}"} @preamble{s}`,
    "@book\{{before}, year = 1}",
    "@inbook\{k, {field} = \{{typed}}, crossref = \{{after}}}",
    "@book\{{after}, title = \{\{V}}, month = jan}",
  ].join("\n")

  keys: List<Text> = [before, after, "k"]
  first = extract(text, keys, style)
  expect first.records[0].fields.values() == ["1"]
  expect first.records[1].fields.values() == [`{V}`, "January"]

  second = extract(first.bibliography, keys + ["x", "y"], :as_written)
  expect second.records == first.records
  expect second.bibliography == first.bibliography
  expect second.mistakes == []
}

test "scraps of syntax" (field: FieldName, typed: List<Scrap>, style: Style) {
  check_typed(field, typed.map(scrap => scraps[scrap]).join(""), style)
}

test "every three scraps" {
  field = each(FieldName.all)
  for a in scraps {
    for b in scraps {
      for c in scraps { check_typed(field, a + b + c, :title_case) }
    }
  }
}

test "any text" (field: FieldName, typed: Text, style: Style) { check_typed(field, typed, style) }

test "a header at the start of a line defines its key, even inside a value" {
  result = extract("@inbook\{k, title = \{\n@a\{after}}\n@book\{after}", ["after"], :as_written)
  expect result.reports[0].reason == :defined_twice([2, 3])
}
