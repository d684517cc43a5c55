// Old keys, as a caller of `extract` sees them.

import /bibreader { extract }

test "ids is left out, whether it's the entry's own or a parent's" {
  text = `@book{v, IDS = {vol}, year = 1967} @misc{own, ids = {ch}, crossref = {v}}`
    + `@misc{heir, crossref = {v}}`

  key = each("v", "own", "heir")
  result = extract(text, [key.bytes], :sentence_case)
  expect result.records[0].fields.keys() == ["year"]
  expect result.bibliography.lines()[1..] == [`  year = {1967},`, "}"]
}
