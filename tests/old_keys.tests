// Old keys, as a caller of `extract` sees them.

import /bibreader { extract }
import ./helpers { fields_of, keys_of, messages_of, mistake_lines_of }

// A line for each record, and then one for each report.
fn answers(entries: [Str], keys: [Str], names: [List<u8>] = []) -> List<Text> {
  result = extract(entries.join("\n"), keys.map(key => copy key.bytes), :sentence_case, names)
  result.records.map(record => "@{record.kind} {record.key}: {fields_of(record).join("; ")}")
    + messages_of(result).map(message => message.utf8_lossy())
}

const serre = [
  `@book{serre73, ids = {Serre:Arith, MR0344216}, author = {Serre, Jean-Pierre},`,
  `  title = {A Course in Arithmetic}, year = 1973}`,
].join("\n")

test "a work is written under the key that it's cited by" {
  key = each("MR0344216", "serre73", "serre:arith")
  result = extract(serre, [key.bytes], :sentence_case)
  expect result.reports == [] and result.mistakes == []
  expect keys_of(result) == [key]
  expect result.bibliography.lines() == [
    "@book\{{key},",
    `  author = {Serre, Jean-Pierre},`,
    `  title = {A course in arithmetic},`,
    `  year = {1973},`,
    "}",
  ]
}

test "a part of an old key is missing" {
  expect answers([serre], ["MR034"]) == ["MR034 is missing"]
}

test "ids is expanded like any other value" {
  entries = [`@string{old = "b"}`, `@misc{k, IDS = " a ,, " # old # ",", note = {x}}`]
  key = each("a", "b")
  expect answers(entries, [key]) == ["@misc {key}: note=x"]
  expect answers(entries, ["old", ""]) == ["old is missing", " is missing"]
}

test "a work that's cited by an old key inherits, and keeps the names in its title" {
  entries = [
    `@book{v, ids = {vol}, title = {Hodge Theory}, editor = {W. Hodge}}`,
    `@incollection{c, ids = {ch}, title = {On Hodge Cycles}, crossref = {v}}`,
  ]

  fields = `title=On {Hodge} cycles; editor=W. Hodge; booktitle=Hodge Theory`
  expect answers(entries, ["ch", "vol"], ["Hodge"])
    == ["@incollection ch: {fields}", `@book vol: title={Hodge} theory; editor=W. Hodge`]
  expect answers(entries, ["c"], ["Hodge"]) == ["@incollection c: {fields}"]
}

test "a crossref can't give an old key" {
  entries = [`@book{v, ids = {vol}, year = 1967}`, `@incollection{c, ids = {ch}, crossref = {vol}}`]
  expect answers(entries, ["ch"])
    == ["ch is broken: line 2: it inherits from vol, which is missing"]
}

test "an entry that can't be read has no old keys, and one with bad names has" {
  entries = [
    `@book{a, ids = {p}, title = {Never {Closed}`,
    `@book{b, ids = {q}, author = {A. One, B. Two, C. Three, D. Four}}`,
    `@book{c, ids = {r}, year = 2001}`,
  ]

  expect answers(entries, ["p", "q", "r"]) == [
    "@book r: year=2001",
    "p is missing",
    "q is broken: line 2: a name in 'author' has no surname, or more than two commas",
  ]

  expect mistake_lines_of(extract(entries.join("\n"), ["p", "q", "r"], :sentence_case)) == [1]
}

test "an old key of an entry with a mistake may give another entry" {
  text = [`@book{a, ids = {x}, month = sept}`, `@book{x, year = 2}`].join("\n")
  broken = extract(text, ["x"], :sentence_case)
  expect fields_of(broken.records[0]) == ["year=2"]
  expect broken.reports == [] and mistake_lines_of(broken) == [1]

  mended = extract(text.replace("sept", "sep"), ["x"], :sentence_case)
  expect messages_of(mended) == ["x is defined twice: lines 1, 2"] and mended.mistakes == []
}

test "each of a work's keys that's cited gets one record" {
  expect answers([`@misc{k, ids = {a, b}, year = 1}`], ["B", "k", "b", "a"])
    == ["@misc B: year=1", "@misc k: year=1", "@misc a: year=1"]
}

test "an entry doesn't define a key twice by listing it again" {
  expect answers([`@misc{k, ids = {K, a, A, a}, year = 1}`], ["k", "a"])
    == ["@misc k: year=1", "@misc a: year=1"]
}

test "a key that two entries have is defined twice, and their other keys still work" {
  other = each(`@misc{X}`, `@misc{x, title}`, `@misc{j, ids = {X}}`, `@misc{x, ids = {x}}`)
  renamed = `@misc{k, ids = {x, y}, year = 1}`
  expect answers(each([renamed, other], [other, renamed]), ["x", "y", "k"])
    == ["@misc y: year=1", "@misc k: year=1", "x is defined twice: lines 1, 2"]
}

test "an old key works even if its entry's present key is defined twice" {
  expect answers([`@misc{k, year = 1}`, `@misc{k, ids = {a}, year = 2}`], ["k", "a"])
    == ["@misc a: year=2", "k is defined twice: lines 1, 2"]
}

test "another entry's old key doesn't hide a parent" {
  entries = [`@book{w, ids = {v}, year = 1}`, `@book{v, year = 2}`, `@misc{k, crossref = {v}}`]
  expect answers(entries, ["k"]) == ["@misc k: year=2"]
}

test "ids is left out, whether it's the entry's own or a parent's" {
  text = `@book{v, IDS = {vol}, year = 1967} @misc{own, ids = {ch}, crossref = {v}}`
    + `@misc{heir, crossref = {v}}`

  key = each("v", "own", "heir")
  result = extract(text, [key.bytes], :sentence_case)
  expect result.records[0].fields.keys() == ["year"]
  expect result.bibliography.lines()[1..] == [`  year = {1967},`, "}"]
}
