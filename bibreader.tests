test "the output has just the cited works, once each, and the preamble" {
  text = `@preamble{"\def\Z{Z}"} @string{ann = "Annals"} @misc{unused}`
    + `@article{Wiles95, journal = ann, year = 1995} @book(lang, title = "Algebra")`

  result = extract(text, ["lang", "wiles95", "lang", "WILES95"])
  expect result.reports == []
  expect result.bibliography.lines() == [
    `@preamble{{\def\Z{Z}}}`,
    "",
    `@book{lang,`,
    `  title = {Algebra},`,
    `}`,
    "",
    `@article{wiles95,`,
    `  journal = {Annals},`,
    `  year = {1995},`,
    `}`,
  ]
}

test "a key with no record is reported once, with the reason" {
  text = [`@misc{twice}`, `@misc{bad, title}`, `@misc{good}`, `@misc{Twice, title}`].join("\n")
  result = extract(text, ["nowhere", "bad", "good", "twice", "nowhere", ""])
  expect result.records.map(record => record.key) == ["good"]
  expect result.mistakes.map(mistake => mistake.line) == [2, 4]
  expect result.reports.map(report => report.message()) == [
    "nowhere is missing",
    "bad is broken: line 2: expected = after 'title'",
    "twice is defined twice: lines 1, 4",
    " is missing",
  ]
}

test "citing nothing gives an empty file" {
  expect extract(each("", `@misc{k}`), []).bibliography == ""
}
