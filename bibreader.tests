import ./src/catalog { Reason }
import ./tests/helpers { fields_of, keys_of, messages_of, mistake_lines_of, parts_of, title_of }

test "the output has just the cited works, once each, and the preamble" {
  text = `@preamble{"\def\Z{Z}"} @string{ann = "Annals"} @misc{unused}`
    + `@article{Wiles95, journal = ann, year = 1995} @book(lang, title = "Algebra")`

  result = extract(text, ["lang", "wiles95", "lang", "WILES95"], :as_written)
  expect result.reports == []
  expect result.bibliography.lines() == [
    `@preamble{{\def\Z{Z}}}`,
    "",
    `@book{lang,`,
    `  title = {Algebra},`,
    `}`,
    "",
    `@article{wiles95,`,
    `  journal = {Annals},`,
    `  year = {1995},`,
    `}`,
  ]
}

test "a key with no record is reported once, with the reason" {
  text = [`@misc{twice}`, `@misc{bad, title}`, `@misc{good}`, `@misc{Twice, title}`].join("\n")
  result = extract(text, ["nowhere", "bad", "good", "twice", "nowhere", ""], :as_written)
  expect keys_of(result) == ["good"]
  expect mistake_lines_of(result) == [2, 4]
  expect messages_of(result) == [
    "nowhere is missing",
    "bad is broken: line 2: expected = after 'title'",
    "twice is defined twice: lines 1, 4",
    " is missing",
  ]
}

test "a key that isn't UTF-8 is missing, even if the file has it" (head: List<u8>, tail: Text) {
  key = concat([head, [0xf6], tail])
  text = concat([`@book{`, key, "}\n", `@book{`, key.utf8_lossy(), `}`])
  expect extract(text, [key, key.upper_ascii()], :as_written).reports
    == [Report { key, reason: :missing }]
}

test "a damaged key still counts as a definition" {
  text = [`@book{Serre, year = 1}`, `@book{Serre 1973, year = 2}`].join("\n")
  result = extract(text, ["Serre"], :sentence_case)
  expect messages_of(result) == ["Serre is defined twice: lines 1, 2"]
  expect mistake_lines_of(result) == [2]
}

test "neither a * nor a \\cite in an entry brings in another work" {
  text = [`@book{a, note = {See \cite{b}}}`, `@book{b, year = 1}`].join("\n")
  result = extract(text, ["a", "*"], :sentence_case)
  expect keys_of(result) == ["a"] and fields_of(result.records[0]) == [`note=See \cite{b}`]
  expect messages_of(result) == ["* is missing"] and result.mistakes == []
}

test "a preamble with a mistake is left out, and costs no record" {
  text = [`@preamble{"\def\Z{Z}" "x"}`, `@preamble{"\def\Q{Q}"}`, `@misc{k, note = {\Z}}`]
  result = extract(text.join("\n"), ["k"], :sentence_case)
  expect keys_of(result) == ["k"] and result.reports == [] and mistake_lines_of(result) == [1]
  expect result.bibliography.lines()
    == [`@preamble{{\def\Q{Q}}}`, "", `@misc{k,`, `  note = {\Z},`, "}"]
}

test "a string that begins a line inside a comment is live, unless it has a % before it" {
  (start, journal) = each(("", "Old"), ("%", "New"))
  text = [
    `@string{j = "New"}`,
    `@comment{`,
    start + `@string{j = "Old"}`,
    `}`,
    `@misc{k, journal = j}`,
  ].join("\n")

  result = extract(text, ["k"], :sentence_case)
  expect fields_of(result.records[0]) == ["journal={journal}"]
  expect result.reports == [] and result.mistakes == []
}

test "citing nothing gives an empty file" {
  expect extract(each("", `@misc{k}`), [], :as_written).bibliography == ""
}

fn fields_cited(key: Str, entries: [Str]) -> List<Text> {
  fields_of(extract(entries.join("\n"), [key.bytes], :as_written).records[0])
}

test "a paper inherits what it lacks, and its own fields win even if they're empty" {
  paper = `@inproceedings{paper, title = "Own", crossref = "ICM", note = "", year = 1963}`
  volume = `@proceedings{icm, title = "Congress", year = 1962, note = "Rare", address = "Oslo"}`
  expect fields_cited("paper", each([paper, volume], [volume, paper]))
    == ["title=Own", "note=", "year=1963", "address=Oslo", "booktitle=Congress"]
}

test "a nearer parent beats a farther one" {
  entries = [
    `@incollection{paper, title = "Own", crossref = "volume"}`,
    `@book{volume, title = "Volume", year = 2, crossref = "set"}`,
    `@book{set, title = "Set", booktitle = "Set", year = 3, publisher = "Hermann"}`,
  ]

  expect fields_cited("paper", entries)
    == ["title=Own", "year=2", "booktitle=Volume", "publisher=Hermann"]
  expect extract(entries.join("\n"), ["paper"], :as_written).records.size == 1
}

test "a parent's title is only a booktitle for a part of a book that has none" {
  (child, parent, expected) = each(
    (`@inbook{k, booktitle = "Own"`, `@book{p`, "booktitle=Own title=T"),
    (`@inbook{k`, `@book{p, booktitle = "Parent's"`, "booktitle=Parent's title=T"),
    (`@book{k, year = 1`, `@book{p`, "year=1 title=T"),
    (`@inbook{k, year = 1`, `@inbook{p`, "year=1 title=T"),
  )

  fields = fields_cited("k", [child + `, crossref = "p"}`, parent + `, title = "T"}`])
  expect fields.join(" ") == expected
}

test "an empty crossref names no parent" {
  expect fields_cited("k", [`@misc{k, crossref = {}, year = 1}`]) == ["year=1"]
}

test "an entry is broken if it can't inherit" {
  (parents, why) = each(
    ("", "it inherits from p, which is missing"),
    (`@book{p, crossref = "q"}`, "it inherits from q, which is missing"),
    (`@book{p, year}`, "it inherits from p, which is broken"),
    (`@book{p} @book{p}`, "it inherits from p, which is defined twice"),
    (`@book{p, crossref = "P"}`, "its crossrefs go in a circle through P"),
    (`@book{p, crossref = "k"}`, "its crossrefs go in a circle through p"),
  )

  result = extract(parents + "\n" + `@inbook{k, crossref = "p"}`, ["k"], :as_written)
  expect result.bibliography == ""
  expect messages_of(result) == ["k is broken: line 2: {why}".bytes]
}

test "a record has its authors and its inherited editors" {
  text = `@string{jt = "Tate, John"} @book{v, editor = "J. Cassels and A. Fröhlich"}`
    + `@incollection{k, author = jt, crossref = "v"}`

  record = extract(text, ["k"], :as_written).records[0]
  expect record.authors.names.map(name => name.family) == ["Tate"]
  expect record.editors.names.map(name => name.family) == ["Cassels", "Fröhlich"]
  expect record.fields["author"] == "Tate, John"
}

test "the space after a command that prints a letter doesn't split a name in mid-word" {
  authors =
    `A. S\o rensen and Stanis\l aw Ulam and \O ystein Ore and S. \L ojasiewicz and A. Mart\'\i nez`
  record = extract("@book\{k, author = \{{authors}}}", ["k"], :as_written).records[0]
  expect record.fields["author"] == authors
  expect parts_of(record.authors) == [
    `A.||S\o rensen|`,
    `Stanis\l aw||Ulam|`,
    `\O ystein||Ore|`,
    `S.||\L ojasiewicz|`,
    `A.||Mart\'\i nez|`,
  ]
}

test "a space after a letter's command ends a word before a capital or an 'and', and after braces" {
  text = `@book{k, editor = {Micha\l Kowalski and Nowak, Pawe\l and Micha\l{} van Dam}}`
  editors = extract(text, ["k"], :as_written).records[0].editors
  expect parts_of(editors) == [`Micha\l||Kowalski|`, `Pawe\l||Nowak|`, `Micha\l{}|van|Dam|`]
}

test "an unknown command or a space before a braced letter misleads the split, unless braced" {
  (author, parts) = each(
    (`{\Dbar}uro Kurepa`, `|{\Dbar}uro|Kurepa|`),
    (`{{\Dbar}uro} Kurepa`, `{{\Dbar}uro}||Kurepa|`),
    (`I. M. Gel\cprime fand`, `I. M. Gel\cprime||fand|`),
    (`I. M. Gel{\cprime}fand`, `I. M.||Gel{\cprime}fand|`),
    (`Jo \v {s}t Doe`, `Jo \v {s}t||Doe|`),
    (`Jo \v{s}t Doe`, `Jo|\v{s}t|Doe|`),
  )

  result = extract("@misc\{k, author = \{{author}}}", ["k"], :sentence_case)
  expect parts_of(result.records[0].authors) == [parts]
  expect result.reports == [] and result.mistakes == []
}

test "an entry whose names can't be split is broken" {
  expect extract(`@book{k, author = "Tate and"}`, ["k"], :as_written).reports[0].message()
    == "k is broken: line 1: a name in 'author' has no surname, or more than two commas"
}

test "a parent's bad names only break an entry that inherits them" {
  text = `@book{v, editor = ", J."} @inbook{heir, crossref = "v"}`
    + `@inbook{own, editor = "Tate", crossref = "v"}`

  result = extract(text, ["v", "heir", "own"], :as_written)
  expect keys_of(result) == ["own"]
  expect result.reports.map(report => report.reason)
    == List.filled(2, Reason.broken(Mistake { line: 1, fault: :bad_names("editor") }))
}

test "only the title is recapitalized, whether it's the entry's own or inherited" {
  text = `@book{v, title = "On {L}ie Groups", series = "Lecture Notes"} @inbook{k, crossref = "v"}`
  result = extract(text, ["v", "k"], :sentence_case)
  expect result.bibliography.count(` title = {On {L}ie groups}`) == 2
  expect result.records[1].fields.values()
    == [`On {L}ie groups`, "Lecture Notes", `On {L}ie Groups`]
}

test "an own or inherited title is written in the style that's asked for" {
  (style, expected) = each(
    (Style.as_written, "on Groups of type A, part III"),
    (Style.sentence_case, "On groups of type A, part III"),
    (Style.title_case, "On Groups of Type A, Part III"),
  )

  text = `@book{v, title = "on Groups of type A, part III"} @misc{k, crossref = "v"}`
  result = extract(text, ["v", "k"], style)
  expect result.records.map(record => record.fields["title"]) == [expected, expected]
  expect result.bibliography.count(" title = \{{expected}},") == 2
}

test "a hyphen ends a title's word, and a TeX command doesn't" {
  (title, style, expected) = each(
    (`On the $n$-th prime`, Style.title_case, `On the $n$-Th Prime`),
    (`On the $n$-{th} prime`, Style.title_case, `On the $n$-{th} Prime`),
    (`On \S IV, III\dots`, Style.sentence_case, `On \S Iv, iii\dots`),
    (`On Navier{\textendash}Stokes Flow`, Style.sentence_case, `On navier{\textendash}stokes flow`),
    ("On Navier--Stokes Flow", Style.sentence_case, `On {Navier}--{Stokes} flow`),
  )

  expect title_of(title, style, ["Navier", "Stokes"]) == expected
}
