// Putting % before an entry's first line does just what erasing the entry would.

import /bibreader { extract }
import /src/mistakes { Mistake }
import ./helpers { fields_of, messages_of }

fn file_with_third_line(line: Str) -> Text {
  [`@book{kept, title = {New}}`, "", line, `  title = {Old},`, `}`].join("\n")
}

test "commenting out an entry's first line keeps the entry above it" {
  text = file_with_third_line(each(`%@book{dropped,`, `  %% @book(dropped,`))
  result = extract(text, ["kept", "dropped"], :as_written)
  expect messages_of(result) == ["dropped is missing"]
  expect fields_of(result.records[0]) == ["title=New"]
  expect result.mistakes == []
}

test "a % in place of an entry's @ keeps the entry above it" {
  text = [
    `@book{a, title = {A}}`,
    `%article{k,`,
    `  title = {K},`,
    `}`,
    `@book{b, title = {B}},`,
    `% see (Serre, 1973)`,
    `  year = 1999}`,
  ].join("\n")

  result = extract(text, ["a", "k", "b"], :as_written)
  expect messages_of(result)
    == ["k is missing", "b is broken: line 5: the entry is closed before its last field"]
  expect result.mistakes == [Mistake { line: 5, fault: :closed_early }]
  expect fields_of(extract(text, ["a"], :as_written).records[0]) == ["title=A"]
}

test "a value that begins on a commented-out first line defines nothing" {
  dropped = each(
    [`%@book{dropped, note = {a`, `% b`, `see @book{kept}}}`],
    [`%@book{dropped, note =`, `% b`, `"see @book{kept}"}`],
    [`%@book{drop%20ped, note = {a`, `b`, `see @book{kept}}}`],
  )

  result = extract(`@book{kept}` + "\n" + dropped.join("\n"), ["kept"], :as_written)
  expect result.reports == [] and result.mistakes == []
}

test "a field beneath a plain comment breaks the entry above it" {
  text = each(
    file_with_third_line(each("% an old title", `% see @book{dropped,`, "%@book", `%@{dropped,`)),
    file_with_third_line(each(`%book {k,`, `%book(k,`, `%{k,`, `%book{,`, `%book{k`, `%book{a b,`)),
    file_with_third_line(each("%book\{\n%k,", `%book{%k,`, `% \cite{a,`, `%old: @book{k,`)),
    [`@book{kept, title = {New}} %@book{dropped,`, `title = {Old}}`].join("\n"),
    [`@book{kept, title = {New}}`, "year = 1,", `%@book{dropped,`, `title = {Old}}`].join("\n"),
  )

  expect messages_of(extract(text, ["kept"], :as_written))
    == ["kept is broken: line 1: the entry is closed before its last field"]
}

test "a commented-out first line is a plain comment inside an open entry" {
  text = [`@article{new,`, `%@misc{old,`, `title = {T}}`].join("\n")
  expect fields_of(extract(text, ["new"], :as_written).records[0]) == ["title=T"]
  expect extract(text, ["old"], :as_written).reports[0].reason == :missing
}

table Marker | source: Str {
  single     | "%"
  double     | "%% "
  indented   | " \t%"
  spaced     | " % % "
}

table Delimiters | opener: Str                  | closer: Str {
  braces         | `@book{`                     | `}`
  parentheses    | `@Book(`                     | `)`
  spaced         | `@ misc { `                  | `}`
  key_below      | "@misc\{\n"                  | `}`
  odd_key        | `@book{a%20#"`               | `}`
  odd_key_below  | "@book(\n% a comment\n a%20" | `)`
}

// Several of these would be an entry or a mistake if they were read as text between entries.
table Value      | source: Str {
  braced         | `{Old}`
  number         | "1999"
  undefined      | "nowhere"
  quoted         | `"50% (or so) by @emmy"`
  joined         | `jan#" see @book{0}"`
  wrapped        | "\{see\n also @book\{0}}"
  wrapped_quoted | "\"see\n @emmy\""
  percent_last   | "\{see\n% also @book\{0}}"
  percent_inside | "\"see\n % b\n also @book\{0}\""
  below_comment  | "\n% a \" or a \{\n \"see @book\{0}\""
}

// What follows an entry. It has to be read the same way whether or not that's commented out.
table Sequel    | source: Str {
  nothing       | ""
  comma         | ","
  comment       | "\n% a note"
  address       | "\nKept by emmy@example.org"
  entry         | " a 5\" disk @misc\{beside}"
  mistake       | "\n@misc bad, year = 1}"
  all_commented | "\n% @book\{0, title = \"a\n% b\"} @book\{0}"
  value_below   | "\n% @book\{0, title =\n%   \{a}}"
}

table Gap  | source: Str {
  space    | " "
  new_line | "\n  "
  comment  | "\n  % a \" or a \{\n  "
}

data Field { gap: Gap, value: Value }
data Work { marker: Marker?, delimiters: Delimiters, fields: List<Field>, sequel: Sequel }

fn Work.source(self, key: Int) -> Text {
  var text = "{@delimiters.opener}{key},"
  for at, field in @fields {
    text.add("{field.gap.source}note{at} = {field.value.source},")
  }

  "{text}\n{@delimiters.closer}"
}

test "commenting out any entries is the same as erasing them" (works: List<Work>) {
  var commented = "", erased = "", keys: List<List<u8>> = ["beside", "bad"]
  for key, work in works {
    source = work.source(key)
    commented.add("{work.marker?.source else ""}{source}{work.sequel.source}\n")

    // Empty lines are left, so that mistakes keep their line numbers.
    erased.add(if work.marker is none { source } else { "\n".repeat(source.count("\n")) })
    erased.add("{work.sequel.source}\n")
    keys.push("{key}".bytes)
  }

  for line_end in ["\n", "\r\n", "\r"] {
    expect extract(commented.replace("\n", line_end), keys, :as_written)
      == extract(erased.replace("\n", line_end), keys, :as_written)
  }
}

// These make sound, broken, open and commented-out entries around the line that's disabled.
const scraps: List<Text> = [
  `@book{a, year = 1}`,
  `@book{b,`,
  `%@book{c,`,
  ` note = `,
  `{`,
  `}`,
  `"`,
  "%",
  ",",
  "1",
  " ",
  "\n",
  "\r",
  `see @book{d}`,
]

type Scrap = Int where 0 <= it < scraps.size
type Scraps = List<Scrap> where it.size <= 8

test "a % over an entry's @ is the same as one before it" (
  above: Scraps,
  marker: Marker,
  below: Scraps,
) {
  head = `@book{first}` + above.map(scrap => scraps[scrap]).join("") + "\n" + marker.source
  tail = below.map(scrap => scraps[scrap]).join("") + "\n pages = 1}"
  keys: List<List<u8>> = ["first", "a", "b", "c", "d", "k"]
  for line in [`book{k,`, "Tech-Report\{ k\t,", `misc{a%20#"(@é),`, `string{k,`] {
    over = extract("{head}{line}{tail}", keys, :as_written)
    before = extract("{head}@{line}{tail}", keys, :as_written)
    expect over.reports == before.reports and over.mistakes == before.mistakes

    // Inside a value, the line is just a part of its text.
    expect over.bibliography.replace("@", "") == before.bibliography.replace("@", "")
  }
}
