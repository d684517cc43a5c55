// Putting % before an entry's first line does just what erasing the entry would.

import /bibreader { extract }

table Marker | source: Str {
  single     | "%"
  double     | "%% "
  indented   | " \t%"
  spaced     | " % % "
}

table Delimiters | opener: Str                  | closer: Str {
  braces         | `@book{`                     | `}`
  parentheses    | `@Book(`                     | `)`
  spaced         | `@ misc { `                  | `}`
  key_below      | "@misc\{\n"                  | `}`
  odd_key        | `@book{a%20#"`               | `}`
  odd_key_below  | "@book(\n% a comment\n a%20" | `)`
}

// Several of these would be an entry or a mistake if they were read as text between entries.
table Value      | source: Str {
  braced         | `{Old}`
  number         | "1999"
  undefined      | "nowhere"
  quoted         | `"50% (or so) by @emmy"`
  joined         | `jan#" see @book{0}"`
  wrapped        | "\{see\n also @book\{0}}"
  wrapped_quoted | "\"see\n @emmy\""
  percent_last   | "\{see\n% also @book\{0}}"
  percent_inside | "\"see\n % b\n also @book\{0}\""
  below_comment  | "\n% a \" or a \{\n \"see @book\{0}\""
}

// What follows an entry. It has to be read the same way whether or not that's commented out.
table Sequel    | source: Str {
  nothing       | ""
  comma         | ","
  comment       | "\n% a note"
  address       | "\nKept by emmy@example.org"
  entry         | " a 5\" disk @misc\{beside}"
  mistake       | "\n@misc bad, year = 1}"
  all_commented | "\n% @book\{0, title = \"a\n% b\"} @book\{0}"
  value_below   | "\n% @book\{0, title =\n%   \{a}}"
}

table Gap  | source: Str {
  space    | " "
  new_line | "\n  "
  comment  | "\n  % a \" or a \{\n  "
}

data Field { gap: Gap, value: Value }
data Work { marker: Marker?, delimiters: Delimiters, fields: List<Field>, sequel: Sequel }

fn Work.source(self, key: Int) -> Text {
  var text = "{@delimiters.opener}{key},"
  for at, field in @fields {
    text.add("{field.gap.source}note{at} = {field.value.source},")
  }

  "{text}\n{@delimiters.closer}"
}

test "commenting out any entries is the same as erasing them" (works: List<Work>) {
  var commented = "", erased = "", keys: List<List<u8>> = ["beside", "bad"]
  for key, work in works {
    source = work.source(key)
    commented.add("{work.marker?.source else ""}{source}{work.sequel.source}\n")

    // Empty lines are left, so that mistakes keep their line numbers.
    erased.add(if work.marker is none { source } else { "\n".repeat(source.count("\n")) })
    erased.add("{work.sequel.source}\n")
    keys.push("{key}".bytes)
  }

  for line_end in ["\n", "\r\n", "\r"] {
    expect extract(commented.replace("\n", line_end), keys, :as_written)
      == extract(erased.replace("\n", line_end), keys, :as_written)
  }
}

// These make sound, broken, open and commented-out entries around the line that's disabled.
const scraps: List<Text> = [
  `@book{a, year = 1}`,
  `@book{b,`,
  `%@book{c,`,
  ` note = `,
  `{`,
  `}`,
  `"`,
  "%",
  ",",
  "1",
  " ",
  "\n",
  "\r",
  `see @book{d}`,
]

type Scrap = Int where 0 <= it < scraps.size
type Scraps = List<Scrap> where it.size <= 8

test "a % over an entry's @ is the same as one before it" (
  above: Scraps,
  marker: Marker,
  below: Scraps,
) {
  head = `@book{first}` + above.map(scrap => scraps[scrap]).join("") + "\n" + marker.source
  tail = below.map(scrap => scraps[scrap]).join("") + "\n pages = 1}"
  keys: List<List<u8>> = ["first", "a", "b", "c", "d", "k"]
  for line in [`book{k,`, "Tech-Report\{ k\t,", `misc{a%20#"(@é),`, `string{k,`] {
    over = extract("{head}{line}{tail}", keys, :as_written)
    before = extract("{head}@{line}{tail}", keys, :as_written)
    expect over.reports == before.reports and over.mistakes == before.mistakes

    // Inside a value, the line is just a part of its text.
    expect over.bibliography.replace("@", "") == before.bibliography.replace("@", "")
  }
}
