// A closing brace too many is reported if it may have cost an entry anything, and only then.

import /bibreader { extract }
import /src/mistakes { Mistake }
import ./helpers { keys_of, messages_of }

test "an entry that's closed before its journal is broken" {
  rest = each(" journal = ann,", "}, year = 1995,")
  text = [`@string{ann = "Annals"}`, `@article{k, title = {T},}`, rest, ` pages = 1}`].join("\n")
  expect messages_of(extract(text, ["k"], :as_written))
    == ["k is broken: line 2: the entry is closed before its last field"]
}

test "stray braces that cut an entry short break it" {
  text = each(
    [
      `@book{a, title = {On $\mathbb{Z}}}$ actions}, year = 1999}`,
      `@book{b,`,
      `  year = 19}95,`,
      `  title = {B}`,
      `}`,
    ].join("\n"),
    [
      `@book{a, title = {On Banach}}`,
      `  spaces}, year = 1999}`,
      `@book{b, note = {x}} # {y}}`,
    ].join("\n"),
  )

  result = extract(text + "\n" + `@book{c, title = {C}}`, ["a", "b", "c"], :as_written)
  expect keys_of(result) == ["c"]
  expect messages_of(result) == [
    "a is broken: line 1: the entry is closed before its last field",
    "b is broken: line 3: the entry is closed before its last field",
  ]
}

test "a stray brace that lets a value's parenthesis close the entry breaks it" {
  text = `@book(k, title = {On f(x})}` + each(")", ", year = 1999)", ` # " and g")`)
  expect messages_of(extract(text, ["k"], :as_written))
    == ["k is broken: line 1: the entry is closed before its last field"]
}

test "text between entries is harmless if it can't be the rest of one" {
  text = [
    `@book{a, title = {A}} read this {twice}`,
    `@book{b, title = {B}}},`,
    `article{old, title = {Old}}`,
    `% a stray } in a comment`,
    `@book{c, title = {C}}`,
  ].join("\n")

  result = extract(text, ["a", "b", "c", "old"], :as_written)
  expect keys_of(result) == ["a", "b", "c"]
  expect messages_of(result) == ["old is missing"]
  expect result.mistakes == []
}

table Delimiters | opener: Str | closer: Str {
  braces         | `{`         | `}`
  parentheses    | "("         | ")"
}

// None of these is one of the exceptions to rule 8 in NOTES.md.
table Value | source: Str {
  braced    | `{On $\mathbb{Z}$ actions}`
  bracketed | `{f(g(x)) or h(y)}`
  wrapped   | "\{see\n also @book\{other}, or not}"
  quoted    | `"50% by @emmy in {@book{other}}"`
  number    | "1995"
  string    | "ss"
  joined    | `s # {f(x)} # " @emmy" # 12`
}

table Gap  | source: Str {
  space    | ", "
  new_line | ",\n  "
  leading  | "\n, "
  comment  | ", % a \" or a \{ by @emmy\n"
  old_key  | ", %@book\{old,\n"
}

type Fields = List<(Gap, Value)> where it.size <= 4

test "a stray brace in a value costs nothing, or else is reported" (
  delimiters: Delimiters,
  fields: Fields,
) {
  var text = `@string{s = "S"} @string{ss = "SS"} @book` + delimiters.opener + "k"
  var places = List<Int>()
  for at, (gap, value) in fields {
    text.add("{gap.source}note{at} = ")
    for offset in 1..value.source.size { places.push(text.size + offset) }
    text.add(value.source)
  }

  text.add(delimiters.closer)
  intact = extract(text, ["k"], :as_written).records
  expect intact[0].fields.size == fields.size
  for at in places {
    result = extract(text[..at] + `}` + text[at..], ["k"], :as_written)
    expect result.records == intact or result.reports.map(report => report.reason) is [:broken(_)]
  }
}

// What a piece of the text after an entry counts as. Nothing after an `end` belongs to that text.
type Role = nothing | text | brace | end

table Piece     | source: Str                 | role: Role {
  comma         | ","                         | :nothing
  new_line      | "\n"                        | :nothing
  comment       | "% a } or a \{ by @emmy\n"  | :nothing
  late_header   | ", %@book\{old,\n"          | :nothing
  labeled       | "\n%old: @book\{old,\n"     | :nothing
  word          | "(see)"                     | :text
  address       | "emmy@example.org"          | :text
  inches        | `5"`                        | :text
  group         | `{50% by @emmy @book{x}}`   | :text
  wrapped_group | "\{a\n%@book\{old,}\n}"     | :text
  quoted        | `# "50% by @emmy @book{x}"` | :text
  brace         | `}`                         | :brace
  entry         | `,@comment{x}`              | :end
  handle        | " @comment "                | :end
  first_line    | "\n %@book\{old,\n"         | :end
}

type Pieces = List<Piece> where it.size <= 8

test "a note breaks the entry above it just if it closes a brace after some text" (
  delimiters: Delimiters,
  pieces: Pieces,
) {
  roles = pieces.map(piece => piece.role)
  own = roles[..roles.find(:end) else roles.size]
  is_broken = own.find(:text) is some(at)
    and (own[at..].has(:brace)
      // This is what's left of @book(k, title = {f(x})} # "y").
      or (delimiters == :parentheses and own[..at].has(:brace) and pieces[at] == :quoted))

  entry = "@book{delimiters.opener}k,\n year = 1{delimiters.closer}"
  for gap in ["", " "] {
    result = extract(entry + pieces.map(piece => piece.source).join(gap), ["k"], :as_written)
    expect result.records.is_empty() == is_broken
    expect result.mistakes
      == if is_broken { [Mistake { line: 2, fault: :closed_early }] } else { [] }
  }
}
