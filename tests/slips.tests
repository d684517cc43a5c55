// One slip of the keyboard, anywhere in an item, costs no other entry.

import /bibreader { extract }
import /src/mistakes { Mistake }
import ./helpers { keys_of, messages_of }

const items: List<Text> = [
  "@article\{k,\n  title = \{On \{L}ie},\n  note = \"a\" # jan,\n  year = 1\n}",
  `@book(k, title = "T", crossref = {after})`,
  `@string{unused = "a" # {b}}`,
  `@preamble{"\def\Z{Z}"}`,
  `@comment{a = {b}}`,
]

const above = `@string{s = "S"} @book{before, series = s}` + "\n"
const below = "\n" + `@book{after, series = s}`

// The last of these isn't UTF-8.
const stray_bytes: List<u8> = [
  '{', '}', '(', ')', '"', ',', '=', '#', '%', '@', '\\', ' ', '\n', 'x', 0xe9,
]

fn check_neighbors(damaged: [u8]) {
  keys: List<List<u8>> = ["before", "after"]
  intact = extract(above + below, keys, :as_written).records
  expect extract(concat([above, damaged, below]), keys, :as_written).records == intact
}

test "a byte is lost, added or mistyped" {
  item = each(items).bytes
  for at in 0..item.size {
    check_neighbors(concat([item[..at], item[at + 1..]]))
    for byte in stray_bytes {
      check_neighbors(concat([item[..at], [byte], item[at..]]))
      check_neighbors(concat([item[..at], [byte], item[at + 1..]]))
    }
  }
}

test "an item is cut short" {
  item = each(items).bytes
  for size in 0..item.size { check_neighbors(item[..size]) }
}

test "a quoted value of a broken entry defines nothing" {
  text = [
    `@book{kept}`,
    `@misc{bad, month = sept, note = "cite as @book{kept} or @book{ghost, year = 1}"}`,
  ].join("\n")

  result = extract(text, ["kept", "ghost"], :as_written)
  expect keys_of(result) == ["kept"]
  expect messages_of(result) == ["ghost is missing"]
}

// How an entry begins, up to and including its mistake.
table Botch    | source: Str {
  no_opener    | `@misc bad, year = 1`
  no_key       | `@misc{year = 1`
  no_comma     | `@misc{bad, year = 1 title = "T"`
  no_name      | `@misc{bad, = "T"`
  no_equals    | `@misc{bad, title {T}`
  no_value     | `@misc{bad, title =`
  undefined    | `@misc{bad, month = sept`
  repeated     | `@misc{bad, year = 1, year = 2`
  closed_early | `@misc{bad, title = {T}}, year = 1`
}

table Quoting  | opener: Str | closer: Str {
  braces       | `{`         | `}`
  quotes       | `"`         | `"`
  joined       | `jan # "`   | `"`
  on_next_line | "% why\n\"" | `"`
}

table Phrase | source: Str {
  entry      | ` @book{before}`
  string     | ` @string{s = {T}}`
  preamble   | ` @preamble{1}`
  handle     | " @emmy after,"
  percent    | "50%"
  quote      | `{"}`
  new_line   | "\nsee"
}

test "it makes no difference what a broken entry's later values say" (
  botch: Botch,
  values: List<(Quoting, List<Phrase>)>,
) {
  var written = "", blanked = ""
  for (quoting, phrases) in values {
    value = quoting.opener + phrases.map(phrase => phrase.source).join("") + quoting.closer
    written.add(", note = {value}")
    blanked.add(", note = 1" + "\n".repeat(value.count("\n")))
  }

  keys: List<List<u8>> = ["before", "bad", "beside", "after"]
  tail = `} @misc{beside}` + below
  result = extract(above + botch.source + written + tail, keys, :as_written)
  expect keys_of(result) == ["before", "beside", "after"]
  expect result == extract(above + botch.source + blanked + tail, keys, :as_written)
}

table Value | source: Str {
  braced    | `{T}`
  quoted    | `"T"`
  number    | "1995"
  string    | "s"
  month     | "Jan"
  joined    | `s # {T}`
  commented | "% why\n s % and why not\n"
}

type Values = List<Value> where it.size <= 8

test "stray closers before a field never cost it silently" (first: Value, more: Values) {
  (opener, closer) = each((`{`, `}`), ("(", ")"))
  var parts: List<Text> = ["@misc{opener}k"]
  for at, value in [first] + more { parts.extend([",\n", "note{at} = {value.source}"]) }

  for at in 1..parts.size {
    for stray in [closer, closer + closer, " {closer}\n{closer} ", "{closer},{closer}"] {
      entry = parts[..at].join("") + stray + parts[at..].join("") + closer
      reports = extract(above + entry + below, ["k"], :as_written).reports
      expect reports.map(report => report.reason) is [:broken(Mistake { fault: :closed_early, .. })]
    }
  }
}
