// A byte order mark that begins a line is ignored, since that's where joining files leaves one.

import /bibreader { extract }
import /src/records { Report }
import ./helpers { fields_of, mistake_lines_of }

const mark = "\u{feff}"

test "a joined file's first string is read after a file that's cut short" {
  earlier = [`@string{j = "Old"}`, `@book{a, title = {Cut sho`].join("\n")
  later = [`@string{j = "New"}`, `@book{b, journal = j}`].join("\n")
  result = extract("{earlier}\n{mark}{later}", ["b"], :sentence_case)
  expect result.records[0].fields["journal"] == "New"
  expect mistake_lines_of(result) == [2]
}

test "a joined file's commented-out first entry doesn't break the one above" {
  text = "@book\{a,\n  year = 1,\n}\n{mark}%@book\{old,\n  year = 2,\n}\n"
  result = extract(text, ["a", "old"], :sentence_case)
  expect result.reports == [Report { key: "old", reason: :missing }] and result.mistakes == []
  expect fields_of(result.records[0]) == ["year=1"]
}

// These make sound, broken, open and commented-out entries, cut into lines at every part.
const lines: List<List<u8>> = [
  `@book{a, note = j}`,
  `@string{j = "New"}`,
  `@book{b,`,
  `%@book{c,`,
  `%book{c,`,
  `@comment{`,
  "@",
  `book{`,
  "d,",
  "note =",
  `title = {Cut`,
  `"short`,
  `short"`,
  "1",
  `}`,
  "% a note",
  "",
  [0xe9],
]

type Line = Int where 0 <= it < lines.size
type MarkCount = Int where 0 <= it <= 2

fn check_marks(drawn: [(MarkCount, Line)]) {
  keys: List<List<u8>> = ["a", "b", "c", "d"]
  for line_end in ["\n", "\r\n", "\r"] {
    plain = drawn.map(((_, line)) => lines[line]).join(line_end)
    marked = drawn.map(((count, line)) => concat([mark.repeat(count), lines[line]])).join(line_end)
    expect extract(marked, keys, :sentence_case) == extract(plain, keys, :sentence_case)
  }
}

test "marks at the start of any lines change no answer" (drawn: List<(MarkCount, Line)>) {
  check_marks(drawn)
}

test "marks at the start of every three lines change no answer" {
  first = each(0..lines.size)
  for second in 0..lines.size {
    for third in 0..lines.size { check_marks([(1, first), (1, second), (1, third)]) }
  }
}

test "a mark that doesn't begin a line is kept, and reads back" {
  keys = ["{mark}k".into_bytes()]
  result = extract("@misc\{{mark}k,\n {mark}note = \{{mark}a\n {mark}b}}", keys, :as_written)
  expect result.records[0].fields["{mark}note"] == "{mark}a {mark}b"
  expect extract(result.bibliography, keys, :as_written) == result
}
