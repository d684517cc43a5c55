// A byte order mark that begins a line is ignored, since that's where joining files leaves one.

import /bibreader { extract }
import /src/records { Report }

const mark = "\u{feff}"

test "a joined file's first string is read after a file that's cut short" {
  earlier = [`@string{j = "Old"}`, `@book{a, title = {Cut sho`].join("\n")
  later = [`@string{j = "New"}`, `@book{b, journal = j}`].join("\n")
  result = extract("{earlier}\n{mark}{later}", ["b"], :sentence_case)
  expect result.records[0].fields["journal"] == "New"
  expect result.mistakes.map(mistake => mistake.line) == [2]
}

test "a joined file's commented-out first entry doesn't break the one above" {
  text = "@book\{a,\n  year = 1,\n}\n{mark}%@book\{old,\n  year = 2,\n}\n"
  result = extract(text, ["a", "old"], :sentence_case)
  expect result.reports == [Report { key: "old", reason: :missing }] and result.mistakes == []
  expect result.records[0].fields.map((name, value) => "{name}={value}") == ["year=1"]
}
