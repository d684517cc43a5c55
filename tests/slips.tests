// One slip of the keyboard, anywhere in an item, costs no other entry.

import /bibreader { extract }
import /src/mistakes { Mistake }

const items: List<Text> = [
  "@article\{k,\n  title = \{On \{L}ie},\n  note = \"a\" # jan,\n  year = 1\n}",
  `@book(k, title = "T", crossref = {after})`,
  `@string{unused = "a" # {b}}`,
  `@preamble{"\def\Z{Z}"}`,
  `@comment{a = {b}}`,
]

const above = `@string{s = "S"} @book{before, series = s}` + "\n"
const below = "\n" + `@book{after, series = s}`

// The last of these isn't UTF-8.
const stray_bytes: List<u8> = [
  '{', '}', '(', ')', '"', ',', '=', '#', '%', '@', '\\', ' ', '\n', 'x', 0xe9,
]

fn check_neighbors(damaged: [u8]) {
  keys: List<Text> = ["before", "after"]
  intact = extract(above + below, keys, :as_written).records
  result = extract(concat([above, damaged, below]), keys, :as_written)

  // With a % in place of its @, a first line is a plain comment. By the rule in NOTES.md, the
  // fields beneath it then count against the entry above.
  if damaged.starts_with("%article\{") {
    expect result.records == intact[1..]
    expect result.reports[0].reason == :broken(Mistake { line: 1, fault: :closed_early })
  } else {
    expect result.records == intact
  }
}

test "a byte is lost, added or mistyped" {
  item = each(items).bytes
  for at in 0..item.size {
    check_neighbors(concat([item[..at], item[at + 1..]]))
    for byte in stray_bytes {
      check_neighbors(concat([item[..at], [byte], item[at..]]))
      check_neighbors(concat([item[..at], [byte], item[at + 1..]]))
    }
  }
}

test "an item is cut short" {
  item = each(items).bytes
  for size in 0..item.size { check_neighbors(item[..size]) }
}
