// Outside a value, and in `ids`, an odd space counts as a plain one.

import /bibreader { extract }
import /src/people { Name }
import ./characters { odd_spaces }
import ./helpers { fields_of, messages_of, parts_of }

test "a pasted chapter keeps its own fields, and gets the latest string" {
  text = [
    `@string{j = "Old"}`,
    "@string\{j\u{a0}= \"New\"}",
    `@book{v, title = {Volume}}`,
    "@incollection\{c\u{a0}, crossref = \{v}, ids = \{x,\u{a0}ch},",
    "\u{a0}\u{a0}title = \{Chapter},",
    "\u{2003}author =\u{202f}\{A. One}, series = j, note = \{p.\u{a0}5}}",
  ].join("\n")

  result = extract(text, [each("ch", "c").bytes], :sentence_case)
  expect result.reports == [] and result.mistakes == []
  expect fields_of(result.records[0])
    == ["title=Chapter", "author=A. One", "series=New", "note=p.\u{a0}5", "booktitle=Volume"]
  expect result.records[0].authors.names
    == [Name { given: "A.", particle: "", family: "One", suffix: "" }]
}

test "a title that's indented with no-break spaces beats its volume's" {
  text = `@book{v, title = {Volume}} @misc{c, crossref = {v},` + "\n\u{a0}\u{a0}title = \{Chapter}}"
  expect extract(text, ["c"], :sentence_case).records[0].fields["title"] == "Chapter"
}

// Each _ is a space that's outside the values, or in `ids`. Each * is a key.
const sound_items: List<Text> = [
  `@_book_{_*_,_title_=_{A b}_,_,_note_=_"c d"_#_j_#_1_}_`,
  `@book_(_*_,_year_=_1_,_)`,
  "@misc\{*,_%_a_note\n__crossref_=_\{v},\n__ids_=_\{_old*_,__,_a_b,_@book_(}\n_}",
  `@_string_{_j_=_"New *"_}`,
  `@preamble_{_"a b"_#_j_}`,
  "@comment_\{_@book\{v}\n_@_book_\{*}_}",
  "_%_%_@_book_\{_*_,_title_=_\"a\n@b\"_,\n_note_=_%\n_\"see @book\{v}\"_}",
  "_%_book\{_*_,\n_year_=_1_}",
  `a_note_@book{*}`,
  `an_open_{_brace`,
]

const broken_items: List<Text> = [
  `@book{*_1973,_year_=_1}`,
  `@book{*,_book_title_=_1}`,
  `@book{_year_=_1}`,
  `@book_*_,_year_=_1}`,
  `@book{*,_year_=_1,_`,
  `@book{*}_}_year_=_j_,`,
  `@book{*}_,_year_=`,
  `@book{*,_note_=_1}_b_}`,
  `@book{*}_a_@emmy_}`,
  `@book(*,_year_=_1)_}_)`,
]

const items = sound_items + broken_items

type Item = Int where 0 <= it < items.size
type SoundItem = Int where 0 <= it < sound_items.size
type OddSpace = Int where 0 <= it < odd_spaces.size

// These are used in turn, and none is a plain space.
type Spaces = List<OddSpace?> where it.size > 0

fn check_spacing(lines: [Text], spaces: Spaces) {
  var layout = `@string{j = "Old"} @book{v, title = {Volume}}`, keys: List<List<u8>> = ["v"]
  for key, line in lines {
    layout.add("\n_" + line.replace("*", "{key}"))
    keys += ["{key}".bytes, "old{key}".bytes]
  }

  keys += odd_spaces.map(space => "a{space}b".into_bytes())
  var pasted = ""
  for at, part in layout.split('_').list() {
    if at > 0 {
      pasted.add(spaces[at % spaces.size].map(odd => odd_spaces[odd]) else " ")
    }

    pasted.add(part)
  }

  expect extract(pasted, keys, :as_written) == extract(layout.replace("_", " "), keys, :as_written)
}

test "odd spaces for plain ones change no answer" (drawn: List<Item>, spaces: Spaces) {
  check_spacing(drawn.map(item => items[item]), spaces)
}

test "each odd space changes no answer in every two items" {
  space = each(0..odd_spaces.size)
  for first in items {
    for second in items { check_spacing([first, second], [space]) }
  }
}

test "odd spaces change no answer after a cut value" (drawn: List<SoundItem>, spaces: Spaces) {
  for cut in [`@book{*,_title_=_{Cut sho`, `@book{*,_title_=_"Cut sho`] {
    check_spacing(["{cut}"] + drawn.map(item => sound_items[item]), spaces)
  }
}

test "a value keeps its odd spaces" {
  space = each(odd_spaces)
  value = "{space}a{space}{space}b {space}"
  text = "@string\{s = \"{value}\"} @preamble\{s} @misc\{k, note = s, author = \{{value}}}"
  result = extract(text, ["k"], :as_written)
  expect result.records[0].fields.values() == [value, value]
  expect result.bibliography.starts_with("@preamble\{\{{value}}}")
  expect extract(result.bibliography, ["k"], :as_written) == result
}

test "an odd space isn't a plain one in a crossref, an author or a listed name's match" {
  text = [
    `@book{v, year = 1}`,
    "@misc\{a, crossref = \{v\u{a0}}}",
    "@misc\{b, author = \{J.\u{a0}Tate}, title = \{On de\u{a0}Rham Forms}}",
  ].join("\n")

  result = extract(text, ["a", "b"], :sentence_case, ["de Rham"])
  expect messages_of(result) == ["a is broken: line 2: it inherits from v\u{a0}, which is missing"]
  expect result.mistakes == []
  expect result.records[0].fields["title"] == "On de\u{a0}rham forms"
  expect parts_of(result.records[0].authors) == ["||J.\u{a0}Tate|"]
}

test "an odd space doesn't make a line of a value begin an entry" {
  space = each(odd_spaces)
  for line in ["{space}@book\{a}", " {space} @book(a)", "@{space}book\{a}", "@book{space}\{a}"] {
    for value in ["\{see\n{line}}", "\"see\n{line}\"", "\{} # % \{\n\{see\n{line}} % }\n"] {
      entry = "@misc\{k, note = {value}, % a = \"\n abstract = {value}}\n"
      text = "@book\{a}\n{space}{entry}%{entry}@comment\{\n{space}@book\{b}}"
      result = extract(text, ["k", "a", "b"], :as_written)
      expect result.reports == [] and result.mistakes == []
      note = "see {line.trim()}"
      expect result.records[0].fields.values() == [note, note]
    }
  }
}

test "a later mistake doesn't close a value that's cut short, and hide the entries between" {
  cut = each(`@book{*,_title_=_{Cut sho`, `@book{*,_title_=_"Cut sho`)
  later = each(`@book{*,_note_=_{a}},_year_=_1}`, `@book(*,_note_=_"a")`, `a_5"_disk`)
  check_spacing([cut, `@book{*}`, later], [0])
}

test "beyond ASCII, only an odd space ends a key" {
  for code in 0x80..0x3100 {
    c = Char.of(u32(code)) else panic("the surrogates come later")
    key = "a{c}b"
    expect extract("@misc\{{key}}", [key.bytes], :as_written).records.is_empty()
      == odd_spaces.has("{c}")
  }
}
