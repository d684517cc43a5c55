fn first_entry(text: Str) -> Entry {
  source = parse(text)
  :sound(entry) = source.definitions[0].body else panic("{source.mistakes}")
  entry
}

fn first_title(text: Str) -> Text { first_entry(text).fields["title"] }

fn Source.sound_keys(self) -> List<Text> {
  @definitions.filter(found => found.body is :sound(_)).map(found => found.key)
}

test "an entry has a line, a kind, a key and fields" {
  source =
    parse("Notes\n" + `@Article{Wiles95, TITLE = {Modular}, pages = "443--551", year = 1995,}`)
  fields: Fields = Map.of_pairs([("title", "Modular"), ("pages", "443--551"), ("year", "1995")])
  body = Body.sound(Entry { line: 2, kind: "article", fields })
  expect source.definitions == [Definition { key: "Wiles95", line: 2, body }]
}

test "braces nest, and hide quotes and commas" {
  expect first_title(`@book{k, title = {a {b {c}, "d"} e}}`) == `a {b {c}, "d"} e`
  expect first_title(`@book{k, title = "G{\"o}del, 100\% @ home"}`) == `G{\"o}del, 100\% @ home`
  expect first_title(`@book(k, title = {(a)})`) == "(a)"
}

test "braces may nest to any depth" {
  nested = `{`.repeat(100_000) + `}`.repeat(100_000)
  expect first_title(`@book{k, title = "` + nested + `"}`) == nested
}

test "white space in a value is collapsed" {
  expect first_title("@book\{k, title = \{ a\r\n\t b }}") == "a b"
}

test "an entry may have no fields, or the same field twice" {
  expect first_entry(each(`@misc{k}`, `@misc{k,}`, `@ misc ( k )`)).fields.is_empty()
  expect first_title(`@misc{k, title = {a},, Title = "a"}`) == "a"
}

test "a percent sign outside a value comments out the rest of its line" {
  text = "% @misc\{old, title = 1}\n@misc\{k, % title = 2,\n title = 3 % three\n}"
  expect first_title(text) == "3"
}

test "a mistake breaks just its own entry" {
  (text, fault) = each(
    (`@misc bad, title = {a}}`, Fault.missing_opener),
    (`@{bad, title = {a}}`, Fault.missing_opener),
    (`@misc{bad, author = {@{after{}, crossref = {after}}`, Fault.unclosed_value),
    (`@misc{bad, year = 1 note = {cite as @misc{after, year = 2}}}`, Fault.missing_comma),
    (`@misc{bad title = {a}}`, Fault.missing_comma),
    (`@misc{bad, title = {a} year = 1}`, Fault.missing_comma),
    (`@misc{bad, = {a}}`, Fault.missing_field_name),
    (`@misc{bad, title {a}}`, Fault.missing_equals("title")),
    (`@misc{bad, title = , year = 1}`, Fault.missing_value),
    (`@misc{bad, title = {{{a}, year = 1}`, Fault.unclosed_value),
    (`@misc{bad, title = "a, year = 1}`, Fault.unclosed_value),
    (`@misc{bad, title = {{a}, year = 1}`, Fault.unclosed_entry),
    (`@misc{bad, title = {a},`, Fault.unclosed_entry),
    (`@misc{bad, title = {a}}, year = 1}`, Fault.closed_early),
    (`@misc{bad, title = {a}, title = {b}}`, Fault.repeated_field("title")),
  )

  source = parse("@misc\{before}\n{text}\n  @misc\{after, title = \"b\"}}}")
  mistake = Mistake { line: 2, fault }
  expect source.sound_keys() == ["before", "after"]
  expect source.definitions[1] == Definition { key: "bad", line: 2, body: :broken(mistake) }
  expect source.mistakes == [mistake]
}

test "reading goes on at an entry on the same line" {
  broken = each(`@misc{bad, title = {{a}} `, `@misc{bad, title = }`, `@ `, `@misc{`)
  expect parse(broken + `@misc{after}`).sound_keys() == ["after"]
}

test "a mistake has the number of its own line" {
  source = parse("\r\n@misc\{k,\r\n title = \{a\r\nb}\r\n year = 1}")
  expect source.mistakes == [Mistake { line: 5, fault: :missing_comma }]
}

test "a carriage return alone ends a line" {
  expect parse("@misc\{a}\r\r@misc\{k, title}").mistakes
    == [Mistake { line: 3, fault: :missing_equals("title") }]
}

test "an entry without a key defines nothing" {
  source = parse(each(`@misc{title = {a}}`, `@misc{, title = {a}}`, `@misc{}`))
  expect source == Source { mistakes: [Mistake { line: 1, fault: :missing_key }] }
}

test "a Latin-1 byte breaks an entry, and is harmless between entries" {
  e_acute: [u8; 1] = [0xe9]
  source = parse(concat([e_acute, "\n@misc\{bad, title = \"", e_acute, "\"}\n@misc\{good}"]))
  expect source.sound_keys() == ["good"]
  expect source.mistakes == [Mistake { line: 2, fault: :not_utf8 }]
}

test "comments and free text are skipped" {
  comment = each(
    "\u{feff}",
    "Kept by emmy@example.org (Emmy)\n",
    `@Comment{not {this} @misc{hidden}}`,
    "@comment about the next one\n",
    "@comment\{never closed\n",
    "% an old Mac's line\r",
  )

  source = parse(comment + `@misc{k}`)
  expect source.sound_keys() == ["k"] and source.mistakes.is_empty()
}

test "free text after an entry isn't taken for a lost field" {
  text =
    each("Algebra\n=======", "JAMS = the journal", ",", "TODO = sort, later", "it = may do", "}}")
  expect parse("@misc\{k}\n" + text).mistakes == []
  expect parse("@misc\{k,}\n year = 1}").mistakes == [Mistake { line: 1, fault: :closed_early }]
}

test "an entry inside a note's quotes is read, and a stray brace breaks it" {
  text = `@misc{a} see # "% {` + "\n" + `also @misc{b} @misc{c, year = 19}95} @misc{d}`
  expect parse(text).sound_keys() == ["a", "b", "d"]
}

test "strings are expanded and joined, whatever the case of their names" {
  strings = `@String{AMS = "Amer. Math. Soc."} @string(j = {J. }) @string{jams = J # ams,}`
  expect first_title(strings + `@misc{k, title = Jams # { } # 7}`) == "J. Amer. Math. Soc. 7"
  expect first_title(strings + `@misc{k, title = {jams # j}}`) == "jams # j"
}

test "months are predefined, and a file may define its own" {
  expect first_title(`@misc{k, title = jan # "--" # DEC}`) == "January--December"
  expect first_title(`@string{jan = "Januar"} @misc{k, title = jan}`) == "Januar"
}

test "an entry uses the latest definition above it" {
  text = `@string{s = "a"} @string{s = s # "b"} @misc{k, title = s} @string{s = "c"}`
  expect first_title(text) == "ab"
}

test "an entry is broken if its string is undefined or broken" {
  above = each("", `@string{s = s}`, `@string{s = "old"} @string{s = "new}`, `@string{s = "a" "b"}`)
  source = parse(above + "\n" + `@misc{k, title = s} @string{s = "late"} @misc{other}`)
  expect source.definitions[0].body == :broken(Mistake { line: 2, fault: :undefined_string("s") })
  expect source.sound_keys() == ["other"]
}

test "preambles are kept, with their strings expanded" {
  source = parse(`@string{z = "\def\Z{Z}"} @preamble{z # " \def\Q{Q}"}`)
  expect source.preambles == [`\def\Z{Z} \def\Q{Q}`]
}
