fn title_of(text: Str) -> Text { parse(text).entries[0].fields["title"] }

test "an entry has a line, a kind, a key and fields" {
  source =
    parse("Notes\n" + `@Article{Wiles95, TITLE = {Modular}, pages = "443--551", year = 1995,}`)
  fields: Fields = Map.of_pairs([("title", "Modular"), ("pages", "443--551"), ("year", "1995")])
  expect source.entries == [Entry { line: 2, kind: "article", key: "Wiles95", fields }]
}

test "braces nest, and hide quotes and commas" {
  expect title_of(`@book{k, title = {a {b {c}, "d"} e}}`) == `a {b {c}, "d"} e`
  expect title_of(`@book{k, title = "G{\"o}del, 100\% @ home"}`) == `G{\"o}del, 100\% @ home`
  expect title_of(`@book(k, title = {(a)})`) == "(a)"
}

test "braces may nest to any depth" {
  nested = `{`.repeat(100_000) + `}`.repeat(100_000)
  expect title_of(`@book{k, title = "` + nested + `"}`) == nested
}

test "white space in a value is collapsed" {
  expect title_of("@book\{k, title = \{ a\r\n\t b }}") == "a b"
}

test "an entry may have no fields, or the same field twice" {
  expect parse(each(`@misc{k}`, `@misc{k,}`, `@misc ( k )`)).entries[0].fields.is_empty()
  expect title_of(`@misc{k, title = {a},, Title = "a"}`) == "a"
}

test "a percent sign outside a value comments out the rest of its line" {
  text = "% @misc\{old, title = 1}\n@misc\{k, % title = 2,\n title = 3 % three\n}"
  expect title_of(text) == "3"
}
