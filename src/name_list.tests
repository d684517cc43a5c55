fn NameList.finds(self, compared: Str) -> Bool {
  var prefix = empty_prefix
  for c in compared.chars { prefix = @extended(prefix, c) else return false }
  @is_whole_name(prefix)
}

test "a name is compared without its braces, extra white space or the space after a command" {
  (name, compared) = each(
    (" New \t\r\n York ", "New York"),
    ("de~Rham", "de Rham"),
    (`Erd\H{o}s`, `Erd\Hos`),
    (`Erd\H  os`, `Erd\Hos`),
    (`Gau\ss{} map`, `Gau\ss map`),
    (`Gau\ss~map`, `Gau\ss map`),
    (`Pe\~na \& \{Co\}`, `Pe\~na \& \{Co\}`),
    (`a\\b c`, `a\\b c`),
  )

  expect NameList([name.bytes]).finds(compared)
}

type Letter = a | b
type Word = List<Letter> where 1 <= it.size <= 4

fn spelled(word: Word) -> Text { word.map(letter => letter.name).join("") }

test "a list finds just its names, whatever prefixes they share" (words: List<Word>, other: Word) {
  list = NameList(words.map(word => spelled(word).into_bytes()))
  expect words.all(word => list.finds(spelled(word)))
  expect list.finds(spelled(other)) == words.has(other)
}

test "a name is refused once if it isn't UTF-8, has no letter or has a $" {
  refused: List<List<u8>> = ["$L$", "42", "", " 42", ['G', 0xf6], `\$ sign`, "\u{301}", `{~}`]
  given = refused + ["Γ", "K3"] + refused.reversed()
  expect refused_among(given) == refused
  expect NameList(refused).is_empty()
  expect NameList(given).finds("Γ") and NameList(given).finds("K3")
}
