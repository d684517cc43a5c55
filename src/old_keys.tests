fn keys_in(ids: Str) -> List<List<u8>> {
  old_keys_of(Entry { line: 1, kind: "misc", fields: Map.of_pairs([("ids", "{ids}")]) }).keys()
}

test "commas separate old keys, and white space and empty ones are skipped" {
  expect keys_in(" a ,, b,c,") == ["a", "b", "c"]
  expect keys_in(each("", ",", ", ,")) == []
}

test "an old key is given once, whatever its ASCII case" {
  expect keys_in("MR1, mr1, Öre, öre") == ["mr1", "Öre", "öre"]
}

test "an old key that couldn't be written as a key is skipped" {
  unfit = each("Serre 1973", "a=b", `{b}`, `G{\"o}del`, `{b, c}`, "%b", "@book(b", "@1(")
  expect keys_in("a, {unfit}, z") == ["a", "z"]
}

test "punctuation that a key may have may be in an old key" {
  key = each("a%b", "@", "@book", "@(b", "a@book(b)", `"b"`, "#", "*", `\b`)
  expect keys_in(key) == [key.bytes]
}
