// A plain space after an accent sign makes no difference, except that it's kept.

import /bibreader { extract }
import /src/capitals { Style }
import /src/names { People }

fn title_of(typed: Str, style: Style, names: [List<u8>]) -> Text {
  extract("@misc\{k, title = \{{typed}}}", ["k"], style, names).records[0].fields["title"]
}

fn parts_of(people: People) -> List<Text> {
  people.names.map(name => "{name.given}|{name.particle}|{name.family}|{name.suffix}")
}

test "a listed name matches with a space after its accent" {
  expect title_of(`On R\' enyi Entropy`, :sentence_case, [`R\'enyi`]) == `On {R\' enyi} entropy`
}

test "an author's name isn't split there" {
  list = `Henri Poincar\' e and Andr\' e Weil and J. Hern\' andez`
  record = extract("@misc\{k, author = \{{list}}}", ["k"], :sentence_case).records[0]
  expect record.fields["author"] == list
  expect parts_of(record.authors) == [`Henri||Poincar\' e|`, `Andr\' e||Weil|`, `J.||Hern\' andez|`]
}
