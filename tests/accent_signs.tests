// A plain space after an accent sign makes no difference, except that it's kept.

import /bibreader { extract }
import /src/capitals { Style }
import /src/people { People, split }
import ./helpers { parts_of, title_of }

test "a listed name matches with a space after its accent" {
  expect title_of(`On R\' enyi Entropy`, :sentence_case, [`R\'enyi`]) == `On {R\' enyi} entropy`
}

test "an author's name isn't split at the space after an accent sign" {
  list = `Henri Poincar\' e and Andr\' e Weil and J. Hern\' andez`
  record = extract("@misc\{k, author = \{{list}}}", ["k"], :sentence_case).records[0]
  expect record.fields["author"] == list
  expect parts_of(record.authors) == [`Henri||Poincar\' e|`, `Andr\' e||Weil|`, `J.||Hern\' andez|`]
}

const accents: List<Text> = [`\'`, "\\`", `\^`, `\"`, `\~`, `\=`, `\.`]

// Each * is the place of an accent. None begins with a plain space, which would then follow one.
const scraps: List<Text> = [
  "*",
  "e ",
  "Ek",
  "de",
  `{e}`,
  `{*E}`,
  `\i `,
  `\O `,
  `$x$`,
  "-",
  ", ",
  ": ",
  "~",
  `\ `,
  "andez",
]

type Scrap = Int where 0 <= it < scraps.size
type Scraps = List<Scrap> where it.size <= 5

fn text_of(typed: Scraps) -> Text { typed.map(scrap => scraps[scrap]).join("") }

// `name` is listed, and `text` is both a title and a list of authors.
fn check_spacing(text: Str, name: Str, accent: Str) {
  spaced = "{accent} "
  for style in Style.all {
    expected = title_of(text.replace("*", accent), style, [name.replace("*", accent).bytes])
    for (in_title, in_list) in [(spaced[..], accent), (accent, spaced[..])] {
      result = title_of(text.replace("*", in_title), style, [name.replace("*", in_list).bytes])
      expect result == expected.replace(accent, in_title)
    }
  }

  expect unspaced_parts(text.replace("*", spaced), accent)
    == unspaced_parts(text.replace("*", accent), accent)
}

fn unspaced_parts(list: Str, accent: Str) -> List<Text>? {
  parts_of(try split(list)).map(parts => parts.replace("{accent} ", accent))
}

test "an accent's space changes no answer" (before: Scraps, name: Scraps, after: Scraps) {
  for accent in accents {
    check_spacing("{text_of(before)}({text_of(name)}){text_of(after)}.", text_of(name), accent)
  }
}

test "an accent's space changes no case, match or split between every two scraps" {
  accent = each(accents)
  for before in scraps {
    for after in scraps {
      word = "{before}*{after}n"
      for name in [word, "Other"] { check_spacing("Jo {word} Doe", name, accent) }
    }
  }
}

test "the word 'and' separates people even after an accent sign" {
  accent = each(accents)
  for gap in ["and ", "AND~", `and\ `] {
    expect split("Jo{accent} {gap}Ek").map(parts_of) == ["||Jo{accent}|", "||Ek|"]
  }
}

test "a space after a sign that isn't an accent parts the words of a name" {
  word = each(`Jo\&`, `Jo\\'`, "Jo'", "J.", `Jo{\'}`, `Jo\'{}`)
  expect split("{word} de Ek").map(parts_of) == ["{word}|de|Ek|"]
}
