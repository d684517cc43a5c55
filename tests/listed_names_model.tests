// Compares the bracing of names with a plain model. The model works on the tokens that a title was
// made from, tries every stretch of them, and calls none of the library's code.

import /bibreader { extract }
import /src/capitals { Style }
import ./helpers { title_of }

table Token     | source: Str | compared: Str | may_touch: Bool | has_formula: Bool {
  small         | "a"         | "a"           | false           | false
  capital       | "É"         | "É"           | false           | false
  digit         | "2"         | "2"           | false           | false
  space         | " "         | " "           | true            | false
  tie           | "~"         | " "           | true            | false
  hyphen        | "-"         | "-"           | true            | false
  colon         | ":"         | ":"           | true            | false
  group         | `{a}`       | "a"           | false           | false
  long_group    | `{{a}~É}`   | "a É"         | false           | false
  empty_group   | `{}`        | ""            | false           | false
  spaced_accent | `\H O`      | `\HO`         | false           | false
  braced_accent | `\H{O}`     | `\HO`         | false           | false
  accent_group  | `{\H O}`    | `\HO`         | false           | false
  tilde_accent  | `\~a`       | `\~a`         | false           | false
  spaced_tilde  | `\~ a`      | `\~a`         | false           | false
  thin_space    | `\,`        | `\,`          | false           | false
  dollars       | `$a$`       | `$a$`         | true            | true
  parentheses   | `\(-a-\)`   | `\(-a-\)`     | true            | true
  formula_group | `{\(a\)}`   | `\(a\)`       | false           | true
}

fn source_of(tokens: [Token]) -> Text { tokens.map(token => token.source).join("") }

fn compared_of(tokens: [Token]) -> Text { tokens.map(token => token.compared).join("") }

fn collapsed(tokens: [Token]) -> List<Token> {
  var kept = List<Token>()
  for token in tokens {
    if token != :space or (kept.last() else :space) != :space { kept.push(token) }
  }

  if kept.last() == :space { _ = kept.pop() }
  kept
}

fn is_refused(name: [Token]) -> Bool {
  name.has(:dollars) or name.all(token => {
    token is :digit | :space | :tie | :hyphen | :colon | :empty_group | :thin_space
  })
}

fn is_match(title: [Token], start: Int, end: Int, names: [Text]) -> Bool {
  names.has(compared_of(title[start..end]))
    and not title[start..end].any(token => token.has_formula)
    and (start == 0 or title[start - 1].may_touch)
    and (end == title.size or title[end].may_touch)
}

fn in_braces(found: [Token]) -> Text {
  source = source_of(found)
  if source.starts_with(`\`) { return "\{\{{source}}}" }
  if found.size == 1 and source.starts_with(`{`) { source } else { "\{{source}}" }
}

// Returns the title in pieces, each with whether it's a match.
fn pieces_of(title: [Token], names: [Text]) -> List<(Text, Bool)> {
  var stretches = List<(Int, Int)>()
  for start in 0..title.size {
    for end in reverse start + 1..title.size + 1 {
      if is_match(title, start, end, names) { stretches.push((start, end)) }
    }
  }

  var pieces = List<(Text, Bool)>(), done = 0
  for (start, end) in stretches {
    if start < done { continue }
    pieces.push((source_of(title[done..start]), false))
    pieces.push((in_braces(title[start..end]), true))
    done = end
  }

  pieces + [(source_of(title[done..]), false)]
}

fn compare(title: [Token], names: [List<Token>], style: Style) {
  usable = names.filter(name => not is_refused(name)).map(name => compared_of(collapsed(name)))
  pieces = pieces_of(collapsed(title), usable)
  list = names.map(name => source_of(name).into_bytes())
  result = title_of(source_of(title), style, list)
  expect result == title_of(pieces.map(piece => piece.0).join(""), style, [])

  // No token changes its size with its case.
  var at = 0
  for (text, is_name) in pieces {
    if is_name { expect result.slice(at, at + text.size) == text }
    at += text.size
  }
}

type Word = List<Token> where it.size <= 2
type Words = List<(Word, Token?)> where it.size <= 8
type Length = Int where 1 <= it <= 6

// Names that are drawn freely would seldom match, so these are cut from the title.
test "any title agrees with the model" (words: Words, cuts: List<(u8, Length)>, style: Style) {
  title = words.flat_map(((word, gap)) => word + [gap else :space])
  names = cuts.map(((start, size)) => copy title[Int(start) % (title.size + 1)..].first_items(size))
  compare(title, names, style)
}

test "every three tokens agree with the model, when each part of them is listed" {
  set_time_limit(120s)
  first = each(Token.all)
  for second in Token.all {
    for third in Token.all {
      title: List<Token> = [first, second, third]
      parts: List<List<Token>> = [[first], [second], [third], [first, second], [second, third]]
      for name in parts + [title] { compare(title, [name], :sentence_case) }
      compare(title, parts, :title_case)
    }
  }
}
