import /tests/characters { hyphens, odd_spaces }

test "sentence case" {
  (title, expected) = each(
    ("", ""),
    ("the THEORY Of A Half-Plane", "The theory of A half-plane"),
    ("Knots In 3D Space", "Knots in 3D space"),
    ("Knots: an Introduction? yes", "Knots: An introduction? Yes"),
    ("Knots. Links vs. braids", "Knots. Links vs. braids"),
    ("p-Adic K-Theory of K3 Surfaces, Part I", "p-adic K-theory of K3 surfaces, part I"),
    ("étale Über (Élan)", "Étale über (élan)"),
    (`On {B}anach Spaces and {Fermat's Last} Word`, `On {B}anach spaces and {Fermat's Last} word`),
    (`$p$-Adic Forms On $GL_N: X$ Only`, `$p$-adic forms on $GL_N: X$ only`),
    (`\"uber \LaTeX\ And {\"O}L`, `\"Uber \LaTeX\ and {\"O}l`),
    (`From $5 To $X$`, `From $5 To $X$`),
  )

  expect recapitalize(title, :sentence_case) == expected
}

test "title case" {
  (title, expected) = each(
    ("a theory Of The half-plane", "A Theory of the Half-Plane"),
    ("knots: an art to believe in", "Knots: An Art to Believe In"),
    ("PDEs in OR (and fermat's work)", "PDEs in OR (and Fermat's Work)"),
    ("on de Rham and De Giorgi", "On de Rham and De Giorgi"),
    ("sets of n points", "Sets of n Points"),
    (`{mod} $p$ forms on \(x\)s and {e}books`, `{mod} $p$ Forms on \(x\)s and {e}books`),
    (`na{\"i}ve \'etale erd\H os pe\~na`, `Na{\"i}ve \'Etale Erd\H os Pe\~na`),
  )

  expect recapitalize(title, :title_case) == expected
}

test "a capital A that stands alone is kept, and a small one is raised at an opening" {
  weyl = "Weyl Groups of Type A and Their Representations"
  expect recapitalize(weyl, :title_case) == weyl
  expect recapitalize(weyl, :sentence_case) == "Weyl groups of type A and their representations"

  note = "a Note On A Theorem: a Survey of a Field"
  expect recapitalize(note, :sentence_case) == "A note on A theorem: A survey of a field"
  expect recapitalize(note, :title_case) == "A Note on A Theorem: A Survey of a Field"
  expect recapitalize("Why? a knot! a link", :sentence_case) == "Why? A knot! A link"
}

test "the article is raised before a no-break space or one of TeX's" {
  expect recapitalize("a\u{a0}note: a\\ survey", :sentence_case) == "A\u{a0}note: A\\ survey"
}

test "Unicode's hyphens and thin spaces end a word" {
  (title, in_sentence, in_title) = each(
    ("Algebraic K\u{2010}theory", "Algebraic K\u{2010}theory", "Algebraic K\u{2010}Theory"),
    (
      "On p\u{2010}adic L\u{2011}Functions",
      "On p\u{2010}adic L\u{2011}functions",
      "On p\u{2010}Adic L\u{2011}Functions",
    ),
    (
      "Type\u{2009}II\u{2212}Factors",
      "Type\u{2009}II\u{2212}factors",
      "Type\u{2009}II\u{2212}Factors",
    ),
    ("Part\u{2009}II", "Part\u{2009}II", "Part\u{2009}II"),
  )

  expect recapitalize(title, :sentence_case) == in_sentence
  expect recapitalize(title, :title_case) == in_title
}

test "a group that prints no letter doesn't take a word's capital" {
  (title, in_sentence) = each(
    (
      `{\textquotedblleft}Quantum{\textquotedblright} Groups`,
      `{\textquotedblleft}Quantum{\textquotedblright} groups`,
    ),
    (
      `On {\textquotedblleft}K-Theory{\textquotedblright}`,
      `On {\textquotedblleft}K-theory{\textquotedblright}`,
    ),
    (`{\noopsort{a}}The Theory`, `{\noopsort{a}}The theory`),
    (`{\O}rsted Groups`, `{\O}rsted groups`),
  )

  expect recapitalize(title, :sentence_case) == in_sentence
  expect recapitalize(title, :title_case) == title
}

test "the word after a colon is raised through a letterless group" {
  title = `Erratum: {\textquoteleft}on Knots{\textquoteright}`
  expect recapitalize(title, :sentence_case) == `Erratum: {\textquoteleft}On knots{\textquoteright}`
  expect recapitalize(title, :title_case) == `Erratum: {\textquoteleft}On Knots{\textquoteright}`
}

test "a space after an accent sign doesn't end a word" {
  (title, style, expected) = each(
    (`The Schr\" odinger equation`, Style.title_case, `The Schr\" odinger Equation`),
    (`On R\' enyi Entropy`, Style.title_case, `On R\' enyi Entropy`),
    (`On R\' enyi Entropy`, Style.sentence_case, `On r\' enyi entropy`),
    (`Rings \& modules`, Style.title_case, `Rings \& Modules`),
    (`Rings\\' modules`, Style.title_case, `Rings\\' Modules`),
    ("Rings\\'\u{a0}modules", Style.title_case, "Rings\\'\u{a0}Modules"),
  )

  expect recapitalize(title, style) == expected
}

test "a word of one letter is kept when a formula is attached to it" {
  expect recapitalize(`On C$^\ast$-Algebras of Type B$_n$`, :sentence_case)
    == `On C$^\ast$-algebras of type B$_n$`

  expect recapitalize(`on p$^n$ roots`, :title_case) == `On p$^n$ Roots`
}

test "sentence case lowers the letters that follow a formula" {
  expect recapitalize(`The $N$TH Root of Type B$_n$`, :sentence_case)
    == `The $N$th root of type B$_n$`
}

test "Roman numerals are left as written, and words that resemble them aren't" {
  mixed = "The MIX Machine, XL and the Xi Function, ii"
  (title, style, expected) = each(
    (`Théorie de {H}odge. III`, Style.sentence_case, `Théorie de {H}odge. III`),
    ("Graph Minors, XIV", Style.sentence_case, "Graph minors, XIV"),
    ("Minimal Models: II-IV (Part VI)", Style.sentence_case, "Minimal models: II-IV (part VI)"),
    (
      `Factors of Type II$_1$ and III$_\lambda$`,
      Style.sentence_case,
      `Factors of type II$_1$ and III$_\lambda$`,
    ),
    (mixed, Style.title_case, mixed),
    (mixed, Style.sentence_case, "The mix machine, xl and the xi function, ii"),
  )

  expect recapitalize(title, style) == expected
}

test "a sign that has a case is kept inside a numeral, and lowered inside another word" {
  expect recapitalize("On IⅣI and AⅣB", :sentence_case) == "On IⅣI and aⅳb"
}

test "a space after \\begin and \\end doesn't expose a formula" {
  expect recapitalize(`On \begin {math}AB = BA\end {math} In Rings`, :sentence_case)
    == `On \begin {math}AB = BA\end {math} in rings`
}

test "two stray marks don't cancel out and expose the formula between them" {
  title = each(`On \url{a$} and $AB$ and \url{b$}`, `On \]0, 1] and \[AB\] and [0, 1\[`)
  expect recapitalize(title, :sentence_case) == title
}

table Wrapper    | opener: Str     | closer: Str {
  group          | `{`             | `}`
  dollars        | `$`             | `$`
  double_dollars | `$$`            | `$$`
  parentheses    | `\(`            | `\)`
  brackets       | `\[`            | `\]`
  environment    | `\begin{math}`  | `\end{math}`
  spaced         | `\begin {math}` | `\end {math}`
  half_spaced    | `\begin{math}`  | `\end {math}`
}

table Filler | source: Str {
  small      | "word"
  capital    | "ÜBER"
  minor      | " The "
  space      | " "
  colon      | ": "
  dollar     | `\$`
  line_break | `\\`
  nested     | `\text{if $X$}`
}

data Piece { wrapper: Wrapper?, first: Filler, more: List<Filler> }

// This knows where the formulas are from having built them, and not by counting marks.
test "whatever was wrapped comes through unchanged" (pieces: List<Piece>, style: Style) {
  texts = pieces.map(piece => {
    inside = piece.first.source + piece.more.map(filler => filler.source).join("")
    if piece.wrapper is some(wrapper) { wrapper.opener + inside + wrapper.closer } else { inside }
  })

  result = recapitalize("first " + texts.join(""), style)
  expect result.starts_with(if style == :as_written { "first " } else { "First " })
  var at = "first ".size
  for index, text in texts {
    if pieces[index].wrapper is not none { expect result.slice(at, at + text.size) == text }
    at += text.size
  }
}

const strays: List<Text> = [
  `\(`,
  `\)`,
  `\[`,
  `\]`,
  `\begin{math}`,
  `\end{math}`,
  `\url{$}`,
  `{$$}`,
  `{a{$}}`,
  `\{}`,
  `{\}`,
]

test "no two stray marks expose what's wrapped between them" (wrapper: Wrapper, inside: Filler) {
  wrapped = "{wrapper.opener}aB {inside.source} cD{wrapper.closer}"
  for first in strays {
    for second in strays {
      for style in Style.all {
        expect recapitalize("On {first} {wrapped} {second}", style).contains(wrapped)
      }
    }
  }
}

const word_breaks: List<Text> = odd_spaces + hyphens + [" ", "~", "/"]
const punctuation: List<(Text, Text)> = [("", ""), ("(", ")"), ("", ","), ("", "."), ("", ":")]

const neighbors: List<Text> = [
  "Word",
  "of",
  "A",
  "a",
  "II",
  "Knots:",
  "Why?",
  "Yes!",
  "vs.",
  `$x$`,
  `{Lie}`,
  `\TeX{}`,
]

type WordBreak = Int where 0 <= it < word_breaks.size
type Punctuation = Int where 0 <= it < punctuation.size
type Neighbor = Int where 0 <= it < neighbors.size
type Neighbors = List<(Neighbor, WordBreak)> where it.size <= 3

// A title with a gap for one word.
data Setting { before: Neighbors, around: Punctuation, after: Neighbors }

// Returns what the word comes out as.
fn Setting.recapitalized(self, word: Str, style: Style) -> Text {
  (opener, closer) = punctuation[@around]
  head = @before.map(((other, gap)) => neighbors[other] + word_breaks[gap]).join("") + opener
  tail = closer + @after.map(((other, gap)) => word_breaks[gap] + neighbors[other]).join("")
  result = recapitalize(head + word + tail, style)
  result[head.size..result.size - tail.size]
}

test "a word of one letter is never lowered, wherever it stands" (setting: Setting, style: Style) {
  for letter in "ABCDEFGHIJKLMNOPQRSTUVWXYZÀΓ".chars {
    for word in ["{letter}", "{letter}3", "3{letter}", "{letter}$_1$", "\\'{letter}"] {
      expect setting.recapitalized(word, style) == word
    }
  }
}

test "a formula's letters don't add to a word of one letter" (setting: Setting, inside: Filler) {
  for wrapper in Wrapper.all.filter(wrapper => wrapper != :group) {
    formula = "{wrapper.opener}a {inside.source}{wrapper.closer}"
    for word in ["A{formula}", "{formula}B", "p{formula}", "a{formula}", "C\{{formula}}"] {
      for style in Style.all { expect setting.recapitalized(word, style) == word }
    }
  }
}

test "a small a at an opening is raised just when a space follows it" (setting: Setting) {
  spaces: List<Text> = odd_spaces + [" ", "~", `\ `]
  head = setting.before.map(((other, gap)) => neighbors[other] + word_breaks[gap]).join("")
  for opening in ["", "{head}: ", "{head}? ", "{head}! "] {
    for gap in word_breaks + spaces {
      for style in [Style.sentence_case, Style.title_case] {
        result = recapitalize("{opening}a{gap}note", style)
        expect result[opening.size] == if spaces.has(gap) { 'A' } else { 'a' }
      }
    }
  }
}

type RomanDigit = i | v | x

test "a Roman numeral is never changed, wherever it stands" (
  first: RomanDigit,
  more: List<RomanDigit>,
  setting: Setting,
  style: Style,
) {
  small = first.name + more.map(digit => digit.name).join("")
  for numeral in [small, small.upper_ascii()] {
    for word in [numeral, "{numeral}.2", "2{numeral}", "\{{numeral}}{numeral}"] {
      expect setting.recapitalized(word, style) == word
    }
  }
}

test "a formula's letters don't stop a word being a numeral" (setting: Setting, inside: Filler) {
  for wrapper in Wrapper.all.filter(wrapper => wrapper != :group) {
    formula = wrapper.opener + inside.source + wrapper.closer
    for word in ["XIV{formula}", "{formula}XIV", "x{formula}iv", "XIV\{{formula}}"] {
      for style in Style.all { expect setting.recapitalized(word, style) == word }
    }
  }
}

test "a letter other than I, V or X stops a word being a numeral, even in braces" {
  (word, expected) = each(
    ("XIVth", "xivth"),
    ("xI", "xi"),
    (`{M}IX`, `{M}ix`),
    (`$n${M}IX`, `$n${M}ix`),
    (`{$n$M}IX`, `{$n$M}ix`),
    (`\(n\)MIX`, `\(n\)mix`),
    (`\begin{math}n\end{math}MIX`, `\begin{math}n\end{math}mix`),
  )

  expect recapitalize("On {word}", :sentence_case) == "On {expected}"
}

const letterless_groups: List<Text> = [
  `{\textquotedblleft}`,
  `{\textquote}`,
  `{\textquoteRight }`,
  `{\noopsort{}}`,
  `{\noopsort {1973b}}`,
  `{\noopsort{A: {É}. \{$x$\}}}`,
  `{\noopsort{{\textquoteleft}a}}`,
]

// Each * is the place of a group.
const scraps: List<Text> = [
  "*",
  `{*}`,
  `{*K}`,
  `$*$`,
  `\\`,
  " ",
  "-",
  ": ",
  ". ",
  "a",
  "K",
  "II",
  "Of",
  "word",
]

type LetterlessGroup = Int where 0 <= it < letterless_groups.size
type Scrap = Int where 0 <= it < scraps.size

fn check_as_apostrophe(title: Str, group: Str) {
  for style in [Style.sentence_case, Style.title_case] {
    expect recapitalize(title.replace("*", group), style)
      == recapitalize(title.replace("*", "'"), style).replace("'", group)
  }
}

test "a letterless group acts as an apostrophe" (typed: List<Scrap>, group: LetterlessGroup) {
  check_as_apostrophe(typed.map(scrap => scraps[scrap]).join(""), letterless_groups[group])
}

test "a letterless group acts as an apostrophe between every two scraps, anywhere in a title" {
  group = each(letterless_groups)
  for before in scraps {
    for after in scraps {
      for setting in ["_ Knots", "On _ Knots", "On _"] {
        check_as_apostrophe(setting.replace("_", "{before}*{after}"), group)
      }
    }
  }
}

test "a command or group that isn't letterless begins its word" {
  markup = each(
    `{\textquot}`,
    `{\TextQuote}`,
    `{\textquote{A}}`,
    `{\textquoteleft A}`,
    `{\textquoteleft\textquoteleft}`,
    `{A\textquoteleft}`,
    `\textquoteleft{}`,
    `\{\textquoteleft\}`,
    `{\noopsort}`,
    `{\noopsort a}`,
    `{\noopsorts{a}}`,
    `{\noopsort{a}B}`,
    `{\noopsort{a}{B}}`,
  )

  expect recapitalize("{markup}Word", :sentence_case) == "{markup}word"
}

// What each style makes of a word in the middle of a title.
table Sample      | source: Str | in_sentence: Str | in_title: Str | raised: Str {
  small           | "knots"     | "knots"          | "Knots"       | "Knots"
  capital         | "Élan"      | "élan"           | "Élan"        | "Élan"
  acronym         | "PDEs"      | "pdes"           | "PDEs"        | "PDEs"
  minor           | "of"        | "of"             | "of"          | "Of"
  raised_minor    | "The"       | "the"            | "the"         | "The"
  minor_acronym   | "OR"        | "or"             | "OR"          | "OR"
  particle        | "von"       | "von"            | "von"         | "Von"
  raised_particle | "De"        | "de"             | "De"          | "De"
  possessive      | "abel's"    | "abel's"         | "Abel's"      | "Abel's"
  symbol          | "p"         | "p"              | "p"           | "p"
  numeral         | "iv"        | "iv"             | "iv"          | "iv"
  braced          | `{e}Book`   | `{e}book`        | `{e}Book`     | `{e}Book`
}

table Ending  | source: Str {
  nothing     | ""
  comma       | ","
  full_stop   | "."
  colon       | ":"
  question    | "?"
  exclamation | "!"
}

// `previous` is none for the first word.
fn Sample.expected(self, previous: Ending?, is_last: Bool, style: Style) -> Text {
  if style == :as_written { return @source }
  middle = if style == :sentence_case {
    @in_sentence
  } else if is_last and self is :minor | :raised_minor {
    @raised
  } else {
    @in_title
  }

  initial = match previous {
    some(:nothing | :comma) => middle
    some(:full_stop) => @source
    else => @raised
  }

  Text.from_chars(initial.char_list()[..1] + middle.char_list()[1..])
}

test "each word comes out as its place and the style say" (
  words: List<(Sample, Ending, WordBreak)>,
  style: Style,
) {
  var title = "", expected = "", previous: Ending? = none
  for at, (word, ending, gap) in words {
    tail = ending.source + word_breaks[gap]
    title.add(word.source + tail)
    expected.add(word.expected(previous, at == words.size - 1, style) + tail)
    previous = ending
  }

  expect recapitalize(title, style) == expected
}

test "no character's other case is a brace or a line end" {
  set_time_limit(120s)
  for code in 0..0x110000 {
    c = Char.of(u32(code)) else continue
    expect Change.lower.apply(c) == unicode.lower_char(c)
    expect Change.raise.apply(c) == unicode.title_char(c)
  }
}
