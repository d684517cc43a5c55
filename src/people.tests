import /tests/helpers { parts_of }

fn parts_in(list: Str) -> List<Text> { parts_of(split(list) else panic("can't split {list}")) }

test "a name is split into its parts" {
  (name, parts) = each(
    ("Euclid", "||Euclid|"),
    ("Jean-Pierre Serre", "Jean-Pierre||Serre|"),
    ("D.~E. Knuth", "D. E.||Knuth|"),
    (`D.\ E.\ Knuth`, "D. E.||Knuth|"),
    (`D.\,E.\,Knuth`, "D. E.||Knuth|"),
    ("Mac Lane,Saunders", "Saunders||Mac Lane|"),
    ("Charles de la Vallée Poussin", "Charles|de la|Vallée Poussin|"),
    ("van der Waerden, B. L.", "B. L.|van der|Waerden|"),
    ("Lenstra, Jr., H. W.", "H. W.||Lenstra|Jr."),
    ("Jean d'Alembert", "Jean||d'Alembert|"),
    ("Émile à Borel", "Émile|à|Borel|"),
    (`{\'E}lie {\'e}t Cartan`, `{\'E}lie|{\'e}t|Cartan|`),
    (`\v{S}tefan Schwarz`, `\v{S}tefan||Schwarz|`),
    (`{\O}ystein Ore`, `{\O}ystein||Ore|`),
    (`Paul Erd\H os`, `Paul||Erd\H os|`),
    (`J. de la Pe\~na`, `J.|de la|Pe\~na|`),
    (`{de} {Wiley and Sons, Inc.}`, `{de}||{Wiley and Sons, Inc.}|`),
  )

  expect parts_in(name) == [parts]
}

test "braces around an accent's letter don't hide a particle" {
  expect parts_in("Thomas \{\\`\{a}} Kempis") == ["Thomas|\{\\`\{a}}|Kempis|"]
}

test "a list is split at the word 'and'" {
  expect parts_in("Hardy, G., AND Sandy Rand and Wright")
    == ["G.||Hardy|", "Sandy||Rand|", "||Wright|"]

  expect split("") == People {}
}

test "'and others' isn't a name" {
  expect parts_in("Hales and others") == ["||Hales|"]
  expect split("Hales and others")?.has_others == true
  expect split(`Hales and {others}`)?.has_others == false
}

test "a list that can't be split is refused" {
  expect split(each("A and", "and A", "A and and B", ", A", "A and ,", "A, B, C, D")) is none
}

test "however an accent is written, its letter's case says whether a word is a particle" {
  accent = each("`", "'", "^", `"`, "~", "=", ".", "u ", "v ", "H ", "c ")
  for letter in ["e", "E", `\i`, `\O`] {
    bare = "\\{accent}{letter}"
    braced = "\\{accent.trim()}\{{letter}}"
    for word in [bare, braced, "\{{bare}}", "\{{braced}}"] {
      expected = if letter == letter.lower_ascii() { "Jo|{word}|Doe|" } else { "Jo {word}||Doe|" }
      expect parts_in("Jo {word} Doe") == [expected]
    }
  }
}

test "a command that prints a letter splits as that letter does" {
  name = each("aa", "ae", "dh", "dj", "i", "j", "l", "o", "oe", "ss", "th")
  for (command, letter) in [("\\{name} ", "ø"), ("\\{name.upper_ascii()} ", "Ø")] {
    for head in ["", "S", "de", `\'`, `Erd\H o`, `S\\`] {
      for tail in ["a", "z", "an", "andau", "and-Ek", `and\~a`, "a{letter}b"] {
        for setting in ["*", "A. *", "* Ulam", "A. * Ulam", "*, A.", "de * Ek, *, * and * *"] {
          list = setting.replace("*", head + letter + tail)
          expect parts_in(list.replace(letter, command))
            == parts_in(list).map(parts => parts.replace(letter, command))
        }
      }
    }
  }
}

test "a gap after a command ends a word, unless it's a space between a letter's command and a to z" {
  word = each(`A\ll`, `A\Oe`, `A\relax`, `A\\l`, `A{\l}`, `A\l{}`, "Al")
  expect parts_in("{word} van Dam") == ["{word}|van|Dam|"]
  for rest in ["~van", `\ van`, `\,van`, " à", ` \"u`] {
    expect split("A\\l{rest} Dam")?.names.first()?.given == `A\l`
  }
}

test "the word 'and' is never joined to a command" {
  word = each("and", "aND", "AND")
  gap = each(" ", "~", `\ `, `\,`)
  expect parts_in("Pawe\\l {word}{gap}Ek") == [`||Pawe\l|`, "||Ek|"]
  expect split("Pawe\\l {word}") is none and split("Pawe\\l {word}, Ek") is none
}

table Word  | source: Str {
  plain     | "Emmy"
  initial   | "E."
  accented  | `Erd\H os`
  tilde     | `Pe\~na`
  letter    | `\L ojasiewicz`
  hides_and | `{Sons and, Co}`
  like_and  | "Andy"
}

type Particle = de | van | la
type Layout = given_first | surname_first | with_suffix

data Person { given: List<Word>, particles: List<Particle>, family: Word, layout: Layout }

fn Person.name(self) -> Name {
  Name {
    given: @given.map(word => word.source).join(" "),
    particle: @particles.map(word => word.name).join(" "),
    family: @family.source,
    suffix: if @layout == :with_suffix { "Jr." } else { "" },
  }
}

fn Person.source(self) -> Text {
  name = @name()
  match @layout {
    :given_first => "{name.given} {name.particle} {name.family}"
    :surname_first => "{name.particle} {name.family}, {name.given}"
    :with_suffix => "{name.particle} {name.family}, {name.suffix}, {name.given}"
  }
}

test "a list is split into the names that it was written from" (drawn: List<Person>) {
  // With no given name, a suffix can't be told from one.
  people = drawn.filter(person => person.layout != :with_suffix or not person.given.is_empty())
  expect split(people.map(person => person.source()).join(" and "))
    == People { names: people.map(person => person.name()) }
}
