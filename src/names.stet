// Splits a list of authors or editors into names, and each name into BibTeX's four parts.

import unicode

// In "van der Waerden, Jr., Bartel", these are "Bartel", "van der", "Waerden" and "Jr.". They keep
// their braces and TeX commands.
pub data Name { given: Text, particle: Text, family: Text, suffix: Text }

// `has_others` says that the list was cut short with "and others".
pub data People { names: List<Name> = [], has_others: Bool = false }

const accent_letters = ascii_set("bcdHkrtuv")
const command_letters = ascii_set_where(c => c is 'a'..='z' | 'A'..='Z')

// Returns none if a name is empty, or has too many commas to tell its parts apart.
pub fn split(list: Str) -> People? {
  var people = People {}
  if list.is_empty() { return people }
  tokens = tokens_of(list)
  for name in tokens.split_where(token => token.equals_no_case_ascii("and")) {
    if name is ["others"] {
      people.has_others = true
    } else {
      people.names.push(try parse_name(name))
    }
  }

  people
}

// Returns the words and commas. Nothing inside braces separates words.
fn tokens_of(list: Str) -> List<Str> {
  var tokens = List<Str>(), depth = 0, start = 0, at = 0
  while at < list.size {
    (size, is_separator) = next_unit(list.bytes[at..])
    if list[at] == '{' { depth += 1 } else if list[at] == '}' { depth -= 1 }
    if is_separator and depth == 0 {
      if at > start { tokens.push(list[start..at]) }
      if list[at] == ',' { tokens.push(",") }
      start = at + size
    }

    at += size
  }

  if start < list.size { tokens.push(list[start..]) }
  tokens
}

// Returns how many of the next bytes belong together, and whether they separate words.
fn next_unit(bytes: [u8]) -> (Size, Bool) {
  match bytes {
    [' ' | '~' | ',', ..] => (1, true)
    ['\\', ' ' | ',', ..] => (2, true)  // These are TeX's spaces, as in D.\,E.\ Knuth.
    ['\\', '~', ..] => (2, false)  // Pe\~na
    ['\\', letter, ' ', ..] if accent_letters.has(letter) => (3, false)  // Erd\H os
    else => (1, false)
  }
}

fn parse_name(tokens: [Str]) -> Name? {
  // People often put a comma before "and".
  last_word = try tokens.find_last_where(token => token != ",")
  match tokens[..last_word + 1].split_where(token => token == ",") {
    [words] => {
      surname_start = words.find_where(is_lower_case) else last_word
      name_of(words[..surname_start], words[surname_start..], [])
    }
    [surname, given] => name_of(given, surname, [])
    [surname, suffix, given] => name_of(given, surname, suffix)
    else => none
  }
}

fn name_of(given: [Str], surname: [Str], suffix: [Str]) -> Name? {
  if surname.is_empty() { return none }
  last_particle = surname[..surname.size - 1].find_last_where(is_lower_case)
  family_start = last_particle.map(at => at + 1) else 0
  Name {
    given: given.join(" "),
    particle: surname[..family_start].join(" "),
    family: surname[family_start..].join(" "),
    suffix: suffix.join(" "),
  }
}

// Whether the first letter that the word prints is in lower case. Braces hide a word's case, unless
// they begin with a command, as in {\'E}lie.
fn is_lower_case(word: Str) -> Bool {
  var rest = word
  while rest.next_char() is some(c) {
    if unicode.is_letter(c) { return unicode.is_lower(c) }
    if c == '{' and not rest.starts_with(`\`) { return false }
    if c == '\\' {
      command = rest[..rest.skip(0, command_letters)]
      if not is_letter_command(command) { rest = rest[command.size..].trim_prefix(`{`) }
    }
  }

  false
}

// These print a letter, whose case is that of their name.
fn is_letter_command(name: Str) -> Bool {
  name.lower_ascii() is "aa" | "ae" | "dh" | "dj" | "i" | "j" | "l" | "o" | "oe" | "ss" | "th"
}
