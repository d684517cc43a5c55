// Splits a list of authors or editors into names, and each name into BibTeX's four parts.

part people_proofs

import unicode
import ./people_rules {
  depth_at, is_lettered_accent_and_space, is_sound_list, is_sound_name, is_space_in_word,
  tokens_before, tokens_in, word_start,
}

// In "van der Waerden, Jr., Bartel", these are "Bartel", "van der", "Waerden" and "Jr.". They keep
// their braces and TeX commands.
pub data Name { given: Text, particle: Text, family: Text, suffix: Text }

// `has_others` says that the list was cut short with "and others".
pub data People { names: List<Name> = [], has_others: Bool = false }

const accent_letters = ascii_set("bcdHkrtuv")
const accent_signs = ascii_set("`'^\"~=.")
const command_letters = ascii_set_where(c => c is 'a'..='z' | 'A'..='Z')

pub fn split(list: Str) -> People? {
  claim (result is not none) == is_sound_list(list)

  var people = People {}
  if list.is_empty() { return people }
  tokens = tokens_of(list)
  names = tokens.split_where(token => token.equals_no_case_ascii("and"))
  proof same_names(tokens, tokens_in(list))
  for at, name in names {
    invariant every done in names[..at] { is_sound_name(done) }

    if name is ["others"] {
      people.has_others = true
    } else {
      people.names.push(try parse_name(name))
    }
  }

  people
}

// Returns the words and commas. Nothing inside braces separates words.
fn tokens_of(list: Str) -> List<Str> {
  claim result == tokens_in(list)

  var tokens = List<Str>(), depth = 0, start = 0, at = 0
  while at < list.size {
    invariant 0 <= at <= list.size and not is_inside_unit(list, at)
    invariant start == word_start(list, at) and tokens == tokens_before(list, at)
    invariant depth == depth_at(list, at)

    (size, is_separator) = next_unit(list.bytes[at..])
    if list[at] == '{' { depth += 1 } else if list[at] == '}' { depth -= 1 }
    if is_separator and depth == 0 and not continues_word(list, at) {
      if at > start { tokens.push(list[start..at]) }
      if list[at] == ',' { tokens.push(",") }
      start = at + size
    }

    at += size
  }

  if start < list.size { tokens.push(list[start..]) }
  tokens
}

// Returns how many of the next bytes belong together, and whether they separate words.
fn next_unit(bytes: [u8]) -> (Size, Bool) {
  match bytes {
    [' ' | '~' | ',', ..] => (1, true)
    ['\\', ' ' | ',', ..] => (2, true)  // These are TeX's spaces, as in D.\,E.\ Knuth.
    ['\\', '~', ..] => (2, false)  // Pe\~na
    ['\\', letter, ' ', ..] if accent_letters.has(letter) => (3, false)  // Erd\H os
    else => (1, false)
  }
}

// TeX drops the space in S\o rensen and Poincar\' e. It would drop the one in Micha\l Kowalski too,
// but there it's meant.
fn continues_word(list: [u8], at: Int) -> Bool {
  require 0 <= at < list.size

  claim result == (list[at] == ' ' and is_space_in_word(list, at))

  if list[at] != ' ' { return false }
  name = short_command_ending(list[..at]) else return false
  rest = list[at + 1..]
  if starts_with_and(rest) { return false }
  if name is [sign] and accent_signs.has(sign) { return not starts_with_word_end(rest) }
  prints_letter(name) and rest is ['a'..='z', ..]
}

// Returns the name of the command that the bytes end with, if that has one or two characters.
fn short_command_ending(bytes: [u8]) -> [u8]? {
  name_start = match bytes {
    [.., '\\', _] => bytes.size - 1
    [.., '\\', _, _] => bytes.size - 2
    else => return none
  }

  // In \\l the command is \\.
  backslashes = name_start - 1 - (bytes[..name_start].find_last_where(byte => byte != '\\') else -1)
  if backslashes % 2 == 1 { bytes[name_start..] } else { none }
}

fn starts_with_and(bytes: [u8]) -> Bool {
  bytes.first_items(3).equals_no_case_ascii("and") and starts_with_word_end(bytes[3..])
}

fn starts_with_word_end(bytes: [u8]) -> Bool { bytes.is_empty() or next_unit(bytes).1 }

fn parse_name(tokens: [Str]) -> Name? {
  claim (result is not none) == is_sound_name(tokens)

  // People often put a comma before "and".
  last_word = try tokens.find_last_where(token => token != ",")
  match tokens[..last_word + 1].split_where(token => token == ",") {
    [words] => {
      surname_start = words.find_where(is_lower_case) else last_word
      name_of(words[..surname_start], words[surname_start..], [])
    }
    [surname, given] => name_of(given, surname, [])
    [surname, suffix, given] => name_of(given, surname, suffix)
    else => none
  }
}

fn name_of(given: [Str], surname: [Str], suffix: [Str]) -> Name? {
  if surname.is_empty() { return none }
  last_particle = surname[..surname.size - 1].find_last_where(is_lower_case)
  family_start = last_particle.map(at => at + 1) else 0
  Name {
    given: given.join(" "),
    particle: surname[..family_start].join(" "),
    family: surname[family_start..].join(" "),
    suffix: suffix.join(" "),
  }
}

// Whether the first letter that the word prints is in lower case. Braces hide a word's case, unless
// they begin with a command, as in {\'E}lie.
fn is_lower_case(word: Str) -> Bool {
  var rest = word
  while rest.next_char() is some(c) {
    if unicode.is_letter(c) { return unicode.is_lower(c) }
    if c == '{' and not rest.starts_with(`\`) { return false }
    if c == '\\' {
      is_sign = rest.get(0) is some(byte) and accent_signs.has(byte)
      command = rest[..if is_sign { 1 } else { rest.skip(0, command_letters) }]
      if prints_letter(command.lower_ascii()) { continue }
      rest = rest[command.size..]
      if is_sign { rest = rest.trim_prefix(" ") }
      rest = rest.trim_prefix(`{`)
    }
  }

  false
}

// These commands print a letter, whose case is that of their name.
fn prints_letter(name: [u8]) -> Bool {
  name is "aa" | "ae" | "dh" | "dj" | "i" | "j" | "l" | "o" | "oe" | "ss" | "th"
    or name is "AA" | "AE" | "DH" | "DJ" | "I" | "J" | "L" | "O" | "OE" | "SS" | "TH"
}
