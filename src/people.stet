// Splits a list of authors or editors into names, and each name into BibTeX's four parts.

part people_proofs

import unicode
import ./people_rules {
  backslashes_before, depth_at, is_lettered_accent_and_space, is_separator_at, is_sound_list,
  is_sound_name, is_space_in_word, tokens_before, tokens_in, word_start,
}

// In "van der Waerden, Jr., Bartel", these are "Bartel", "van der", "Waerden" and "Jr.". They keep
// their braces and TeX commands.
pub data Name { given: Text, particle: Text, family: Text, suffix: Text }

// `has_others` says that the list was cut short with "and others".
pub data People { names: List<Name> = [], has_others: Bool = false }

const accent_letters = ascii_set("bcdHkrtuv")
const accent_signs = ascii_set("`'^\"~=.")
const command_letters = ascii_set_where(c => c is 'a'..='z' | 'A'..='Z')

pub fn split(list: Str) -> People? {
  claim (result is not none) == is_sound_list(list)

  var people = People {}
  if list.is_empty() { return people }
  tokens = tokens_of(list)
  names = tokens.split_where(token => token.equals_no_case_ascii("and"))
  proof same_names(tokens, tokens_in(list))
  for at, name in names {
    invariant every done in names[..at] { is_sound_name(done) }

    if name is ["others"] {
      people.has_others = true
    } else {
      people.names.push(try parse_name(name))
    }
  }

  people
}

// Returns the words and commas. Nothing inside braces separates words.
fn tokens_of(list: Str) -> List<Str> {
  claim result == tokens_in(list)

  var tokens = List<Str>(), depth = 0, start = 0, at = 0
  var is_escaped = false  // Whether an odd number of backslashes come just before `at`.
  while at < list.size {
    invariant 0 <= at <= list.size and not is_inside_command(list, at)
    invariant start == word_start(list, at) and tokens == tokens_before(list, at)
    invariant depth == depth_at(list, at)
    invariant is_escaped == (backslashes_before(list, at) % 2 == 1)

    if separator_size(list.bytes[at..]) is some(size) {
      if depth == 0 {
        if at > start { tokens.push(list[start..at]) }
        if list[at] == ',' { tokens.push(",") }
        start = at + size
      }

      at += size
    } else if list[at] == '\\' {
      end = command_end(list, at, is_escaped)
      proof word_goes_on(list, at, end)
      at = end
    } else {
      if list[at] == '{' { depth += 1 } else if list[at] == '}' { depth -= 1 }
      at += 1
    }

    is_escaped = list[at - 1] == '\\' and not is_escaped
  }

  if start < list.size { tokens.push(list[start..]) }
  tokens
}

// Returns the size of the space, tie or comma that comes next, if one does.
fn separator_size(bytes: [u8]) -> Size? {
  match bytes {
    [' ' | '~' | ',', ..] => 1
    ['\\', ' ' | ',', ..] => 2  // These are TeX's spaces, as in D.\,E.\ Knuth.
    else => none
  }
}

// Returns where a TeX command ends, along with the space after it if that's part of its word.
fn command_end(list: [u8], start: Size, is_escaped: Bool) -> Size {
  proved require list.get(start) == '\\' and list.get(start + 1) is not some(' ' | ',')
  proved require is_escaped == (backslashes_before(list, start) % 2 == 1)

  claim start < result <= list.size and not is_inside_command(list, result)
  claim is_plain_part_of_word(list, start, result)
  claim every at in start + 1..result { list[at] != '\\' }

  name = command_name(list[start + 1..])
  name_end = start + 1 + name.size
  if joins_next_space(name, list[name_end..], is_escaped) { name_end + 1 } else { name_end }
}

// Reads the name of a TeX command from the bytes after its backslash. That's an accent sign, or
// else a run of letters, which is empty for any other sign.
fn command_name(bytes: [u8]) -> [u8] {
  if is_accent_sign(bytes.first_items(1)) {
    bytes[..1]
  } else {
    bytes[..bytes.skip(0, command_letters)]
  }
}

// Whether a space follows the command's name, and is part of the same word. TeX drops every such
// space, but the one in Micha\l Kowalski is meant.
fn joins_next_space(name: [u8], after_name: [u8], is_escaped: Bool) -> Bool {
  next = after_name.strip_prefix(" ") else return false
  if is_lettered_accent(name) { return true }  // Erd\H os

  // In \\l or \\' the command is \\. Only a lettered accent, as in \\H, counts all the same.
  if is_escaped or starts_with_and(next) { return false }
  if is_accent_sign(name) { return starts_with_word(next) }  // Poincar\' e
  prints_letter(name) and next is ['a'..='z', ..]            // S\o rensen
}

fn starts_with_word(bytes: [u8]) -> Bool { not bytes.is_empty() and separator_size(bytes) is none }

fn starts_with_and(bytes: [u8]) -> Bool {
  bytes.first_items(3).equals_no_case_ascii("and") and not starts_with_word(bytes[3..])
}

fn parse_name(tokens: [Str]) -> Name? {
  claim (result is not none) == is_sound_name(tokens)

  // People often put a comma before "and".
  last_word = try tokens.find_last_where(token => token != ",")
  match tokens[..last_word + 1].split_where(token => token == ",") {
    [words] => {
      surname_start = words.find_where(is_lower_case) else last_word
      name_of(words[..surname_start], words[surname_start..], [])
    }
    [surname, given] => name_of(given, surname, [])
    [surname, suffix, given] => name_of(given, surname, suffix)
    else => none
  }
}

fn name_of(given: [Str], surname: [Str], suffix: [Str]) -> Name? {
  if surname.is_empty() { return none }
  last_particle = surname[..surname.size - 1].find_last_where(is_lower_case)
  family_start = last_particle.map(at => at + 1) else 0
  Name {
    given: given.join(" "),
    particle: surname[..family_start].join(" "),
    family: surname[family_start..].join(" "),
    suffix: suffix.join(" "),
  }
}

// Whether the first letter that the word prints is in lower case. Braces hide a word's case, unless
// they begin with a command, as in {\'E}lie.
fn is_lower_case(word: Str) -> Bool {
  var rest = word
  while rest.next_char() is some(c) {
    if unicode.is_letter(c) { return unicode.is_lower(c) }
    if c == '{' and not rest.starts_with(`\`) { return false }
    if c == '\\' {
      name = command_name(rest)
      if prints_letter(name.lower_ascii()) { continue }
      rest = rest[name.size..]
      if is_accent_sign(name) { rest = rest.trim_prefix(" ") }
      rest = rest.trim_prefix(`{`)
    }
  }

  false
}

fn is_accent_sign(name: [u8]) -> Bool { name is [sign] and accent_signs.has(sign) }

fn is_lettered_accent(name: [u8]) -> Bool { name is [letter] and accent_letters.has(letter) }

// These commands print a letter, whose case is that of their name.
fn prints_letter(name: [u8]) -> Bool {
  name is "aa" | "ae" | "dh" | "dj" | "i" | "j" | "l" | "o" | "oe" | "ss" | "th"
    or name is "AA" | "AE" | "DH" | "DJ" | "I" | "J" | "L" | "O" | "OE" | "SS" | "TH"
}
