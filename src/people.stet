// Splits a list of authors or editors into names, and each name into BibTeX's four parts.

import unicode

// In "van der Waerden, Jr., Bartel", these are "Bartel", "van der", "Waerden" and "Jr.". They keep
// their braces and TeX commands.
pub data Name { given: Text, particle: Text, family: Text, suffix: Text }

// `has_others` says that the list was cut short with "and others".
pub data People { names: List<Name> = [], has_others: Bool = false }

const accent_letters = ascii_set("bcdHkrtuv")
const accent_signs = ascii_set("`'^\"~=.")
const command_letters = ascii_set_where(c => c is 'a'..='z' | 'A'..='Z')

// Whether each name in the list has a surname, and few enough commas to tell its parts apart.
pub spec fn is_sound_list(list: [u8]) -> Bool {
  names = tokens_in(list).split_where(token => token.equals_no_case_ascii("and"))
  list.size == 0 or every name in names { is_sound_name(name) }
}

spec fn is_sound_name(tokens: [[u8]]) -> Bool {
  last_word = tokens.find_last_where(token => token != ",") else return false
  tokens[0] != "," and tokens[..last_word + 1].count(token => token == ",") <= 2
}

// The words and commas of a list. These rules go by position, where the code reads ahead.
spec fn tokens_in(list: [u8]) -> [[u8]] {
  tokens_before(list, list.size) + word_before(list, list.size)
}

// The commas before a position, and the words that a separator before it has ended.
spec fn tokens_before(list: [u8], end: Int) -> [[u8]] {
  require 0 <= end <= list.size

  if end == 0 { return [] }
  at = end - 1
  if not is_separator_at(list, at) { return tokens_before(list, at) }
  ended = tokens_before(list, at) + word_before(list, at)
  if list[at] == ',' and list.get(at - 1) != '\\' { ended + [","] } else { ended }
}

spec fn word_before(list: [u8], end: Int) -> [[u8]] {
  require 0 <= end <= list.size

  start = word_start(list, end)
  if start < end { [list[start..end]] } else { [] }
}

spec fn word_start(list: [u8], end: Int) -> Int {
  require 0 <= end <= list.size
  claim 0 <= result <= end

  if end == 0 or is_separator_at(list, end - 1) { end } else { word_start(list, end - 1) }
}

spec fn is_separator_at(list: [u8], at: Int) -> Bool {
  require 0 <= at < list.size

  depth_at(list, at) == 0 and match list[at] {
    ',' => true
    ' ' => not is_spaced_accent(list, at - 2) and not is_space_in_word(list, at)
    '~' => list.get(at - 1) != '\\'
    '\\' => list.get(at + 1) is some(' ' | ',')
    else => false
  }
}

spec fn depth_at(list: [u8], at: Int) -> Int {
  require 0 <= at <= list.size

  list[..at].count(byte => byte == '{') - list[..at].count(byte => byte == '}')
}

spec fn is_spaced_accent(list: [u8], at: Int) -> Bool {
  0 <= at < list.size - 2
    and list[at] == '\\'
    and accent_letters.has(list[at + 1])
    and list[at + 2] == ' '
}

// As in S\o rensen and Poincar\' e.
spec fn is_space_in_word(list: [u8], at: Int) -> Bool {
  require 0 <= at < list.size

  if is_and_at(list, at + 1) { return false }
  if is_accent_sign_at(list, at - 1) { return not is_word_end(list, at + 1) }
  (is_letter_command_at(list, at - 2, at) or is_letter_command_at(list, at - 3, at))
    and list.get(at + 1) is some('a'..='z')
}

spec fn is_accent_sign_at(list: [u8], at: Int) -> Bool {
  list.get(at) is some(sign) and accent_signs.has(sign) and backslashes_before(list, at) % 2 == 1
}

spec fn is_letter_command_at(list: [u8], start: Int, end: Int) -> Bool {
  0 <= start < end <= list.size
    and backslashes_before(list, start + 1) % 2 == 1
    and prints_letter(list[start + 1..end])
}

spec fn backslashes_before(list: [u8], at: Int) -> Int {
  claim result >= 0 and list.get(at - result - 1) != '\\'
  claim every earlier in at - result..at { list.get(earlier) == '\\' }

  if at > 0 and list.get(at - 1) == '\\' { backslashes_before(list, at - 1) + 1 } else { 0 }
}

spec fn is_and_at(list: [u8], at: Int) -> Bool {
  list.slice(at, at + 3) is some(word)
    and word.equals_no_case_ascii("and")
    and is_word_end(list, at + 3)
}

spec fn is_word_end(list: [u8], at: Int) -> Bool {
  match list.get(at) {
    none | some(' ' | '~' | ',') => true
    some('\\') => list.get(at + 1) is some(' ' | ',')
    else => false
  }
}

pub fn split(list: Str) -> People? {
  claim (result is not none) == is_sound_list(list)

  var people = People {}
  if list.is_empty() { return people }
  tokens = tokens_of(list)
  names = tokens.split_where(token => token.equals_no_case_ascii("and"))
  proof same_names(tokens, tokens_in(list))
  for at, name in names {
    invariant every done in names[..at] { is_sound_name(done) }

    if name is ["others"] {
      people.has_others = true
    } else {
      people.names.push(try parse_name(name))
    }
  }

  people
}

// The code splits texts and the claim splits their bytes, which comes to the same.
proof fn same_names(texts: [Str], bytes: [[u8]]) {
  require texts == bytes
  decreases texts.size
  claim texts.split_where(token => token.equals_no_case_ascii("and"))
    == bytes.split_where(token => token.equals_no_case_ascii("and"))

  if texts.find_where(token => token.equals_no_case_ascii("and")) is some(end) {
    same_names(texts[end + 1..], bytes[end + 1..])
  }
}

// Returns the words and commas. Nothing inside braces separates words.
fn tokens_of(list: Str) -> List<Str> {
  claim result == tokens_in(list)

  var tokens = List<Str>(), depth = 0, start = 0, at = 0
  while at < list.size {
    invariant 0 <= at <= list.size and not is_inside_unit(list, at)
    invariant start == word_start(list, at) and tokens == tokens_before(list, at)
    invariant depth == depth_at(list, at)

    (size, is_separator) = next_unit(list.bytes[at..])
    if list[at] == '{' { depth += 1 } else if list[at] == '}' { depth -= 1 }
    if is_separator and depth == 0 and not continues_word(list, at) {
      if at > start { tokens.push(list[start..at]) }
      if list[at] == ',' { tokens.push(",") }
      start = at + size
    }

    at += size
  }

  if start < list.size { tokens.push(list[start..]) }
  tokens
}

spec fn is_inside_unit(list: [u8], at: Int) -> Bool {
  (list.get(at - 1) == '\\' and list.get(at) is some(' ' | ',' | '~'))
    or is_spaced_accent(list, at - 1)
    or is_spaced_accent(list, at - 2)
}

// Returns how many of the next bytes belong together, and whether they separate words.
fn next_unit(bytes: [u8]) -> (Size, Bool) {
  match bytes {
    [' ' | '~' | ',', ..] => (1, true)
    ['\\', ' ' | ',', ..] => (2, true)  // These are TeX's spaces, as in D.\,E.\ Knuth.
    ['\\', '~', ..] => (2, false)  // Pe\~na
    ['\\', letter, ' ', ..] if accent_letters.has(letter) => (3, false)  // Erd\H os
    else => (1, false)
  }
}

// TeX drops the space in S\o rensen and Poincar\' e. It would drop the one in Micha\l Kowalski too,
// but there it's meant.
fn continues_word(list: [u8], at: Int) -> Bool {
  require 0 <= at < list.size

  claim result == (list[at] == ' ' and is_space_in_word(list, at))

  if list[at] != ' ' { return false }
  name = short_command_ending(list[..at]) else return false
  rest = list[at + 1..]
  if starts_with_and(rest) { return false }
  if name is [sign] and accent_signs.has(sign) { return not starts_with_word_end(rest) }
  prints_letter(name) and rest is ['a'..='z', ..]
}

// Returns the name of the command that the bytes end with, if that has one or two characters.
fn short_command_ending(bytes: [u8]) -> [u8]? {
  name_start = match bytes {
    [.., '\\', _] => bytes.size - 1
    [.., '\\', _, _] => bytes.size - 2
    else => return none
  }

  // In \\l the command is \\.
  backslashes = name_start - 1 - (bytes[..name_start].find_last_where(byte => byte != '\\') else -1)
  if backslashes % 2 == 1 { bytes[name_start..] } else { none }
}

fn starts_with_and(bytes: [u8]) -> Bool {
  bytes.first_items(3).equals_no_case_ascii("and") and starts_with_word_end(bytes[3..])
}

fn starts_with_word_end(bytes: [u8]) -> Bool { bytes.is_empty() or next_unit(bytes).1 }

fn parse_name(tokens: [Str]) -> Name? {
  claim (result is not none) == is_sound_name(tokens)

  // People often put a comma before "and".
  last_word = try tokens.find_last_where(token => token != ",")
  match tokens[..last_word + 1].split_where(token => token == ",") {
    [words] => {
      surname_start = words.find_where(is_lower_case) else last_word
      name_of(words[..surname_start], words[surname_start..], [])
    }
    [surname, given] => name_of(given, surname, [])
    [surname, suffix, given] => name_of(given, surname, suffix)
    else => none
  }
}

fn name_of(given: [Str], surname: [Str], suffix: [Str]) -> Name? {
  if surname.is_empty() { return none }
  last_particle = surname[..surname.size - 1].find_last_where(is_lower_case)
  family_start = last_particle.map(at => at + 1) else 0
  Name {
    given: given.join(" "),
    particle: surname[..family_start].join(" "),
    family: surname[family_start..].join(" "),
    suffix: suffix.join(" "),
  }
}

// Whether the first letter that the word prints is in lower case. Braces hide a word's case, unless
// they begin with a command, as in {\'E}lie.
fn is_lower_case(word: Str) -> Bool {
  var rest = word
  while rest.next_char() is some(c) {
    if unicode.is_letter(c) { return unicode.is_lower(c) }
    if c == '{' and not rest.starts_with(`\`) { return false }
    if c == '\\' {
      is_sign = rest.get(0) is some(byte) and accent_signs.has(byte)
      command = rest[..if is_sign { 1 } else { rest.skip(0, command_letters) }]
      if prints_letter(command.lower_ascii()) { continue }
      rest = rest[command.size..]
      if is_sign { rest = rest.trim_prefix(" ") }
      rest = rest.trim_prefix(`{`)
    }
  }

  false
}

// These commands print a letter, whose case is that of their name.
fn prints_letter(name: [u8]) -> Bool {
  name is "aa" | "ae" | "dh" | "dj" | "i" | "j" | "l" | "o" | "oe" | "ss" | "th"
    or name is "AA" | "AE" | "DH" | "DJ" | "I" | "J" | "L" | "O" | "OE" | "SS" | "TH"
}
