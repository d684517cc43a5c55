// Where the words of a list of people end, and which lists can be split. Only claims use these.
// They go by position where the code reads ahead, and share nothing with it.

// Whether each name in the list has a surname, and few enough commas to tell its parts apart.
pub spec fn is_sound_list(list: [u8]) -> Bool {
  names = tokens_in(list).split_where(token => token.equals_no_case_ascii("and"))
  list.size == 0 or every name in names { is_sound_name(name) }
}

pub spec fn is_sound_name(tokens: [[u8]]) -> Bool {
  last_word = tokens.find_last_where(token => token != ",") else return false
  tokens[0] != "," and tokens[..last_word + 1].count(token => token == ",") <= 2
}

// The words and commas of a list.
pub spec fn tokens_in(list: [u8]) -> [[u8]] {
  tokens_before(list, list.size) + word_before(list, list.size)
}

// The commas before a position, and the words that a separator before it has ended.
pub spec fn tokens_before(list: [u8], end: Int) -> [[u8]] {
  require 0 <= end <= list.size

  if end == 0 { return [] }
  at = end - 1
  if not is_separator_at(list, at) { return tokens_before(list, at) }
  ended = tokens_before(list, at) + word_before(list, at)
  if list[at] == ',' and list.get(at - 1) != '\\' { ended + [","] } else { ended }
}

spec fn word_before(list: [u8], end: Int) -> [[u8]] {
  require 0 <= end <= list.size

  start = word_start(list, end)
  if start < end { [list[start..end]] } else { [] }
}

pub spec fn word_start(list: [u8], end: Int) -> Int {
  require 0 <= end <= list.size
  claim 0 <= result <= end

  if end == 0 or is_separator_at(list, end - 1) { end } else { word_start(list, end - 1) }
}

pub spec fn is_separator_at(list: [u8], at: Int) -> Bool {
  require 0 <= at < list.size

  depth_at(list, at) == 0 and match list[at] {
    ',' => true
    ' ' => not is_lettered_accent_and_space(list, at - 2) and not is_space_in_word(list, at)
    '~' => list.get(at - 1) != '\\'
    '\\' => list.get(at + 1) is some(' ' | ',')
    else => false
  }
}

pub spec fn depth_at(list: [u8], at: Int) -> Int {
  require 0 <= at <= list.size

  list[..at].count(byte => byte == '{') - list[..at].count(byte => byte == '}')
}

// As in Erd\H os.
pub spec fn is_lettered_accent_and_space(list: [u8], at: Int) -> Bool {
  0 <= at < list.size - 2
    and list[at] == '\\'
    and list[at + 1] is 'b' | 'c' | 'd' | 'H' | 'k' | 'r' | 't' | 'u' | 'v'
    and list[at + 2] == ' '
}

// As in S\o rensen and Poincar\' e.
pub spec fn is_space_in_word(list: [u8], at: Int) -> Bool {
  require 0 <= at < list.size

  if is_and_at(list, at + 1) { return false }
  if is_accent_sign_at(list, at - 1) { return not is_gap_or_end_at(list, at + 1) }
  (is_letter_command_at(list, at - 2, at) or is_letter_command_at(list, at - 3, at))
    and list.get(at + 1) is some('a'..='z')
}

spec fn is_accent_sign_at(list: [u8], at: Int) -> Bool {
  list.get(at) is some('`' | '\'' | '^' | '"' | '~' | '=' | '.')
    and backslashes_before(list, at) % 2 == 1
}

spec fn is_letter_command_at(list: [u8], start: Int, end: Int) -> Bool {
  0 <= start < end <= list.size
    and backslashes_before(list, start + 1) % 2 == 1
    and is_letter_name(list[start + 1..end])
}

spec fn is_letter_name(name: [u8]) -> Bool {
  name is "i" | "j" | "l" | "o" | "aa" | "ae" | "dh" | "dj" | "oe" | "ss" | "th"
    or name is "I" | "J" | "L" | "O" | "AA" | "AE" | "DH" | "DJ" | "OE" | "SS" | "TH"
}

pub spec fn backslashes_before(list: [u8], at: Int) -> Int {
  claim result >= 0 and list.get(at - result - 1) != '\\'
  claim every earlier in at - result..at { list.get(earlier) == '\\' }

  if at > 0 and list.get(at - 1) == '\\' { backslashes_before(list, at - 1) + 1 } else { 0 }
}

spec fn is_and_at(list: [u8], at: Int) -> Bool {
  list.slice(at, at + 3) is some(word)
    and word.equals_no_case_ascii("and")
    and is_gap_or_end_at(list, at + 3)
}

spec fn is_gap_or_end_at(list: [u8], at: Int) -> Bool {
  match list.get(at) {
    none | some(' ' | '~' | ',') => true
    some('\\') => list.get(at + 1) is some(' ' | ',')
    else => false
  }
}
