// Ties the words that the code finds to those that people_rules.stet describes.

part of people

// The code splits texts and the claim splits their bytes, which comes to the same.
proof fn same_names(texts: [Str], bytes: [[u8]]) {
  require texts == bytes
  decreases texts.size
  claim texts.split_where(token => token.equals_no_case_ascii("and"))
    == bytes.split_where(token => token.equals_no_case_ascii("and"))

  if texts.find_where(token => token.equals_no_case_ascii("and")) is some(end) {
    same_names(texts[end + 1..], bytes[end + 1..])
  }
}

// Whether the place is one that `tokens_of` steps over as part of a command. Only a name's first
// two letters matter, since no longer name joins a space.
spec fn is_inside_command(list: [u8], at: Int) -> Bool {
  byte = list.get(at) else return false
  if list.get(at - 1) == '\\' {
    return byte is ' ' | ',' or command_letters.has(byte) or accent_signs.has(byte)
  }

  if byte == ' ' {
    return is_lettered_accent_and_space(list, at - 2) or is_space_in_word(list, at)
  }

  list.get(at - 2) == '\\' and command_letters.has(list[at - 1]) and command_letters.has(byte)
}

spec fn is_plain_part_of_word(list: [u8], start: Int, end: Int) -> Bool {
  require 0 <= start <= end <= list.size

  every at in start..end { not is_separator_at(list, at) and list[at] is not '{' | '}' }
}

proof fn word_goes_on(list: [u8], start: Int, end: Int) {
  require 0 <= start <= end <= list.size, is_plain_part_of_word(list, start, end)
  decreases end

  claim word_start(list, end) == word_start(list, start)
  claim tokens_before(list, end) == tokens_before(list, start)
  claim depth_at(list, end) == depth_at(list, start)

  if end > start { word_goes_on(list, start, end - 1) }
}
