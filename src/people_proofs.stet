// Ties the words that the code finds to those that people_rules.stet describes.

part of people

// The code splits texts and the claim splits their bytes, which comes to the same.
proof fn same_names(texts: [Str], bytes: [[u8]]) {
  require texts == bytes
  decreases texts.size
  claim texts.split_where(token => token.equals_no_case_ascii("and"))
    == bytes.split_where(token => token.equals_no_case_ascii("and"))

  if texts.find_where(token => token.equals_no_case_ascii("and")) is some(end) {
    same_names(texts[end + 1..], bytes[end + 1..])
  }
}

spec fn is_inside_unit(list: [u8], at: Int) -> Bool {
  (list.get(at - 1) == '\\' and list.get(at) is some(' ' | ',' | '~'))
    or is_lettered_accent_and_space(list, at - 1)
    or is_lettered_accent_and_space(list, at - 2)
}
