// Shows that a value stays well formed when it's joined, collapsed, recapitalized or given braces.

part of well_formed

pub spec fn braces_of(bytes: [u8]) -> [u8] { bytes.filter(byte => byte is '{' | '}') }

pub proof fn only_braces_count(bytes: [u8]) {
  claim open_braces(bytes) == open_braces(braces_of(bytes))

  if bytes.size > 0 { only_braces_count(bytes[..bytes.size - 1]) }
}

pub proof fn open_braces_add_up(first: [u8], second: [u8]) {
  claim if open_braces(first) is some(a) and open_braces(second) is some(b) {
    open_braces(first + second) == a + b
  }

  if second.size > 0 { open_braces_add_up(first, second[..second.size - 1]) }
}

pub proof fn no_braces_are_balanced(bytes: [u8]) {
  claim if has_no_delimiter(bytes) { is_balanced(bytes) }
}

pub proof fn words_keep_braces(bytes: [u8]) {
  decreases bytes.size
  claim bytes.word_list().flat_map(braces_of) == braces_of(bytes)

  start = bytes.word_start(0)
  prove braces_of(bytes[..start]).size == 0
  if start < bytes.size {
    end = bytes.word_end(start + 1)
    prove bytes == bytes[..start] + bytes[start..end] + bytes[end..]
    words_keep_braces(bytes[end..])
  }
}

// A text's skeleton is its braces and line ends, which are all that `is_value` depends on. They're
// held as character codes, so that the skeleton of its bytes can be compared with its characters'.
spec fn is_skeletal(code: Int) -> Bool { is_brace(code) or code == Int('\r') or code == Int('\n') }

spec fn is_brace(code: Int) -> Bool { code == Int('{') or code == Int('}') }

spec fn skeleton_of_bytes(bytes: [u8]) -> [Int] { bytes.map(byte => Int(byte)).filter(is_skeletal) }

spec fn skeleton_of_chars(chars: [Char]) -> [Int] {
  chars.map(c => Int(u32(c))).filter(is_skeletal)
}

pub spec fn keeps_skeleton(before: [Char], after: [Char]) -> Bool {
  after.size == before.size and every at, c in before {
    after[at] == c or not (is_skeletal(Int(c)) or is_skeletal(Int(after[at])))
  }
}

proof fn decoding_keeps_skeleton(bytes: [u8]) {
  require is_utf8(bytes)
  decreases bytes.size

  claim utf8_chars(bytes).filter(is_skeletal) == skeleton_of_bytes(bytes)

  if bytes.size > 0 {
    width = utf8_width(bytes[0])
    decoding_keeps_skeleton(bytes[width..])
    prove bytes == bytes[..width] + bytes[width..]
    prove [utf8_point(bytes, 0)].filter(is_skeletal) == skeleton_of_bytes(bytes[..width])
  }
}

proof fn same_skeleton(before: [Char], after: [Char]) {
  require keeps_skeleton(before, after)

  claim skeleton_of_chars(before) == skeleton_of_chars(after)

  if before.size > 0 {
    same_skeleton(before[..before.size - 1], after[..after.size - 1])
  }
}

proof fn only_skeleton_counts(bytes: [u8]) {
  claim braces_of(bytes).map(byte => Int(byte)) == skeleton_of_bytes(bytes).filter(is_brace)
  claim is_one_line(bytes) == every code in skeleton_of_bytes(bytes) { is_brace(code) }

  if bytes.size > 0 { only_skeleton_counts(bytes[..bytes.size - 1]) }
}

// Changing a value's other characters leaves it a value.
pub proof fn skeleton_decides(before: Str, after: Str) {
  require keeps_skeleton(before.char_list(), after.char_list())

  claim is_value(before) == is_value(after) and is_balanced(before) == is_balanced(after)

  same_skeleton(before.char_list(), after.char_list())
  decoding_keeps_skeleton(before)
  decoding_keeps_skeleton(after)
  only_skeleton_counts(before)
  only_skeleton_counts(after)
  prove braces_of(before) == braces_of(after)

  // Balance depends on nothing else.
  only_braces_count(after)
  only_braces_count(before)
}

// The characters as bytes, with a ? for each that isn't ASCII.
pub spec fn as_ascii(chars: [Char]) -> [u8] {
  chars.map(c => if Int(c) < 128 { u8(Int(c)) } else { '?' })
}

pub proof fn only_ascii_counts(text: Str) {
  claim is_value(text) == is_value(as_ascii(text.char_list()))

  spec ascii = as_ascii(text.char_list())
  ascii_keeps_skeleton(text.char_list())
  decoding_keeps_skeleton(text)
  only_skeleton_counts(text)
  only_skeleton_counts(ascii)
  prove braces_of(text) == braces_of(ascii)
  only_braces_count(text)
}

proof fn ascii_keeps_skeleton(chars: [Char]) {
  claim skeleton_of_bytes(as_ascii(chars)) == skeleton_of_chars(chars)

  if chars.size > 0 { ascii_keeps_skeleton(chars[..chars.size - 1]) }
}

// Braces may go around any part of a value, even one that isn't balanced itself.
pub proof fn braces_around_keep_value(head: [u8], middle: [u8], tail: [u8]) {
  claim if is_value(head + middle + tail) { is_value(head + `{` + middle + "}" + tail) }

  shift_carries_on(head, head + `{`, middle, 1)
  shift_carries_on(head + middle, head + `{` + middle + "}", tail, 0)
}

// If `second` leaves more braces open than `first` does, it leaves as many more after any `rest`.
proof fn shift_carries_on(first: [u8], second: [u8], rest: [u8], more: Int) {
  require more >= 0

  claim if open_braces(first + rest) is some(count) {
    open_braces(first) is some(before)
      and (open_braces(second) != before + more or open_braces(second + rest) == count + more)
  }

  if rest.size > 0 { shift_carries_on(first, second, rest[..rest.size - 1], more) }
}
