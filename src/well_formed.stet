// What a key, a name or a value has to be like, so that it can't be taken for anything else once
// it's written out. Only claims use these.

// A key, a kind or a field's name.
pub spec fn is_label(bytes: [u8]) -> Bool { bytes.size > 0 and has_no_delimiter(bytes) }

pub spec fn is_entry_kind(kind: [u8]) -> Bool {
  is_label(kind) and kind != "comment" and kind != "preamble" and kind != "string"
}

pub spec fn has_no_delimiter(bytes: [u8]) -> Bool {
  every byte in bytes {
    byte is not ' ' | '\t' | '\r' | '\n' | '\u{c}' | ',' | '=' | '{' | '}'
  }
}

// A value can't end early, stay open or begin a line.
pub spec fn is_value(bytes: [u8]) -> Bool { is_balanced(bytes) and is_one_line(bytes) }

pub spec fn are_fields(fields: Map<Text, Text>) -> Bool {
  every name, value in fields { is_label(name) and name[0] != '@' and is_value(value) }
}

pub spec fn is_one_line(bytes: [u8]) -> Bool {
  every byte in bytes { byte is not '\r' | '\n' }
}

pub spec fn is_balanced(bytes: [u8]) -> Bool { open_braces(bytes) == 0 }

// It's none if a brace closes that wasn't opened.
pub spec fn open_braces(bytes: [u8]) -> Int? {
  claim if result is some(count) { count >= 0 }

  last = bytes.last() else return 0
  count = try open_braces(bytes[..bytes.size - 1])
  match last {
    '{' => count + 1
    '}' => if count > 0 { count - 1 } else { none }
    else => count
  }
}

pub spec fn braces_of(bytes: [u8]) -> [u8] { bytes.filter(byte => byte is '{' | '}') }

pub proof fn only_braces_count(bytes: [u8]) {
  claim open_braces(bytes) == open_braces(braces_of(bytes))

  if bytes.size > 0 { only_braces_count(bytes[..bytes.size - 1]) }
}

pub proof fn open_braces_add_up(first: [u8], second: [u8]) {
  claim if open_braces(first) is some(a) and open_braces(second) is some(b) {
    open_braces(first + second) == a + b
  }

  if second.size > 0 { open_braces_add_up(first, second[..second.size - 1]) }
}

pub proof fn no_braces_are_balanced(bytes: [u8]) {
  claim if has_no_delimiter(bytes) { is_balanced(bytes) }
}

pub proof fn words_keep_braces(bytes: [u8]) {
  decreases bytes.size
  claim bytes.word_list().flat_map(braces_of) == braces_of(bytes)

  start = bytes.word_start(0)
  prove braces_of(bytes[..start]).size == 0
  if start < bytes.size {
    end = bytes.word_end(start + 1)
    prove bytes == bytes[..start] + bytes[start..end] + bytes[end..]
    words_keep_braces(bytes[end..])
  }
}

// A mark is a brace or a line end.
spec fn is_mark(code: Int) -> Bool { code is 10 | 13 | 123 | 125 }

spec fn marks_of(bytes: [u8]) -> [Int] { bytes.map(byte => Int(byte)).filter(is_mark) }

spec fn marks_in(chars: [Char]) -> [Int] { chars.map(c => Int(u32(c))).filter(is_mark) }

pub spec fn keeps_marks(before: [Char], after: [Char]) -> Bool {
  after.size == before.size and every at, c in before {
    after[at] == c or not (is_mark(Int(c)) or is_mark(Int(after[at])))
  }
}

proof fn decoding_keeps_marks(bytes: [u8]) {
  require is_utf8(bytes)
  decreases bytes.size

  claim utf8_chars(bytes).filter(is_mark) == marks_of(bytes)

  if bytes.size > 0 {
    width = utf8_width(bytes[0])
    decoding_keeps_marks(bytes[width..])
    prove bytes == bytes[..width] + bytes[width..]
    prove [utf8_point(bytes, 0)].filter(is_mark) == marks_of(bytes[..width])
  }
}

proof fn same_marks(before: [Char], after: [Char]) {
  require keeps_marks(before, after)

  claim marks_in(before) == marks_in(after)

  if before.size > 0 {
    same_marks(before[..before.size - 1], after[..after.size - 1])
  }
}

proof fn only_marks_count(bytes: [u8]) {
  claim braces_of(bytes).map(byte => Int(byte)) == marks_of(bytes).filter(code => code > 13)
  claim is_one_line(bytes) == every code in marks_of(bytes) { code > 13 }

  if bytes.size > 0 { only_marks_count(bytes[..bytes.size - 1]) }
}

// Changing a value's other characters leaves it a value.
pub proof fn marks_decide(before: Str, after: Str) {
  require keeps_marks(before.char_list(), after.char_list())

  claim is_value(before) == is_value(after) and is_balanced(before) == is_balanced(after)

  same_marks(before.char_list(), after.char_list())
  decoding_keeps_marks(before)
  decoding_keeps_marks(after)
  only_marks_count(before)
  only_marks_count(after)
  prove braces_of(before) == braces_of(after)

  // Balance depends on nothing else.
  only_braces_count(after)
  only_braces_count(before)
}

// The characters as bytes, with a ? for each that isn't ASCII.
pub spec fn as_ascii(chars: [Char]) -> [u8] {
  chars.map(c => if Int(c) < 128 { u8(Int(c)) } else { '?' })
}

pub proof fn only_ascii_counts(text: Str) {
  claim is_value(text) == is_value(as_ascii(text.char_list()))

  spec ascii = as_ascii(text.char_list())
  ascii_keeps_marks(text.char_list())
  decoding_keeps_marks(text)
  only_marks_count(text)
  only_marks_count(ascii)
  prove braces_of(text) == braces_of(ascii)
  only_braces_count(text)
}

proof fn ascii_keeps_marks(chars: [Char]) {
  claim marks_of(as_ascii(chars)) == marks_in(chars)

  if chars.size > 0 { ascii_keeps_marks(chars[..chars.size - 1]) }
}

// Braces may go around any part of a value, even one that isn't balanced itself.
pub proof fn braces_around_keep_value(head: [u8], middle: [u8], tail: [u8]) {
  claim if is_value(head + middle + tail) { is_value(head + `{` + middle + "}" + tail) }

  shift_carries_on(head, head + `{`, middle, 1)
  shift_carries_on(head + middle, head + `{` + middle + "}", tail, 0)
}

// If `second` leaves more braces open than `first` does, it leaves as many more after any `rest`.
proof fn shift_carries_on(first: [u8], second: [u8], rest: [u8], more: Int) {
  require more >= 0

  claim if open_braces(first + rest) is some(count) {
    open_braces(first) is some(before)
      and (open_braces(second) != before + more or open_braces(second + rest) == count + more)
  }

  if rest.size > 0 { shift_carries_on(first, second, rest[..rest.size - 1], more) }
}
