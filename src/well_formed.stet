// What a key, a name or a value has to be like, so that it can't be taken for anything else once
// it's written out. Only claims use these.

part well_formed_proofs

// A key, a kind or a field's name.
pub spec fn is_label(bytes: [u8]) -> Bool { bytes.size > 0 and has_no_delimiter(bytes) }

pub spec fn is_entry_kind(kind: [u8]) -> Bool {
  is_label(kind) and kind != "comment" and kind != "preamble" and kind != "string"
}

pub spec fn has_no_delimiter(bytes: [u8]) -> Bool {
  every byte in bytes {
    byte is not ' ' | '\t' | '\r' | '\n' | '\u{c}' | ',' | '=' | '{' | '}'
  }
}

// A value can't end early, stay open or begin a line.
pub spec fn is_value(bytes: [u8]) -> Bool { is_balanced(bytes) and is_one_line(bytes) }

pub spec fn are_fields(fields: Map<Text, Text>) -> Bool {
  every name, value in fields { is_label(name) and name[0] != '@' and is_value(value) }
}

pub spec fn is_one_line(bytes: [u8]) -> Bool {
  every byte in bytes { byte is not '\r' | '\n' }
}

pub spec fn is_balanced(bytes: [u8]) -> Bool { open_braces(bytes) == 0 }

// It's none if a brace closes that wasn't opened.
pub spec fn open_braces(bytes: [u8]) -> Int? {
  claim if result is some(count) { count >= 0 }

  last = bytes.last() else return 0
  count = try open_braces(bytes[..bytes.size - 1])
  match last {
    '{' => count + 1
    '}' => if count > 0 { count - 1 } else { none }
    else => count
  }
}
