// Some editors begin each file with a byte order mark, so in joined files one may begin any line.

import ./cursor { line_ends }

pub const byte_order_mark = "\u{feff}"

// Takes out each that begins a line, or would once those before it are gone.
pub fn without_leading_marks(text: [u8]) -> List<u8> {
  var kept = List<u8>(), rest = text
  kept.reserve(text.size)
  while rest.find_bytes(byte_order_mark) is some(at) {
    kept.extend(rest[..at])
    if kept.last() is some(byte) and not line_ends.has(byte) { kept.extend(byte_order_mark) }
    rest = rest[at + byte_order_mark.size..]
  }

  kept.extend(rest)
  kept
}
