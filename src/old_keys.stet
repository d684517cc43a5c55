// Reads the keys that an entry had before it was renamed, from its `ids` field. The parser has made
// that field's odd spaces plain.

import ./parser { Entry }
import ./sections { braced_key_ends, starts_with_header }
import ./well_formed { is_label }

// Whether a part between the commas of the entry's own `ids` is that key, apart from ASCII case and
// the white space around it.
pub spec fn has_old_key(entry: Entry, folded_key: [u8]) -> Bool {
  entry.fields.get("ids") is some(ids)
    and ids.bytes.parts(',').any(part => gives_key(part, folded_key))
}

spec fn gives_key(part: [u8], folded_key: [u8]) -> Bool {
  is_writable(part.trim()) and part.trim().lower_ascii() == folded_key
}

spec fn is_writable(key: [u8]) -> Bool {
  is_label(key) and key[0] != '%' and not starts_with_header(key)
}

// They're in lower case, and each is there once.
pub fn old_keys_of(entry: Entry) -> Set<List<u8>> {
  claim every key: List<u8> { result.has(key) == has_old_key(entry, key) }

  var keys = Set<List<u8>>()
  ids = entry.fields.get("ids") else return keys
  for part in ids.bytes.split(',') {
    invariant every other: List<u8> {
      has_old_key(entry, other)
        == (keys.has(other) or _rest.remaining().any(later => gives_key(later, other)))
    }

    key = part.trim()
    if can_be_written(key) { keys.add(key.lower_ascii()) }
  }

  keys
}

// The bibliography has a key as it was cited, and wouldn't read back if that ended early, or began
// a comment or another entry.
fn can_be_written(key: [u8]) -> Bool {
  claim result == is_writable(key)

  key.first() is some(initial)
    and initial != '%'
    and key.find_in(braced_key_ends.ascii) is none
    and not starts_with_header(key)
}
