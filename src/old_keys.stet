// Reads the keys that an entry had before it was renamed, from its `ids` field.

import ./parser { Entry }
import ./sections { braced_key_ends, starts_with_header }

// They're in lower case, and each is there once.
pub fn old_keys_of(entry: Entry) -> Set<List<u8>> {
  var keys = Set<List<u8>>()
  ids = entry.fields.get("ids") else return keys
  for part in ids.bytes.split(',') {
    key = part.trim()
    if can_be_written(key) { keys.add(key.lower_ascii()) }
  }

  keys
}

// The bibliography has a key as it was cited, and wouldn't read back if that ended early, or began
// a comment or another entry.
fn can_be_written(key: [u8]) -> Bool {
  key.first() is some(initial)
    and initial != '%'
    and key.find_in(braced_key_ends) is none
    and not starts_with_header(key)
}
