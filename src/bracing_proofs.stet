// Shows that the search for a match may stop where it does, and that bracing harms no title.

part of bracing

// No match goes past a formula, or past a character that no name goes on with.
proof fn stops_at_dead_end(title: [Char], start: Int, at: Int, limit: Int, names: NameList) {
  require 0 <= start <= at < limit <= title.size
  decreases limit

  claim if names.prefix_for(spelling(title, start, at + 1)) is none {
    names.prefix_for(spelling(title, start, limit)) is none
  }

  claim if rules.is_formula_part(title, at)
      or names.prefix_for(spelling(title, start, at + 1)) is none {
    rules.longest_end(title, start, limit, names) == rules.longest_end(title, start, at, names)
  }

  if limit > at + 1 { stops_at_dead_end(title, start, at, limit - 1, names) }
}

proof fn only_adds_braces(title: [Char], start: Int, names: NameList) {
  require 0 <= start <= title.size
  decreases title.size - start

  claim without_braces(rules.braced_from(title, start, names)) == without_braces(title[start..])
  claim if names.is_empty() { rules.braced_from(title, start, names) == title[start..] }

  if start < title.size {
    spec end = rules.longest_end(title, start, title.size, names) else start + 1
    prove title[start..] == title[start..end] + title[end..]
    only_adds_braces(title, end, names)
  }
}

// `head` is what has been written before `start`.
proof fn stays_a_value(head: [u8], title: [Char], start: Int, names: NameList) {
  require 0 <= start <= title.size
  decreases title.size - start

  claim if is_value(head + as_ascii(title[start..])) {
    is_value(head + as_ascii(rules.braced_from(title, start, names)))
  }

  if start == title.size { return }
  if rules.longest_end(title, start, title.size, names) is some(end) {
    spec found = as_ascii(title[start..end])
    spec tail = as_ascii(title[end..])
    spec written = as_ascii(rules.in_braces(title, start, end))
    prove as_ascii(title[start..]) == found + tail
    braces_around_keep_value(head, found, tail)
    braces_around_keep_value(head, `{`.bytes + found + "}", tail)
    stays_a_value(head + written, title, end, names)
  } else {
    prove as_ascii(title[start..]) == as_ascii([title[start]]) + as_ascii(title[start + 1..])
    stays_a_value(head + as_ascii([title[start]]), title, start + 1, names)
  }
}
