// What a list of names does to a title. Only claims use these, and they call none of the code that
// finds matches or formulas.

import unicode
import ./name_list { NameList, spelling }
import ./protection_rules { is_escaped, is_exposed, is_formula_text }

// The rest of a title, with braces around its matches. Where those overlap, the one that begins
// first wins, and then the longest.
pub spec fn braced_from(title: [Char], start: Int, names: NameList) -> [Char] {
  require 0 <= start <= title.size
  decreases title.size - start

  if start == title.size { return [] }
  match longest_end(title, start, title.size, names) {
    some(end) => in_braces(title, start, end) + braced_from(title, end, names)
    none => [title[start]] + braced_from(title, start + 1, names)
  }
}

// Where the longest match ends, of those that begin at `start` and don't go past `limit`.
pub spec fn longest_end(title: [Char], start: Int, limit: Int, names: NameList) -> Int? {
  require 0 <= start <= limit <= title.size
  decreases limit

  claim if result is some(end) { start < end <= limit and is_match(title, start, end, names) }

  if limit == start { return none }
  if is_match(title, start, limit, names) { return limit }
  longest_end(title, start, limit - 1, names)
}

pub spec fn is_match(title: [Char], start: Int, end: Int, names: NameList) -> Bool {
  require 0 <= start < end <= title.size

  names.has(spelling(title, start, end))
    and is_gap(title, start)
    and is_gap(title, end)
    and may_touch(title, start - 1)
    and may_touch(title, end)
    and every at in start..end { not is_formula_part(title, at) }
}

// Whether the place before a character is outside all braces, formulas and commands.
pub spec fn is_gap(title: [Char], at: Int) -> Bool {
  require 0 <= at <= title.size

  not is_escaped(title, at) and (at == title.size or is_exposed(title, at))
}

// A formula may touch a match. A letter, a digit, a group or a command may not.
pub spec fn may_touch(title: [Char], at: Int) -> Bool {
  if at < 0 or at >= title.size or is_formula_part(title, at) { return true }
  is_gap(title, at)
    and title[at] is not '{' | '\\'
    and not unicode.is_letter(title[at])
    and not unicode.is_digit(title[at])
    and unicode.category(title[at]) is not :nonspacing_mark | :spacing_mark | :enclosing_mark
}

// This includes the mark that opens the formula.
pub spec fn is_formula_part(title: [Char], at: Int) -> Bool {
  is_formula_text(title, at) or (at + 1 < title.size and is_formula_text(title, at + 1))
}

pub spec fn in_braces(title: [Char], start: Int, end: Int) -> [Char] {
  require 0 <= start < end <= title.size

  found = title[start..end]
  if found[0] == '\\' { return ['{', '{'] + found + ['}', '}'] }
  is_one_group = found[0] == '{' and every at in start + 1..end { not is_exposed(title, at) }
  if is_one_group { found } else { ['{'] + found + ['}'] }
}
