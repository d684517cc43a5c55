// Which characters of a title are in braces, a formula or a TeX command. Only claims use these, and
// they call none of the code that scans a title.
//
// A mark opens or closes a formula or a group, as $, \( and { do. A character is between two marks
// if more of the opening one than of the closing one come before it.

import unicode

pub spec fn is_in_braces(title: [Char], at: Int) -> Bool {
  require 0 <= at <= title.size

  // BibTeX counts \{ as a brace and TeX doesn't, so either reading protects.
  title[..at].count(c => c == '{') > title[..at].count(c => c == '}')
    or depth(title, at, ['{'], ['}']) > 0
}

pub spec fn is_in_formula(title: [Char], at: Int) -> Bool {
  marks_before(title, at, ['$']) % 2 == 1
    or double_dollars_before(title, at) % 2 == 1
    or depth(title, at, ['\\', '('], ['\\', ')']) > 0
    or depth(title, at, ['\\', '['], ['\\', ']']) > 0
    or environment_depth(title, at) > 0
}

// TeX skips white space after a command's name, and a value never has more than one space in a row.
pub spec fn environment_depth(title: [Char], at: Int) -> Int {
  depth(title, at, ['\\', 'b', 'e', 'g', 'i', 'n', '{'], ['\\', 'e', 'n', 'd', '{'])
    + depth(title, at, ['\\', 'b', 'e', 'g', 'i', 'n', ' ', '{'], ['\\', 'e', 'n', 'd', ' ', '{'])
}

pub spec fn depth(title: [Char], at: Int, opener: [Char], closer: [Char]) -> Int {
  marks_before(title, at, opener) - marks_before(title, at, closer)
}

pub spec fn marks_before(title: [Char], at: Int, mark: [Char]) -> Int {
  claim result >= 0

  if at <= 0 { return 0 }
  marks_before(title, at - 1, mark) + if is_mark(title, at - 1, mark) { 1 } else { 0 }
}

// The $$ in $a$$b$ doesn't count, since it ends one formula and begins another.
pub spec fn double_dollars_before(title: [Char], at: Int) -> Int {
  claim result >= 0

  if at <= 0 { return 0 }
  counts = is_mark(title, at - 1, ['$', '$']) and marks_before(title, at - 1, ['$']) % 2 == 0
  double_dollars_before(title, at - 1) + if counts { 1 } else { 0 }
}

spec fn is_mark(title: [Char], at: Int, mark: [Char]) -> Bool {
  0 <= at <= title.size - mark.size
    and title[at..at + mark.size] == mark
    and not is_escaped(title, at)
}

pub spec fn is_escaped(title: [Char], at: Int) -> Bool {
  at > 0 and title.get(at - 1) == '\\' and not is_escaped(title, at - 1)
}

// Whether a style may change the character, or take it for the end of a word.
pub spec fn is_exposed(title: [Char], at: Int) -> Bool {
  require 0 <= at < title.size

  is_top_level(title, at) and not is_in_command(title, at) and not is_formula_text(title, at)
}

// With a mark unmatched, the whole title counts as a formula.
pub spec fn is_formula_text(title: [Char], at: Int) -> Bool {
  not is_top_level(title, title.size)
    or has_stray_mark(title, title.size)
    or formula_opener(title, at) is not none
}

// Whether a mark before `end` closes what isn't open, or a group has a $ or $$ with no partner. Two
// such marks can make the totals right, and turn the formula between them inside out.
pub spec fn has_stray_mark(title: [Char], end: Int) -> Bool {
  end > 0
    and (has_stray_mark(title, end - 1)
      or depth(title, end, ['{'], ['}']) < 0
      or depth(title, end, ['\\', '('], ['\\', ')']) < 0
      or depth(title, end, ['\\', '['], ['\\', ']']) < 0
      or environment_depth(title, end) < 0
      or (depth(title, end - 1, ['{'], ['}']) > 0
        and depth(title, end, ['{'], ['}']) == 0
        and open_dollars(title, end) != open_dollars(title, group_start(title, end - 1))))
}

// Whether a $ is open, and whether a $$ is.
pub spec fn open_dollars(title: [Char], at: Int) -> (Bool, Bool) {
  (marks_before(title, at, ['$']) % 2 == 1, double_dollars_before(title, at) % 2 == 1)
}

// Where the outermost group that a character is in was opened.
pub spec fn group_start(title: [Char], at: Int) -> Int {
  if at <= 0 or depth(title, at, ['{'], ['}']) <= 0 { at } else { group_start(title, at - 1) }
}

pub spec fn opens_group(title: [Char], at: Int) -> Bool { is_mark(title, at, ['{']) }

// Where the innermost group that a character is in is closed, or else the title's end.
pub spec fn group_end(title: [Char], at: Int) -> Int {
  end_of_level(title, at, depth(title, at, ['{'], ['}']))
}

pub spec fn end_of_level(title: [Char], at: Int, level: Int) -> Int {
  decreases max(title.size - at, 0)

  claim min(at, title.size) <= result <= title.size

  if at >= title.size { return title.size }
  if depth(title, at + 1, ['{'], ['}']) < level { at } else { end_of_level(title, at + 1, level) }
}

pub spec fn is_top_level(title: [Char], at: Int) -> Bool {
  require 0 <= at <= title.size

  title[..at].count(c => c == '{') == title[..at].count(c => c == '}')
    and depth(title, at, ['{'], ['}']) == 0
    and depth(title, at, ['\\', '('], ['\\', ')']) == 0
    and depth(title, at, ['\\', '['], ['\\', ']']) == 0
    and environment_depth(title, at) == 0
    and open_dollars(title, at) == (false, false)
}

// Where the formula that a character belongs to was opened. It includes the rest of a command or a
// group that began inside it.
pub spec fn formula_opener(title: [Char], at: Int) -> Int? {
  if at <= 0 { return none }
  if is_in_formula(title, at) { return formula_opener(title, at - 1) else at - 1 }
  opener = try formula_opener(title, at - 1)
  is_in_group = depth(title, at, ['{'], ['}']) > depth(title, opener, ['{'], ['}'])
  if is_in_group or is_escaped(title, at) or follows_name(title, at) { opener } else { none }
}

// A command includes the spaces after its name, and one letter after those. An accent sign includes
// the space after it.
pub spec fn is_in_command(title: [Char], at: Int) -> Bool {
  require 0 <= at < title.size

  if is_escaped(title, at) { return title[at] != ' ' }
  if follows_accent_sign(title, at) { return title[at] == ' ' }
  follows_name(title, at) and (title[at] == ' ' or unicode.is_letter(title[at]))
}

pub spec fn follows_accent_sign(title: [Char], at: Int) -> Bool {
  is_escaped(title, at - 1) and title.get(at - 1) is some('\'' | '`' | '^' | '"' | '~' | '=' | '.')
}

pub spec fn follows_name(title: [Char], at: Int) -> Bool {
  at > 0
    and (is_in_name(title, at - 1) or (title.get(at - 1) == ' ' and follows_name(title, at - 1)))
}

pub spec fn is_in_name(title: [Char], at: Int) -> Bool {
  at > 0
    and title.get(at) is some('a'..='z' | 'A'..='Z')
    and (is_escaped(title, at) or is_in_name(title, at - 1))
}
