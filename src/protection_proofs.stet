// Shows how far the protection of a group or a formula reaches. The recapitalizer relies on these.

part of protection

pub proof fn group_is_protected(title: [Char], open: Int, at: Int) {
  require 0 <= open < at < title.size

  claim if opens_group(title, open) and at < group_end(title, open + 1) {
    not is_exposed(title, at) and title[group_end(title, open + 1)..] is [] | ['}', ..]
  }

  level_lasts(title, open + 1, at, depth(title, open + 1, ['{'], ['}']))
  stray_stays(title, open, title.size)
}

proof fn level_lasts(title: [Char], start: Int, at: Int, level: Int) {
  require 0 <= start <= title.size, depth(title, start, ['{'], ['}']) >= level
  decreases title.size - start

  claim if start <= at < end_of_level(title, start, level) {
    depth(title, at, ['{'], ['}']) >= level
  }

  claim title[end_of_level(title, start, level)..] is [] | ['}', ..]

  if start < title.size and depth(title, start + 1, ['{'], ['}']) >= level {
    level_lasts(title, start + 1, at, level)
  }
}

proof fn stray_stays(title: [Char], at: Int, end: Int) {
  require 0 <= at <= end
  decreases end

  claim if depth(title, at, ['{'], ['}']) < 0 { has_stray_mark(title, end) }

  if end > at { stray_stays(title, at, end - 1) }
}

// No formula ends in a letter.
pub proof fn formula_goes_past_letter(title: [Char], at: Int) {
  require 0 <= at < title.size, unicode.is_letter(title[at]), is_formula_text(title, at)

  claim is_formula_text(title, at + 1)

  formula_ends_in_mark(title, at)
}

// Once a formula and its groups have closed, all that's left of it is the rest of a closing mark.
proof fn formula_ends_in_mark(title: [Char], at: Int) {
  require 0 <= at < title.size

  claim if formula_opener(title, at) is some(opener) {
    is_in_formula(title, at)
      or depth(title, at, ['{'], ['}']) > depth(title, opener, ['{'], ['}'])
      or title[at] is ')' | ']' | '{'
      or title[at..] is [' ', '{', ..]
      or (is_in_name(title, at) and name_meets_brace(title, at))
  }

  if at > 0 { formula_ends_in_mark(title, at - 1) }
}

// Whether what's left of the name `end` and then its brace come next.
spec fn name_meets_brace(title: [Char], at: Int) -> Bool {
  require 0 <= at <= title.size

  title[at..] is ['e', 'n', 'd', '{', ..] | ['n', 'd', '{', ..] | ['d', '{', ..]
    or title[at..] is ['e', 'n', 'd', ' ', '{', ..] | ['n', 'd', ' ', '{', ..] | ['d', ' ', '{', ..]
}
