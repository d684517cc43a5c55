// What recapitalizing may do to a title. Only claims use these. They call none of the code that
// finds words, numerals or formulas, so they can't share a slip with it.

import unicode
import ./capitals { Style }
import ./protection_rules {
  group_end, is_exposed, is_formula_text, is_in_braces, is_in_command, is_in_formula, opens_group,
}

pub spec fn is_styled(before: Str, after: Str, style: Style) -> Bool {
  keeps_protected(before.char_list(), after.char_list())
    and keeps_formula_text(before.char_list(), after.char_list())
    and differs_only_in_case(before.char_list(), after.char_list())
    and keeps_symbols_and_numerals(before.char_list(), after.char_list())
    and match style {
      :as_written => after == before
      :sentence_case => lowers_inside_words(before.char_list(), after.char_list())
      :title_case => keeps_inside_words(before.char_list(), after.char_list())
    }
}

// The letters of numerals are left out.
spec fn lowers_inside_words(before: [Char], after: [Char]) -> Bool {
  after.size == before.size and every at, c in before {
    if is_inner_letter(before, at)
        and is_exposed(before, at)
        and c is not 'I' | 'V' | 'X' | 'i' | 'v' | 'x' {
      after[at] == unicode.lower_char(c)
    }
  }
}

spec fn keeps_inside_words(before: [Char], after: [Char]) -> Bool {
  after.size == before.size and every at, c in before {
    if is_inner_letter(before, at) { after[at] == c }
  }
}

pub spec fn is_inner_letter(title: [Char], at: Int) -> Bool {
  0 < at < title.size and unicode.is_letter(title[at - 1]) and unicode.is_letter(title[at])
}

spec fn keeps_protected(before: [Char], after: [Char]) -> Bool {
  after.size == before.size and every at in 0..before.size {
    if is_in_braces(before, at) or is_in_formula(before, at) or is_in_command(before, at) {
      after[at] == before[at]
    }
  }
}

// This covers the whole of a title that has an unmatched mark.
spec fn keeps_formula_text(before: [Char], after: [Char]) -> Bool {
  after.size == before.size and every at, c in before {
    if is_formula_text(before, at) { after[at] == c }
  }
}

spec fn differs_only_in_case(before: [Char], after: [Char]) -> Bool {
  after.size == before.size and every at, c in before {
    after[at] == c or after[at] == unicode.lower_char(c) or after[at] == unicode.title_char(c)
  }
}

spec fn keeps_symbols_and_numerals(before: [Char], after: [Char]) -> Bool {
  after.size == before.size and every at, c in before {
    if is_fixed_letter(before, at) { after[at] == c }
  }
}

pub spec fn is_fixed_letter(title: [Char], at: Int) -> Bool {
  require 0 <= at < title.size

  is_printed_letter(title, at) and any end in at + 1..=title.size {
    any start in 0..=at { is_symbol_or_numeral(title, start, end) }
  }
}

// Whether what stands between two word breaks is a Roman numeral, or has just one letter outside
// its formulas and letterless groups. A small "a" is left out, since it may be raised.
pub spec fn is_symbol_or_numeral(title: [Char], start: Int, end: Int) -> Bool {
  require 0 <= start <= end <= title.size

  is_word_break(title, start - 1)
    and is_word_break(title, end)
    and (is_written_in(title, start, end, ['I', 'V', 'X'])
      or is_written_in(title, start, end, ['i', 'v', 'x'])
      or has_one_letter(title, start, end))
}

pub spec fn is_written_in(title: [Char], start: Int, end: Int, letters: [Char]) -> Bool {
  require 0 <= start <= end <= title.size

  every at in start..end {
    if is_text_letter(title, at) { letters.has(title[at]) }
  }
}

pub spec fn has_one_letter(title: [Char], start: Int, end: Int) -> Bool {
  require 0 <= start <= end <= title.size

  any only in start..end {
    title[only] != 'a' and every at in start..end { is_text_letter(title, at) == (at == only) }
  }
}

spec fn is_text_letter(title: [Char], at: Int) -> Bool {
  require 0 <= at < title.size

  is_printed_letter(title, at) and not is_formula_text(title, at)
}

spec fn is_printed_letter(title: [Char], at: Int) -> Bool {
  require 0 <= at < title.size

  unicode.is_letter(title[at]) and not is_in_letterless_group(title, at)
}

pub spec fn is_in_letterless_group(title: [Char], at: Int) -> Bool {
  opaque

  any open in 0..at { is_letterless_around(title, open, at) }
}

// Whether a letterless group opens at `open`, and closes after `at`.
pub spec fn is_letterless_around(title: [Char], open: Int, at: Int) -> Bool {
  opens_group(title, open)
    and (is_only_quote(title, open + 1) or is_only_sort_key(title, open + 1))
    and at < group_end(title, open + 1)
}

pub spec fn is_only_quote(title: [Char], start: Int) -> Bool {
  require 0 <= start <= title.size

  end = group_end(title, start)
  title[start..] is ['\\', 't', 'e', 'x', 't', 'q', 'u', 'o', 't', 'e', ..]
    and every at in start + 1..end {
      title[at] is 'a'..='z' | 'A'..='Z' or (title[at] == ' ' and at == end - 1)
    }
}

pub spec fn is_only_sort_key(title: [Char], start: Int) -> Bool {
  require 0 <= start <= title.size

  argument = if title.get(start + 9) == ' ' { start + 10 } else { start + 9 }
  title[start..] is ['\\', 'n', 'o', 'o', 'p', 's', 'o', 'r', 't', ..]
    and title.get(argument) == '{'
    and group_end(title, argument + 1) + 1 == group_end(title, start)
}

// Each end of the title is one too.
pub spec fn is_word_break(title: [Char], at: Int) -> Bool {
  opaque

  if at < 0 or at >= title.size { return true }
  (is_space(title[at]) or is_hyphen(title[at]) or title[at] == '/') and is_exposed(title, at)
}

spec fn is_space(c: Char) -> Bool {
  c is ' ' | '~' or Int(c) is 0xa0 | 0x1680 | 0x2000..=0x200a | 0x202f | 0x205f | 0x3000
}

spec fn is_hyphen(c: Char) -> Bool { c == '-' or Int(c) is 0x2010..=0x2015 | 0x2212 }

pub spec fn is_word_char(title: [Char], at: Int) -> Bool {
  require 0 <= at < title.size

  (unicode.is_letter(title[at]) or unicode.is_digit(title[at]))
    and not is_in_letterless_group(title, at)
}
