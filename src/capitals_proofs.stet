// Ties the words that the recapitalizer finds to those that title_rules.stet describes.

part of capitals

spec fn describes(protection: [Protection], title: [Char]) -> Bool {
  protection.size == title.size and every at, found in protection {
    if is_in_letterless_group(title, at) {
      found == :letterless and not is_exposed(title, at)
    } else {
      found.is_right(title, at)
    }
  }
}

// Nothing in one is exposed, and none begins or ends between two letters.
proof fn letterless_groups_stand_apart(title: [Char]) {
  claim every at in 0..title.size {
    if is_in_letterless_group(title, at) { not is_exposed(title, at) }
  }

  claim every at in 1..title.size {
    if is_inner_letter(title, at) {
      is_in_letterless_group(title, at) == is_in_letterless_group(title, at - 1)
    }
  }

  prove every at in 0..title.size {
    every open in 0..at {
      if is_letterless_around(title, open, at) {
        not is_exposed(title, at)
          and (is_letterless_around(title, open, at + 1) or not is_inner_letter(title, at + 1))
      }
    }
  } by {
    group_is_protected(title, open, at)
  }
}

// Whether each letter and digit before `end` is in a word.
spec fn covers(words: [Word], title: [Char], end: Int) -> Bool {
  require 0 <= end <= title.size

  every at in 0..end {
    if is_word_char(title, at) { words.any(word => word.start <= at < word.end) }
  }
}

spec fn is_unbroken(title: [Char], start: Int, end: Int) -> Bool {
  every at in start..end { not is_word_break(title, at) }
}

// No style may change a Roman numeral, or a word of one letter other than a small "a".
spec fn is_fixed(title: [Char], protection: [Protection], word: Word) -> Bool {
  require word.start < word.end <= title.size, protection.size == title.size

  is_roman_numeral(title, protection, word) or has_one_letter(title, word.start, word.end)
}

proof fn word_is_fixed(title: [Char], protection: [Protection], word: Word, at: Int) {
  require word.start <= at < word.end <= title.size, describes(protection, title)
  require is_unbroken(title, word.start, word.end), is_fixed_letter(title, at)

  claim is_fixed(title, protection, word)

  prove every end in at + 1..=title.size {
    every start in 0..=at {
      if is_symbol_or_numeral(title, start, end) { is_fixed(title, protection, word) }
    }
  } by {
    // The word has no break in it, so it lies between the two that surround its letter.
    prove start <= word.start and word.end <= end
  }
}

spec fn Change.suits(self, title: [Char], protection: [Protection], at: Int, style: Style) -> Bool {
  require 0 <= at < title.size, protection.size == title.size

  if not is_inner_letter(title, at) { return true }
  if style != :sentence_case { return self == :keep }
  self == :lower
    or protection[at] is :formula | :letterless
    or title[at] is 'I' | 'V' | 'X' | 'i' | 'v' | 'x'
}
