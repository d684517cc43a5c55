// Ties the words that the recapitalizer finds to those that title_rules.stet describes.

part of capitals

// Nothing in such a group is exposed, and none begins or ends between two letters.
proof fn letterless_groups_stand_apart(title: [Char]) {
  claim every at in 0..title.size {
    if is_in_letterless_group(title, at) { not is_exposed(title, at) }
  }

  claim every at in 1..title.size {
    if is_inner_letter(title, at) {
      is_in_letterless_group(title, at) == is_in_letterless_group(title, at - 1)
    }
  }

  prove every at in 0..title.size {
    every open in 0..at {
      if is_letterless_around(title, open, at) {
        not is_exposed(title, at)
          and (is_letterless_around(title, open, at + 1) or not is_inner_letter(title, at + 1))
      }
    }
  } by {
    group_is_protected(title, open, at)
  }
}

// Whether each letter and digit before `end` is in a word.
spec fn covers(words: [Word], title: [Char], end: Int) -> Bool {
  require 0 <= end <= title.size

  every at in 0..end {
    if is_word_char(title, at) { words.any(word => word.start <= at < word.end) }
  }
}

spec fn is_unbroken(title: [Char], start: Int, end: Int) -> Bool {
  every at in start..end { not is_word_break(title, at) }
}

// No style may change a Roman numeral, or a word of one letter other than a small "a".
spec fn Title.is_fixed(self, word: Word) -> Bool {
  require word.start < word.end <= @chars.size

  @is_roman_numeral(word) or has_one_letter(@chars, word.start, word.end)
}

proof fn Title.word_is_fixed(self, word: Word, at: Int) {
  require word.start <= at < word.end <= @chars.size
  require is_unbroken(@chars, word.start, word.end), is_fixed_letter(@chars, at)

  claim @is_fixed(word)

  prove every end in at + 1..=@chars.size {
    every start in 0..=at {
      if is_symbol_or_numeral(@chars, start, end) { @is_fixed(word) }
    }
  } by {
    // The word has no break in it, so it lies between the two that surround its letter.
    prove start <= word.start and word.end <= end
  }
}

spec fn Change.suits(self, title: Title, at: Int, style: Style) -> Bool {
  require 0 <= at < title.chars.size

  if not is_inner_letter(title.chars, at) { return true }
  if style != :sentence_case { return self == :keep }
  self == :lower
    or title.protection[at] == :formula
    or title.is_letterless[at]
    or title.chars[at] is 'I' | 'V' | 'X' | 'i' | 'v' | 'x'
}
