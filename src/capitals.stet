// Recapitalizes a title. The style's rules only propose changes, and `recapitalize` decides which
// are allowed, so no slip in those rules can reach a formula.

part capitals_proofs

import unicode
import ./letterless { find_letterless }
import ./protection { Protection, find_protection, formula_goes_past_letter, group_is_protected }
import ./protection_rules { is_exposed }
import ./spaces { is_odd_space }
import ./title_rules {
  has_one_letter, is_fixed_letter, is_in_letterless_group, is_inner_letter, is_letterless_around,
  is_styled, is_symbol_or_numeral, is_word_break, is_word_char,
}
import ./well_formed { marks_decide, is_value }

// How a journal capitalizes titles: "On the theory of knots" is sentence case, and "On the Theory
// of Knots" is title case.
pub type Style = as_written | sentence_case | title_case

type Change = keep | lower | raise

pub fn recapitalize(title: Str, style: Style) -> Text {
  claim is_styled(title, result, style)
  claim if is_value(title) { is_value(result) } by { marks_decide(title, result) }

  if style == :as_written { return title }
  chars = title.char_list()
  protection = protection_of(chars)
  proof letterless_groups_stand_apart(chars)
  changes = propose_changes(chars, protection, style)
  Text.from_chars(List.filled_by(chars.size, at => {
    if protection[at] == :exposed { changes[at].apply(chars[at]) } else { chars[at] }
  }))
}

fn protection_of(title: [Char]) -> List<Protection> {
  claim describes(result, title)

  proof letterless_groups_stand_apart(title)
  var protection = find_protection(title)
  for at, is_letterless in find_letterless(title) {
    if is_letterless { protection[at] = :letterless }
  }

  protection
}

fn Change.apply(self, c: Char) -> Char {
  changed = match self {
    :keep => c
    :lower => unicode.lower_char(c)
    :raise => unicode.title_char(c)
  }

  // The writer relies on this, and Unicode's tables are too large for a proof to go through.
  if changed != c and (is_brace_or_line_end(c) or is_brace_or_line_end(changed)) {
    panic("braces and line ends have no case")
  }

  changed
}

fn is_brace_or_line_end(c: Char) -> Bool { c is '{' | '}' | '\r' | '\n' }

// A full stop may end a sentence or just an abbreviation, so the word after one keeps its initial.
type Place = opening | after_full_stop | middle

// A word runs from its first letter or digit to its last.
data Word { start: Size, end: Size, place: Place }

fn words_of(title: [Char], protection: [Protection]) -> List<Word> {
  proved require describes(protection, title)

  claim every word in result { word.start < word.end <= title.size }
  claim every word in result { not is_inner_letter(title, word.start) }
  claim covers(result, title, title.size)
  claim every word in result { is_unbroken(title, word.start, word.end) }
  claim every later, word in result {
    every earlier in result[..later] { earlier.end <= word.start }
  }

  proof letterless_groups_stand_apart(title)
  var words = List<Word>(), place = Place.opening, is_in_word = false
  for at, c in title {
    invariant if at > 0 and is_word_char(title, at - 1) { is_in_word }

    // Each letter and digit so far is in a word, and no word has a break in it.
    invariant covers(words, title, at)
    invariant every word in words { is_unbroken(title, word.start, word.end) }
    invariant if is_in_word {
      words.size > 0 and is_unbroken(title, words[words.size - 1].start, at)
    }

    prove if ends_word(c) { not unicode.is_letter(c) and not unicode.is_digit(c) }
    if protection[at] == :letterless { continue }
    if unicode.is_letter(c) or unicode.is_digit(c) {
      if not is_in_word { words.push(Word { start: at, end: at, place }) }
      words[words.size - 1].end = at + 1
      is_in_word = true
      place = :middle
    } else if protection[at] == :exposed {
      match c {
        ':' | '?' | '!' => place = :opening
        '.' => place = :after_full_stop
        else => if ends_word(c) { is_in_word = false }
      }
    }
  }

  words
}

fn ends_word(c: Char) -> Bool {
  is_space(c) or c is '-' | '\u{2010}'..='\u{2015}' | '\u{2212}' | '/'
}

fn is_space(c: Char) -> Bool { c is ' ' | '~' or is_odd_space(c) }

fn propose_changes(title: [Char], protection: [Protection], style: Style) -> List<Change> {
  require protection.size == title.size
  proved require describes(protection, title)

  claim result.size == title.size
  claim every at in 0..title.size {
    if is_fixed_letter(title, at) { result[at] == :keep }
  }

  claim every at, change in result { change.suits(title, protection, at, style) }
  claim every word in words_of(title, protection) {
    if is_fixed(title, protection, word) {
      every at in word.start..word.end { result[at] == :keep }
    }
  }

  proof letterless_groups_stand_apart(title)
  prove every at in 1..title.size {
    if is_inner_letter(title, at) and is_spelling(title, protection, at) {
      is_spelling(title, protection, at - 1)
    }
  } by {
    formula_goes_past_letter(title, at - 1)
  }

  var changes =
    List.filled(title.size, if style == :sentence_case { Change.lower } else { Change.keep })
  words = words_of(title, protection)
  for index, word in words {
    if is_symbol(title, protection, word) or is_roman_numeral(title, protection, word) {
      for at in word.start..word.end { changes[at] = :keep }
    } else {
      changes[word.start] = change_of_initial(title, word, index == words.size - 1, style)
    }
  }

  prove every at in 0..title.size {
    if is_fixed_letter(title, at) { changes[at] == :keep }
  } by {
    if words.first_where(word => word.start <= at < word.end) is some(word) {
      word_is_fixed(title, protection, word, at)
    }
  }

  changes
}

const minor_words =
  word_set("a an and as at but by for from in into nor of on onto or over per the to via vs with")

// Only the author knows that it's "de Rham" but "De Giorgi".
const name_particles = word_set("da de del della den der des di du la le van von")

fn word_set(words: Str) -> Set<Text> { Set.of(words.words().map(word => "{word}")) }

fn change_of_initial(title: [Char], word: Word, is_last: Bool, style: Style) -> Change {
  if word.place == :after_full_stop { return :keep }
  if word.place == :opening { return :raise }
  if style == :sentence_case { return :lower }

  // Only the initial is lowered, so that an acronym such as OR isn't taken for a minor word.
  text = "{title[word.start].lower_ascii()}{Text.from_chars(title[word.start + 1..word.end])}"
  if name_particles.has(text) { return :keep }
  if minor_words.has(text) and not is_last { :lower } else { :raise }
}

// A lone letter, as in p-adic, 3D or Type A, means something else in the other case. The small
// article "a" is the exception, since it may have to be raised.
fn is_symbol(title: [Char], protection: [Protection], word: Word) -> Bool {
  proved require describes(protection, title) and word.start < word.end <= title.size

  claim if has_one_letter(title, word.start, word.end) { result }
  claim if result {
    every at in word.start + 1..word.end {
      not (is_spelling(title, protection, at - 1) and is_spelling(title, protection, at))
    }
  }

  if is_article(title, word) { return false }
  for first in word.start..word.end {
    if is_spelling(title, protection, first) {
      return every at in first + 1..word.end { not is_spelling(title, protection, at) }
    }
  }

  false
}

fn is_article(title: [Char], word: Word) -> Bool {
  word.end == word.start + 1 and match title[word.start..] {
    ['a', '\\', ' ', ..] => true
    ['a', next, ..] => is_space(next)
    else => false
  }
}

// L, C, D and M aren't counted, since with them ordinary words such as "mix" would be numerals.
fn is_roman_numeral(title: [Char], protection: [Protection], word: Word) -> Bool {
  is_spelled_with(title, protection, word, ['I', 'V', 'X'])
    or is_spelled_with(title, protection, word, ['i', 'v', 'x'])
}

fn is_spelled_with(title: [Char], protection: [Protection], word: Word, letters: [Char]) -> Bool {
  every at in word.start..word.end {
    letters.has(title[at]) or not is_spelling(title, protection, at)
  }
}

// The letters of a formula, as in III$_\lambda$ or B$_n$, are no part of a word's spelling.
fn is_spelling(title: [Char], protection: [Protection], at: Int) -> Bool {
  unicode.is_letter(title[at]) and protection[at] is not :formula | :letterless
}
