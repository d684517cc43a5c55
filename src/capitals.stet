// Recapitalizes a title. The style's rules only propose changes, and `recapitalize` decides which
// are allowed, so no slip in those rules can reach a formula.

part capitals_proofs

import unicode
import ./letterless { find_letterless }
import ./protection { Protection, find_protection, formula_goes_past_letter, group_is_protected }
import ./protection_rules { is_exposed }
import ./spaces { is_odd_space }
import ./title_rules {
  has_one_letter, is_fixed_letter, is_in_letterless_group, is_inner_letter, is_letterless_around,
  is_styled, is_symbol_or_numeral, is_word_break, is_word_char,
}
import ./well_formed { is_value, skeleton_decides }

// How a journal capitalizes titles: "On the theory of knots" is sentence case, and "On the Theory
// of Knots" is title case.
pub type Style = as_written | sentence_case | title_case

type Change = keep | lower | raise

pub fn recapitalize(title: Str, style: Style) -> Text {
  claim is_styled(title, result, style)
  claim if is_value(title) { is_value(result) } by { skeleton_decides(title, result) }

  if style == :as_written { return title }
  scanned = Title(title.char_list())
  proof letterless_groups_stand_apart(scanned.chars)
  changes = scanned.propose_changes(style)
  Text.from_chars(List.filled_by(scanned.chars.size, at => {
    c = scanned.chars[at]
    if scanned.protection[at] == :exposed { changes[at].apply(c) } else { c }
  }))
}

// `is_letterless` says which characters are inside a group that prints no letter.
type Title { chars: List<Char>, protection: List<Protection>, is_letterless: List<Bool> }
  claim @protection.size == @chars.size and @is_letterless.size == @chars.size
  claim every at, found in @protection { found.is_right(@chars, at) }
  claim every at, is_inside in @is_letterless { is_inside == is_in_letterless_group(@chars, at) }

fn Title.new(take chars: List<Char>) -> Title {
  claim result.chars == old chars

  protection = find_protection(chars)
  is_letterless = find_letterless(chars)
  Title { chars, protection, is_letterless }
}

fn Change.apply(self, c: Char) -> Char {
  changed = match self {
    :keep => c
    :lower => unicode.lower_char(c)
    :raise => unicode.title_char(c)
  }

  // The writer relies on this, and Unicode's tables are too large for a proof to go through.
  if changed != c and (is_brace_or_line_end(c) or is_brace_or_line_end(changed)) {
    panic("braces and line ends have no case")
  }

  changed
}

fn is_brace_or_line_end(c: Char) -> Bool { c is '{' | '}' | '\r' | '\n' }

// A full stop may end a sentence or just an abbreviation, so the word after one keeps its initial.
type Place = opening | after_full_stop | middle

// A word runs from its first letter or digit to its last.
data Word { start: Size, end: Size, place: Place }

fn Title.words(self) -> List<Word> {
  claim every word in result { word.start < word.end <= @chars.size }
  claim every word in result { not is_inner_letter(@chars, word.start) }
  claim covers(result, @chars, @chars.size)
  claim every word in result { is_unbroken(@chars, word.start, word.end) }
  claim every later, word in result {
    every earlier in result[..later] { earlier.end <= word.start }
  }

  proof letterless_groups_stand_apart(@chars)
  var words = List<Word>(), place = Place.opening, is_in_word = false
  for at, c in @chars {
    invariant if at > 0 and is_word_char(@chars, at - 1) { is_in_word }

    // Each letter and digit so far is in a word.
    invariant covers(words, @chars, at)

    // No word has a break in it, and nor has what the latest one may still grow over.
    invariant every word in words { is_unbroken(@chars, word.start, word.end) }
    invariant if is_in_word {
      words.size > 0 and is_unbroken(@chars, words[words.size - 1].start, at)
    }

    prove if ends_word(c) { not unicode.is_letter(c) and not unicode.is_digit(c) }
    if @is_letterless[at] { continue }
    if unicode.is_letter(c) or unicode.is_digit(c) {
      if not is_in_word { words.push(Word { start: at, end: at, place }) }
      words[words.size - 1].end = at + 1
      is_in_word = true
      place = :middle
    } else if @protection[at] == :exposed {
      match c {
        ':' | '?' | '!' => place = :opening
        '.' => place = :after_full_stop
        else => if ends_word(c) { is_in_word = false }
      }
    }
  }

  words
}

fn ends_word(c: Char) -> Bool {
  is_space(c) or c is '-' | '\u{2010}'..='\u{2015}' | '\u{2212}' | '/'
}

fn is_space(c: Char) -> Bool { c is ' ' | '~' or is_odd_space(c) }

fn Title.propose_changes(self, style: Style) -> List<Change> {
  claim result.size == @chars.size
  claim every at in 0..@chars.size {
    if is_fixed_letter(@chars, at) { result[at] == :keep }
  }

  claim every at, change in result { change.suits(self, at, style) }

  proof letterless_groups_stand_apart(@chars)
  prove every at in 1..@chars.size {
    if is_inner_letter(@chars, at) and @is_spelling(at) { @is_spelling(at - 1) }
  } by {
    formula_goes_past_letter(@chars, at - 1)
  }

  var changes =
    List.filled(@chars.size, if style == :sentence_case { Change.lower } else { Change.keep })
  words = @words()
  for index, word in words {
    // The step toward keeping each fixed letter. It also covers a sign such as Ⅳ inside its word.
    invariant every done in words[..index] {
      if @is_fixed(done) {
        every at in done.start..done.end { changes[at] == :keep }
      }
    }

    if @is_symbol(word) or @is_roman_numeral(word) {
      for at in word.start..word.end { changes[at] = :keep }
    } else {
      changes[word.start] = change_of_initial(@chars, word, index == words.size - 1, style)
    }
  }

  prove every at in 0..@chars.size {
    if is_fixed_letter(@chars, at) { changes[at] == :keep }
  } by {
    if words.first_where(word => word.start <= at < word.end) is some(word) {
      @word_is_fixed(word, at)
    }
  }

  changes
}

const minor_words =
  word_set("a an and as at but by for from in into nor of on onto or over per the to via vs with")

// Only the author knows that it's "de Rham" but "De Giorgi".
const name_particles = word_set("da de del della den der des di du la le van von")

fn word_set(words: Str) -> Set<Text> { Set.of(words.words().map(word => "{word}")) }

fn change_of_initial(title: [Char], word: Word, is_last: Bool, style: Style) -> Change {
  if word.place == :after_full_stop { return :keep }
  if word.place == :opening { return :raise }
  if style == :sentence_case { return :lower }

  // Only the initial is lowered, so that an acronym such as OR isn't taken for a minor word.
  text = "{title[word.start].lower_ascii()}{Text.from_chars(title[word.start + 1..word.end])}"
  if name_particles.has(text) { return :keep }
  if minor_words.has(text) and not is_last { :lower } else { :raise }
}

// A lone letter, as in p-adic, 3D or Type A, means something else in the other case. The small
// article "a" is the exception, since it may have to be raised.
fn Title.is_symbol(self, word: Word) -> Bool {
  proved require word.start < word.end <= @chars.size

  claim if has_one_letter(@chars, word.start, word.end) { result }
  claim if result {
    every at in word.start + 1..word.end { not (@is_spelling(at - 1) and @is_spelling(at)) }
  }

  if is_article(@chars, word) { return false }
  for first in word.start..word.end {
    if @is_spelling(first) {
      return every at in first + 1..word.end { not @is_spelling(at) }
    }
  }

  false
}

fn is_article(title: [Char], word: Word) -> Bool {
  word.end == word.start + 1 and match title[word.start..] {
    ['a', '\\', ' ', ..] => true
    ['a', next, ..] => is_space(next)
    else => false
  }
}

// L, C, D and M aren't counted, since with them ordinary words such as "mix" would be numerals.
fn Title.is_roman_numeral(self, word: Word) -> Bool {
  @is_spelled_with(word, ['I', 'V', 'X']) or @is_spelled_with(word, ['i', 'v', 'x'])
}

fn Title.is_spelled_with(self, word: Word, letters: [Char]) -> Bool {
  every at in word.start..word.end { letters.has(@chars[at]) or not @is_spelling(at) }
}

// The letters of a formula, as in III$_\lambda$ or B$_n$, are no part of a word's spelling. Nor are
// those of a letterless group, as in {\textquoteleft}K.
fn Title.is_spelling(self, at: Int) -> Bool {
  unicode.is_letter(@chars[at]) and @protection[at] != :formula and not @is_letterless[at]
}
