// Puts braces around the listed names in a title, so that no style changes their case.

import unicode
import ./name_list { NameList, compared_as, empty_prefix }
import ./protection { Command, Protection, find_commands, find_protection }

// A stretch of a title, and how many pairs of braces it gets.
data Match { start: Size, end: Size, pairs: Size }

pub fn brace_names(title: Str, names: NameList) -> Text {
  if names.is_empty() { return title }
  chars = title.char_list()
  Text.from_chars(add_braces(chars, Title(chars).matches(names)))
}

fn add_braces(title: [Char], matches: [Match]) -> List<Char> {
  var braced = List<Char>(), done = 0
  for found in matches {
    braced.extend(title[done..found.start])
    braced.grow_by(found.pairs, '{')
    braced.extend(title[found.start..found.end])
    braced.grow_by(found.pairs, '}')
    done = found.end
  }

  braced.extend(title[done..])
  braced
}

type Title { chars: List<Char>, protection: List<Protection>, commands: List<Command> }

fn Title.new(chars: [Char]) -> Title {
  Title { chars, protection: find_protection(chars), commands: find_commands(chars) }
}

// Where matches overlap, the one that begins first wins, and then the longest.
fn Title.matches(self, names: NameList) -> List<Match> {
  var matches = List<Match>(), start = 0
  while start < @chars.size {
    if @longest_match(start, names) is some(end) {
      matches.push(Match { start, end, pairs: @pairs_for(start, end) })
      start = end
    } else {
      start += 1
    }
  }

  matches
}

// Returns where the longest match that begins at `start` ends.
fn Title.longest_match(self, start: Size, names: NameList) -> Size? {
  if not (@is_gap(start) and @may_touch(start - 1)) { return none }
  var longest: Size? = none, prefix = empty_prefix
  for at in start..@chars.size {
    if @is_formula_part(at) { break }
    if compared_as(@commands[at], @chars[at]) is some(c) {
      prefix = names.extended(prefix, c) else break
    }

    if names.is_whole_name(prefix) and @is_gap(at + 1) and @may_touch(at + 1) { longest = at + 1 }
  }

  longest
}

// Whether the place before a character is outside all braces, formulas and commands.
fn Title.is_gap(self, at: Size) -> Bool {
  @commands[at] != :backslash and (at == @chars.size or @protection[at] == :exposed)
}

// Whether a match may have this character beside it.
fn Title.may_touch(self, at: Int) -> Bool {
  c = @chars.get(at) else return true
  if @is_formula_part(at) { return true }
  is_markup = c is '{' | '\\' or @protection[at] == :markup or @commands[at] == :backslash
  not is_markup and not is_part_of_word(c)
}

// A combining accent belongs to the letter before it, and a brace would part them.
fn is_part_of_word(c: Char) -> Bool {
  unicode.is_letter(c)
    or unicode.is_digit(c)
    or unicode.category(c) is :nonspacing_mark | :spacing_mark | :enclosing_mark
}

// A formula's protection only begins after its first character.
fn Title.is_formula_part(self, at: Size) -> Bool {
  @protection[at] == :formula or @protection.get(at + 1) == :formula
}

fn Title.pairs_for(self, start: Size, end: Size) -> Size {
  // BibTeX takes {\v Cech} for one accented letter, and changes its case.
  if @chars[start] == '\\' { return 2 }
  is_one_group = @chars[start] == '{' and not @protection[start + 1..end].has(:exposed)
  if is_one_group { 0 } else { 1 }
}
