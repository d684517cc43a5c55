// Puts braces around the listed names in a title, so that no style changes their case.

part bracing_proofs

import unicode
import ./bracing_rules as rules
import ./commands { Command, find_commands }
import ./name_list { NameList, compared_as, empty_prefix, spelling }
import ./protection { Protection, find_protection }
import ./well_formed { as_ascii, braces_around_keep_value, is_value, only_ascii_counts }

pub spec fn is_braced(before: Str, after: Str, names: NameList) -> Bool {
  after.char_list() == rules.braced_from(before.char_list(), 0, names)
    and without_braces(after.char_list()) == without_braces(before.char_list())
    and (after == before or not names.is_empty())
}

spec fn without_braces(title: [Char]) -> [Char] { title.filter(c => c is not '{' | '}') }

pub fn brace_names(title: Str, names: NameList) -> Text {
  claim is_braced(title, result, names) by { only_adds_braces(title.char_list(), 0, names) }

  claim if is_value(title) { is_value(result) } by {
    only_ascii_counts(title)
    stays_a_value([], title.char_list(), 0, names)
  }

  if names.is_empty() { return title }
  Text.from_chars(Title(title.char_list()).braced(names))
}

type Title { chars: List<Char>, protection: List<Protection>, commands: List<Command> }
  claim @protection.size == @chars.size and @commands.size == @chars.size + 1
  claim every at, found in @protection { found.is_right(@chars, at) }
  claim every at, command in @commands { command.describes(@chars, at) }

fn Title.new(chars: [Char]) -> Title {
  claim result.chars == chars

  Title { chars, protection: find_protection(chars), commands: find_commands(chars) }
}

fn Title.braced(self, names: NameList) -> List<Char> {
  claim result == rules.braced_from(@chars, 0, names)

  var braced = List<Char>(), start = 0
  while start < @chars.size {
    // What's written and what the rule gives for the rest make up the rule's whole answer.
    invariant braced + rules.braced_from(@chars, start, names)
      == rules.braced_from(@chars, 0, names)

    if @longest_match(start, names) is some(end) {
      braced.append(@in_braces(start, end))
      start = end
    } else {
      braced.push(@chars[start])
      start += 1
    }
  }

  braced
}

// Returns where the longest match that begins at `start` ends.
fn Title.longest_match(self, start: Size, names: NameList) -> Size? {
  require start < @chars.size

  claim result == rules.longest_end(@chars, start, @chars.size, names)

  if not (@is_gap(start) and @may_touch(start - 1)) { return none }
  var longest: Size? = none, prefix = empty_prefix
  for at in start..@chars.size {
    invariant names.prefix_for(spelling(@chars, start, at)) == prefix
    invariant every done in start..at { not rules.is_formula_part(@chars, done) }
    invariant longest == rules.longest_end(@chars, start, at, names)

    proof stops_at_dead_end(@chars, start, at, @chars.size, names)
    if @is_formula_part(at) { break }
    if compared_as(@commands[at], @chars[at]) is some(c) {
      prefix = names.extended(prefix, c) else break
    }

    if names.is_whole_name(prefix) and @is_gap(at + 1) and @may_touch(at + 1) { longest = at + 1 }
  }

  longest
}

// Whether the place before a character is outside all braces, formulas and commands.
fn Title.is_gap(self, at: Size) -> Bool {
  @commands[at] != :backslash and (at == @chars.size or @protection[at] == :exposed)
}

// Whether a match may have this character beside it.
fn Title.may_touch(self, at: Int) -> Bool {
  c = @chars.get(at) else return true
  if @is_formula_part(at) { return true }
  is_markup = c is '{' | '\\' or @protection[at] == :markup or @commands[at] == :backslash
  not is_markup and not is_part_of_word(c)
}

// A combining accent belongs to the letter before it, and a brace would part them.
fn is_part_of_word(c: Char) -> Bool {
  unicode.is_letter(c)
    or unicode.is_digit(c)
    or unicode.category(c) is :nonspacing_mark | :spacing_mark | :enclosing_mark
}

// A formula's protection only begins after its first character.
fn Title.is_formula_part(self, at: Size) -> Bool {
  @protection[at] == :formula or @protection.get(at + 1) == :formula
}

fn Title.in_braces(self, start: Size, end: Size) -> List<Char> {
  require start < end <= @chars.size

  claim result == rules.in_braces(@chars, start, end)

  // BibTeX takes {\v Cech} for one accented letter, and changes its case.
  found = @chars[start..end]
  if found[0] == '\\' { return ['{', '{'] + found + ['}', '}'] }
  is_one_group = found[0] == '{' and not @protection[start + 1..end].has(:exposed)
  if is_one_group { found } else { ['{'] + found + ['}'] }
}
