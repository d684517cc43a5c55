// Finds the characters of a title that recapitalizing has to leave alone.

import unicode

// The spec functions say what the rule means. A character is between two marks if more of the
// opening one than of the closing one come before it.
pub spec fn is_in_braces(title: [Char], at: Int) -> Bool {
  require 0 <= at <= title.size

  // BibTeX counts \{ as a brace and TeX doesn't, so either reading protects.
  title[..at].count(c => c == '{') > title[..at].count(c => c == '}')
    or depth(title, at, ['{'], ['}']) > 0
}

pub spec fn is_in_formula(title: [Char], at: Int) -> Bool {
  marks_before(title, at, ['$']) % 2 == 1
    or double_dollars_before(title, at) % 2 == 1
    or depth(title, at, ['\\', '('], ['\\', ')']) > 0
    or depth(title, at, ['\\', '['], ['\\', ']']) > 0
    or environment_depth(title, at) > 0
}

// TeX skips white space after a command's name, and a value never has more than one space in a row.
spec fn environment_depth(title: [Char], at: Int) -> Int {
  depth(title, at, ['\\', 'b', 'e', 'g', 'i', 'n', '{'], ['\\', 'e', 'n', 'd', '{'])
    + depth(title, at, ['\\', 'b', 'e', 'g', 'i', 'n', ' ', '{'], ['\\', 'e', 'n', 'd', ' ', '{'])
}

spec fn depth(title: [Char], at: Int, opener: [Char], closer: [Char]) -> Int {
  marks_before(title, at, opener) - marks_before(title, at, closer)
}

spec fn marks_before(title: [Char], at: Int, mark: [Char]) -> Int {
  claim result >= 0

  if at <= 0 { return 0 }
  marks_before(title, at - 1, mark) + if is_mark(title, at - 1, mark) { 1 } else { 0 }
}

// The $$ in $a$$b$ doesn't count, since it ends one formula and begins another.
spec fn double_dollars_before(title: [Char], at: Int) -> Int {
  claim result >= 0

  if at <= 0 { return 0 }
  counts = is_mark(title, at - 1, ['$', '$']) and marks_before(title, at - 1, ['$']) % 2 == 0
  double_dollars_before(title, at - 1) + if counts { 1 } else { 0 }
}

spec fn is_mark(title: [Char], at: Int, mark: [Char]) -> Bool {
  0 <= at <= title.size - mark.size
    and title[at..at + mark.size] == mark
    and not is_escaped(title, at)
}

pub spec fn is_escaped(title: [Char], at: Int) -> Bool {
  at > 0 and title.get(at - 1) == '\\' and not is_escaped(title, at - 1)
}

// Whether a style may change the character, or take it for the end of a word.
pub spec fn is_exposed(title: [Char], at: Int) -> Bool {
  require 0 <= at < title.size

  is_top_level(title, at) and not is_in_command(title, at) and not is_formula_text(title, at)
}

// With a mark unmatched, the whole title counts as a formula.
pub spec fn is_formula_text(title: [Char], at: Int) -> Bool {
  not is_top_level(title, title.size)
    or has_stray_mark(title, title.size)
    or formula_opener(title, at) is not none
}

// Whether a mark before `end` closes what isn't open, or a group has a $ or $$ with no partner. Two
// such marks can make the totals right, and turn the formula between them inside out.
spec fn has_stray_mark(title: [Char], end: Int) -> Bool {
  end > 0
    and (has_stray_mark(title, end - 1)
      or depth(title, end, ['{'], ['}']) < 0
      or depth(title, end, ['\\', '('], ['\\', ')']) < 0
      or depth(title, end, ['\\', '['], ['\\', ']']) < 0
      or environment_depth(title, end) < 0
      or (depth(title, end - 1, ['{'], ['}']) > 0
        and depth(title, end, ['{'], ['}']) == 0
        and open_dollars(title, end) != open_dollars(title, group_start(title, end - 1))))
}

// Whether a $ is open, and whether a $$ is.
spec fn open_dollars(title: [Char], at: Int) -> (Bool, Bool) {
  (marks_before(title, at, ['$']) % 2 == 1, double_dollars_before(title, at) % 2 == 1)
}

// Where the outermost group that a character is in was opened.
spec fn group_start(title: [Char], at: Int) -> Int {
  if at <= 0 or depth(title, at, ['{'], ['}']) <= 0 { at } else { group_start(title, at - 1) }
}

pub spec fn opens_group(title: [Char], at: Int) -> Bool { is_mark(title, at, ['{']) }

// Where the innermost group that a character is in is closed, or else the title's end.
pub spec fn group_end(title: [Char], at: Int) -> Int {
  end_of_level(title, at, depth(title, at, ['{'], ['}']))
}

spec fn end_of_level(title: [Char], at: Int, level: Int) -> Int {
  decreases max(title.size - at, 0)

  claim min(at, title.size) <= result <= title.size

  if at >= title.size { return title.size }
  if depth(title, at + 1, ['{'], ['}']) < level { at } else { end_of_level(title, at + 1, level) }
}

spec fn is_top_level(title: [Char], at: Int) -> Bool {
  require 0 <= at <= title.size

  Nesting {}.describes(title, at)
}

// Where the formula that a character belongs to was opened. It includes the rest of a command or a
// group that began inside it.
spec fn formula_opener(title: [Char], at: Int) -> Int? {
  if at <= 0 { return none }
  if is_in_formula(title, at) { return formula_opener(title, at - 1) else at - 1 }
  opener = try formula_opener(title, at - 1)
  is_in_group = depth(title, at, ['{'], ['}']) > depth(title, opener, ['{'], ['}'])
  if is_in_group or is_escaped(title, at) or follows_name(title, at) { opener } else { none }
}

// A command includes the spaces after its name, and one letter after those. An accent sign includes
// the space after it.
pub spec fn is_in_command(title: [Char], at: Int) -> Bool {
  require 0 <= at < title.size

  if is_escaped(title, at) { return title[at] != ' ' }
  if follows_accent_sign(title, at) { return title[at] == ' ' }
  follows_name(title, at) and (title[at] == ' ' or unicode.is_letter(title[at]))
}

pub spec fn follows_accent_sign(title: [Char], at: Int) -> Bool {
  is_escaped(title, at - 1) and title.get(at - 1) is some('\'' | '`' | '^' | '"' | '~' | '=' | '.')
}

pub spec fn follows_name(title: [Char], at: Int) -> Bool {
  at > 0
    and (is_in_name(title, at - 1) or (title.get(at - 1) == ' ' and follows_name(title, at - 1)))
}

spec fn is_in_name(title: [Char], at: Int) -> Bool {
  at > 0
    and title.get(at) is some('a'..='z' | 'A'..='Z')
    and (is_escaped(title, at) or is_in_name(title, at - 1))
}

proof fn inner_level_ends_first(title: [Char], at: Int, level: Int) {
  require 0 <= at <= title.size
  decreases title.size - at

  claim if depth(title, at, ['{'], ['}']) > level {
    end_of_level(title, at, level)
      == end_of_level(title, end_of_level(title, at, level + 1) + 1, level)
  }

  if at < title.size { inner_level_ends_first(title, at + 1, level) }
}

pub proof fn group_is_protected(title: [Char], open: Int, at: Int) {
  require 0 <= open < at < title.size

  claim if opens_group(title, open) and at < group_end(title, open + 1) {
    not is_exposed(title, at) and title[group_end(title, open + 1)..] is [] | ['}', ..]
  }

  level_lasts(title, open + 1, at, depth(title, open + 1, ['{'], ['}']))
  stray_stays(title, open, title.size)
}

proof fn level_lasts(title: [Char], start: Int, at: Int, level: Int) {
  require 0 <= start <= title.size, depth(title, start, ['{'], ['}']) >= level
  decreases title.size - start

  claim if start <= at < end_of_level(title, start, level) {
    depth(title, at, ['{'], ['}']) >= level
  }

  claim title[end_of_level(title, start, level)..] is [] | ['}', ..]

  if start < title.size and depth(title, start + 1, ['{'], ['}']) >= level {
    level_lasts(title, start + 1, at, level)
  }
}

proof fn stray_stays(title: [Char], at: Int, end: Int) {
  require 0 <= at <= end
  decreases end

  claim if depth(title, at, ['{'], ['}']) < 0 { has_stray_mark(title, end) }

  if end > at { stray_stays(title, at, end - 1) }
}

// No formula ends in a letter.
pub proof fn formula_goes_past_letter(title: [Char], at: Int) {
  require 0 <= at < title.size, unicode.is_letter(title[at]), is_formula_text(title, at)

  claim is_formula_text(title, at + 1)

  formula_ends_in_mark(title, at)
}

// Once a formula and its groups have closed, all that's left of it is the rest of a closing mark.
proof fn formula_ends_in_mark(title: [Char], at: Int) {
  require 0 <= at < title.size

  claim if formula_opener(title, at) is some(opener) {
    is_in_formula(title, at)
      or depth(title, at, ['{'], ['}']) > depth(title, opener, ['{'], ['}'])
      or title[at] is ')' | ']' | '{'
      or title[at..] is [' ', '{', ..]
      or (is_in_name(title, at) and name_meets_brace(title, at))
  }

  if at > 0 { formula_ends_in_mark(title, at - 1) }
}

// Whether what's left of the name `end` and then its brace come next.
spec fn name_meets_brace(title: [Char], at: Int) -> Bool {
  require 0 <= at <= title.size

  title[at..] is ['e', 'n', 'd', '{', ..] | ['n', 'd', '{', ..] | ['d', '{', ..]
    or title[at..] is ['e', 'n', 'd', ' ', '{', ..] | ['n', 'd', ' ', '{', ..] | ['d', ' ', '{', ..]
}

// `markup` is a TeX command or a group in braces, outside any formula. Recapitalizing then marks
// what's inside a group that prints no letter as `letterless`.
pub type Protection = exposed | formula | markup | letterless

pub spec fn Protection.is_right(self, title: [Char], at: Int) -> Bool {
  require 0 <= at < title.size

  (self == :exposed) == is_exposed(title, at)
    and (self == :formula) == is_formula_text(title, at)
    and self != :letterless
}

// Returns what protects each character.
pub fn find_protection(title: [Char]) -> List<Protection> {
  claim result.size == title.size
  claim every at in 0..title.size {
    if is_in_braces(title, at) or is_in_formula(title, at) { result[at] != :exposed }
  }

  claim every at, found in result { found.is_right(title, at) }

  var protection = List<Protection>(), nesting = Nesting {}, command = Command.outside
  var braces_around_formula = 0, dollars_around_group = (false, false), has_stray = false
  for at, c in title {
    invariant protection.size == at
    invariant nesting.describes(title, at)
    invariant if nesting.tex_braces > 0 {
      dollars_around_group == open_dollars(title, group_start(title, at))
    }

    invariant has_stray == has_stray_mark(title, at)
    invariant command.describes(title, at)
    invariant braces_around_formula
      == depth(title, formula_opener(title, at - 1) else at - 1, ['{'], ['}'])
    invariant every done, found in protection {
      (found == :formula) == (formula_opener(title, done) is not none)
    }

    invariant every done, found in protection {
      found == :formula
        or (found == :exposed) == (is_top_level(title, done) and not is_in_command(title, done))
    }

    // A formula goes on to the end of its last command or group, so that it includes the whole of
    // \end{math}, and the Y in $\text{if $Y$}$.
    is_unfinished =
      command is not :outside | :after_accent_sign or nesting.tex_braces > braces_around_formula
    if nesting.has_open_formula() or (is_unfinished and protection.last() == :formula) {
      protection.push(:formula)
    } else {
      protection.push(if nesting != Nesting {} or command.includes(c) { :markup } else { :exposed })
      braces_around_formula = nesting.tex_braces
    }

    was_in_group = nesting.tex_braces > 0
    if not was_in_group { dollars_around_group = nesting.dollars() }
    nesting.advance(title[at..], command == :backslash)
    has_left_group = was_in_group and nesting.tex_braces == 0
    if nesting.has_closed_too_much()
        or (has_left_group and nesting.dollars() != dollars_around_group) {
      has_stray = true
    }

    command = command.after(c)
  }

  // With a mark unmatched, as in "$5 for $X$", there's no telling which part is the formula.
  if has_stray or nesting != Nesting {} { return List.filled(title.size, Protection.formula) }
  protection
}

pub spec fn are_group_ends(ends: [Size], title: [Char]) -> Bool {
  ends.size == title.size + 1 and every at, end in ends { end == group_end(title, at) }
}

// It goes backward, so that a deep nest of groups is still read just once.
pub fn find_group_ends(title: [Char], commands: [Command]) -> List<Size> {
  proved require commands.size == title.size + 1
  proved require every at, command in commands { command.describes(title, at) }

  claim are_group_ends(result, title)

  var ends: List<Size> = List.filled(title.size + 1, title.size)
  for at, c in reverse title {
    invariant every done in at..=title.size { ends[done] == group_end(title, done) }

    proof inner_level_ends_first(title, at + 1, depth(title, at, ['{'], ['}']))
    ends[at] = match c {
      '{' if commands[at] != :backslash => ends[min(ends[at + 1] + 1, title.size)]
      '}' if commands[at] != :backslash => at
      else => ends[at + 1]
    }
  }

  ends
}

// What's open at one point in a title.
data Nesting {
  bibtex_braces: Int = 0,
  tex_braces: Int = 0,
  parentheses: Int = 0,
  brackets: Int = 0,
  environments: Int = 0,
  is_in_dollars: Bool = false,
  is_in_double_dollars: Bool = false,
}

spec fn Nesting.describes(self, title: [Char], at: Int) -> Bool {
  require 0 <= at <= title.size

  @bibtex_braces == title[..at].count(c => c == '{') - title[..at].count(c => c == '}')
    and @tex_braces == depth(title, at, ['{'], ['}'])
    and @parentheses == depth(title, at, ['\\', '('], ['\\', ')'])
    and @brackets == depth(title, at, ['\\', '['], ['\\', ']'])
    and @environments == environment_depth(title, at)
    and @is_in_dollars == (marks_before(title, at, ['$']) % 2 == 1)
    and @is_in_double_dollars == (double_dollars_before(title, at) % 2 == 1)
}

fn Nesting.has_open_formula(self) -> Bool {
  @is_in_dollars or @is_in_double_dollars or @parentheses > 0 or @brackets > 0 or @environments > 0
}

fn Nesting.dollars(self) -> (Bool, Bool) { (@is_in_dollars, @is_in_double_dollars) }

fn Nesting.has_closed_too_much(self) -> Bool {
  @tex_braces < 0 or @parentheses < 0 or @brackets < 0 or @environments < 0
}

// Moves past the first character of `rest`.
fn Nesting.advance(edit self, rest: [Char], follows_backslash: Bool) {
  if rest is ['{', ..] { @bibtex_braces += 1 }
  if rest is ['}', ..] { @bibtex_braces -= 1 }
  if follows_backslash { return }
  match rest {
    ['{', ..] => @tex_braces += 1
    ['}', ..] => @tex_braces -= 1
    ['\\', '(', ..] => @parentheses += 1
    ['\\', ')', ..] => @parentheses -= 1
    ['\\', '[', ..] => @brackets += 1
    ['\\', ']', ..] => @brackets -= 1
    ['\\', 'b', 'e', 'g', 'i', 'n', '{', ..] => @environments += 1
    ['\\', 'e', 'n', 'd', '{', ..] => @environments -= 1
    ['\\', 'b', 'e', 'g', 'i', 'n', ' ', '{', ..] => @environments += 1
    ['\\', 'e', 'n', 'd', ' ', '{', ..] => @environments -= 1
    ['$', ..] => {
      if rest is ['$', '$', ..] and not @is_in_dollars {
        @is_in_double_dollars = not @is_in_double_dollars
      }

      @is_in_dollars = not @is_in_dollars
    }
    else => {}
  }
}

// How far into a TeX command a title has got.
pub type Command = outside | backslash | in_name | after_name | after_accent_sign

pub spec fn Command.describes(self, text: [Char], at: Int) -> Bool {
  (self == :backslash) == is_escaped(text, at)
    and (self == :in_name) == is_in_name(text, at - 1)
    and (self is :in_name | :after_name) == follows_name(text, at)
    and (self == :after_accent_sign) == follows_accent_sign(text, at)
}

// Returns how far into a command the text is before each character, and at its end.
pub fn find_commands(text: [Char]) -> List<Command> {
  claim result.size == text.size + 1
  claim every at, command in result { command.describes(text, at) }

  var commands: List<Command> = [:outside]
  for at, c in text { commands.push(commands[at].after(c)) }
  commands
}

// A letter after the name may be the command's argument, as in \Bbb R or Erd\H os.
fn Command.includes(self, c: Char) -> Bool {
  match self {
    :outside => false
    :backslash => c != ' '
    :in_name | :after_name => c == ' ' or unicode.is_letter(c)
    :after_accent_sign => c == ' '
  }
}

fn Command.after(self, c: Char) -> Command {
  match (self, c) {
    (:backslash | :in_name, 'a'..='z' | 'A'..='Z') => :in_name
    (:backslash, '\'' | '`' | '^' | '"' | '~' | '=' | '.') => :after_accent_sign
    (:backslash, _) => :outside
    (_, '\\') => :backslash
    (:in_name | :after_name, ' ') => :after_name
    else => :outside
  }
}
