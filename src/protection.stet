// Finds the characters of a title that recapitalizing has to leave alone.

part protection_proofs

import unicode
import ./commands { Command }
import ./protection_rules {
  depth, double_dollars_before, end_of_level, environment_depth, formula_opener, group_end,
  group_start, has_stray_mark, is_exposed, is_formula_text, is_in_braces, is_in_command,
  is_in_formula, is_in_name, is_top_level, marks_before, open_dollars, opens_group,
}

// `markup` is a TeX command or a group in braces, outside any formula.
pub type Protection = exposed | formula | markup

pub spec fn Protection.is_right(self, title: [Char], at: Int) -> Bool {
  require 0 <= at < title.size

  (self == :exposed) == is_exposed(title, at) and (self == :formula) == is_formula_text(title, at)
}

// Returns what protects each character.
pub fn find_protection(title: [Char]) -> List<Protection> {
  claim result.size == title.size

  // The next claim implies this one, which states SPEC.md's rule without `is_exposed`.
  claim every at in 0..title.size {
    if is_in_braces(title, at) or is_in_formula(title, at) { result[at] != :exposed }
  }

  claim every at, found in result { found.is_right(title, at) }

  var protection = List<Protection>(), nesting = Nesting {}, command = Command.outside
  var braces_around_formula = 0, dollars_around_group = (false, false), has_stray = false
  for at, c in title {
    invariant protection.size == at
    invariant nesting.describes(title, at)
    invariant if nesting.tex_braces > 0 {
      dollars_around_group == open_dollars(title, group_start(title, at))
    }

    invariant has_stray == has_stray_mark(title, at)
    invariant command.describes(title, at)
    invariant braces_around_formula
      == depth(title, formula_opener(title, at - 1) else at - 1, ['{'], ['}'])
    invariant every done, found in protection {
      (found == :formula) == (formula_opener(title, done) is not none)
    }

    invariant every done, found in protection {
      found == :formula
        or (found == :exposed) == (is_top_level(title, done) and not is_in_command(title, done))
    }

    // A formula goes on to the end of its last command or group, so that it includes the whole of
    // \end{math}, and the Y in $\text{if $Y$}$.
    is_unfinished =
      command is not :outside | :after_accent_sign or nesting.tex_braces > braces_around_formula
    if nesting.has_open_formula() or (is_unfinished and protection.last() == :formula) {
      protection.push(:formula)
    } else {
      protection.push(if nesting != Nesting {} or command.includes(c) { :markup } else { :exposed })
      braces_around_formula = nesting.tex_braces
    }

    was_in_group = nesting.tex_braces > 0
    if not was_in_group { dollars_around_group = nesting.dollars() }
    nesting.advance(title[at..], command == :backslash)
    has_left_group = was_in_group and nesting.tex_braces == 0
    if nesting.has_closed_too_much()
        or (has_left_group and nesting.dollars() != dollars_around_group) {
      has_stray = true
    }

    command = command.after(c)
  }

  // With a mark unmatched, as in "$5 for $X$", there's no telling which part is the formula.
  if has_stray or nesting != Nesting {} { return List.filled(title.size, Protection.formula) }
  protection
}

// What's open at one point in a title.
data Nesting {
  bibtex_braces: Int = 0,
  tex_braces: Int = 0,
  parentheses: Int = 0,
  brackets: Int = 0,
  environments: Int = 0,
  is_in_dollars: Bool = false,
  is_in_double_dollars: Bool = false,
}

spec fn Nesting.describes(self, title: [Char], at: Int) -> Bool {
  require 0 <= at <= title.size

  @bibtex_braces == title[..at].count(c => c == '{') - title[..at].count(c => c == '}')
    and @tex_braces == depth(title, at, ['{'], ['}'])
    and @parentheses == depth(title, at, ['\\', '('], ['\\', ')'])
    and @brackets == depth(title, at, ['\\', '['], ['\\', ']'])
    and @environments == environment_depth(title, at)
    and @is_in_dollars == (marks_before(title, at, ['$']) % 2 == 1)
    and @is_in_double_dollars == (double_dollars_before(title, at) % 2 == 1)
}

fn Nesting.has_open_formula(self) -> Bool {
  @is_in_dollars or @is_in_double_dollars or @parentheses > 0 or @brackets > 0 or @environments > 0
}

fn Nesting.dollars(self) -> (Bool, Bool) { (@is_in_dollars, @is_in_double_dollars) }

fn Nesting.has_closed_too_much(self) -> Bool {
  @tex_braces < 0 or @parentheses < 0 or @brackets < 0 or @environments < 0
}

// Moves past the first character of `rest`.
fn Nesting.advance(edit self, rest: [Char], follows_backslash: Bool) {
  if rest is ['{', ..] { @bibtex_braces += 1 }
  if rest is ['}', ..] { @bibtex_braces -= 1 }
  if follows_backslash { return }
  match rest {
    ['{', ..] => @tex_braces += 1
    ['}', ..] => @tex_braces -= 1
    ['\\', '(', ..] => @parentheses += 1
    ['\\', ')', ..] => @parentheses -= 1
    ['\\', '[', ..] => @brackets += 1
    ['\\', ']', ..] => @brackets -= 1
    ['\\', 'b', 'e', 'g', 'i', 'n', '{', ..] => @environments += 1
    ['\\', 'e', 'n', 'd', '{', ..] => @environments -= 1
    ['\\', 'b', 'e', 'g', 'i', 'n', ' ', '{', ..] => @environments += 1
    ['\\', 'e', 'n', 'd', ' ', '{', ..] => @environments -= 1
    ['$', ..] => {
      if rest is ['$', '$', ..] and not @is_in_dollars {
        @is_in_double_dollars = not @is_in_double_dollars
      }

      @is_in_dollars = not @is_in_dollars
    }
    else => {}
  }
}
