// Finds the groups that print no letter, such as {\textquotedblleft} and {\noopsort{a}}.

part letterless_proofs

import ./commands { Command, find_commands }
import ./protection_rules { depth, end_of_level, group_end }
import ./title_rules {
  is_in_letterless_group, is_letterless_around, is_only_quote, is_only_sort_key,
}

// Returns whether each character is inside one.
pub fn find_letterless(title: [Char]) -> List<Bool> {
  claim result.size == title.size
  claim every at, is_inside in result { is_inside == is_in_letterless_group(title, at) }

  if not title.has('\\') { return List.filled(title.size, false) }
  commands = find_commands(title)
  ends = find_group_ends(title, commands)
  var found = List<Bool>(), last_end = 0
  for at, c in title {
    invariant every later in at..title.size {
      (later < last_end) == any open in 0..at { is_letterless_around(title, open, later) }
    }

    found.push(at < last_end)
    if c == '{'
        and commands[at] != :backslash
        and (holds_quote(title, ends, at + 1) or holds_sort_key(title, ends, at + 1)) {
      last_end = max(last_end, ends[at + 1])
    }
  }

  found
}

fn holds_quote(title: [Char], ends: [Size], start: Size) -> Bool {
  proved require are_group_ends(ends, title) and start <= title.size

  claim result == is_only_quote(title, start)

  if title[start..] is not ['\\', 't', 'e', 'x', 't', 'q', 'u', 'o', 't', 'e', ..] { return false }
  name_end = if title[ends[start] - 1] == ' ' { ends[start] - 1 } else { ends[start] }
  every at in start + 1..name_end { title[at] is 'a'..='z' | 'A'..='Z' }
}

fn holds_sort_key(title: [Char], ends: [Size], start: Size) -> Bool {
  proved require are_group_ends(ends, title) and start <= title.size

  claim result == is_only_sort_key(title, start)

  key = match title[start..] {
    ['\\', 'n', 'o', 'o', 'p', 's', 'o', 'r', 't', '{', ..] => start + `\noopsort{`.size
    ['\\', 'n', 'o', 'o', 'p', 's', 'o', 'r', 't', ' ', '{', ..] => start + `\noopsort {`.size
    else => return false
  }

  ends[key] + 1 == ends[start]
}

// Returns where the innermost group around each place is closed, or else the title's end. It goes
// backward, so that a deep nest of groups is still read just once.
fn find_group_ends(title: [Char], commands: [Command]) -> List<Size> {
  proved require commands.size == title.size + 1
  proved require every at, command in commands { command.describes(title, at) }

  claim are_group_ends(result, title)

  var ends: List<Size> = List.filled(title.size + 1, title.size)
  for at, c in reverse title {
    invariant every done in at..=title.size { ends[done] == group_end(title, done) }

    proof inner_level_ends_first(title, at + 1, depth(title, at, ['{'], ['}']))
    ends[at] = match c {
      '{' if commands[at] != :backslash => {
        // The group around this one goes on after this one's end, unless this one never closes.
        inner_end = ends[at + 1]
        if inner_end < title.size { ends[inner_end + 1] } else { title.size }
      }
      '}' if commands[at] != :backslash => at
      else => ends[at + 1]
    }
  }

  ends
}
