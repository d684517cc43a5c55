// Finds the groups that print no letter, such as {\textquotedblleft} and {\noopsort{a}}.

import ./protection { Command, are_group_ends, find_commands, find_group_ends }
import ./title_rules {
  is_in_letterless_group, is_letterless_around, is_only_quote, is_only_sort_key,
}

// Returns whether each character is inside one.
pub fn find_letterless(title: [Char]) -> List<Bool> {
  claim result.size == title.size
  claim every at, is_inside in result { is_inside == is_in_letterless_group(title, at) }

  if not title.has('\\') { return List.filled(title.size, false) }
  commands = find_commands(title)
  ends = find_group_ends(title, commands)
  var found = List<Bool>(), last_end = 0
  for at, c in title {
    invariant every later in at..title.size {
      (later < last_end) == any open in 0..at { is_letterless_around(title, open, later) }
    }

    found.push(at < last_end)
    if c == '{'
        and commands[at] != :backslash
        and (holds_quote(title, ends, at + 1) or holds_sort_key(title, ends, at + 1)) {
      last_end = max(last_end, ends[at + 1])
    }
  }

  found
}

fn holds_quote(title: [Char], ends: [Size], start: Size) -> Bool {
  proved require are_group_ends(ends, title) and start <= title.size

  claim result == is_only_quote(title, start)

  if title[start..] is not ['\\', 't', 'e', 'x', 't', 'q', 'u', 'o', 't', 'e', ..] { return false }
  name_end = if title[ends[start] - 1] == ' ' { ends[start] - 1 } else { ends[start] }
  every at in start + 1..name_end { title[at] is 'a'..='z' | 'A'..='Z' }
}

fn holds_sort_key(title: [Char], ends: [Size], start: Size) -> Bool {
  proved require are_group_ends(ends, title) and start <= title.size

  claim result == is_only_sort_key(title, start)

  key = match title[start..] {
    ['\\', 'n', 'o', 'o', 'p', 's', 'o', 'r', 't', '{', ..] => start + `\noopsort{`.size
    ['\\', 'n', 'o', 'o', 'p', 's', 'o', 'r', 't', ' ', '{', ..] => start + `\noopsort {`.size
    else => return false
  }

  ends[key] + 1 == ends[start]
}
