// Shows that a group's end can be found from the ends of those inside it.

part of letterless

spec fn are_group_ends(ends: [Size], title: [Char]) -> Bool {
  ends.size == title.size + 1 and every at, end in ends { end == group_end(title, at) }
}

proof fn inner_level_ends_first(title: [Char], at: Int, level: Int) {
  require 0 <= at <= title.size
  decreases title.size - at

  claim if depth(title, at, ['{'], ['}']) > level {
    end_of_level(title, at, level)
      == end_of_level(title, end_of_level(title, at, level + 1) + 1, level)
  }

  if at < title.size { inner_level_ends_first(title, at + 1, level) }
}
