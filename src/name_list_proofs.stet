// Shows that each prefix in the trie stands for just one spelling.

part of name_list

type Branches = Map<(Prefix, Char), Prefix>

spec fn is_tree(longer: Branches) -> Bool {
  (every branch, to in longer { 0 <= branch.0 < to <= longer.size })
    and every branch, to in longer {
      every other, other_to in longer {
        if to == other_to { branch == other }
      }
    }
}

spec fn follow(longer: Branches, spelled: [Char]) -> Prefix? {
  last = spelled.last() else return empty_prefix
  longer.get((try follow(longer, spelled[..spelled.size - 1]), last))
}

proof fn paths_never_meet(longer: Branches, first: [Char], second: [Char]) {
  require is_tree(longer)

  claim if follow(longer, first) is some(prefix) and follow(longer, second) == prefix {
    first == second
  }

  if first.size > 0 and second.size > 0 {
    paths_never_meet(longer, first[..first.size - 1], second[..second.size - 1])
  }
}

spec fn has_branched(before: Branches, after: Branches, path: [Char], c: Char) -> Bool {
  is_tree(before) and follow(before, path) is some(from) and every branch: (Prefix, Char) {
    if branch == (from, c) and not before.has(branch) {
      after.get(branch) == before.size + 1
    } else {
      after.get(branch) == before.get(branch)
    }
  }
}

proof fn branch_keeps_path(
  before: Branches,
  after: Branches,
  path: [Char],
  c: Char,
  other: [Char],
) {
  require has_branched(before, after, path, c)

  claim if other == path + [c] and follow(before, other) is none {
    follow(after, other) == before.size + 1
  } else {
    follow(after, other) == follow(before, other)
  }

  if other.size > 0 {
    branch_keeps_path(before, after, path, c, other[..other.size - 1])
    paths_never_meet(before, path, other[..other.size - 1])
  }
}

proof fn branch_adds_one_path(before: Branches, after: Branches, path: [Char], c: Char) {
  require has_branched(before, after, path, c)

  claim every other: [Char] {
    follow(after, other) == follow(before, other)
      or (follow(before, other) is none and follow(after, other) == before.size + 1)
  } by {
    branch_keeps_path(before, after, path, c, other)
  }
}
