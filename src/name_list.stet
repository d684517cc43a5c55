// The listed names, which keep their case in titles, such as Riemann, PDEs and de Rham. The names
// of authors and editors are in people.stet.

part name_list_proofs

import unicode
import ./commands { Command, find_commands }
import ./protection_rules { follows_accent_sign, follows_name, is_escaped }
import ./values { collapse_spaces }

pub spec fn is_refused(name: [u8]) -> Bool {
  text = name.utf8() else return true
  name.has('$') or every c in text.char_list() { not unicode.is_letter(c) }
}

// Returns each name that can't be used, once, as it was given.
pub fn refused_among(given: [List<u8>]) -> List<List<u8>> {
  claim every name: List<u8> { result.has(name) == (given.has(name) and is_refused(name)) }
  claim result.all_distinct(name => name)

  Set.of(given.filter(name => accepted(name) is none)).keys()
}

fn accepted(name: [u8]) -> Text? {
  claim (result is none) == is_refused(name)

  text = try name.utf8()
  if text.has('$') or not text.char_list().any(unicode.is_letter) { return none }
  collapse_spaces(text)
}

// What a stretch of a name or a title is compared as.
pub spec fn spelling(text: [Char], start: Int, end: Int) -> [Char] {
  decreases max(end - start, 0)

  if end <= start { return [] }
  before = spelling(text, start, end - 1)
  c = text.get(end - 1) else return before
  if is_escaped(text, end - 1) { return before + [c] }
  follows_command = follows_name(text, end - 1) or follows_accent_sign(text, end - 1)
  if c is '{' | '}' or (c == ' ' and follows_command) { return before }
  before + [if c == '~' { ' ' } else { c }]
}

// Whether a name in the list isn't refused, and is compared as `spelled`.
pub spec fn is_listed(given: [List<u8>], spelled: [Char]) -> Bool {
  given.any(name => accepted(name) is some(text) and is_spelled(text.char_list(), spelled))
}

spec fn is_spelled(name: [Char], spelled: [Char]) -> Bool {
  spelling(name, 0, name.size) == spelled
}

// What a character of a name or a title is compared as. It's none for one that's left out.
pub table compared_as(command: Command, c: Char) -> Char? {
  :backslash              | _          => c
  :in_name or :after_name | ' '        => none
  :after_accent_sign      | ' '        => none
  _                       | '{' or '}' => none
  _                       | '~'        => ' '
  _                       | _          => c
}

// A number that stands for the first few characters of some name.
pub type Prefix = Int
pub const empty_prefix: Prefix = 0

// The names are held as a trie, so the time that a title takes doesn't grow with their number.
pub type NameList { longer: Map<(Prefix, Char), Prefix>, whole_names: Set<Prefix> }
  claim is_tree(@longer)
  claim every prefix in @whole_names { 0 <= prefix <= @longer.size }

pub spec fn NameList.has(self, spelled: [Char]) -> Bool {
  @prefix_for(spelled) is some(prefix) and @whole_names.has(prefix)
}

pub spec fn NameList.prefix_for(self, spelled: [Char]) -> Prefix? { follow(@longer, spelled) }

// Leaves out the names that are refused.
pub fn NameList.new(given: [List<u8>]) -> NameList {
  claim every spelled: [Char] { result.has(spelled) == is_listed(given, spelled) }
  claim if given.is_empty() { result.is_empty() }

  var list = NameList { longer: Map(), whole_names: Set() }
  for name in given {
    if accepted(name) is some(text) { list.add(text.char_list()) }
  }

  list
}

fn NameList.add(edit self, name: [Char]) {
  claim every spelled: [Char] {
    @has(spelled) == ((old self).has(spelled) or is_spelled(name, spelled))
  }

  commands = find_commands(name)
  var prefix = empty_prefix
  for at, typed in name {
    invariant is_tree(@longer)
    invariant every whole in @whole_names { 0 <= whole <= @longer.size }
    invariant follow(@longer, spelling(name, 0, at)) == prefix
    invariant every spelled: [Char] { @has(spelled) == (old self).has(spelled) }

    c = compared_as(commands[at], typed) else continue
    spec before = @longer
    prefix = @longer.get_or_insert((prefix, c), @longer.size + 1)
    proof branch_adds_one_path(before, @longer, spelling(name, 0, at), c)
  }

  prove every spelled: [Char] {
    if follow(@longer, spelled) == prefix { is_spelled(name, spelled) }
  } by {
    paths_never_meet(@longer, spelled, spelling(name, 0, name.size))
  }

  @whole_names.add(prefix)
}

pub fn NameList.is_empty(self) -> Bool { @whole_names.is_empty() }

// It's none if no name goes on that way.
pub fn NameList.extended(self, prefix: Prefix, c: Char) -> Prefix? { @longer.get((prefix, c)) }

pub fn NameList.is_whole_name(self, prefix: Prefix) -> Bool { @whole_names.has(prefix) }
