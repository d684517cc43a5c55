// The names that are to be kept in titles, such as Riemann, PDEs and de Rham.

import unicode
import ./protection { Command, find_commands }
import ./values { collapse_spaces }

// Returns each name that can't be used, once, as it was given.
pub fn refused_among(given: [List<u8>]) -> List<List<u8>> {
  Set.of(given.filter(name => accepted(name) is none)).keys()
}

fn accepted(name: [u8]) -> Text? {
  text = try name.utf8()
  if text.has('$') or not text.char_list().any(unicode.is_letter) { return none }
  collapse_spaces(text)
}

// What a character of a name or a title is compared as. It's none for one that's left out.
pub table compared_as(command: Command, c: Char) -> Char? {
  :backslash              | _          => c
  :in_name or :after_name | ' '        => none
  _                       | '{' or '}' => none
  _                       | '~'        => ' '
  _                       | _          => c
}

// A number that stands for the first few characters of some name.
pub type Prefix = Int
pub const empty_prefix: Prefix = 0

// The names are held as a trie, so the time that a title takes doesn't grow with their number.
pub type NameList { longer: Map<(Prefix, Char), Prefix>, whole_names: Set<Prefix> }

// Leaves out the names that are refused.
pub fn NameList.new(given: [List<u8>]) -> NameList {
  var list = NameList { longer: Map(), whole_names: Set() }
  for name in given {
    if accepted(name) is some(text) { list.add(text.char_list()) }
  }

  list
}

fn NameList.add(edit self, name: [Char]) {
  commands = find_commands(name)
  var prefix = empty_prefix
  for at, typed in name {
    c = compared_as(commands[at], typed) else continue
    prefix = @longer.get_or_insert((prefix, c), @longer.size + 1)
  }

  @whole_names.add(prefix)
}

pub fn NameList.is_empty(self) -> Bool { @whole_names.is_empty() }

// It's none if no name goes on that way.
pub fn NameList.extended(self, prefix: Prefix, c: Char) -> Prefix? { @longer.get((prefix, c)) }

pub fn NameList.is_whole_name(self, prefix: Prefix) -> Bool { @whole_names.has(prefix) }
