// Finds the entry that a key names.

import ./mistakes { Mistake }
import ./old_keys { has_old_key, old_keys_of }
import ./parser { Definition, Entry, are_well_formed }
import ./well_formed { is_label }

// Why a key has no entry. `defined_twice` has the line of each definition.
pub type Reason = missing | broken(Mistake) | defined_twice(List<Int>)

// `all` is the file's definitions in order. The maps give positions in it, by folded key.
pub type Catalog {
  pub readonly all: List<Definition>,
  by_present_key: Map<List<u8>, List<Size>>,
  by_old_key: Map<List<u8>, List<Size>>,
}
  claim every key: List<u8> {
    points_to(@by_present_key.get(key) else [], @all, named(@all, key))
  }
  claim every key: List<u8> {
    points_to(@by_old_key.get(key) else [], @all, formerly_named(@all, key))
  }

spec fn points_to(positions: [Size], all: [Definition], found: [Definition]) -> Bool {
  positions.size == found.size
    and every nth, at in positions { at < all.size and identical(all[at], found[nth]) }
}

// BibTeX ignores the case of a key, and would refuse a file that had both Weil49 and weil49.
pub fn folded(key: [u8]) -> List<u8> {
  // The claims about keys call this too, so they wouldn't notice if it merged any others.
  claim result == key.lower_ascii()

  key.lower_ascii()
}

pub spec fn named(all: [Definition], folded_key: [u8]) -> [Definition] {
  all.filter(found => folded(found.key) == folded_key)
}

pub spec fn entry_named(all: [Definition], key: [u8]) -> Entry? {
  sole_entry(named(all, folded(key)))
}

// A key only names an entry if it has just one definition, and that one is sound.
spec fn sole_entry(found: [Definition]) -> Entry? {
  if found.size == 1 and found[0].body is :sound(entry) { entry } else { none }
}

// The definitions that have the key as an old one, and not as their present one too.
pub spec fn formerly_named(all: [Definition], folded_key: [u8]) -> [Definition] {
  all.filter(found => {
    folded(found.key) != folded_key
      and found.body is :sound(entry)
      and has_old_key(entry, folded_key)
  })
}

// The definitions that a paper may mean by the key.
pub spec fn meant_by(all: [Definition], key: [u8]) -> [Definition] {
  // In a file with no `ids`, only present keys count.
  claim if all.all(found => not (found.body is :sound(entry) and entry.fields.has("ids"))) {
    identical(result, named(all, folded(key)))
  }

  named(all, folded(key)) + formerly_named(all, folded(key))
}

pub spec fn entry_cited(all: [Definition], key: [u8]) -> Entry? { sole_entry(meant_by(all, key)) }

// Whether some entry has the one as an old key and the other as its present key.
pub spec fn is_old_key_of(all: [Definition], old_key: [u8], present_key: [u8]) -> Bool {
  any found in all {
    folded(found.key) == folded(present_key)
      and found.body is :sound(entry)
      and has_old_key(entry, folded(old_key))
  }
}

pub proof fn old_key_gives_same_entry(all: [Definition], old_key: [u8], present_key: [u8]) {
  require is_old_key_of(all, old_key, present_key)

  claim if entry_cited(all, old_key) is some(entry)
      and entry_cited(all, present_key) is some(other) {
    identical(entry, other)
  }
}

pub fn Catalog.new(take definitions: List<Definition>) -> Catalog {
  claim identical(result.all, old definitions)

  var by_present_key = Map<List<u8>, List<Size>>(), by_old_key = Map<List<u8>, List<Size>>()
  for at, definition in definitions {
    present = folded(definition.key)
    if definition.body is :sound(entry) {
      for key in old_keys_of(entry) {
        if key != present { by_old_key.get_or_insert(key, []).push(at) }
      }
    }

    by_present_key.get_or_insert(present, []).push(at)
  }

  Catalog { all: definitions, by_present_key, by_old_key }
}

// Finds an entry by its present key, as a crossref does.
pub fn Catalog.find(self, key: [u8]) -> read Entry {
  spec matches = named(@all, folded(key))

  claim (fails Reason.missing) == (matches.size == 0)
  claim (fails Reason.defined_twice(_)) == (matches.size > 1)
  claim (fails Reason.broken(_)) == (matches.size == 1 and matches[0].body is :broken(_))
  claim if succeeds { identical(entry_named(@all, key), result) }
  claim if succeeds and are_well_formed(@all) { is_label(key) and result.is_well_formed() }

  @only_entry(@by_present_key.get(folded(key)) else [])
}

// Finds an entry by its present key or an old one. Neither kind wins over the other, since a paper
// that meant the loser would silently get the wrong work.
pub fn Catalog.find_cited(self, key: [u8]) -> read Entry {
  spec matches = meant_by(@all, key)

  claim (fails Reason.missing) == (matches.size == 0)
  claim (fails Reason.defined_twice(_)) == (matches.size > 1)
  claim (fails Reason.broken(_)) == (matches.size == 1 and matches[0].body is :broken(_))
  claim if succeeds { identical(entry_cited(@all, key), result) }
  claim if succeeds and are_well_formed(@all) { is_label(key) and result.is_well_formed() }

  present = @by_present_key.get(folded(key)) else []
  renamed = @by_old_key.get(folded(key)) else []
  @only_entry(present + renamed)
}

fn Catalog.only_entry(self, positions: [Size]) -> read Entry {
  from self

  if positions.size > 1 {
    fail Reason.defined_twice(positions.map(at => @all[at].line).sorted())
  }

  only = positions.first() else fail Reason.missing
  match @all[only].body {
    :sound(entry) => entry
    :broken(mistake) => fail Reason.broken(mistake)
  }
}
