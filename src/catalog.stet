// Finds the entry that a key names.

import ./mistakes { Mistake }
import ./parser { Definition, Entry, are_well_formed }
import ./well_formed { is_label }

// Why a key has no entry. `defined_twice` has the line of each definition.
pub type Reason = missing | broken(Mistake) | defined_twice(List<Int>)

// `all` is the file's definitions in order, which is what the claims talk about.
pub type Catalog {
  by_folded_key: Map<List<u8>, List<Definition>>,
  pub readonly all: ProofOnly<List<Definition>>,
}
  claim every key: List<u8> { identical(@by_folded_key.get(key) else [], named(@all, key)) }

// BibTeX ignores the case of a key, and would refuse a file that had both Weil49 and weil49.
pub fn folded(key: [u8]) -> List<u8> {
  // The claims about keys call this too, so they wouldn't notice if it merged any others.
  claim result == key.lower_ascii()

  key.lower_ascii()
}

pub spec fn named(all: [Definition], folded_key: [u8]) -> [Definition] {
  all.filter(found => folded(found.key) == folded_key)
}

// A key only names an entry if it has just one definition, and that one is sound.
pub spec fn entry_named(all: [Definition], key: [u8]) -> Entry? {
  found = named(all, folded(key))
  if found.size == 1 and found[0].body is :sound(entry) { entry } else { none }
}

pub fn Catalog.new(take definitions: List<Definition>) -> Catalog {
  claim identical(result.all, old definitions)

  spec all = definitions
  var by_folded_key = Map<List<u8>, List<Definition>>()
  for definition in take definitions {
    by_folded_key.get_or_insert(folded(definition.key), []).push(definition)
  }

  Catalog { by_folded_key, all: proof_only(all) }
}

pub fn Catalog.find(self, key: [u8]) -> Entry {
  spec matches = named(@all, folded(key))

  claim (fails Reason.missing) == (matches.size == 0)
  claim (fails Reason.defined_twice(_)) == (matches.size > 1)
  claim (fails Reason.broken(_)) == (matches.size == 1 and matches[0].body is :broken(_))
  claim if succeeds { identical(entry_named(@all, key), result) }
  claim if succeeds and are_well_formed(@all) { is_label(key) and result.is_well_formed() }

  found = @by_folded_key.get(folded(key)) else fail Reason.missing
  if found.size > 1 {
    fail Reason.defined_twice(found.map(definition => definition.line))
  }

  only = found.first() else fail Reason.missing
  match only.body {
    :sound(entry) => entry
    :broken(mistake) => fail Reason.broken(mistake)
  }
}
