// Finds the entry that a key names.

import ./mistakes { Mistake }
import ./parser { Definition, Entry }

// Why a key has no entry. `defined_twice` has the line of each definition.
pub type Reason = missing | broken(Mistake) | defined_twice(List<Int>)

pub type Catalog { by_folded_key: Map<Text, List<Definition>> }

// BibTeX ignores the case of a key, and would refuse a file that had both Weil49 and weil49.
pub fn folded(key: Str) -> Text {
  // The claims about keys call this too, so they wouldn't notice if it merged any others.
  claim result == key.lower_ascii()

  key.lower_ascii()
}

pub spec fn Catalog.definitions(self, folded_key: Text) -> [Definition] {
  if @by_folded_key.get(folded_key) is some(found) { found } else { [] }
}

pub fn Catalog.new(take definitions: List<Definition>) -> Catalog {
  claim every key: Text {
    identical(result.definitions(key), (old definitions).filter(found => folded(found.key) == key))
  }

  var by_folded_key = Map<Text, List<Definition>>()
  for definition in take definitions {
    by_folded_key.get_or_insert(folded(definition.key), []).push(definition)
  }

  Catalog { by_folded_key }
}

pub fn Catalog.find(self, key: Str) -> Entry {
  spec all = @definitions(folded(key))

  claim (fails Reason.missing) == (all.size == 0)
  claim (fails Reason.defined_twice(_)) == (all.size > 1)
  claim (fails Reason.broken(_)) == (all.size == 1 and all[0].body is :broken(_))
  claim if succeeds { all.size == 1 and identical(all[0].body, :sound(result)) }

  found = @by_folded_key.get(folded(key)) else fail Reason.missing
  if found.size > 1 {
    fail Reason.defined_twice(found.map(definition => definition.line))
  }

  only = found.first() else fail Reason.missing
  match only.body {
    :sound(entry) => entry
    :broken(mistake) => fail Reason.broken(mistake)
  }
}
