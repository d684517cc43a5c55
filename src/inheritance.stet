// Fills in an entry's fields from the parent volumes that its crossref leads to.

import ./catalog { Catalog, entry_named, folded, named }
import ./mistakes { Fault }
import ./parser { Definition, Entry, Fields, are_well_formed }
import ./well_formed { are_fields }

// The entry's parent, then that one's parent, and so on. It's none if a crossref names no entry.
// Each parent is left out of the rest of the search, so a circle ends in that way too.
pub spec fn lineage(all: [Definition], entry: Entry) -> [Entry]? {
  decreases all.size

  key = entry.fields.get("crossref") else ""
  if key == "" { return [] }
  parent = try entry_named(all, key)
  proof leaving_out(all, folded(key))
  [parent] + try lineage(without(all, folded(key)), parent)
}

spec fn without(all: [Definition], folded_key: [u8]) -> [Definition] {
  all.filter(found => folded(found.key) != folded_key)
}

proof fn leaving_out(all: [Definition], key: [u8]) {
  claim without(all, key).size == all.size - named(all, key).size
  claim every other: List<u8> {
    identical(named(without(all, key), other), if other == key { [] } else { named(all, other) })
  }
}

pub fn ancestors_of(entry: Entry, catalog: Catalog) -> List<read Entry> {
  claim fails == (lineage(catalog.all, entry) is none)
  claim if succeeds { identical(lineage(catalog.all, entry), result) }
  claim if succeeds and are_well_formed(catalog.all) {
    every ancestor in result { ancestor.is_well_formed() }
  }

  spec var unvisited: [Definition] = catalog.all
  spec var latest = entry
  var ancestors = List<read Entry>(), visited = Set<List<u8>>(), next = parent_key(entry)
  while next is some(key) {
    invariant next == parent_key(latest)
    invariant every other: List<u8> {
      identical(
        named(unvisited, other),
        if visited.has(other) { [] } else { named(catalog.all, other) },
      )
    }

    invariant match lineage(unvisited, latest) {
      some(rest) => identical(lineage(catalog.all, entry), ancestors + rest)
      none => lineage(catalog.all, entry) is none
    }

    if not visited.add(folded(key)) { fail Fault.circular_crossref(key) }
    parent = catalog.find(key) catch reason {
      match reason {
        :missing => fail Fault.parent_missing(key)
        :broken(_) => fail Fault.parent_broken(key)
        :defined_twice(_) => fail Fault.parent_defined_twice(key)
      }
    }

    proof leaving_out(unvisited, folded(key))
    spec unvisited = without(unvisited, folded(key))
    spec latest = parent
    next = parent_key(parent)
    ancestors.push(parent)
  }

  ancestors
}

fn parent_key(entry: Entry) -> Text? {
  key = try entry.fields.get("crossref")
  if key.is_empty() { none } else { key }
}

// These fields only mean something inside the big file, so no record has them.
pub fn is_dropped(name: Str) -> Bool {
  // The claims about fields call this too, so they wouldn't notice a name that was added or lost.
  claim result == ["crossref", "ids"].has(name)

  name is "crossref" | "ids"
}

// What a field comes to: the entry's own value, or else that of the nearest ancestor to offer one.
pub spec fn value_of(name: Text, entry: Entry, ancestors: [Entry]) -> Text? {
  if is_dropped(name) { return none }
  if entry.fields.get(name) is some(own) { return own }
  nearest = try ancestors.find_where(ancestor => offer_of(name, ancestor, entry) is not none)
  offer_of(name, ancestors[nearest], entry)
}

// A volume that has no booktitle offers its title as one, to a part of it.
spec fn offer_of(name: Text, ancestor: Entry, heir: Entry) -> Text? {
  if ancestor.fields.get(name) is some(value) { return value }
  if name == "booktitle" and is_part_of_book(heir) and not is_part_of_book(ancestor) {
    return ancestor.fields.get("title")
  }

  none
}

pub fn inherit(entry: Entry, ancestors: [read Entry]) -> Fields {
  claim every name: Text { result.get(name) == value_of(name, entry, ancestors) }

  // The next three follow from that one, but don't go through `value_of`, so they'd catch a
  // slip in it. This is SPEC.md's rule that an entry's own field always beats an inherited one.
  claim every name, value in entry.fields { is_dropped(name) or result.get(name) == value }

  // No ancestor's field is left out.
  claim every ancestor in ancestors {
    every name, _ in ancestor.fields { is_dropped(name) or result.has(name) }
  }

  // Nothing is made up, and nothing points to a parent or lists old keys any more.
  claim every name, value in result {
    not is_dropped(name)
      and (entry.fields.get(name) == value or any ancestor in ancestors {
        ancestor.fields.get(name) == value
          or (name == "booktitle" and ancestor.fields.get("title") == value)
      })
  }

  claim if entry.is_well_formed() and ancestors.all(ancestor => ancestor.is_well_formed()) {
    are_fields(result)
  }

  // A long `ids` is never copied, or citing each of its keys would take quadratic time.
  var fields = Fields()
  fill_gaps(edit fields, entry.fields)
  for at, ancestor in ancestors {
    invariant every name: Text { fields.get(name) == value_of(name, entry, ancestors[..at]) }

    fill_gaps(edit fields, ancestor.fields)
    if is_part_of_book(entry) and not is_part_of_book(ancestor) and not fields.has("booktitle") {
      if ancestor.fields.get("title") is some(title) { fields["booktitle"] = title }
    }
  }

  fields
}

fn fill_gaps(edit fields: Fields, offered: Fields) {
  claim every name: Text {
    fields.get(name)
      == ((old fields).get(name) else if is_dropped(name) { none } else { offered.get(name) })
  }

  for name, value in offered {
    if not is_dropped(name) and not fields.has(name) { fields[name] = value }
  }
}

fn is_part_of_book(entry: Entry) -> Bool {
  // `offer_of` calls this too, so it wouldn't notice a kind that was added or lost.
  claim result == ["conference", "inbook", "incollection", "inproceedings"].has(entry.kind)

  entry.kind is "inbook" | "incollection" | "inproceedings" | "conference"
}
