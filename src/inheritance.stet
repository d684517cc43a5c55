// Fills in an entry's fields from the parent volumes that its crossref leads to.

import ./catalog { Catalog, folded }
import ./mistakes { Fault }
import ./parser { Entry, Fields }

// Returns the entry's parent, then that one's parent, and so on.
pub fn ancestors_of(entry: Entry, catalog: Catalog) -> List<Entry> {
  var ancestors = List<Entry>(), visited = Set<Text>(), next = parent_key(entry)
  while next is some(key) {
    if not visited.add(folded(key)) { fail Fault.circular_crossref(key) }
    parent = catalog.find(key) catch reason {
      match reason {
        :missing => fail Fault.parent_missing(key)
        :broken(_) => fail Fault.parent_broken(key)
        :defined_twice(_) => fail Fault.parent_defined_twice(key)
      }
    }

    next = parent_key(parent)
    ancestors.push(parent)
  }

  ancestors
}

fn parent_key(entry: Entry) -> Text? {
  key = try entry.fields.get("crossref")
  if key.is_empty() { none } else { key }
}

pub fn inherit(entry: Entry, ancestors: [Entry]) -> Fields {
  // An entry's own field always beats an inherited one.
  claim every name, value in entry.fields { name == "crossref" or result.get(name) == value }

  // No ancestor's field is left out, and nothing points to a parent any more.
  claim every ancestor in ancestors {
    every name, _ in ancestor.fields { name == "crossref" or result.has(name) }
  }

  claim not result.has("crossref")

  var fields = copy entry.fields
  for ancestor in ancestors {
    fill_gaps(edit fields, ancestor.fields)
    if is_part_of_book(entry) and not is_part_of_book(ancestor) and not fields.has("booktitle") {
      if ancestor.fields.get("title") is some(title) { fields["booktitle"] = title }
    }
  }

  fields.retain((name, _) => name != "crossref")
  fields
}

fn fill_gaps(edit fields: Fields, offered: Fields) {
  claim every name: Text {
    fields.get(name) == ((old fields).get(name) else offered.get(name))
  }

  for name, value in offered {
    if not fields.has(name) { fields[name] = value }
  }
}

fn is_part_of_book(entry: Entry) -> Bool {
  entry.kind is "inbook" | "incollection" | "inproceedings" | "conference"
}
