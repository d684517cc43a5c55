// What a citation comes to: a record of the work, or a report of why there's none.

import ./capitals { Style, differs_only_in_case, keeps_protected, recapitalize }
import ./catalog { Catalog, Reason, folded, named }
import ./inheritance { ancestors_of, inherit }
import ./mistakes { Fault, Mistake }
import ./names { People }
import ./parser { Definition, Entry, Fields }

// A cited work. `key` is spelled as it was first cited, and `kind` is its type, such as "article".
pub data Record { key: Text, kind: Text, fields: Fields, authors: People, editors: People }

// A cited key that isn't in the output.
pub data Report { key: Text, reason: Reason }

// Whether the key has just one definition, and the record has all of that one's own fields.
pub spec fn Record.is_true_to(self, definitions: [Definition]) -> Bool {
  definitions.size == 1 and definitions[0].body is :sound(entry) and @has_own_fields(entry)
}

spec fn Record.has_own_fields(self, entry: Entry) -> Bool {
  every name, own in entry.fields {
    name == "crossref" or (@fields.get(name) is some(value) and stands_for(name, own, value))
  }
}

spec fn stands_for(name: Text, own: Text, value: Text) -> Bool {
  if name != "title" { return value == own }
  keeps_protected(own.char_list(), value.char_list())
    and differs_only_in_case(own.char_list(), value.char_list())
}

pub spec fn Report.is_true_to(self, definitions: [Definition]) -> Bool {
  match @reason {
    :missing => definitions.size == 0
    :broken(_) => definitions.size == 1
    :defined_twice(_) => definitions.size > 1
  }
}

pub fn record_for(catalog: Catalog, key: Str, style: Style) -> Record {
  spec definitions = named(catalog.all, folded(key))

  claim if succeeds { result.key == key and result.is_true_to(definitions) }
  claim (fails Reason.missing) == (definitions.size == 0)
  claim (fails Reason.defined_twice(_)) == (definitions.size > 1)

  entry = catalog.find(key)
  complete(key, entry, catalog, style) catch fault {
    fail Reason.broken(Mistake { line: entry.line, fault })
  }
}

fn complete(key: Str, entry: Entry, catalog: Catalog, style: Style) -> Record {
  claim if succeeds { result.key == key and result.has_own_fields(entry) }

  var fields = inherit(entry, ancestors_of(entry, catalog))
  if fields.get("title") is some(title) { fields["title"] = recapitalize(title, style) }
  authors = people_in(fields, "author")
  editors = people_in(fields, "editor")
  Record { key, kind: entry.kind, fields, authors, editors }
}

fn people_in(fields: Fields, name: Str) -> People {
  list = fields.get(name) else return People {}
  names.split(list) else fail Fault.bad_names(name)
}

export fn Report.message(self) -> Text {
  match @reason {
    :missing => "{@key} is missing"
    :broken(mistake) => "{@key} is broken: line {mistake.line}: {mistake.fault.message()}"
    :defined_twice(lines) => "{@key} is defined twice: lines {lines.map(n => "{n}").join(", ")}"
  }
}
