// What a citation comes to: a record of the work, or a report of why there's none.

import ./catalog { Catalog, Reason }
import ./inheritance { ancestors_of, inherit }
import ./mistakes { Fault, Mistake }
import ./names { People }
import ./parser { Entry, Fields }

// A cited work. `key` is spelled as it was first cited, and `kind` is its type, such as "article".
pub data Record { key: Text, kind: Text, fields: Fields, authors: People, editors: People }

// A cited key that isn't in the output.
pub data Report { key: Text, reason: Reason }

pub fn record_for(catalog: Catalog, key: Str) -> Record {
  claim if succeeds { result.key == key }

  entry = catalog.find(key)
  complete(key, entry, catalog) catch fault {
    fail Reason.broken(Mistake { line: entry.line, fault })
  }
}

fn complete(key: Str, entry: Entry, catalog: Catalog) -> Record {
  fields = inherit(entry, ancestors_of(entry, catalog))
  authors = people_in(fields, "author")
  editors = people_in(fields, "editor")
  Record { key, kind: entry.kind, fields, authors, editors }
}

fn people_in(fields: Fields, name: Str) -> People {
  list = fields.get(name) else return People {}
  names.split(list) else fail Fault.bad_names(name)
}

export fn Report.message(self) -> Text {
  match @reason {
    :missing => "{@key} is missing"
    :broken(mistake) => "{@key} is broken: line {mistake.line}: {mistake.fault.message()}"
    :defined_twice(lines) => "{@key} is defined twice: lines {lines.map(n => "{n}").join(", ")}"
  }
}
