// What a citation comes to: a record of the work, or a report of why there's none.

import ./catalog { Catalog, Reason }
import ./inheritance { ancestors_of, inherit }
import ./mistakes { Mistake }
import ./parser { Entry, Fields }

// A cited work. `key` is spelled as it was first cited, and `kind` is its type, such as "article".
pub data Record { key: Text, kind: Text, fields: Fields }

// A cited key that isn't in the output.
pub data Report { key: Text, reason: Reason }

pub fn record_for(catalog: Catalog, key: Str) -> Record {
  claim if succeeds { result.key == key }

  entry = catalog.find(key)
  complete(key, entry, catalog) catch fault {
    fail Reason.broken(Mistake { line: entry.line, fault })
  }
}

fn complete(key: Str, entry: Entry, catalog: Catalog) -> Record {
  fields = inherit(entry, ancestors_of(entry, catalog))
  Record { key, kind: entry.kind, fields }
}

export fn Report.message(self) -> Text {
  match @reason {
    :missing => "{@key} is missing"
    :broken(mistake) => "{@key} is broken: line {mistake.line}: {mistake.fault.message()}"
    :defined_twice(lines) => "{@key} is defined twice: lines {lines.map(n => "{n}").join(", ")}"
  }
}
