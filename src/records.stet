// What a citation comes to: a record of the work, or a report of why there's none.

part records_proofs

import ./bracing { brace_names, is_braced }
import ./capitals { Style, recapitalize }
import ./catalog { Catalog, Reason, entry_cited, is_old_key_of, meant_by, old_key_gives_same_entry }
import ./inheritance { ancestors_of, inherit, is_dropped, lineage, value_of }
import ./mistakes { Fault, Mistake }
import ./name_list { NameList }
import ./people { People }
import ./people_rules { is_sound_list }
import ./parser { Definition, Entry, Fields, are_well_formed }
import ./title_rules { is_styled }
import ./well_formed { are_fields, is_entry_kind, is_label }

// A cited work. `key` is spelled as it was first cited, and `kind` is its type, such as "article".
pub data Record { key: Text, kind: Text, fields: Fields, authors: People, editors: People }

// A cited key that isn't in the output, with its bytes as they were first cited.
pub data Report { key: List<u8>, reason: Reason }

// Whether the key names an entry, and the record is that entry with what it inherits.
pub spec fn Record.is_true_to(self, all: [Definition], style: Style, names: NameList) -> Bool {
  entry_cited(all, @key) is some(entry) and @completes(entry, all, style, names)
}

spec fn Record.completes(
  self,
  entry: Entry,
  all: [Definition],
  style: Style,
  names: NameList,
) -> Bool {
  @kind == entry.kind
    and @has_own_fields(entry, style, names)
    and lineage(all, entry) is some(ancestors)
    and @has_just_fields_of(entry, ancestors, style, names)
    and @has_people_of_its_fields()
}

// `has_just_fields_of` covers this. It's here to say of the record itself, without `value_of`,
// SPEC.md's rule that an entry's own field always beats an inherited one.
spec fn Record.has_own_fields(self, entry: Entry, style: Style, names: NameList) -> Bool {
  every name, own in entry.fields {
    is_dropped(name)
      or (@fields.get(name) is some(value) and stands_for(name, own, value, style, names))
  }
}

spec fn Record.has_just_fields_of(
  self,
  entry: Entry,
  ancestors: [Entry],
  style: Style,
  names: NameList,
) -> Bool {
  every name: Text {
    match value_of(name, entry, ancestors) {
      some(given) =>
        @fields.get(name) is some(value) and stands_for(name, given, value, style, names)
      none => not @fields.has(name)
    }
  }
}

spec fn stands_for(name: Text, given: Text, value: Text, style: Style, names: NameList) -> Bool {
  if name != "title" { return value == given }
  braced = brace_names(given, names)
  is_braced(given, braced, names)
    and value == recapitalize(braced, style)
    and is_styled(braced, value, style)
}

spec fn Record.has_people_of_its_fields(self) -> Bool {
  people.split(@fields.get("author") else "") == @authors
    and people.split(@fields.get("editor") else "") == @editors
}

// Whether each record of an old key in the one list matches that of its present key in the other.
pub spec fn agree_on_works(older: [Record], newer: [Record], all: [Definition]) -> Bool {
  every by_old in older {
    every by_present in newer {
      if is_old_key_of(all, by_old.key, by_present.key) { by_old.is_same_work(by_present) }
    }
  }
}

spec fn Record.is_same_work(self, other: Record) -> Bool {
  @kind == other.kind
    and @fields == other.fields
    and @authors == other.authors
    and @editors == other.editors
}

pub spec fn Record.is_well_formed(self) -> Bool {
  is_label(@key) and is_entry_kind(@kind) and are_fields(@fields)
}

pub spec fn Report.is_true_to(self, all: [Definition]) -> Bool {
  definitions = meant_by(all, @key)
  match @reason {
    :missing => definitions.size == 0
    :broken(_) => definitions.size == 1 and not is_usable(@key, all)
    :defined_twice(_) => definitions.size > 1
  }
}

// Whether the key names an entry that nothing is wrong with.
pub spec fn is_usable(key: [u8], all: [Definition]) -> Bool {
  entry_cited(all, key) is some(entry) and can_complete(entry, all)
}

spec fn can_complete(entry: Entry, all: [Definition]) -> Bool {
  lineage(all, entry) is some(ancestors)
    and is_sound_list(value_of("author", entry, ancestors) else "")
    and is_sound_list(value_of("editor", entry, ancestors) else "")
}

pub fn record_for(catalog: Catalog, key: [u8], style: Style, names: NameList) -> Record {
  spec definitions = meant_by(catalog.all, key)

  claim succeeds == is_usable(key, catalog.all)
  claim if succeeds {
    result.key == key and result.is_true_to(catalog.all, style, names)
  }

  claim if succeeds and are_well_formed(catalog.all) { result.is_well_formed() }
  claim (fails Reason.missing) == (definitions.size == 0)
  claim (fails Reason.defined_twice(_)) == (definitions.size > 1)

  entry = catalog.find_cited(key)
  spelling = key.utf8() else panic("the file's keys are UTF-8, whatever their ASCII case")
  complete(spelling, entry, catalog, style, names) catch fault {
    fail Reason.broken(Mistake { line: entry.line, fault })
  }
}

fn complete(key: Str, entry: Entry, catalog: Catalog, style: Style, names: NameList) -> Record {
  claim if succeeds {
    result.key == key and result.completes(entry, catalog.all, style, names)
  }

  claim if succeeds and entry.is_well_formed() and are_well_formed(catalog.all) {
    are_fields(result.fields)
  }

  var fields = inherit(entry, ancestors_of(entry, catalog))
  if fields.get("title") is some(title) {
    fields["title"] = recapitalize(brace_names(title, names), style)
  }

  authors = people_in(fields, "author")
  editors = people_in(fields, "editor")
  Record { key, kind: entry.kind, fields, authors, editors }
}

fn people_in(fields: Fields, name: Str) -> People {
  spec list = fields.get(name) else ""

  claim succeeds == is_sound_list(list)
  claim if succeeds { people.split(list) == result }

  people.split(fields.get(name) else "") else fail Fault.bad_names(name)
}

export fn Report.message(self) -> List<u8> {
  why = match @reason {
    :missing => "missing"
    :broken(mistake) => "broken: line {mistake.line}: {mistake.fault.message()}"
    :defined_twice(lines) => "defined twice: lines {lines.map(n => "{n}").join(", ")}"
  }

  concat([@key, " is ", why])
}
