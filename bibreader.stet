// Reads a BibTeX bibliography, and writes a standalone one of just the works that a paper cites.

import ./src/capitals { Style }
import ./src/catalog { Catalog, folded }
import ./src/mistakes { Mistake }
import ./src/name_list { NameList, is_refused, refused_among }
import ./src/parser { Definition, parse }
import ./src/records { Record, Report, agree_on_works, is_usable, record_for, true_records_agree }
import ./src/writer

pub data Extract {
  // The cited works, in the order that they were first cited.
  records: List<Record>,

  // The cited keys that have no record, and why.
  reports: List<Report>,

  // The records as a file that stands alone.
  bibliography: Text,

  // What couldn't be parsed anywhere in the text, whether or not it was cited.
  mistakes: List<Mistake>,

  // The names that aren't UTF-8, have no letter or have a $, once each and as they were given.
  refused_names: List<List<u8>>,
}

// Picks the works that `keys` cite out of a bibliography's text, with their titles in `style`.
// A work may be cited by its present key, or by an old one that its `ids` field lists.
// A key may be any bytes. One that isn't UTF-8 matches no definition, so it's missing.
// Each of `names` is put in braces where a title has it, so that it keeps its case.
export fn extract(text: [u8], keys: [List<u8>], style: Style, names: [List<u8>] = []) -> Extract {
  spec all = parse(text).definitions

  // Each cited key has one record or one report, and never both.
  claim every key in keys {
    result.records.count(record => folded(record.key) == folded(key))
        + result.reports.count(report => folded(report.key) == folded(key))
      == 1
  }

  // Nothing else has either.
  claim every record in result.records { keys.has(record.key) }
  claim every report in result.reports { keys.has(report.key) }

  // A key gets a record just when nothing is wrong with its entry.
  claim every key in keys {
    result.records.any(record => folded(record.key) == folded(key)) == is_usable(key, all)
  }

  // A record has just its entry's own and inherited fields, with the names in its title braced, and
  // then the style that was asked for.
  claim every record in result.records { record.is_true_to(all, style, NameList(names)) }

  // A report gives the right reason.
  claim every report in result.reports { report.is_true_to(all) }

  // The bibliography is the file's preambles and those records, and nothing else.
  claim result.bibliography == writer.layout(parse(text).preambles, result.records)

  // So each record opens one entry of it, and no other line begins with an @.
  claim writer.opening_lines(result.bibliography)
    == parse(text).preambles.map(preamble => writer.preamble_line(preamble))
      + result.records.map(writer.first_line)

  // No key, name or value can end its entry early, or spill into the next one.
  claim every record in result.records { record.is_well_formed() }

  // Just the names that have to be refused are listed, once each.
  claim every name: List<u8> {
    result.refused_names.has(name) == (names.has(name) and is_refused(name))
  }

  claim result.refused_names.all_distinct(name => name)

  source = parse(text)
  catalog = Catalog(source.definitions)
  list = NameList(names)
  var records = List<Record>(), reports = List<Report>(), seen = Set<List<u8>>()
  for at, key in keys {
    invariant every done in keys[..at] { seen.has(folded(done)) }
    invariant every record in records { record.is_true_to(catalog.all, style, list) }
    invariant every report in reports { report.is_true_to(catalog.all) }
    invariant every other: List<u8> {
      records.any(record => folded(record.key) == folded(other))
        == (seen.has(folded(other)) and is_usable(other, catalog.all))
    }

    invariant every other: List<u8> {
      records.count(record => folded(record.key) == other)
          + reports.count(report => folded(report.key) == other)
        == if seen.has(other) { 1 } else { 0 }
    }

    if seen.has(folded(key)) { continue }
    seen.add(folded(key))
    records.push(record_for(catalog, key, style, list)) catch reason {
      reports.push(Report { key, reason })
    }
  }

  bibliography = writer.write(source.preambles, records)
  refused_names = refused_among(names)
  Extract { records, reports, bibliography, mistakes: source.mistakes, refused_names }
}

// A work is the same whichever of its keys it's cited by, and whatever else each paper cites.
pub proof fn any_key_gives_the_same_work(
  text: [u8],
  older: [List<u8>],
  newer: [List<u8>],
  style: Style,
  names: [List<u8>],
) {
  claim if extract(text, older, style, names) returns first
      and extract(text, newer, style, names) returns second
      and parse(text) returns source
      and NameList(names) returns _ {
    agree_on_works(first.records, second.records, source.definitions)
  }

  if extract(text, older, style, names) returns first
      and extract(text, newer, style, names) returns second
      and parse(text) returns source
      and NameList(names) returns list {
    true_records_agree(first.records, second.records, source.definitions, style, list)
  }
}
