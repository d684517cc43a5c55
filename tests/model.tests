// Compares `extract` with a plain model, on generated bibliographies. The model works on the items
// that the text was made from, and calls none of the library's code.

import /bibreader { extract }

// With so few of each, items often refer to each other.
type Label = a | b | c | d | e
type AnyKey = a | b | c | d | e | p | q | r  // No work has the last three as its present key.
type FieldName = year | note | title | booktitle

table Kind      | is_part: Bool {
  misc          | false
  book          | false
  proceedings   | false
  inbook        | true
  incollection  | true
  inproceedings | true
  conference    | true
}

type Value = braced(Label) | quoted(Label) | abbreviation
type Slip = open_braces | open_quote | no_comma | extra_brace | no_end

data Work { kind: Kind, key: Label, fields: Map<FieldName, Value>, parent: Label? }

// The second work of `above_commented_out` has a % before its first line.
type Item =
  | work(Work)
  | renamed(Work, List<AnyKey>)
  | above_commented_out(Work, Work)
  | botched(Label, Slip)
  | string(Label)

fn Item.source(self) -> Text {
  match self {
    :string(text) => "@string\{s = \"{text}\"}"
    :above_commented_out(kept, dropped) => "{kept.source()}\n%{dropped.source()}"
    :botched(key, slip) => "@misc\{{key}, ids = \{a, p}, {botched_ending(slip)}"
    :work(work) => work.source()
    :renamed(work, old_keys) => work.source(old_keys)
  }
}

fn Work.source(self, old_keys: [AnyKey] = []) -> Text {
  var fields = @fields.map((name, value) => "{name} = {value.source()}")
  if @parent is some(parent) { fields.push("crossref = \"{parent}\"") }
  if not old_keys.is_empty() {
    fields.push("ids = \{{old_keys.map(key => key.name.upper_ascii()).join(" ,\n")}}")
  }

  "@{@kind}\{{@key},\n{fields.join(",\n")}}"
}

fn Value.source(self) -> Text {
  match self {
    :braced(text) => "\{{text}}"
    :quoted(text) => "\"{text}\""
    :abbreviation => "s"
  }
}

table botched_ending(slip: Slip) -> Str {
  :open_braces => `note = {{{x}}`
  :open_quote  => `note = "x}`
  :no_comma    => `note = {x} year = 1}`
  :extra_brace => `note = {x}}, year = 1}`
  :no_end      => `note = {x},`
}

data Expanded { kind: Kind, fields: Map<Text, Text>, parent: Label? }

// A citation may give an old key, but a crossref may not.
type Referrer = citation | crossref

// Returns none for each definition that's broken.
fn definitions_of(key: Str, referrer: Referrer, items: [Item]) -> List<Expanded?> {
  var found = List<Expanded?>(), string: Label? = none
  for item in items {
    match item {
      :string(text) => string = text
      :botched(other, _) if other.name == key => found.push(none)
      :work(work) | :above_commented_out(work, _) | :renamed(work, _) if work.key.name == key =>
        found.push(expand(work, string))
      :renamed(work, old_keys)
        if referrer == :citation and old_keys.any(was => was.name == key) => if expand(work, string)
            is some(sound) {
              found.push(sound)
            }
      else => {}
    }
  }

  found
}

fn expand(work: Work, string: Label?) -> Expanded? {
  var fields = Map<Text, Text>()
  for name, value in work.fields {
    text = match value {
      :braced(label) | :quoted(label) => label
      :abbreviation => try string
    }

    fields[name.name] = text.name
  }

  Expanded { kind: work.kind, fields, parent: work.parent }
}

// The work and its ancestors, nearest first.
fn family_of(key: Str, referrer: Referrer, items: [Item], steps_left: Int) -> List<Expanded>? {
  if steps_left <= 0 { return none }
  definitions = definitions_of(key, referrer, items)
  [some(own)] = definitions else return none
  var family: List<Expanded> = [own]
  if own.parent is some(parent) {
    family.append(try family_of(parent.name, :crossref, items, steps_left - 1))
  }

  family
}

// Starts from the farthest ancestor, and lets each nearer one overwrite it.
fn fields_of(family: [Expanded]) -> Map<Text, Text> {
  var fields = Map<Text, Text>()
  for member in reverse family {
    if family[0].kind.is_part and not member.kind.is_part {
      if member.fields.get("title") is some(title) { fields["booktitle"] = title }
    }

    for name, value in member.fields { fields[name] = value }
  }

  fields
}

fn compare(items: [Item], cited: [AnyKey]) {
  var records = List<(Text, Text, Map<Text, Text>)>(), reports = List<Text>()
  for key in Set.of(cited) {
    if family_of(key.name, :citation, items, Label.all.size) is some(family) {
      records.push((family[0].kind.name, key.name, fields_of(family)))
    } else {
      count = definitions_of(key.name, :citation, items).size
      reports.push("{key} is {["missing", "broken", "defined twice"][min(count, 2)]}")
    }
  }

  text = items.map(item => item.source()).join("\n")
  result = extract(text, cited.map(key => copy key.name.bytes), :as_written)
  expect result.records.map(record => (record.kind, record.key, record.fields)) == records
  expect result.reports.map(report => report.message().cut(':').0.utf8_lossy()) == reports
  expect result.bibliography.lines().filter(line => line.starts_with("@")).join("")
    == records.map(((kind, key, _)) => "@{kind}\{{key},").join("")
}

test "any bibliography agrees with the model" (items: List<Item>, cited: List<AnyKey>) {
  compare(items, cited)
}

// Free lists of items seldom make a long chain without a key that's defined twice.
test "a chain of parents agrees with the model" (works: [Work; 5]) {
  var items: List<Item> = [:string(:a)]
  for at, key in Label.all {
    items.push(:work(Work { ..works[at], key, parent: Label.all.get(at + 1) }))
  }

  compare(items, AnyKey.all)
}

// Nor do they often have a usable work with an old key that's its alone.
test "renamed works agree with the model" (works: [(Work, AnyKey, AnyKey); 3]) {
  var items: List<Item> = [:string(:a)]
  for at, (work, first, second) in works {
    items.push(:renamed(Work { ..work, key: Label.all[at] }, [first, second]))
  }

  compare(items, AnyKey.all)
}

test "the kind of line end makes no difference, even to a line's number" (items: List<Item>) {
  text = items.map(item => item.source()).join("\n")
  keys = AnyKey.all.map(key => copy key.name.bytes)
  for line_end in ["\r\n", "\r"] {
    expect extract(text.replace("\n", line_end), keys, :as_written)
      == extract(text, keys, :as_written)
  }
}
