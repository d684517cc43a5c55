// What can be wrong with an entry, and how to say so to its author.

pub type Fault =
  | missing_opener
  | missing_key
  | missing_comma
  | missing_field_name
  | missing_equals(Text)
  | missing_value
  | unclosed_value
  | unclosed_entry
  | closed_early
  | repeated_field(Text)
  | undefined_string(Text)
  | not_utf8
  | bad_names(Text)
  | parent_missing(Text)
  | parent_broken(Text)
  | parent_defined_twice(Text)
  | circular_crossref(Text)

// Lines are counted from 1.
pub data Mistake { line: Int, fault: Fault }

export fn Fault.message(self) -> Text {
  match self {
    :missing_opener => "expected a type and an opening brace after @"
    :missing_key => "the entry has no key"
    :missing_comma => "expected a comma or the end of the entry"
    :missing_field_name => "expected a name"
    :missing_equals(name) => "expected = after '{name}'"
    :missing_value => "expected a value"
    :unclosed_value => "the braces or quotes of a value don't match"
    :unclosed_entry => "the entry isn't closed"
    :closed_early => "the entry is closed before its last field"
    :repeated_field(name) => "the field '{name}' has two different values"
    :undefined_string(name) => "no sound @string above defines '{name}'"
    :not_utf8 => "the text isn't valid UTF-8"
    :bad_names(field) => "a name in '{field}' has no surname, or more than two commas"
    :parent_missing(key) => "it inherits from {key}, which is missing"
    :parent_broken(key) => "it inherits from {key}, which is broken"
    :parent_defined_twice(key) => "it inherits from {key}, which is defined twice"
    :circular_crossref(key) => "its crossrefs go in a circle through {key}"
  }
}
