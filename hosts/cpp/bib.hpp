// The library in C++17's own types. Results own their memory, and any thread may call.
#pragma once

#include <cstdint>
#include <map>
#include <new>
#include <stdexcept>
#include <string>
#include <string_view>
#include <vector>

#include "bibreader.h"

namespace bib {

enum class Style : std::uint8_t {
  as_written = bibreader_Style_as_written,
  sentence_case = bibreader_Style_sentence_case,  // On the theory of knots
  title_case = bibreader_Style_title_case,        // On the Theory of Knots
};

// In "van der Waerden, Jr., Bartel", these are "Bartel", "van der", "Waerden" and "Jr.".
struct Name {
  std::string given, particle, family, suffix;
};

struct People {
  std::vector<Name> names;
  bool has_others;  // The list was cut short with "and others".
};

struct Record {
  std::string key;   // As it was first cited.
  std::string kind;  // Such as "article".
  std::map<std::string, std::string> fields;
  People authors, editors;
};

enum class Reason {
  missing = bibreader_Reason_missing,
  broken = bibreader_Reason_broken,
  defined_twice = bibreader_Reason_defined_twice,
};

struct Report {
  std::string key;  // As it was first cited, so this and `message` may not be UTF-8.
  Reason reason;
  std::string message;
};

struct Mistake {
  std::int64_t line;
  std::string message;
};

struct Extract {
  std::vector<Record> records;    // The cited works, in the order that they were first cited.
  std::vector<Report> reports;    // The cited keys that have no record.
  std::string bibliography;       // The records as a file that stands alone.
  std::vector<Mistake> mistakes;  // What couldn't be parsed, whether or not it was cited.

  // The names that aren't UTF-8, have no letter or have a $, once each and as they were given.
  std::vector<std::string> refused_names;
};

// The C header's types are hidden, so the code that holds them has to be too.
#pragma GCC visibility push(hidden)

namespace detail {

// Owns all that the library allocates for one extract.
class Heap {
 public:
  explicit Heap(std::size_t limit) { heap_.limit = limit; }
  Heap(const Heap&) = delete;
  Heap& operator=(const Heap&) = delete;
  ~Heap() { bibreader_free_heap(&heap_); }

  // A call that stops would otherwise abort the process. It leaves by longjmp, so `call` mustn't
  // make anything that has a destructor.
  template <typename Call>
  auto run(Call call) {
    decltype(call()) result{};
    const bibreader_TryStatus status = bibreader_TRY(&heap_, result = call());
    if (status == bibreader_OUT_OF_MEMORY) throw std::bad_alloc();
    if (status != bibreader_RETURNED) throw std::runtime_error(bibreader_stopped());
    return result;
  }

 private:
  bibreader_Heap heap_{};
};

inline std::string convert(const bibreader_Text& text) { return {text.data, text.data + text.size}; }

inline std::string convert(const bibreader_U8List& raw) { return {raw.data, raw.data + raw.size}; }

inline People convert(const bibreader_People& raw) {
  People people{{}, raw.has_others};
  for (std::size_t i = 0; i < raw.names.size; ++i) {
    const bibreader_Name& name = raw.names.data[i];
    people.names.push_back(
        {convert(name.given), convert(name.particle), convert(name.family), convert(name.suffix)});
  }
  return people;
}

inline Record convert(const bibreader_Record& raw) {
  Record record{convert(raw.key), convert(raw.kind), {}, convert(raw.authors), convert(raw.editors)};
  for (std::size_t i = 0; i < raw.fields.size; ++i) {
    record.fields.emplace(convert(raw.fields.data[i].key), convert(raw.fields.data[i].value));
  }
  return record;
}

inline Extract convert(const bibreader_Extract& raw, Heap& heap) {
  Extract result;
  result.bibliography = convert(raw.bibliography);
  for (std::size_t i = 0; i < raw.records.size; ++i) {
    result.records.push_back(convert(raw.records.data[i]));
  }
  for (std::size_t i = 0; i < raw.reports.size; ++i) {
    const bibreader_Report& report = raw.reports.data[i];
    const auto message = heap.run([&] { return bibreader_Report_message(&report); });
    result.reports.push_back({convert(report.key), Reason{report.reason.kind}, convert(message)});
  }
  for (std::size_t i = 0; i < raw.mistakes.size; ++i) {
    const bibreader_Mistake& mistake = raw.mistakes.data[i];
    const auto message = heap.run([&] { return bibreader_Fault_message(&mistake.fault); });
    result.mistakes.push_back({mistake.line, convert(message)});
  }
  for (std::size_t i = 0; i < raw.refused_names.size; ++i) {
    result.refused_names.push_back(convert(raw.refused_names.data[i]));
  }
  return result;
}

// The library only reads these, though the type of a list doesn't say so.
inline std::vector<bibreader_U8List> borrow(const std::vector<std::string>& strings) {
  std::vector<bibreader_U8List> lists;
  for (const std::string& string : strings) {
    auto* data = reinterpret_cast<std::uint8_t*>(const_cast<char*>(string.data()));
    lists.push_back({data, string.size(), 0});
  }
  return lists;
}

}  // namespace detail

// Picks the works that `keys` cite out of a bibliography's text. Mistakes in the text are part of
// the result. A key may be an old one that its entry lists in `ids`. A key that isn't UTF-8 is
// reported as missing. Each of `names`, such as "Riemann" or "de Rham", is put in braces where a
// title has it, so that it keeps its case. It throws std::bad_alloc if the library needs more than
// `memory_limit` bytes, where 0 means no limit.
inline Extract extract(std::string_view text, const std::vector<std::string>& keys, Style style,
                       const std::vector<std::string>& names, std::size_t memory_limit = 0) {
  const auto key_lists = detail::borrow(keys), name_lists = detail::borrow(names);
  const bibreader_U8ListSlice cited{key_lists.data(), key_lists.size()};
  const bibreader_U8ListSlice listed{name_lists.data(), name_lists.size()};
  const bibreader_Bytes bytes{reinterpret_cast<const std::uint8_t*>(text.data()), text.size()};

  detail::Heap heap(memory_limit);
  const bibreader_Extract raw = heap.run(
      [&] { return bibreader_extract(bytes, cited, static_cast<bibreader_Style>(style), listed); });
  return detail::convert(raw, heap);
}

// The same, with no names.
inline Extract extract(std::string_view text, const std::vector<std::string>& keys, Style style,
                       std::size_t memory_limit = 0) {
  return extract(text, keys, style, std::vector<std::string>{}, memory_limit);
}

#pragma GCC visibility pop

}  // namespace bib
