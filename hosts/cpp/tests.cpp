// Tests what crosses between C++ and the library. The rules themselves are tested in Stet.
#undef NDEBUG
#include <cassert>
#include <thread>

#include "bib.hpp"

template <typename Error, typename Call>
static bool throws(Call call) try {
  call();
  return false;
} catch (const Error&) {
  return true;
}

static bib::Extract extract(std::string_view text, const std::vector<std::string>& keys) {
  return bib::extract(text, keys, bib::Style::as_written);
}

static void each_style_is_passed_on() {
  const auto title = [](bib::Style style) {
    return bib::extract("@misc{k, title = {on The $X$ case}}", {"k"}, style)
        .records.at(0)
        .fields.at("title");
  };
  assert(title(bib::Style::as_written) == "on The $X$ case");
  assert(title(bib::Style::sentence_case) == "On the $X$ case");
  assert(title(bib::Style::title_case) == "On the $X$ Case");
}

static void records_outlive_the_text() {
  const auto result = extract(std::string("@misc{k, month = jan, note = {}}"), {"k"});
  const bib::Record& record = result.records.at(0);
  assert(record.key == "k" && record.kind == "misc");
  assert(record.fields.at("month") == "January" && record.fields.at("note").empty());
  assert(result.bibliography == "@misc{k,\n  month = {January},\n  note = {},\n}\n");
}

static void names_arrive_in_parts() {
  const auto result =
      extract("@book{k, author = {van Dam, Jr., Ed and others}, editor = {A and B}}", {"k"});
  const bib::Record& record = result.records.at(0);
  const bib::Name& name = record.authors.names.at(0);
  assert(name.given == "Ed" && name.particle == "van");
  assert(name.family == "Dam" && name.suffix == "Jr.");
  assert(record.authors.has_others && !record.editors.has_others);
  assert(record.editors.names.at(1).family == "B");
}

static void each_reason_arrives() {
  const auto result =
      extract("@misc{twice}\n@misc{bad, note = {\xe9}}\n@misc{twice}", {"no", "bad", "twice"});
  assert(result.records.empty() && result.reports.size() == 3 && result.mistakes.size() == 1);
  assert(result.reports[0].key == "no" && result.reports[0].reason == bib::Reason::missing);
  assert(result.reports[1].reason == bib::Reason::broken);
  assert(result.reports[2].reason == bib::Reason::defined_twice);
  assert(result.reports[2].message == "twice is defined twice: lines 1, 3");
  assert(result.mistakes[0].line == 2 && result.mistakes[0].message == "the text isn't valid UTF-8");
}

static void a_key_that_is_not_utf8_is_missing() {
  const auto result =
      extract("@book{a, title = {A}}", {"x", "g\366del", "a", "G\366DEL", "g\374del"});
  assert(result.records.size() == 1 && result.records[0].key == "a");

  std::vector<std::string> reported;
  for (const bib::Report& report : result.reports) {
    assert(report.reason == bib::Reason::missing && report.message == report.key + " is missing");
    reported.push_back(report.key);
  }
  assert((reported == std::vector<std::string>{"x", "g\366del", "g\374del"}));
}

// The file has keys that a lossy or a Latin-1 reading of a cited one would match.
static void any_two_bytes_are_answered_once_and_in_order() {
  const auto is_small = [](int byte) { return 'a' <= byte && byte <= 'z'; };
  std::vector<std::string> keys, missing;
  for (int first = 0; first < 256; ++first) {
    for (int second = 0; second < 256; ++second) {
      const std::string key{static_cast<char>(first), static_cast<char>(second)};
      keys.push_back(key);

      // A key with a small letter has already been cited in capitals.
      if (!is_small(first) && !is_small(second) && key != "\u00f6") missing.push_back(key);
    }
  }

  const auto result =
      extract("@misc{\u00f6} @misc{G\u00f6} @misc{G\ufffd} @misc{G\366} @misc{G\366}", keys);
  assert(result.bibliography == "@misc{\u00f6,\n}\n" && result.reports.size() == missing.size());
  for (std::size_t i = 0; i < missing.size(); ++i) {
    assert(result.reports[i].key == missing[i] && result.reports[i].reason == bib::Reason::missing);
  }
}

static void names_are_kept_or_refused() {
  const char* text = "@misc{k, title = {Walks in New York}}";
  const auto title = [&](const bib::Extract& result) {
    return result.records.at(0).fields.at("title");
  };
  const bib::Style style = bib::Style::sentence_case;

  const auto result =
      bib::extract(text, {"k"}, style, {"$L$", " New   York ", "42", "G\366del", "$L$", ""});
  assert(title(result) == "Walks in {New York}");
  assert((result.refused_names == std::vector<std::string>{"$L$", "42", "G\366del", ""}));

  // Short lists in braces could be taken for a memory limit, or for one string.
  assert(title(bib::extract(text, {"k"}, style, {})) == "Walks in new york");
  assert(title(bib::extract(text, {"k"}, style, {"York"})) == "Walks in new {York}");
  assert(title(bib::extract(text, {"k"}, style, {"New", "York"})) == "Walks in {New} {York}");
}

static void empty_input_is_fine() {
  assert(extract({}, {}).bibliography.empty());
  assert(extract({}, {""}).reports.size() == 1);
}

static void a_call_that_stops_throws() {
  std::string doubling = "@string{s = {x}}";
  for (int i = 0; i < 26; ++i) doubling += "@string{s = s # s}";
  assert(throws<std::bad_alloc>(
      [&] { bib::extract(doubling, {}, bib::Style::as_written, 1 << 20); }));
  assert(throws<std::bad_alloc>(
      [&] { bib::extract(doubling, {}, bib::Style::as_written, {"Lie"}, 1 << 20); }));
  records_outlive_the_text();
}

static void threads_may_call_at_once() {
  std::vector<std::thread> threads;
  for (int i = 0; i < 4; ++i) {
    threads.emplace_back([] {
      for (int round = 0; round < 200; ++round) {
        records_outlive_the_text();
        each_reason_arrives();
        names_are_kept_or_refused();
      }
    });
  }
  for (std::thread& thread : threads) thread.join();
}

int main() {
  each_style_is_passed_on();
  records_outlive_the_text();
  names_arrive_in_parts();
  each_reason_arrives();
  a_key_that_is_not_utf8_is_missing();
  any_two_bytes_are_answered_once_and_in_order();
  names_are_kept_or_refused();
  empty_input_is_fine();
  a_call_that_stops_throws();
  threads_may_call_at_once();
}
