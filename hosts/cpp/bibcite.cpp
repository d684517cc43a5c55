// A small caller, which prints the cited works of the bibliography on its standard input.
// It exits with 1 if a cited key was left out, and with 2 if it couldn't do its job.
#include <algorithm>
#include <cstdio>
#include <iostream>
#include <memory>

#include "bib.hpp"

static const char usage[] = "usage: bibcite [--names FILE] as-written|sentence|title KEY... < FILE";

static bib::Style style_named(std::string_view name) {
  if (name == "as-written") return bib::Style::as_written;
  if (name == "sentence") return bib::Style::sentence_case;
  if (name == "title") return bib::Style::title_case;
  throw std::invalid_argument(usage);
}

static std::string read_all(std::FILE* file, const std::string& what) {
  std::string text;
  char buffer[1 << 16];
  while (const std::size_t size = std::fread(buffer, 1, sizeof buffer, file)) {
    text.append(buffer, size);
  }
  if (std::ferror(file)) throw std::runtime_error("can't read " + what);
  return text;
}

// Returns the file's lines, apart from those that are blank.
static std::vector<std::string> read_names(const std::string& path) {
  const std::unique_ptr<std::FILE, int (*)(std::FILE*)> file(std::fopen(path.c_str(), "rb"),
                                                             std::fclose);
  if (!file) throw std::runtime_error("can't read " + path);
  const std::string text = read_all(file.get(), path);

  std::vector<std::string> names;
  for (std::size_t start = 0; start < text.size();) {
    // Joined files may each begin with a byte order mark, and the name after one would never match.
    while (text.compare(start, 3, "\xef\xbb\xbf") == 0) start += 3;
    const std::size_t end = std::min(text.find_first_of("\r\n", start), text.size());
    const std::string line = text.substr(start, end - start);
    if (line.find_first_not_of(" \t\f") != std::string::npos) names.push_back(line);
    start = end + 1;
  }
  return names;
}

int main(int argc, char** argv) try {
  const bool has_names = argc > 1 && std::string_view(argv[1]) == "--names";
  const int style_at = has_names ? 3 : 1;
  if (argc <= style_at) throw std::invalid_argument(usage);
  const bib::Style style = style_named(argv[style_at]);
  const std::vector<std::string> keys(argv + style_at + 1, argv + argc);
  const auto names = has_names ? read_names(argv[2]) : std::vector<std::string>{};
  const bib::Extract result = bib::extract(read_all(stdin, "the bibliography"), keys, style, names);

  for (const std::string& name : result.refused_names) {
    std::cerr << "warning: the name '" << name << "' is refused\n";
  }
  for (const bib::Mistake& mistake : result.mistakes) {
    std::cerr << "warning: line " << mistake.line << ": " << mistake.message << '\n';
  }
  for (const bib::Report& report : result.reports) std::cerr << "error: " << report.message << '\n';

  std::cout << result.bibliography << std::flush;
  if (!std::cout) throw std::runtime_error("can't write the output");
  return result.reports.empty() ? 0 : 1;
} catch (const std::exception& error) {
  std::cerr << "bibcite: " << error.what() << '\n';
  return 2;
}
