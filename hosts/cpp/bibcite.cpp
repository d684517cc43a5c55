// A small caller, which prints the cited works of the bibliography on its standard input.
// It exits with 1 if a cited key was left out, and with 2 if it couldn't do its job.
#include <cstdio>
#include <iostream>

#include "bib.hpp"

static const char usage[] = "usage: bibcite as-written|sentence|title KEY... < FILE";

static bib::Style style_named(std::string_view name) {
  if (name == "as-written") return bib::Style::as_written;
  if (name == "sentence") return bib::Style::sentence_case;
  if (name == "title") return bib::Style::title_case;
  throw std::invalid_argument(usage);
}

static std::string read_input() {
  std::string text;
  char buffer[1 << 16];
  while (const std::size_t size = std::fread(buffer, 1, sizeof buffer, stdin)) {
    text.append(buffer, size);
  }
  if (std::ferror(stdin)) throw std::runtime_error("can't read the bibliography");
  return text;
}

int main(int argc, char** argv) try {
  if (argc < 2) throw std::invalid_argument(usage);
  const bib::Style style = style_named(argv[1]);
  const bib::Extract result = bib::extract(read_input(), {argv + 2, argv + argc}, style);

  for (const bib::Mistake& mistake : result.mistakes) {
    std::cerr << "warning: line " << mistake.line << ": " << mistake.message << '\n';
  }
  for (const bib::Report& report : result.reports) std::cerr << "error: " << report.message << '\n';

  std::cout << result.bibliography << std::flush;
  if (!std::cout) throw std::runtime_error("can't write the output");
  return result.reports.empty() ? 0 : 1;
} catch (const std::exception& error) {
  std::cerr << "bibcite: " << error.what() << '\n';
  return 2;
}
