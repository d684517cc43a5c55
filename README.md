# bibreader
A library for C++ that picks the works a paper cites out of one big BibTeX file. You pass the file's text, the citation keys and the journal's style. You get:

- **records** of the cited works, with `@string` names expanded, fields inherited through `crossref`, and authors and editors split into names
- **a bibliography** of just those works that stands alone, with titles as written, in sentence case or in title case
- **reports** of the cited keys that are missing, broken or defined twice
- **mistakes** from anywhere in the file, with their lines. Reading goes on at the next entry.

It opens no files. [NOTES.md](NOTES.md) has the finer rules.

## Build it and try it
```sh
stet build --lib c bibreader.stet -o dist/c
c++ -std=c++17 -O2 -Idist/c hosts/cpp/bibcite.cpp dist/c/libbibreader.a -pthread -o dist/bibcite
dist/bibcite sentence wiles95 tate67 serre73 weil49 < examples/library.bib
```
`bibcite` is a small caller, whose styles are `as-written`, `sentence` and `title`. Here it prints [examples/cited.bib](examples/cited.bib), and exits with 1 because two keys were left out:
```text
warning: line 9: the entry isn't closed
error: serre73 is broken: line 9: the entry isn't closed
error: weil49 is missing
```

## Call it
[hosts/cpp/bib.hpp](hosts/cpp/bib.hpp) is the whole interface. Compile as above, adding `-Ihosts/cpp`.
```cpp
#include <iostream>

#include "bib.hpp"

int main() {
  const char* text = "@book{vdw, author = {B. L. van der Waerden}, title = {Modern algebra}}";
  const bib::Extract result = bib::extract(text, {"vdw"}, bib::Style::title_case);

  for (const bib::Report& report : result.reports) std::cerr << report.message << '\n';
  if (!result.reports.empty()) return 1;

  std::cout << result.records[0].authors.names[0].family << '\n';  // Waerden
  std::cout << result.bibliography;
}
```
To read several files, join their texts with a line break between them. A 50 MB file of 200,000 entries takes about half a second and 360 MB. Strings that are defined from each other can grow exponentially, so pass `extract` a memory limit for a file that you don't trust.

## Limits of recapitalizing
- A title can't always settle whether an A is the article, so neither style lowers a capital A that stands alone. `Type A` keeps its A, and so does `On A Theorem`. In `A$_n$` it doesn't stand alone, so write `$A_n$`.
- A Roman numeral is a word whose letters, apart from any in a formula, are all among the capitals I, V and X, or all among the small i, v and x. Both styles leave one as written, wherever it stands, as with `XIV`, `ii` and `III$_\lambda$`. `MIX`, `XL` and `Xi` are ordinary words, so write `{XL}` to keep that numeral.

## What's proved
These hold whenever the library's `extract` returns. They start from the entries that the parser found, and end at the records and reports.
- Each cited key has exactly one record or one report, ignoring ASCII case, and no other key has either.
- A key with no definition is reported as missing, and one with several as defined twice. A key with one definition gets a record or is reported as broken.
- An entry's own field always beats an inherited one. Its record has each of them unchanged, except that `crossref` is dropped and the title is recapitalized.
- Recapitalizing changes only the case of letters. It changes nothing inside braces, `$…$`, `$$…$$`, `\(…\)`, `\[…\]` or `\begin{…}…\end{…}`.

Of the recapitalizer itself, it's also proved that among the words that it finds, it never lowers one of a single letter, and never changes one that it has recognized as a Roman numeral. Finding the words and recognizing the numerals are only tested.

## What's only tested
- Parsing, expanding strings, recovering from mistakes, which entries count as broken, and which parent a field comes from. These are also compared with a plain model on generated files.
- That putting `%` before an entry's first line has the same effect as erasing the entry, if the one above it has closed.
- That the written bibliography has each record once, and reads back as the same records.
- Splitting names, which other letters a style raises or lowers, and sparing TeX commands.
- The C++ interface and caller, and that no input makes the library panic or hang. Indexes and sums are checked at run time, and bib.hpp would turn a panic into an exception.

The tests follow BibTeX's rules, but don't run BibTeX itself.
