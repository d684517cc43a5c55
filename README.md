# bibreader
This is a C++ library for an author who keeps one big BibTeX file, and has to send a journal only the works that her paper cites. You give it the file's text, the citation keys and the journal's style for titles. It returns a small bibliography that stands alone, with `@string` names expanded, fields inherited through `crossref`, and every sound `@preamble`.

It also returns each work as a record, with its authors and editors split into names, and reports each cited key that's missing, broken or defined twice. It lists the file's mistakes with their lines, and goes on at the next entry after each. It's written in Stet, and opens no files itself.

## Build it and run it
You need `stet` and a C++17 compiler. These commands build the library and `bibcite`, a small caller, and then pick four keys out of [examples/library.bib](examples/library.bib).
```sh
stet build --lib c bibreader.stet -o dist/c
c++ -std=c++17 -O2 -Idist/c hosts/cpp/bibcite.cpp dist/c/libbibreader.a -pthread -o dist/bibcite
dist/bibcite sentence wiles95 tate67 serre73 weil49 < examples/library.bib
```
It prints this bibliography:
```text
@article{wiles95,
  author = {Wiles, Andrew},
  title = {Modular elliptic curves and {F}ermat's last theorem},
  journal = {Ann. of Math. (2)},
  year = {1995},
}

@inproceedings{tate67,
  author = {John Tate},
  title = {$p$-divisible groups},
  editor = {T. A. Springer},
  year = {1967},
  booktitle = {Proceedings of a Conference on Local Fields},
}
```
It also prints these lines on standard error, and exits with 1 because two keys were left out:
```text
warning: line 9: the entry isn't closed
error: serre73 is broken: line 9: the entry isn't closed
error: weil49 is missing
```

The first argument is the style, which is `as-written`, `sentence` or `title`. A style changes only the case of the `title` field, and leaves formulas, TeX commands and anything in braces alone. It never lowers a word of one letter, and never changes a Roman numeral. That's a word whose letters, apart from any in a formula, are all among the capitals I, V and X, or all among the small i, v and x.

## Call it from C++
[hosts/cpp/bib.hpp](hosts/cpp/bib.hpp) is the whole interface. Compile as above, adding `-Ihosts/cpp`.
```cpp
#include <iostream>

#include "bib.hpp"

int main() {
  const char* text = "@book{vdw, author = {B. L. van der Waerden}, title = {Modern algebra}}";
  const bib::Extract result = bib::extract(text, {"vdw"}, bib::Style::title_case);

  for (const bib::Report& report : result.reports) std::cerr << report.message << '\n';
  if (!result.reports.empty()) return 1;

  std::cout << result.records[0].authors.names[0].family << '\n';  // Waerden
  std::cout << result.bibliography;
}
```
To read several files, join their texts with a line break between them. A byte order mark that begins a line is ignored. Outside a value, and in `ids`, an *odd space* (U+00A0, U+1680, U+2000 to U+200A, U+202F, U+205F or U+3000) counts as a plain one.

A 50 MB file of 200,000 entries takes about a second and up to 360 MB, even with two old keys in each.

## Cite a work by its old key
When you rename a key, list the old ones in the entry's `ids` field, with commas between them. A paper may cite any of them, and gets the work under the key that it cited. `ids` itself is left out, and isn't inherited.
```sh
echo '@book{serre73, ids = {Serre:Arith, MR0344216}, title = {A Course in Arithmetic}}' |
  dist/bibcite sentence MR0344216
```
```text
@book{MR0344216,
  title = {A course in arithmetic},
}
```

## Keep the names in titles
List your names once, and each is put in braces wherever a title has it, before the style is applied. That happens in all three styles, so the journal's BibTeX won't lower them either. No other field is touched.
```sh
printf '%s\n' Ricci Hecke PDEs 'de Rham' > dist/names.txt
echo "@misc{k, title = {Ricci Flow, Hecke's PDEs and de~Rham Forms}}" |
  dist/bibcite --names dist/names.txt sentence k
```
```text
@misc{k,
  title = {{Ricci} flow, {Hecke}'s {PDEs} and {de~Rham} forms},
}
```
In C++, pass the list after the style, and before any memory limit:
```cpp
const bib::Extract result = bib::extract(text, keys, bib::Style::sentence_case, {"Ricci", "de Rham"});
```
A name that isn't UTF-8, has no letter or has a `$` is refused. It's listed in `result.refused_names`, and the others still apply. `bibcite` warns of each, which doesn't change how it exits. Its file has one name on each line, and it exits with 2 if it can't read that. 10,000 names add about 0.2 seconds to 20,000 cited titles.

## What's proved
Stet's prover shows that these hold for every input, whenever the library's `extract` returns. They start from the entries and preambles that the parser found, and end at the records, the reports and the bibliography's text. **That the parser finds the right entries, and calls the right ones sound, is only tested.**

### Keys
- Each cited key, whatever its bytes, has exactly one record or one report, ignoring ASCII case, and no other key has either.
- A cited key's definitions are the entries that have it as their present key, or that are sound and list it in their own `ids`, if it [could be written as a key](#limits). Each entry counts once. In a file with no `ids`, and in any `crossref`, only present keys count. Spotting an old key that begins with `@type(` is only tested.
- A key with no definition is reported as missing, and one with several as defined twice.
- A key with one definition gets a record, except in these cases, where it's reported as broken:
  - The parser found a mistake in its entry.
  - Its crossrefs go in a circle, or reach a key that's missing, defined twice or has such a mistake.
  - One of its authors or editors has no surname, or more than two commas.

### Fields
- An entry's own field always beats an inherited one. Each field that it lacks has the value of the nearest ancestor that gives one, where a volume's title may serve as a `booktitle`.
- A record has its entry's type, and all of those fields but `crossref` and `ids`. It has no others, and only its title is changed. That covers the text of `author` and `editor`, but splitting them into people is only tested.
- If an entry's old key and its present key both get records, those have the same type, fields, authors and editors, given the same style and list of names.

### The list of names
- Just the names that aren't UTF-8, have no letter or have a `$` are listed as refused, once each. All the others apply, once their white space is collapsed. That this step changes nothing else in a name is only tested.
- Before the style is applied, a title gets braces around just its matches, with the right number of pairs, and nothing else in it changes. No match holds part of a formula, or begins or ends inside braces or a TeX command. [src/bracing_rules.stet](src/bracing_rules.stet) says what a match is and which one wins. With no list, no braces are added.
- The list changes no field but the title, and doesn't change which keys get records.

### Titles
These hold of an entry's own or inherited title, once its listed names are in braces.
- The style `as-written` changes nothing more. The other two change only case.
- Title case keeps every letter that directly follows another. Sentence case lowers each of those, unless a rule below protects it. Which initials are raised or lowered is only tested, and so is lowering an I, V or X in an ordinary word.
- No style changes a TeX command, anything inside braces, or a formula in `$…$`, `$$…$$`, `\(…\)`, `\[…\]` or `\begin{…}…\end{…}`. If one of those marks is unmatched, the whole title is kept. Formulas are found by counting the marks, and that TeX reads them the same way is only tested.
- No style changes the letters of a word that's a Roman numeral, or that has just one letter outside its formulas, other than a small a. That's proved where the word stands between plain or odd spaces, `~`, `-`, Unicode's hyphens and dashes (U+2010 to U+2015 and U+2212), `/` or the ends of the title. A *letterless group* holds just a command whose name begins `textquote`, or just `\noopsort{…}`. Nothing in one counts as a letter of the word, but the name of any other command does. [src/title_rules.stet](src/title_rules.stet) has the exact rule.

### The bibliography
- It's the preambles and then the records, in a fixed layout, and nothing else.
- Each record opens exactly one entry. Apart from those and the preambles, no line begins with `@`.
- Whatever the input, each field's value is on one line and in braces that balance, and no key, type or field name has a space, a comma, an `=` or a brace. So no entry can end early or spill into the next.

## What's checked at run time
A check that fails is a panic, which bib.hpp turns into an exception.
- Changing a character's case never makes or loses a brace or a line end. The proofs about the bibliography rely on that, and a test tries every character.
- A cited key that matches one in the file is UTF-8, as that one is.
- Indexes are in range, and sums don't overflow.

## What's only tested
These are tested but not proved, as are the gaps named above. The tests follow BibTeX's rules, but don't run BibTeX itself.
- The parser reads entries, expands strings, recovers from mistakes, and gives the right mistake and line. Generated files are compared with a plain model, and a sample of each kind of item is damaged at every byte.
- Putting `%` before an entry's first line, or over its `@`, has the same effect as erasing the entry, if the one above it has closed and no stray field or brace follows. Rule 7 in [NOTES.md](NOTES.md) has the known exceptions.
- A stray `}` that cuts an entry short is reported, within the limits below.
- Odd spaces outside a value or in `ids`, and byte order marks that begin lines, change no answer.
- A letterless group gives the rest of a title the case that a `'` would.
- A title or a name comes out the same with and without a space after an accent sign.
- The braces around a listed name keep its letters in every style. It's proved that they're added, and that a style changes nothing in braces, but no one claim joins the two.
- The bibliography reads back as the same records, under old keys too.
- Works come in the order that they were first cited, with their keys spelled that way, and refused names come in the order given.
- A record lists every author and editor in order, with each word in the right part of its name.
- The C++ interface and `bibcite` work as described, and no input makes the library panic or hang.

To run the proofs and the tests, use `stet prove --thorough` and `stet test --thorough --scripts`.

## Limits
[NOTES.md](NOTES.md) has the finer rules behind these.

### Keys and fields
- A `crossref` can't give an old key, so give the parent's present one.
- An entry with a mistake has no old keys, so citing one finds nothing, or gives another entry that has that key. Mend each mistake that's listed.
- A key that two entries have, as a present key or an old one, is defined twice. Delete the second copy.
- A work that's cited by two of its keys is listed twice, with no warning. Cite it by one.
- An old key is missing if it has a space, an `=` or a brace, or begins with `%` or `@type(`. Cite another key.
- A chapter inherits even its volume's `doi` and `pages`. Give it its own, or an empty `doi = {}`.
- Private fields such as `file` are written out, so delete them before you send the file. `xdata` isn't followed, so use `crossref`.

### Reading
- A value's lines are joined, so a `%` in one comments out the rest for TeX. Move the comment outside the value, or write `\%` for a percent sign.
- A note such as `see page 5}`, with a `}` that it didn't open, breaks the entry above it. Put `%` before the note.
- A stray `}` goes unnoticed in an `@string` or a `@preamble`, or if what it cuts off still looks sound, as in `url = {a}%20b}`. Check those by eye. Rule 8 in NOTES.md has the details.
- Fields beneath `%old: @book{k,`, `%book {k,` or `%book(k,` break the entry above. To disable an entry, write `%@book{k,` or `%book{k,`.
- After a broken or commented-out entry, an `@type{` inside a value may begin an entry. Write `{@}book{kept}` there, and begin each real entry on a new line.
- `@book{Serre 1973,` makes a sound `Serre` defined twice. Write `Serre1973`.
- An entry or `@string` that begins a line inside `@comment{…}` is live. Put `%` before it.
- A `@preamble` with a mistake is left out with only a warning. Mend it before you send the file.
- An odd space doesn't count as a plain one in an author, a title's listed name or a `crossref`. Type a plain space.

### Authors and editors
The bibliography has these fields as you wrote them, so a wrong split affects only the records.
- `Gel\cprime fand`, `John Smith, Jr.`, `et al.` and commas in place of `and` are split wrongly. Write `Gel{\cprime}fand`, `Smith, Jr., John` and `and others`, and put `and` between people.
- A space before a braced letter after a lettered accent, as in `\v {s}`, hides a particle's case. Write `\v{s}`.
- `Micha\l van Dam` has no particle, and `Ro\l and, Jan` and `Durr\' and` break their entries. Write `Micha\l{} van Dam`, `Ro{\l}and` and `Durr\'and`.
- A given name that begins with an unknown command, such as `{\Dbar}uro`, is taken for a particle. Write `{{\Dbar}uro}` or `Đuro`.

### Titles
- HTML tags, `\verb`, signs such as `Ⅳ`, and symbols outside a formula, such as `O(n)`, aren't protected. Put them in braces, or write `$O(n)$`.
- A lone capital A is never lowered, even in `On A Theorem`. Type the article as `a`.
- `XL` isn't taken for a Roman numeral. Write `{XL}`.
- A TeX command, a full stop or an apostrophe doesn't end a word, so sentence case gives `\S Iv`, `iii\dots`, `J.p. Serre` and `type a's`. Write `\S {IV}`, `{III}\dots`, `J.~P. Serre` and `type {A}'s`.
- Unless it's in a letterless group, a command counts as the start of its word, so a title may begin `{\guillemotleft}quantum`. Write `{\guillemotleft}{Q}uantum`.
- Title case gives `$n$-Th`. Write `$n$-{th}`.

### The list of names
- Each form is a different name, so list both `PDE` and `PDEs`, and both `Kähler` and `K\"ahler`.
- A listed `Lie` is also kept in "Where the Zeros Lie". Write `lie` in that title.
- A TeX command or a group beside a listed name keeps it from matching, as in `Navier{\textendash}Stokes`, `St.\ Petersburg` and `Gau\ss sums`. Write `Navier--Stokes`, `St.~Petersburg` and `Gau\ss{} sums`, or brace the name yourself.
- With `Painlevé I` listed, sentence case turns `Painlevé I,II` into `{Painlevé I},ii`. Write a space after the comma.
- A name in a `\verb` gets braces too. Write `{\verb|Lie|}`.

### Time and memory
- Strings that are defined from each other can grow exponentially, so pass `extract` a memory limit for a file that you don't trust.
- A memory limit doesn't bound the time, so also run such a call in a process that you can stop.
- Citing every link of a chain of 4,000 crossrefs takes two seconds, so keep chains short.
