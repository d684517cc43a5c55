# bibreader
A library for C++ that picks the works a paper cites out of one big BibTeX file. You pass the file's text, the citation keys, the journal's style and, if you like, a list of the names to keep in titles. You get:

- **records** of the cited works, with `@string` names expanded, fields inherited through `crossref`, and authors and editors split into names
- **a bibliography** of just those works that stands alone, with every sound `@preamble`, and titles as written, in sentence case or in title case
- **reports** of the cited keys that are missing, broken or defined twice
- **mistakes** from anywhere in the file, with their lines. Reading goes on at the next entry.
- **refused names** from the list

It opens no files. [NOTES.md](NOTES.md) has the finer rules.

## Build it and try it
```sh
stet build --lib c bibreader.stet -o dist/c
c++ -std=c++17 -O2 -Idist/c hosts/cpp/bibcite.cpp dist/c/libbibreader.a -pthread -o dist/bibcite
dist/bibcite sentence wiles95 tate67 serre73 weil49 < examples/library.bib
```
`bibcite` is a small caller, whose styles are `as-written`, `sentence` and `title`. Here it prints [examples/cited.bib](examples/cited.bib), and exits with 1 because two keys were left out:
```text
warning: line 9: the entry isn't closed
error: serre73 is broken: line 9: the entry isn't closed
error: weil49 is missing
```

## Call it
[hosts/cpp/bib.hpp](hosts/cpp/bib.hpp) is the whole interface. Compile as above, adding `-Ihosts/cpp`.
```cpp
#include <iostream>

#include "bib.hpp"

int main() {
  const char* text = "@book{vdw, author = {B. L. van der Waerden}, title = {Modern algebra}}";
  const bib::Extract result = bib::extract(text, {"vdw"}, bib::Style::title_case);

  for (const bib::Report& report : result.reports) std::cerr << report.message << '\n';
  if (!result.reports.empty()) return 1;

  std::cout << result.records[0].authors.names[0].family << '\n';  // Waerden
  std::cout << result.bibliography;
}
```
To read several files, join their texts with a line break between them. A byte order mark that begins a line is ignored. Outside a value, and in `ids`, an *odd space* (U+00A0, U+1680, U+2000 to U+200A, U+202F, U+205F or U+3000) counts as a plain one.

A 50 MB file of 200,000 entries takes about a second and up to 360 MB, even with two old keys in each. Each cited work follows its own chain of crossrefs, so citing every link of a chain of 4,000 takes two seconds. Strings that are defined from each other can grow exponentially, so pass `extract` a memory limit for a file that you don't trust.

## Cite a work by its old key
When you rename a key, list the old ones in the entry's `ids` field, with commas between them. A paper may cite any of them, and gets the work under the key that it cited. `ids` itself is left out, and isn't inherited.
```sh
echo '@book{serre73, ids = {Serre:Arith, MR0344216}, title = {A Course in Arithmetic}}' |
  dist/bibcite sentence MR0344216
```
```text
@book{MR0344216,
  title = {A course in arithmetic},
}
```

## Keep the names in titles
List your names once, and each is put in braces wherever a title has it, before the style is applied. That happens in all three styles, so the journal's BibTeX won't lower them either. No other field is touched.
```sh
printf '%s\n' Ricci Hecke PDEs 'de Rham' > dist/names.txt
echo "@misc{k, title = {Ricci Flow, Hecke's PDEs and de~Rham Forms}}" |
  dist/bibcite --names dist/names.txt sentence k
```
```text
@misc{k,
  title = {{Ricci} flow, {Hecke}'s {PDEs} and {de~Rham} forms},
}
```
In C++, pass the list after the style, and before any memory limit:
```cpp
const bib::Extract result = bib::extract(text, keys, bib::Style::sentence_case, {"Ricci", "de Rham"});
```
A name that isn't UTF-8, has no letter or has a `$` is refused. It's listed in `result.refused_names`, and the others still apply. `bibcite` warns of each, which doesn't change how it exits. Its file has one name on each line, and it exits with 2 if it can't read that. 10,000 names add about 0.2 seconds to 20,000 cited titles.

## Limits of old keys
- A `crossref` has to give its parent's present key.
- A cited key that two entries have is defined twice, whether it's their present key or an old one. So delete any second copy that you kept under the old key.
- A paper that cites one work by two of its keys gets it twice, once under each, with no warning. So cite each work by one key.
- An entry that a mistake stops from being read has no old keys, so they're reported as missing.
- So is an old key that couldn't be written as an entry's key: one that has a space, an `=` or a brace, or begins with `%` or `@type(`.

## Limits of keeping names
- List each form separately: `PDE` and `PDEs`, `Riemann` and `Riemannian`, `Kähler` and `K\"ahler`. Case counts, but braces, the space after a command's name or an accent sign, and a tie for a space don't, so `Erd\H{o}s` also matches `Erd\H os` and `Erd{\H o}s`.
- The list can't tell a name from an ordinary word, so a listed `Lie` is also kept in "Where the Zeros Lie".
- A name isn't matched if a TeX command touches it, as in `St.\ Petersburg` with `Petersburg` listed, or `Hecke\slash Maass`. Write `St.~Petersburg`, or brace the name yourself. A command includes the space after its name, so write `Gau\ss{} sums`.
- A name of several words becomes one word in its braces, along with whatever only punctuation parts from it. So a listed `Painlevé I` gives `{Painlevé I},ii` for `Painlevé I,II` in sentence case. Write a space after the comma.
- A name in a `\verb` gets braces too. Write `{\verb|Lie|}`.

## Limits of reading
- A note between entries that has a `}` which it didn't open, as in `see page 5}`, breaks the entry above it, since it looks like the rest of that entry. Put `%` before the note.
- A stray `}` goes unnoticed if what it cuts off still reads as part of a sound entry, as in a last field `url = {a}%20b}`, or if it's in an `@string` or a `@preamble`. Rule 8 in [NOTES.md](NOTES.md) has the details.
- To disable an entry, make its first line `%@book{k,` or `%book{k,`. `%old: @book{k,`, `%book {k,` and `%book(k,` are plain comments, so the fields beneath them break the entry above. Write `%@book{k, old`.
- After a broken or commented-out entry, an `@type{` in mid-line may still begin an entry, even one that was meant as part of a value. Write `{@}book{kept}` in a value, and begin each real entry on a new line.
- `@book{Serre 1973,` is a broken definition of `Serre`, so a sound `Serre` is then defined twice. Write `@book{Serre1973,`.
- Every value but `ids` keeps its odd spaces. So one doesn't part the words of an author's name or match a listed name's plain space, and it's part of the key in a `crossref`. Type a plain space there.
- An entry or `@string` that begins a line inside `@comment{…}` is live, so an old journal name there replaces the one above. Put `%` before its first line.
- A `@preamble` with a mistake is left out, so the journal's file may lack a macro. It's listed in the mistakes but not in the reports, so `bibcite` only warns of it. Mend it before you send the file.

## Limits of splitting names
- The space after a command that prints a letter is part of the word if a small letter follows, as in `S\o rensen`. So `Micha\l van Dam` has no particle. Write `Micha\l{} van Dam`. The word `and` is never joined like that, so `Pawe\l and` and `Ro\l and, Jan` are reported as broken. Write `Ro{\l}and`.
- So is the space after an accent sign, as in `Poincar\' e`, whatever letter follows. There too `and` stays a word, so write `Durr\'and` for `Durr\' and`.
- A given name that begins with a capital written as a command is taken for a particle, as `{\Dbar}uro` is, unless that's one of the commands in [NOTES.md](NOTES.md), such as `\DJ` and `\O`. Only the records are affected. Write `{{\Dbar}uro}` or `Đuro`.

## Limits of recapitalizing
- A title can't always settle whether an A is the article, so neither style lowers a capital A that stands alone. `Type A` keeps its A, and so does `On A Theorem`. A formula's letters don't count, so `A$_n$` and `C$^\ast$` are kept too.
- A Roman numeral is a word whose letters, apart from any in a formula, are all among the capitals I, V and X, or all among the small i, v and x. Both styles leave one as written, wherever it stands, as with `XIV`, `ii` and `III$_\lambda$`. `MIX`, `XL` and `Xi` are ordinary words, so write `{XL}` to keep that numeral.
- A word ends only at a plain or odd space, `~`, a hyphen, a dash or `/`, and not at other punctuation, a TeX command or the space after one. So sentence case gives `\S Iv`, `iii\dots`, `type a's` and `J.p. Serre`. Write `\S {IV}`, `{III}\dots`, `type {A}'s` and `J.~P. Serre`.
- Only two kinds of group are known to be letterless, and count as a `'` would: one that holds just a command whose name begins `textquote`, and `{\noopsort{…}}`. The name of any other command counts as the start of its word, so at a title's start sentence case gives `{\guillemotleft}quantum`, and `\textquoteleft{}quantum` too. Write `{\guillemotleft}{Q}uantum`.
- `\verb` and signs such as `Ⅳ` aren't protected, and a `$` in a `\verb` counts as a formula's. Write `{\verb|AB|}` and `{Ⅳ}`.
- Title case takes an ending after a hyphen for a word, so it gives `$n$-Th`. Write `$n$-{th}` or `$n$th`.

## What's proved
These hold whenever the library's `extract` returns. They start from the entries and preambles that the parser found, and end at the records, the reports and the bibliography's text. **That the parser finds the right entries, and calls the right ones sound, is only tested.**

Keys:
- Each cited key, whatever its bytes, has exactly one record or one report, ignoring ASCII case, and no other key has either.
- A cited key's definitions are the entries that have it as their present key, or that are sound and list it in their own `ids`, within the [limits of old keys](#limits-of-old-keys). Each entry counts once. In a file with no `ids`, and in any `crossref`, only present keys count. Spotting an old key that begins with `@type(` is only tested.
- A key with no definition is reported as missing, and one with several as defined twice.
- A key with one definition gets a record, except in these cases, where it's reported as broken:
  - The parser found a mistake in its entry.
  - Its crossrefs go in a circle, or reach a key that's missing, defined twice or has such a mistake.
  - One of its authors or editors has no surname, or more than two commas.

Fields:
- An entry's own field always beats an inherited one. Each field that it lacks has the value of the nearest ancestor that gives one, where a volume's title may serve as a `booktitle`.
- A record has its entry's type, and all of those fields but `crossref` and `ids`. It has no others, and only its title is changed. That covers the text of `author` and `editor`, but splitting them into people is only tested.
- If an entry's old key and its present key both get records, those have the same type, fields, authors and editors, given the same style and list of names.

The list of names:
- Just the names that aren't UTF-8, have no letter or have a `$` are listed as refused, once each. All the others apply, once their white space is collapsed. That this step changes nothing else in a name is only tested.
- Before the style is applied, a title gets braces around just its matches, with the right number of pairs, and nothing else in it changes. No match holds part of a formula, or begins or ends inside braces or a TeX command. [src/bracing_rules.stet](src/bracing_rules.stet) says what a match is and which one wins. With no list, no braces are added.
- The list changes no field but the title, and doesn't change which keys get records.

Titles, whether an entry's own or inherited, once their names are in braces:
- The style `as-written` changes nothing more. The other two change only case.
- Title case keeps every letter that directly follows another. Sentence case lowers each of those, unless a rule below protects it. Which initials are raised or lowered is only tested, and so is lowering an I, V or X in an ordinary word.
- No style changes a TeX command, anything inside braces, or a formula in `$…$`, `$$…$$`, `\(…\)`, `\[…\]` or `\begin{…}…\end{…}`. If one of those marks is unmatched, the whole title is kept. Formulas are found by counting the marks, and that TeX reads them the same way is only tested.
- No style changes a word that's a Roman numeral, or that has just one letter outside its formulas, other than a small a. That's proved where the word stands between plain or odd spaces, `~`, `-`, Unicode's hyphens and dashes (U+2010 to U+2015 and U+2212), `/` or the ends of the title. Nothing in a [letterless group](#limits-of-recapitalizing) counts as a letter of the word, but the name of any other command does. [src/title_rules.stet](src/title_rules.stet) has the exact rule.

The bibliography:
- It's the preambles and then the records, in a fixed layout, and nothing else.
- Each record opens exactly one entry. Apart from those and the preambles, no line begins with `@`.
- Whatever the input, each field's value is on one line and in braces that balance, and no key, type or field name has a space, a comma, an `=` or a brace. So no entry can end early or spill into the next.

## What's checked at run time
A check that fails is a panic, which bib.hpp turns into an exception.
- That changing a character's case never makes or loses a brace or a line end. The proofs about the bibliography rely on that, and a test tries every character.
- That a cited key which matches one in the file is UTF-8, as that one is.
- Indexes and sums.

## What's only tested
Besides the gaps named above:
- Parsing, expanding strings, recovering from mistakes, and which mistake and line a report gives. Generated files are compared with a plain model, and a sample of each kind of item is damaged at every byte.
- That putting `%` before an entry's first line has the same effect as erasing the entry, if the one above it has closed and no stray field or brace follows, and that a `%` over its `@` does too. [NOTES.md](NOTES.md) has the known exceptions.
- That a stray `}` which cuts an entry short is reported, within the limits above.
- That odd spaces outside a value or in `ids`, and byte order marks that begin lines, change no answer.
- That a letterless group gives the rest of a title the case that a `'` would, beyond keeping symbols and numerals.
- That a title or a name comes out the same with and without a space after an accent sign. The proved rules count that space as part of its command, but no claim compares the two.
- That refused names come in the order given.
- That the braces around a match keep its letters in every style. It's proved that they're added, and that a style changes nothing in braces, but no one claim joins the two.
- That the bibliography reads back as the same records, under old keys too.
- That works come in the order that they were first cited, with their keys spelled that way.
- That a record lists every author and editor, in order, and which part of a name each word goes to.
- The C++ interface and caller, and that no input makes the library panic or hang.

The tests follow BibTeX's rules, but don't run BibTeX itself.
