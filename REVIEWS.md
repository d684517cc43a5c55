# Reviews
Bugs 1 to 4 below have since been fixed, and so have odd spaces outside values. README.md gives bug 5 as a limit.

## 2027-01-08, at bce01d0
I read the code, and tried it through `bibcite` and a C++ caller of my own. There was no TeX or BibTeX to compare with.
- About 100 titles, author lists and small files, including old keys that clash, go in a circle or belong to broken entries. I found no bug in old keys, inheritance or recovery.
- 200,000 files with random damage, some cut short, from four threads at once. None threw, none lost a sound entry put at its end, and every bibliography read back the same.
- A 47 MB file with all 200,000 works cited by old keys (2.5 s), and the same on one line, commented out and twice over. Long runs of odd marks, a million nested braces and the memory limit were fine too.

### Bugs
None of these gives a warning. A title is given as `@misc{k, title = {…}}`, with `k` cited.

**1. A Unicode hyphen or thin space doesn't end a word, so a symbol or numeral beside it changes case.** Titles pasted from publishers' pages have these, and the hyphens look just like `-`.
```sh
printf '@misc{k, title = {Algebraic K\342\200\220theory}}' | dist/bibcite sentence k
```
| Title | Character | Style | Right | Got |
|-|-|-|-|-|
| `Algebraic K‐theory` | U+2010, hyphen | sentence | `Algebraic K‐theory` | `Algebraic k‐theory` |
| `Type II‐Factors` | U+2010 | sentence | `Type II‐factors` | `Type ii‐factors` |
| `On p‐adic Fields` | U+2010 | title | `On p‐Adic Fields` | `On P‐adic Fields` |
| `On L‑Functions` | U+2011, no-break hyphen | sentence | `On L‑functions` | `On l‑functions` |

`Part II` with a thin space (U+2009) likewise gives `Part ii`, and U+202F does the same. README.md says that a word ends at a space or a hyphen. NOTES.md says that both styles leave a numeral and a word of one letter, and gives `p-adic` as an example. The other case means something else, and the right one can't be told from the output. An earlier ticket accepted that words "end where they do today", but no stated limit covered these.

**2. A space after an accent sign, as in `Poincar\' e`, cuts the word in two.** TeX skips that space and prints Poincaré. `Poincar\'e` and `Erd\H os` are each read as one word.

| Input | Right | Got |
|-|-|-|
| `The Schr\" odinger equation`, title case | `The Schr\" odinger Equation` | `The Schr\" Odinger Equation`, which prints SchrÖdinger |
| `On R\' enyi Entropy`, title case | unchanged | `On R\' Enyi Entropy` |
| `author = {Henri Poincar\' e}` | surname `Poincar\' e` | given name `Henri Poincar\'`, surname `e` |
| `author = {Andr\' e Weil}` | given name `Andr\' e` | given name `Andr\'`, particle `e` |

README.md says that a title's word doesn't end at "a TeX command or the space after one", and NOTES.md that title case changes only initials. The authors are the lesser half: BibTeX's rules would split them too, and only the records are wrong.

**3. Sentence case lowers a title's first letter if a command that prints no letter comes before it.** Reference managers write an opening quotation mark like that.

| Title | Right | Got |
|-|-|-|
| `{\textquotedblleft}Quantum{\textquotedblright} Groups` | keeps the Q | `{\textquotedblleft}quantum{\textquotedblright} groups` |
| `Erratum: {\textquotedblleft}On Knots{\textquotedblright}` | keeps the O | `Erratum: {\textquotedblleft}on knots{\textquotedblright}` |
| `{\noopsort{a}}The Theory` | keeps the T | `{\noopsort{a}}the theory` |

NOTES.md says that both styles raise the first word and the word after a colon, and the Q is kept if the mark is typed as two backquotes. Neither style raises a small letter in that place.

### For the owner to decide
I saw each of these. They follow README.md or NOTES.md, or neither rules them out, but they could hurt.

The wrong work, or wrong fields, with exit code 0:
- An old key can give another work once its entry has a mistake. With `@book{a, ids={x}, month=sept}` and `@book{x, year=2}`, citing `x` gives the second, with only a warning about `sept`. Without the mistake, `x` is defined twice.
- With `@book{new, ids={v}}` and another `@book{v}`, citing `v` is refused, but `crossref={v}` silently inherits from the second.
- A work cited by two of its keys is listed twice, with no warning.
- A stray `}` silently shortens a last field `url = {a}%20b}` to `a`, and `@string{y = 19}95}` to `19`.
- An entry or `@string` that begins a line inside `@comment{…}` is still live, so an old journal name there silently replaces the one above.
- An entry that has lost its closing brace, above a `%@book{b,`, silently takes that one's fields if their names differ.
- A field indented with no-break spaces, as when pasted from a web page, has them in its name. The entry then silently gets its parent's title, and has no `author` of its own.
- A value's lines are joined, so a `% comment` inside a title or `@preamble` comments out the rest of it for TeX.
- `A. One, B. Two, and C. Three` is split into two people, and `Micha\l van Dam` has no particle.

Capitals:
- Title case gives `On the $n$-Th Prime`, and both styles turn an opening `$*$-algebras` into `$*$-Algebras`.
- Sentence case gives `sl(2,r)`, `\S Iv`, `iii\dots`, `j.p. Serre` and `\verb|ab|`. Both styles lower the `The` in `{II:} The Mixed Case`.
- Listed names that a command touches are lowered, as in `navier{\textendash}stokes`, which is how some exports write a dash.
- A listed `\v Cech` gets no more braces if the title has `{\v Cech}`, so the journal's BibTeX may still lower it.

Reported, but a sound entry is lost:
- A note `see page 5}`, or an entry disabled as `%book(k,`, breaks the entry above. `@book{c 1,` makes a sound `c` defined twice.
- A line of a value that begins like an entry, such as a diagram's `@VV{f}V` in an abstract, breaks its entry.
- The old keys of an entry with a mistake, and one after a `% comment` inside `ids`, are called missing.

## 2027-01-08, at 4f7e1c3
The code is the same as above, so I looked where that review didn't: joined files, `@string` and `@preamble` mistakes, names as publishers export them, and the C++ interface. There was again no TeX or BibTeX.
- About 220 titles, author lists and small files, and 4,000 files built from a known answer, with varied brackets, comments, notes and line ends. All 4,000 gave that answer.
- 25,000 memory limits on one call, which each gave the whole answer or `std::bad_alloc`. Also 200,000 calls in a row, 3,000 threads in turn with 64 KB stacks, a call before `main` and one after `fork`, a shared library, and empty and NUL arguments. Memory didn't grow, and a caller built with sanitizers reported nothing.
- 28 large files of odd shapes, such as 100,000 strings, fields, authors, commented-out entries or definitions of one key. Each took under half a second.

### Bugs
**4. When files are joined, a byte order mark hides the first line of the later one.** README.md says to join several files with a line break between them, and some Windows editors begin each file with that mark, which they don't show. It's `\357\273\277` below. A file that begins with it reads properly by itself, and each case comes out right without it.

If the earlier file is cut short in a value, the later one's first item is lost:
```sh
printf '@string{j = "Old"}\n@book{a, title = {Cut sho\n\357\273\277@string{j = "New"}\n@book{b, journal = j}\n' |
  dist/bibcite sentence b
```
`b` should have the journal `New`. It got `Old`, with exit code 0 and only a warning about `a`. If the later file begins with an entry instead, that entry is reported as missing. SPEC.md has reading go on at the next entry, and rule 4 in NOTES.md says that a mistake costs only its own. Its exception is for an entry that begins in mid-line, and this one begins its file.

If the later file's first entry is commented out, the earlier one's last entry is lost, though neither file has a mistake:
```sh
printf '@book{a,\n  year = 1,\n}\n\n\357\273\277%%@book{old,\n  year = 2,\n}\n' | dist/bibcite sentence a
```
`a` should get its record, since that's how README.md says to disable an entry, and rule 7 says that it doesn't break the one above. It got `a is broken: line 3: the entry is closed before its last field`.

**5. A given name becomes a particle if it begins with a capital that's written as a command, other than the eleven in NOTES.md.** `{\Dbar}` is how MathSciNet writes Đ, and `\IJ` is LaTeX's own. There's no warning. Only the records are wrong, and not the bibliography.

| `author` | Right | Got |
|-|-|-|
| `{\Dbar}uro Kurepa` | given name `{\Dbar}uro` | no given name, particle `{\Dbar}uro` |
| `{\Dbar}inh The Luc` | given name `{\Dbar}inh The`, surname `Luc` | no given name, particle `{\Dbar}inh`, surname `The Luc` |
| `{\IJ}sbrand Smit` | given name `{\IJ}sbrand` | no given name, particle `{\IJ}sbrand` |

These words begin with a capital, and `Đuro Kurepa` and `{\DJ}inh The Luc` are split properly. NOTES.md says that the format is BibTeX's, where a word that opens with such a group takes its case from the group alone, and so isn't a particle here.

### For the owner to decide
I saw each of these too, and they aren't in the list above.

Wrong or incomplete output, with exit code 0:
- A `@preamble` with a mistake is left out with only a warning, though a cited title uses its macro. So the journal gets a file that doesn't stand alone.
- After `@string{j = "Old"}`, a damaged redefinition such as `@strnig{j = "New"}` or `@string{i = "I", j = "New"}` gives a warning, and the entries below get `Old`. With a no-break space after the `j`, there's no warning either.
- biblatex's `xdata = {p}` is written out as it is, without `p` or its fields.
- A chapter inherits its volume's `doi` and `pages` if it has none. A volume's empty `booktitle = {}` keeps its title from serving as one.
- A note `Talks @ ICM (Kyoto)` is a sound entry with the key `Kyoto` and no fields. It makes a real `kyoto` defined twice.

Names:
- A no-break space (U+00A0) ends a word in a title, but not in a name. With one before `Serre`, all of `J.-P. Serre` is the surname. With one before `and`, two authors become one.
- `I. M. Gel\cprime fand` gets the surname `fand`, and `Ol\cprime ga A. Ladyzhenskaya` the particle `ga`. MathSciNet writes a soft sign like that.
- `John Smith, Jr.` gets the given name `Jr.`, and `A. Smith et al.` the surname `al.`

Capitals:
- Sentence case lowers a symbol that has a command or a raised letter beside it, as in `c\textsuperscript{*}-algebras`, `k\nobreakdash-theory` and `lᵖ`, though it keeps `L²`. It also turns `O(n)` into `o(n)`, and title case turns `k[x]` into `K[x]`.
- HTML and MathML aren't protected, so `On <i>K</i>-Theory` gets a small k in sentence case, and an `<I>` in title case.
- Title case gives `Https://Example.org/Foo` for a bare address. Sentence case gives `\char"ab` for `\char"AB`, and ends a Greek word with σ where it needs ς.
- A listed `de Rham` isn't matched if the title has a no-break space there, so sentence case gives `de rham`.

Time:
- The memory limit that README.md advises for an untrusted file doesn't bound the time. A 260 KB file that doubles a string up to 16 MB, and then has `@string{b=a}` 20,000 times, took 25 s within a limit of 100 MB.
