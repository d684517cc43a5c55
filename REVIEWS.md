# Reviews

## 2027-01-08, at bce01d0
I read the code, and tried it through `bibcite` and a C++ caller of my own. There was no TeX or BibTeX to compare with.
- About 100 titles, author lists and small files, including old keys that clash, go in a circle or belong to broken entries. I found no bug in old keys, inheritance or recovery.
- 200,000 files with random damage, some cut short, from four threads at once. None threw, none lost a sound entry put at its end, and every bibliography read back the same.
- A 47 MB file with all 200,000 works cited by old keys (2.5 s), and the same on one line, commented out and twice over. Long runs of odd marks, a million nested braces and the memory limit were fine too.

### Bugs
None of these gives a warning. A title is given as `@misc{k, title = {…}}`, with `k` cited.

**1. A Unicode hyphen or thin space doesn't end a word, so a symbol or numeral beside it changes case.** Titles pasted from publishers' pages have these, and the hyphens look just like `-`.
```sh
printf '@misc{k, title = {Algebraic K\342\200\220theory}}' | dist/bibcite sentence k
```
| Title | Character | Style | Right | Got |
|-|-|-|-|-|
| `Algebraic K‐theory` | U+2010, hyphen | sentence | `Algebraic K‐theory` | `Algebraic k‐theory` |
| `Type II‐Factors` | U+2010 | sentence | `Type II‐factors` | `Type ii‐factors` |
| `On p‐adic Fields` | U+2010 | title | `On p‐Adic Fields` | `On P‐adic Fields` |
| `On L‑Functions` | U+2011, no-break hyphen | sentence | `On L‑functions` | `On l‑functions` |

`Part II` with a thin space (U+2009) likewise gives `Part ii`, and U+202F does the same. README.md says that a word ends at a space or a hyphen. NOTES.md says that both styles leave a numeral and a word of one letter, and gives `p-adic` as an example. The other case means something else, and the right one can't be told from the output. An earlier ticket accepted that words "end where they do today", but no stated limit covered these.

**2. A space after an accent sign, as in `Poincar\' e`, cuts the word in two.** TeX skips that space and prints Poincaré. `Poincar\'e` and `Erd\H os` are each read as one word.

| Input | Right | Got |
|-|-|-|
| `The Schr\" odinger equation`, title case | `The Schr\" odinger Equation` | `The Schr\" Odinger Equation`, which prints SchrÖdinger |
| `On R\' enyi Entropy`, title case | unchanged | `On R\' Enyi Entropy` |
| `author = {Henri Poincar\' e}` | surname `Poincar\' e` | given name `Henri Poincar\'`, surname `e` |
| `author = {Andr\' e Weil}` | given name `Andr\' e` | given name `Andr\'`, particle `e` |

README.md says that a title's word doesn't end at "a TeX command or the space after one", and NOTES.md that title case changes only initials. The authors are the lesser half: BibTeX's rules would split them too, and only the records are wrong.

**3. Sentence case lowers a title's first letter if a command that prints no letter comes before it.** Reference managers write an opening quotation mark like that.

| Title | Right | Got |
|-|-|-|
| `{\textquotedblleft}Quantum{\textquotedblright} Groups` | keeps the Q | `{\textquotedblleft}quantum{\textquotedblright} groups` |
| `Erratum: {\textquotedblleft}On Knots{\textquotedblright}` | keeps the O | `Erratum: {\textquotedblleft}on knots{\textquotedblright}` |
| `{\noopsort{a}}The Theory` | keeps the T | `{\noopsort{a}}the theory` |

NOTES.md says that both styles raise the first word and the word after a colon, and the Q is kept if the mark is typed as two backquotes. Neither style raises a small letter in that place.

### For the owner to decide
I saw each of these. They follow README.md or NOTES.md, or neither rules them out, but they could hurt.

The wrong work, or wrong fields, with exit code 0:
- An old key can give another work once its entry has a mistake. With `@book{a, ids={x}, month=sept}` and `@book{x, year=2}`, citing `x` gives the second, with only a warning about `sept`. Without the mistake, `x` is defined twice.
- With `@book{new, ids={v}}` and another `@book{v}`, citing `v` is refused, but `crossref={v}` silently inherits from the second.
- A work cited by two of its keys is listed twice, with no warning.
- A stray `}` silently shortens a last field `url = {a}%20b}` to `a`, and `@string{y = 19}95}` to `19`.
- An entry or `@string` that begins a line inside `@comment{…}` is still live, so an old journal name there silently replaces the one above.
- An entry that has lost its closing brace, above a `%@book{b,`, silently takes that one's fields if their names differ.
- A field indented with no-break spaces, as when pasted from a web page, has them in its name. The entry then silently gets its parent's title, and has no `author` of its own.
- A value's lines are joined, so a `% comment` inside a title or `@preamble` comments out the rest of it for TeX.
- `A. One, B. Two, and C. Three` is split into two people, and `Micha\l van Dam` has no particle.

Capitals:
- Title case gives `On the $n$-Th Prime`, and both styles turn an opening `$*$-algebras` into `$*$-Algebras`.
- Sentence case gives `sl(2,r)`, `\S Iv`, `iii\dots`, `j.p. Serre` and `\verb|ab|`. Both styles lower the `The` in `{II:} The Mixed Case`.
- Listed names that a command touches are lowered, as in `navier{\textendash}stokes`, which is how some exports write a dash.
- A listed `\v Cech` gets no more braces if the title has `{\v Cech}`, so the journal's BibTeX may still lower it.

Reported, but a sound entry is lost:
- A note `see page 5}`, or an entry disabled as `%book(k,`, breaks the entry above. `@book{c 1,` makes a sound `c` defined twice.
- A line of a value that begins like an entry, such as a diagram's `@VV{f}V` in an abstract, breaks its entry.
- The old keys of an entry with a mistake, and one after a `% comment` inside `ids`, are called missing.
