# Notes

## Open questions
There are none. SPEC.md is a brief. Where it's silent, the format is BibTeX's.

## Rules that must always hold
1. Each key that I cite, whatever its bytes, appears exactly once in the output, or else I'm told once that it's missing, broken or defined twice. No other work appears.
2. Recapitalizing never changes a formula, or anything that I put in braces.
3. An entry's own field always beats an inherited one.
4. A mistake costs me only the entry that it's in, and those that depend on that one. Reading goes on at the next entry. The exceptions are:
   - A field or a stray `}` between entries breaks the entry above, as described below. So it may be broken if the next one's first line is lost, or becomes a plain comment such as `%book(k,`.
   - A damaged key still counts as a definition, so `@book{Serre 1973,` makes a sound `Serre` defined twice.
   - A lost or stray quote, brace or `%`, or a lost `=`, `#` or `@`, can hide where a value begins or ends. An `@book{kept}` inside the value may then define `kept` again, and a later entry that begins in mid-line, or has an odd space before its `{`, may be missed.
5. The file that I send to the journal stands alone. It needs no abbreviation or parent from my big file, and reading it gives the same records.
6. Recapitalizing never lowers a word of one letter, and never changes a Roman numeral, as README.md defines it, whichever space, hyphen or letterless group stands beside it.
7. Typing `%` over the `@` of a line that begins `@type{key,` has the same effect as typing `%` before it. Putting `%` before an entry's first line never breaks the sound entry above it, unless that one inherits from an entry on that line, or:
   - The line doesn't begin with `@type{` or `@type(`, so that it becomes a plain comment, as `%old: @book{k,` does.
   - A note between the two leaves a brace, a quoted value or a field unfinished, and so runs on past the line.
   - The commented-out entry is broken, or has a second commented-out first line inside it. An `@book{kept}` in one of its values may then define `kept` again.
8. One stray `}` inside a value of a sound entry never shortens that value or drops a later field without a report, except where:
   - the part that's cut off reads as commas, whole fields, more pieces after a `#`, or a `%` comment, as in a last field `note = {a},}`, `note = {a}, n = 2}` or `url = {a}%20b}`
   - the text after the entry ends, at a commented-out first line or an `@` as described below, before the `}` that would show the mistake.
9. A match of a name in my list comes out in braces with every letter as I typed it, in every style. Adding those braces to titles, before the style is applied, is all that the list does. It never adds them inside a formula, a TeX command or my own braces, and never changes another field, or which keys get records or reports.
10. A work cited by an old key has the same type, fields, authors and editors as when it's cited by its present key, in every style and with any list of names.
11. Putting an odd space for a plain one outside the values of a sound file changes no record or report. An odd space is U+00A0, U+1680, U+2000 to U+200A, U+202F, U+205F or U+3000.
12. Putting a byte order mark at the start of any line of any file changes no record or report.

## Other rules
These are the ones that neither SPEC.md nor README.md gives.

### Reading
- A line that begins with `@type{` or `@type(` always begins an entry, even inside a value or an `@comment`. But if there's an odd space in or before that, it doesn't cut a value that closes, with a comma, `#`, `}` or `)` next, unless an earlier value was left open and no plainly spaced `@type{` line has come since.
- After a mistake, reading also goes on at an `@type{` in the middle of a line, unless it's inside braces, a value in quotes after an `=` or a `#`, or a value that was left open. An entry that's hidden like that is missing.
- Outside a value, `%` comments out the rest of its line. Other text between entries is ignored, but a word that begins with `@` is a mistake.
- A commented-out first line begins with any run of `%` signs and blanks that has a `%`, and then `@type{`, `@type(` or `type{key,`. In that last form the `{` directly follows the type, blanks may surround the key, and all of it is on the one line. Between entries, the fields beneath one are ignored, with no mistake, and an `@` in their values begins nothing unless it begins a line as `@type{` or `@type(`. A value that begins on the line is followed to its end, even through other comments. Inside an entry that's still open, the line is a plain comment.
- As in BibTeX, `\{` and `\}` count as braces, and `\"` ends a value in quotes.
- An entry is broken if it isn't UTF-8, if it gives one field two different values, or if a field follows its closing brace with no commented-out first line between them. Such a field is a name and an `=`, with a comma before them or a value after them, and only comments, commas and more closing braces may come first.
- An entry is also broken, on the line where it closed, if the text after it has a `}` that it didn't open, after anything but blanks, commas and closing braces. That text runs to the next `@type{` or `@type(`, word that begins with `@`, or commented-out first line, and leaves out `%` comments. Braces and quoted values hide a `%` or an `@` in it, as they do after a mistake. But if they hid the entry itself from an earlier one, its text ends at any `@type{` or `@type(`.
- A stray `}` after an `@string` or a `@preamble` is ignored.
- An entry in parentheses is broken too if such a `}` comes first and a `)` or a `#` next, as in `@book(k, title = {f(x})})`, since rule 8 needs that.
- Every value but `ids` keeps its odd spaces.
- A byte order mark that begins a line is ignored even in a value, and so is a run of them. Anywhere else, as after indentation, one is text.
- Types and field names are put in lower case. White space in a value is collapsed to single spaces, and trimmed.
- An entry uses the latest `@string` of that name above it, ignoring case, and is broken if there's none or that one is broken. `jan` to `dec` start out as the months' English names.

### Keys and inheritance
- `*` is a key like any other, and a `\cite` inside an entry doesn't bring that work in.
- A cited key that isn't UTF-8 is missing, whatever the file holds. Its report and message have its bytes as they were first cited.
- A key is defined twice even if its definitions are alike or one is broken. The report gives their lines in order.
- `ids` is expanded before its odd spaces are made plain and it's cut at its commas. White space around an old key is ignored, and an empty one is skipped.
- If an entry is broken by its `crossref`, authors or editors, each of its keys is reported with the same line and cause.
- An entry's own field beats an inherited one even if it's empty.
- For `@inbook`, `@incollection`, `@inproceedings` and `@conference`, a parent volume's `title` also serves as `booktitle` if neither has one.

### Authors and editors
- Commas at the end of a person's name don't count. A parent's bad name breaks only the entries that inherit that field.
- In a name, the space after `\aa`, `\ae`, `\dh`, `\dj`, `\i`, `\j`, `\l`, `\o`, `\oe`, `\ss` or `\th`, or one of those all in capitals, doesn't end a word if a small letter from a to z comes next, unless that begins the word `and`. The name's parts keep that space. Only those commands, in either case, give a word the case of their first letter. Any other is passed over, and the next letter decides whether the word is a particle.
- The accent signs are `\'`, `` \` ``, `\^`, `\"`, `\~`, `\=` and `\.`. A plain space after one makes no difference to a title's case, to whether a listed name matches, or to how a person's name is split, except that the word `and` after it still separates people. The output keeps the space, and so does a name's part unless its word ends there.

### Recapitalizing
- Recapitalizing spares a letter that may be a command's argument, as in `\Bbb R`. It spares `{\"O}`, which BibTeX would change.
- A formula's mark also counts as unmatched if it closes before its opening one, or is a `$` or `$$` with no partner in its outermost braces. A `$` in a `\verb` counts as a mark.
- A word of a title ends at a plain or odd space, `~`, `-`, U+2010 to U+2015, U+2212 or `/`, unless that's in braces or a formula, or is part of a TeX command or the space after its name or accent sign.
- A letterless group may have a space after its command's name, and may be inside other groups. An unmatched formula mark in one still leaves the whole title as written.
- Both styles raise the first word of a title and the word after `:`, `?` or `!`, unless it's a Roman numeral. Both leave the initial after a full stop, and a word of one letter (`p-adic`, `K3`, `3D`, `B$_n$`) other than the article, which is a small "a" before any kind of space.
- Sentence case lowers all else, including unprotected names and acronyms. Title case changes only initials: it lowers short English articles, conjunctions and prepositions unless they come last, leaves particles such as "de", and raises the rest.

### The list of names
- A listed name is trimmed, but a refused one is reported with its bytes as given, so `42` with a space after it and without are two.
- A match is a stretch of a title that equals a listed name, case included, once braces and any space after a TeX command's name or an accent sign are left out of both, and a tie `~` is counted as a space. A command's name is the letters after its backslash, so the space in `\& x` counts, and so does the tie in `\ss~x`. `\{`, `\}` and `\~` are compared as the commands that they are.
- A command includes the space after its name and a letter after that, as in recapitalizing, so a match can't begin or end there. A title that's left as written for an unmatched mark has no matches.
- No letter, digit, group in braces or TeX command may touch a match. A combining accent counts as a letter there, and a backslash with a space after it as a command.
- Where matches overlap, the one that begins first wins, and then the longest.
- A match gets one pair of braces, or two if it begins with a backslash, or none if it's already a single group. The style then treats them as if I had typed them, and rules 2 and 6 are about the title that has them.
- `bibcite` ends a line of its names file at a CR or an LF, skips a line of only white space, and ignores a byte order mark at the start of any line.
