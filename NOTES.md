# Notes

## Open questions
SPEC.md is a brief. Where it's silent, the format is BibTeX's.

## Rules that must always hold
1. Each key that I cite appears exactly once in the output, or else I'm told once that it's missing, broken or defined twice. No other work appears.
2. Recapitalizing never changes a formula, or anything that I put in braces.
3. An entry's own field always beats an inherited one.
4. A mistake costs me only the entry that it's in, and those that depend on that one. Reading goes on at the next entry.
5. The file that I send to the journal stands alone. It needs no abbreviation or parent from my big file, and reading it gives the same records.
