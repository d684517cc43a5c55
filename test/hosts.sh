#!/bin/sh
set -eu
# Builds the library and its C++ callers, and tests them. It runs in the package's folder.

stet build --lib c bibreader.stet -o dist/c
for program in bibcite tests; do
  c++ -std=c++17 -O2 -Wall -Wextra -Werror -Idist/c "hosts/cpp/$program.cpp" \
    dist/c/libbibreader.a -pthread -o "dist/$program"
done

dist/tests

expect_exit() {
  expected=$1
  shift
  status=0
  timeout 30 dist/bibcite "$@" > dist/output.bib 2> dist/errors.txt || status=$?
  [ "$status" = "$expected" ] || { echo "bibcite $* exited with $status" >&2; exit 1; }
}

echo '@misc{k}' | expect_exit 0 as-written k
echo '@misc{k}' | expect_exit 1 title k nowhere
printf '@misc{k,\n}\n' | diff - dist/output.bib
echo 'error: nowhere is missing' | diff - dist/errors.txt
expect_exit 2 < /dev/null
expect_exit 2 shouting k < /dev/null

echo '@book{a, title = {A}}' | expect_exit 1 as-written $(printf 'x g\366del a G\366DEL g\374del')
printf '@book{a,\n  title = {A},\n}\n' | diff - dist/output.bib
printf 'error: %s is missing\n' $(printf 'x g\366del g\374del') | diff - dist/errors.txt

# A preamble with a mistake is only warned of.
printf '%s\n' '@preamble{"\def\Z{Z}" "x"}' '@preamble{"\def\Q{Q}"}' '@misc{k, note = {\Z}}' |
  expect_exit 0 sentence k
printf '%s\n' '@preamble{{\def\Q{Q}}}' '' '@misc{k,' '  note = {\Z},' '}' | diff - dist/output.bib
echo "warning: line 1: the entry isn't closed" | diff - dist/errors.txt

# This is README.md's example.
expect_exit 1 sentence wiles95 tate67 serre73 weil49 < examples/library.bib
diff examples/cited.bib dist/output.bib
diff - dist/errors.txt <<'END'
warning: line 9: the entry isn't closed
error: serre73 is broken: line 9: the entry isn't closed
error: weil49 is missing
END

# So is this.
echo '@book{serre73, ids = {Serre:Arith, MR0344216}, title = {A Course in Arithmetic}}' |
  expect_exit 0 sentence MR0344216
printf '@book{MR0344216,\n  title = {A course in arithmetic},\n}\n' | diff - dist/output.bib
diff /dev/null dist/errors.txt

# And this.
printf '%s\n' Ricci Hecke PDEs 'de Rham' > dist/names.txt
echo "@misc{k, title = {Ricci Flow, Hecke's PDEs and de~Rham Forms}}" |
  expect_exit 0 --names dist/names.txt sentence k
diff - dist/output.bib <<'END'
@misc{k,
  title = {{Ricci} flow, {Hecke}'s {PDEs} and {de~Rham} forms},
}
END

walks='@misc{k, title = {Walks in New York}}'
printf '$L$\r\n New   York \r\n\r\n42\r\nG\366del\r\n$L$\r\n' > dist/names.txt
echo "$walks" | expect_exit 0 --names dist/names.txt sentence k
printf '@misc{k,\n  title = {Walks in {New York}},\n}\n' | diff - dist/output.bib
printf "warning: the name '%s' is refused\n" '$L$' 42 "$(printf 'G\366del')" | diff - dist/errors.txt
echo "$walks" | expect_exit 1 --names dist/names.txt sentence k nowhere

# This has a byte order mark, a line of white space, a CR alone and no last line end.
printf '\357\273\277Walks\n \t\nNew\rYork' > dist/names.txt
echo "$walks" | expect_exit 0 --names dist/names.txt sentence k
printf '@misc{k,\n  title = {{Walks} in {New} {York}},\n}\n' | diff - dist/output.bib
diff /dev/null dist/errors.txt

# Joining files of names can leave such marks at the start of any line.
printf 'Walks\n\357\273\277\357\273\277New\r\357\273\277York\n\357\273\277' > dist/names.txt
echo "$walks" | expect_exit 0 --names dist/names.txt sentence k
printf '@misc{k,\n  title = {{Walks} in {New} {York}},\n}\n' | diff - dist/output.bib
diff /dev/null dist/errors.txt

echo "$walks" | expect_exit 0 --names /dev/null sentence k
printf '@misc{k,\n  title = {Walks in new york},\n}\n' | diff - dist/output.bib

for unreadable in dist/nowhere.txt dist; do
  echo "$walks" | expect_exit 2 --names "$unreadable" sentence k
  diff /dev/null dist/output.bib
  echo "bibcite: can't read $unreadable" | diff - dist/errors.txt
done
expect_exit 2 --names < /dev/null
expect_exit 2 --names dist/names.txt < /dev/null

# Prints a format 200,000 times, with a count for its %d.
repeat() { awk -v format="$1" 'BEGIN { for (i = 1; i <= 200000; i++) printf format, i }'; }

{
  cat examples/library.bib
  repeat '@inproceedings{%d,\n author = {A. de Bruijn and Noether, E.},\n title = {On $L^2$ and {B}anach Spaces},\n series = ann, crossref = {driebergen}\n}\n'
} | expect_exit 0 title $(seq 20 20 200000)
[ "$(grep -c 'booktitle = {Proceedings' dist/output.bib)" = 10000 ]

# This would take minutes if each title were searched for each name.
repeat 'de Rham%d\n' > dist/names.txt
repeat '@misc{%d, title = {On de~Rham20 Forms, de Rham0 and de Rham200000}}\n' |
  expect_exit 0 --names dist/names.txt sentence $(seq 10 10 200000)
[ "$(grep -c '{On {de~Rham20} forms, de rham0 and {de Rham200000}}' dist/output.bib)" = 20000 ]

# This would take over a minute if a long list of old keys were copied for each work.
{
  printf '@book{v, year = 1, ids = {'
  repeat '%d, another:old:key:of:the:same:volume, '
  echo '}}'
  repeat '@misc{part%d, crossref = {v}}\n'
} | expect_exit 0 title $(seq 5 5 200000) $(seq -f 'part%.0f' 10 10 200000)
[ "$(grep -c 'year = {1}' dist/output.bib)" = 60000 ]

# These would take many minutes if each mistake made the reader scan the rest of the file again.
for mistake in '@misc{%d, title = {{{a\n' '@misc{%d, title = "a ' '@misc(%d, title = "{ '; do
  { repeat "$mistake"; printf '\n@misc{last}'; } | expect_exit 0 title last
done

# So would this, if a key that isn't UTF-8 were scanned again from each @ inside it.
{ repeat '@misc(%050d'; printf '\351\n@misc{last}'; } | expect_exit 0 title last

# So would these, if each entry's search for a stray brace passed over all the later ones.
for entry in '@misc{%d} " =" ' 'x @misc{%d} ="%% {\n' '@misc{%d} %%@a\n{k, '; do
  repeat "$entry" | expect_exit 0 title 1 200000
done

# So would these, if each commented-out entry did.
for dropped in '%%@misc{%d,\n title = "a @b"}\n' '%%@misc{%d, title = {{{a\n' '%%@misc(%d, a = "\nb\n' \
  '%%misc{%d,\n title = 1}\n' '%%misc{%d, title =\n' \
  '%%@misc{%d, title =\n' '%%@misc{%d, a = {\n%%}, b = {\n%%}}\n'; do
  { echo '@misc{first}'; repeat "$dropped"; echo '@misc{last}'; } | expect_exit 0 title first last
  diff /dev/null dist/errors.txt
done

# So would these, if each line that's indented with a no-break space did.
for pasted in '\302\240@misc{%d, title = {a}}\n' '\302\240@misc{%d, title = {{{a\n'; do
  { repeat "$pasted"; printf '\302\240@misc{last}'; } | expect_exit 0 title last
done

# So would this, if each group of a title were searched for its end.
{ printf '@misc{k, title = {'; repeat '{\\noopsort{'; repeat '}%d}'; echo '}}'; } |
  expect_exit 0 sentence k
