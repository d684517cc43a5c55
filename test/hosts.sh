#!/bin/sh
set -eu
# Builds the library and its C++ callers, and tests them. It runs in the package's folder.

stet build --lib c bibreader.stet -o dist/c
for program in bibcite tests; do
  c++ -std=c++17 -O2 -Wall -Wextra -Werror -Idist/c "hosts/cpp/$program.cpp" \
    dist/c/libbibreader.a -pthread -o "dist/$program"
done

dist/tests

expect_exit() {
  expected=$1
  shift
  status=0
  dist/bibcite "$@" > dist/output.bib 2> dist/errors.txt || status=$?
  [ "$status" = "$expected" ] || { echo "bibcite $* exited with $status" >&2; exit 1; }
}

echo '@misc{k}' | expect_exit 0 as-written k
echo '@misc{k}' | expect_exit 1 title k nowhere
printf '@misc{k,\n}\n' | diff - dist/output.bib
echo 'error: nowhere is missing' | diff - dist/errors.txt
expect_exit 2 < /dev/null
expect_exit 2 shouting k < /dev/null
