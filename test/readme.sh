#!/bin/sh
# Runs the README's console examples in order, and compares what they print with what it shows.
# package.sh runs its Stet example.
set -eu

readme=$(dirname "$0")/../README.md
sed -n '/^```console$/,/^```$/p' "$readme" | grep -v '^```' > shown
grep -q '^\$ subids ' shown

mkdir bin examples
ln -s "$PROGRAM" bin/subids
PATH=$PWD/bin:$PATH

# Some of the examples are refusals, so a command that fails doesn't stop the rest.
sed -n 's/^\$ //p' shown | while read -r command; do
  printf '$ %s\n' "$command"
  (cd examples && sh -c "$command" < /dev/null 2>&1) || true
done > printed

without_times() { sed 's/wait-ends=[^ ]*/wait-ends=TIME/' "$1"; }

without_times shown > expected
without_times printed | diff expected -
