#!/bin/sh
# Runs import, check, export and confirm with subuid files of 65,000 entries, on an empty pool and
# full ones.
set -eu
. "$(dirname "$0")/helpers.sh"

# Each command needs a few tenths of a second, unless its work grows faster than its input. This
# limits CPU time, so a busy machine passes too.
ulimit -t 3

expect_import() {
  expect_exit 0 import "$1"
  echo "$2" | diff - out
}

# Every entry of the file is a conflict, with this verdict.
expect_conflicts() {
  expect_exit 7 check "$1"
  sed "s/^/$2 /" "$1" > expected
  sed '/^missing /d' out | cmp expected -
  expect_exit 1 import "$1"
  grep -q "line 1: .* $2," errors
}

new_pool() {
  rm -f pool.json
  expect_exit 0 init 1-4294967294 --wait 7d "$@"
}

# Prints 65,000 entries, whose name, first ID and count are these expressions in n.
entries() {
  seq 65000 | awk "{ n = \$1; printf \"%s:%.0f:%.0f\\n\", $1, $2, $3 }"
}

entries '"t" n' 'n * 65536' 65536 > rising
tac rising > falling
awk '{ print NR * 40503 % 65537, $0 }' rising | sort -n | cut -d' ' -f2 > mixed

for file in rising falling mixed; do
  new_pool
  expect_exit 7 check $file
  sed 's/^/new /' $file | cmp - out
  expect_import $file 'added=65000 present=0 ignored=0'
  expect_import $file 'added=0 present=65000 ignored=0'
  expect_exit 0 check $file
  expect_exit 0 export
  cmp rising out
done

# The pool is full of leases now.
expect_exit 7 check /dev/null
sed 's/^/missing /' rising | cmp - out
sed 's/^t/other/' mixed > renamed
expect_conflicts renamed leased
entries '"t" n' n 1 > low
expect_conflicts low second

# And now of quarantines. They're written with no release numbers, as in a file from before those
# were added, so each has number 0, which is what a confirmation has to name.
quarantine='"quarantined":{"tenant":\1,"released_at":"2020-01-01T00:00:00Z","is_confirmed":false}'
sed -i "s/\"leased\": *\(\"[^\"]*\"\)/$quarantine/" pool.json
expect_conflicts mixed quarantined
expect_exit 1 confirm t65000 4259840000-4259905535 0 --subuid rising
grep -q 'line 65000: ' errors
head -c -2 rising > cut
expect_exit 2 confirm t65000 4259840000-4259905535 0 --subuid cut
grep -q 'line 65000 .* final newline is missing' errors
sed '$d' rising > fresh
expect_exit 0 confirm t65000 4259840000-4259905535 0 --subuid fresh

# Entries go between the leases that are there.
new_pool
awk 'NR % 2' rising > half
expect_import half 'added=32500 present=0 ignored=0'
expect_import mixed 'added=32500 present=32500 ignored=0'

# Every entry clashes with every other, by its name or by its IDs.
new_pool
entries '"t"' 'n * 65536' 65536 > one_name
expect_conflicts one_name clash
entries '"t" n' '65001 - n' '2 * n' > nested
expect_conflicts nested clash

# Each entry spans up to 40,000 reservations, which touch or don't.
entries '"t" n' 1 '1 + n % 40000' > wide
new_pool $(seq 40000 | sed 's/.*/--reserve=&-&/')
expect_import wide 'added=0 present=0 ignored=65000'
entries '"t" n' 1 '1 + n' > wider
new_pool $(seq 2 2 80000 | sed 's/.*/--reserve=&-&/')
expect_conflicts wider partial
