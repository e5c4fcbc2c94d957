#!/bin/sh
# A real hard link mustn't turn one pool into two that give out the same IDs.
set -eu

"$PROGRAM" --state pool.json init 100-199 --wait 1h
ln pool.json hard.json

for state in pool hard; do
  code=0
  "$PROGRAM" --state $state.json allocate "$state" 5 >> leases 2> errors || code=$?
  test "$code" = 5
  grep -q 'another hard link' errors
done

test ! -s leases
test pool.json -ef hard.json

rm hard.json
test "$("$PROGRAM" --state pool.json allocate web 5)" = web:100:5
