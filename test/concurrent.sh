#!/bin/sh
# Runs many copies of the built program at once. Each of the four parts has a state file of its own,
# and in the first, half of the copies reach it through a symbolic link.
set -eu

# Part 1: a lease's whole life.
"$PROGRAM" --state pool.json init 1000-1299 --wait 1h
ln -s pool.json link.json

# Forty tenants compete for thirty ranges.
for n in $(seq 20); do
  for state in pool link; do
    { "$PROGRAM" --state $state.json allocate "$state$n" 10 >> leases 2>> errors || echo $? >> codes; } &
  done
done
wait

seq 1000 10 1290 > expected
cut -d: -f2 leases | sort -n | diff expected -
yes 3 | head -n 10 | diff - codes

# The file has exactly the leases that were printed.
sort -t: -k2n leases | awk -F: '{ print $2 "-" $2 + $3 - 1, $3, "leased", $1 }' > expected
"$PROGRAM" --state pool.json list | diff expected -

# Every tenant is released and confirmed at once, while others try to take its IDs.
for tenant in $(cut -d: -f1 leases); do
  {
    release=$("$PROGRAM" --state pool.json release "$tenant")
    "$PROGRAM" --state link.json confirm "$tenant" $release
  } &
  "$PROGRAM" --state pool.json allocate "new-$tenant" 1 >> stolen 2>> errors &
done
wait

test ! -s stolen
test "$("$PROGRAM" --state pool.json list | grep -c ' quarantined .* confirmed ')" = 30

# Each release took a number of its own.
seq 30 > expected
"$PROGRAM" --state pool.json list | sed 's/.* release=//' | sort -n | diff expected -

# Every confirmation is withdrawn while it's being repeated. Whichever comes first, none is left.
"$PROGRAM" --state pool.json list | sed 's/release=//' | awk '{ print $4, $1, $7 }' > releases
while read -r release; do
  "$PROGRAM" --state pool.json confirm $release 2>> errors &
  "$PROGRAM" --state link.json withdraw $release >> withdrawn &
done < releases
wait

seq 31 60 > expected
cut -d' ' -f2 withdrawn | sort -n | diff expected -
test "$("$PROGRAM" --state pool.json list | grep -c ' quarantined .* unconfirmed ')" = 30

# Part 2: ten imports compete for one range, and each wants one of its own too. Just one gets both.
"$PROGRAM" --state imports.json init 1000-1299 --wait 1h
for n in $(seq 10); do
  printf 'own%d:%d:10\nshared%d:1000:10\n' "$n" $((1000 + n * 10)) "$n" > "subuid$n"
  { "$PROGRAM" --state imports.json import "subuid$n" >> counts 2>> errors && echo "$n" >> won; } &
done
wait

echo 'added=2 present=0 ignored=0' | diff - counts
"$PROGRAM" --state imports.json check "subuid$(cat won)"

# Part 3: ten tenants shrink at once, while each tries to grow and others try to take the IDs that
# are given up.
"$PROGRAM" --state resizes.json init 1000-1099 --wait 0s
for n in $(seq 0 9); do "$PROGRAM" --state resizes.json allocate "tenant$n" 10 > lease; done
for n in $(seq 0 9); do
  "$PROGRAM" --state resizes.json resize "tenant$n" 4 >> shrunk &
  "$PROGRAM" --state resizes.json resize "tenant$n" 11 >> stolen 2>> errors &
  "$PROGRAM" --state resizes.json allocate "new$n" 1 >> stolen 2>> errors &
done
wait

test ! -s stolen
seq 0 9 | sed 's/.*/tenant&:10&0:4/' > expected
sort shrunk | diff expected -
"$PROGRAM" --state resizes.json export | diff expected -
seq 10 > expected
"$PROGRAM" --state resizes.json list | sed -n 's/.* release=//p' | sort -n | diff expected -

# Part 4: ten resizes and ten releases all expect the same range. Just one finds it.
"$PROGRAM" --state expects.json init 1000-1099 --wait 1h
"$PROGRAM" --state expects.json allocate web 20 > lease
for n in $(seq 10); do
  "$PROGRAM" --state expects.json resize web "$n" --expect 1000-1019 >> changed 2>> errors &
  "$PROGRAM" --state expects.json release web --expect 1000-1019 >> changed 2>> errors &
done
wait

test "$(wc -l < changed)" = 1
test "$("$PROGRAM" --state expects.json list | grep -c ' quarantined ')" = 1
