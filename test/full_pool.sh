#!/bin/sh
# Runs each command on the whole ID space, filled with the usual ranges of 65,536 IDs.
set -eu
. "$(dirname "$0")/helpers.sh"

# Each command needs about a tenth of a second, unless its work grows faster than the pool. This
# limits CPU time, so a busy machine passes too.
ulimit -t 3

# Writes a pool of every ID, in which the host has the first range, and each of this many tenants
# has one of the next. Their blocks get this status, with TENANT standing for the name. The file has
# no release numbers, as if it were from before those were added, so each quarantine has number 0
# and the next release gets 1.
write_pool() {
  awk -v tenants="$1" -v status="$2" 'BEGIN {
    split(status, around, "TENANT")
    printf "{\"bounds\":\"0-4294967294\",\"waiting_seconds\":0,"
    printf "\"blocks\":[{\"range\":\"0-65535\",\"status\":\"reserved\"}"
    for (n = 1; n <= tenants; n++) {
      printf ",{\"range\":\"%.0f-%.0f\",", n * 65536, n * 65536 + 65535
      printf "\"status\":{%stenant%d%s}}", around[1], n, around[2]
    }
    print "]}"
  }' > pool.json
}

# Only the last range is free, and it's one ID short.
write_pool 65534 '"leased":"TENANT"'

subids export > subuid
expect_equal "$(grep -c '^tenant' subuid)" 65534
expect_exit 0 check subuid
expect_equal "$(subids import subuid)" 'added=0 present=65534 ignored=0'
expect_exit 3 allocate web 65536
expect_equal "$(subids release tenant65534)" "4294836224-4294901759 1"
expect_exit 4 allocate web 131071
subids confirm tenant65534 4294836224-4294901759 1
subids reserve 4294967294-4294967294
expect_equal "$(subids allocate web 131070)" web:4294836224:131070
expect_equal "$(subids list | grep -c ' leased ')" 65534
expect_exit 1 resize web 4294967295
grep -q 'at most 131070,' errors
expect_equal "$(subids resize tenant1 1)" tenant1:65536:1
subids confirm tenant1 65537-131071 2
expect_equal "$(subids resize tenant1 65536)" tenant1:65536:65536
expect_equal "$(subids resize web 1 --expect 4294836224-4294967293)" web:4294836224:1
expect_exit 1 release web --expect 4294836224-4294967293
expect_equal "$(subids release web --expect 4294836224-4294836224)" "4294836224-4294836224 4"

# Makes each change but an import, which large_subuid.sh covers, to a pool whose highest IDs are
# free. Then expects this word on this many lines of the listing.
change_and_list() {
  expect_exit 3 allocate web 4294967295
  subids reserve 4294967294-4294967294
  subids allocate web 65536 > lease
  expect_exit 1 resize web 4294967295
  subids resize web 65537 > lease
  released=$(subids release web)
  subids confirm web $(subids withdraw web $released)
  expect_equal "$(subids list | grep -c "$1")" "$2"
}

# The same goes for a pool that's full of quarantines, whether they've ended or not.
for is_confirmed in false true; do
  fields='"tenant":"TENANT","released_at":"2020-01-01T00:00:00Z","is_confirmed":'$is_confirmed
  write_pool 65533 "\"quarantined\":{$fields}"
  change_and_list quarantined "$(if $is_confirmed; then echo 0; else echo 65533; fi)"
done

# And for about as many reservations as a command line holds, apart or nested, in either order.
for order in '2 2 80000' '80000 -2 2'; do
  for range in '&-&' '1-&'; do
    rm pool.json
    subids init 0-4294967294 --wait 0s $(seq $order | sed "s/.*/--reserve=$range/") --reserve=0-0
    change_and_list reserved 40002
  done
done
