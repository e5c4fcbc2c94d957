#!/bin/sh
# Runs each command on the whole ID space, filled with the usual ranges of 65,536 IDs.
set -eu

subids() { "$PROGRAM" --state pool.json "$@"; }

expect_equal() {
  [ "$1" = "$2" ] || { echo "expected '$2', but got '$1'"; exit 1; }
}

expect_exit() {
  expected_code=$1
  shift
  code=0
  subids "$@" 2> errors || code=$?
  expect_equal "$code" "$expected_code"
}

# The host has the first range, and the last is free, though one ID short.
awk 'BEGIN {
  printf "{\"bounds\":\"0-4294967294\",\"waiting_seconds\":0,"
  printf "\"blocks\":[{\"range\":\"0-65535\",\"status\":\"reserved\"}"
  for (n = 1; n < 65535; n++) {
    printf ",{\"range\":\"%.0f-%.0f\",", n * 65536, n * 65536 + 65535
    printf "\"status\":{\"leased\":\"tenant%d\"}}", n
  }
  print "]}"
}' > pool.json

expect_exit 3 allocate web 65536
expect_equal "$(subids release tenant65534)" 4294836224-4294901759
expect_exit 4 allocate web 131071
subids confirm tenant65534 4294836224-4294901759
subids reserve 4294967294-4294967294
expect_equal "$(subids allocate web 131070)" web:4294836224:131070
expect_equal "$(subids list | grep -c ' leased ')" 65534
