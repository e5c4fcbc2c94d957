#!/bin/sh
# Reserves each of a large directory's users, with about as many options as a command line holds.
set -eu

# Each command needs about a tenth of a second. This limits CPU time, so a busy machine passes too.
ulimit -t 3

"$PROGRAM" --state pool.json init 1-999999 --wait 1h $(seq 80000 -2 2 | sed 's/.*/--reserve=&-&/')

seq 2 2 80000 | sed 's/.*/&-& 1 reserved/' > expected
"$PROGRAM" --state pool.json list | grep reserved | diff expected -
