#!/bin/sh
# Adds the library to a new project, as its users do, and calls it from there.
set -eu

library=$(cd "$(dirname "$0")/.." && pwd)
stet new caller tool empty
cd caller
stet add "$library" host/subids

cat > src/main.stet <<'STET'
import host/subids { Pool, Range }

fn main() {
  var pool = Pool.new(Range { first: 100, last: 199 }, 1h)
  Console.print("{pool.allocate("web", 10, Clock.now())}")
}
STET

test "$(stet run)" = 100-109
