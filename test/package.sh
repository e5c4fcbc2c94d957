#!/bin/sh
# Adds the library to a new project, as its users do, and tests it from there.
set -eu

library=$(cd "$(dirname "$0")/.." && pwd)
stet new caller tool empty
cd caller
stet add "$library" host/subids

# Whatever the README shows has to work as it's written.
sed -n '/^```stet$/,/^```$/p' "$library/README.md" | grep -v '^```' > src/readme.tests
grep -q '^test ' src/readme.tests

# This uses the types and calls that the README's example doesn't.
cat > src/main.tests <<'STET'
import json { Json }
import host/subids { Block, Count, Entry, Finding, Id, Imported, Pool, Quarantine, Range, Refusal, Release, ReleaseNumber, Resized, Room, Status, Tenant, Verdict, WaitingPeriod }

data Stored { bounds: Range, blocks: List<Block>, next_number: ReleaseNumber }

Stored is Json

test "a caller can check its input" {
  expect Tenant.of("a:b") is none and Count.of(0) is none and Id.of(-1) is none
  expect WaitingPeriod.of(0s - 1s) is none and ReleaseNumber.of(-1) is none
  expect Range.read("1-2") == Range { first: 1, last: 2 }
}

test "a caller can store a pool its own way, and read it" {
  now = Moment.epoch()
  var pool = Pool.new(Range { first: 100, last: 199 }, 1h)
  web = pool.allocate("web", 10, now)
  db = pool.allocate("db", 10, now)
  _ = pool.release("web", now)

  saved = json.encode(Stored { bounds: pool.bounds, blocks: pool.blocks, next_number: pool.next_number })
  stored = json.decode<Stored>(saved)
  var restored = Pool.restore(stored.bounds, pool.waiting_period, stored.blocks, stored.next_number)
    else panic("unsound")
  quarantine = Quarantine { tenant: "web", released_at: now, is_confirmed: false, number: 1 }
  block = Block { range: web, status: Status.quarantined(quarantine) }
  expect restored.blocks_in_force(now)[0] == block
  expect restored.range_of("db") == db
  expect restored.free_ranges(now) == [Range { first: 120, last: 199 }]
  expect restored.release("web", now) fails Refusal.holds_nothing
  expect restored.release("db", now) == Release { range: db, number: 2 }
  expect restored.withdraw("web", Release { range: web, number: 1 }, now).number == 3
}

test "a caller can resize a lease" {
  now = Moment.epoch()
  var pool = Pool.new(Range { first: 100, last: 199 }, 1h)
  _ = pool.allocate("web", 10, now)
  release = Release { range: Range { first: 105, last: 109 }, number: 1 }
  expect pool.resize("web", 5, now) == Resized { range: Range { first: 100, last: 104 }, release }

  refusal = Refusal.cannot_grow(Room { largest_count: 5, fits_later: true })
  expect pool.resize("web", 6, now) fails refusal
}

test "a caller can judge and import entries" {
  now = Moment.epoch()
  var pool = Pool.new(Range { first: 100, last: 199 }, 1h)
  web = Entry { tenant: "web", range: Range { first: 150, last: 159 } }
  expect pool.verdicts([web], now) == [Finding { entry: web, verdict: Verdict.new }]
  expect pool.import_entries([web], now) == Imported { added: 1, present: 0, ignored: 0 }
  expect pool.leases() == [web] and pool.missing_from([]) == [web] and "{web}" == "web:150:10"

  db = Entry { ..web, tenant: "db" }
  expect pool.verdicts([db], now)[0].verdict.is_conflict
  expect pool.import_entries([db], now) fails Refusal.conflict(_)
}
STET

stet test
