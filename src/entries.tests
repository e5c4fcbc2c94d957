import ./helpers { span }

const noon = Moment.from_seconds(1_800_000_000)

fn entry(tenant: Tenant, first: ids.Id, last: ids.Id) -> Entry {
  Entry { tenant, range: span(first, last) }
}

// Returns a pool of 100-199 in which web holds 110-119, db's 120-129 is confirmed and has an hour
// to wait, and 100-109 and 150-159 are reserved.
fn busy_pool() -> Pool {
  var pool = Pool.new(span(100, 199), 1h, [span(90, 104), span(105, 109), span(150, 159)])
  _ = pool.allocate("web", 10, noon)
  _ = pool.allocate("db", 10, noon)
  pool.confirm("db", pool.release("db", noon))
  pool
}

fn verdicts_of(entries: [Entry], now: Moment = noon) -> List<Verdict> {
  busy_pool().verdicts(entries, now).map(finding => finding.verdict)
}

test "an entry gets the first verdict that fits" {
  (judged, verdict) = each(
    (entry("web", 110, 119), Verdict.present),
    (entry("web", 0, 109), Verdict.ignored),  // It takes both reservations and the pool's edge.
    (entry("ann", 200, ids.max_id), Verdict.ignored),
    (entry("db", 120, 129), Verdict.quarantined),
    (entry("web", 0, 120), Verdict.quarantined),
    (entry("web", 110, 118), Verdict.leased),
    (entry("ann", 110, 119), Verdict.leased),
    (entry("ann", 0, 110), Verdict.leased),
    (entry("web", 199, 200), Verdict.partial),
    (entry("ann", 149, 160), Verdict.partial),
    (entry("web", 130, 149), Verdict.second),
    (entry("db", 130, 149), Verdict.new),
  )
  expect verdicts_of([judged]) == [verdict]
}

test "a quarantine that has ended isn't in an entry's way" {
  expect verdicts_of([entry("ann", 120, 149)], noon + 1h - 1us) == [:quarantined]
  expect verdicts_of([entry("ann", 120, 149)], noon + 1h) == [:new]
}

test "entries that share a name or an ID all clash, and ones that only touch don't" {
  expect verdicts_of([entry("a", 160, 161), entry("b", 162, 163), entry("a", 170, 171)])
    == [:clash, :new, :clash]
  expect verdicts_of([entry("a", 160, 161), entry("b", 160, 161)]) == [:clash, :clash]

  // The long one reaches past its neighbor.
  nested = [entry("a", 180, 181), entry("b", 162, 163), entry("c", 160, 180), entry("d", 182, 183)]
  expect verdicts_of(nested) == [:clash, :clash, :clash, :new]
}

test "an entry doesn't clash with one that has an earlier verdict" {
  others = [entry("a", 0, 9), entry("b", 159, 160), entry("web", 161, 161)]
  expect verdicts_of(others + [entry("a", 160, 161)]) == [:ignored, :partial, :second, :new]
}

test "an entry that's repeated is judged once, where it first came" {
  (a, b) = (entry("a", 170, 171), entry("b", 160, 161))
  expect busy_pool().verdicts([a, b, a], noon)
    == [Finding { entry: a, verdict: :new }, Finding { entry: b, verdict: :new }]
}

test "an import leases the new entries, and keeps the leases that it doesn't mention" {
  var pool = busy_pool()
  (ann, bob, root) = (entry("ann", 170, 179), entry("bob", 130, 139), entry("root", 0, 0))
  expect pool.import_entries([ann, root, bob, ann, root], noon)
    == Imported { added: 2, present: 0, ignored: 1 }
  expect pool.leases() == [entry("web", 110, 119), bob, ann]
  expect pool.missing_from([ann, root]) == [entry("web", 110, 119), bob]
  expect pool.import_entries([ann, root, bob], noon)
    == Imported { added: 0, present: 2, ignored: 1 }
}

test "an imported lease is an ordinary one, and took no release number" {
  var pool = busy_pool()
  _ = pool.import_entries([entry("ann", 160, 199)], noon)
  expect pool.allocate("ann", 1, noon) fails :already_holds(_)
  expect pool.allocate("bob", 40, noon) fails :no_room
  expect pool.release("ann", noon) == Release { range: span(160, 199), number: 2 }
  expect pool.allocate("bob", 40, noon) fails :room_is_quarantined
}

test "an import with a conflict names the first, and changes nothing" {
  var pool = busy_pool()
  entries = [entry("a", 130, 131), entry("b", 170, 171), entry("c", 110, 110), entry("b", 160, 161)]
  first = Finding { entry: entries[1], verdict: :clash }
  expect pool.import_entries(entries, noon + 1h) fails :conflict(first)
  expect pool == busy_pool()
}

test "a clock that goes back doesn't bring a quarantine back over an imported lease" {
  var pool = busy_pool()
  _ = pool.import_entries([entry("ann", 125, 135)], noon + 1h)
  expect pool.free_ranges(noon) == [span(120, 124), span(136, 149), span(160, 199)]
}

test "an import that adds nothing leaves the pool as it was" {
  var pool = busy_pool()
  _ = pool.import_entries([entry("web", 110, 119)], noon + 1h)
  expect pool == busy_pool()
}
