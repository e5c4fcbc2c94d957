// Compares a pool with the entries of a host's subuid file, and takes them over as leases.

part of pools

// A tenant and its range, as one line of a subuid file gives them.
pub data Entry { tenant: Tenant, range: Range }

pub Entry is Shown {
  fn text(self) -> Text { "{@tenant}:{@range.first}:{@range.size()}" }
}

// Returns an entry for each lease, lowest first.
pub fn Pool.leases(self) -> List<Entry> {
  claim every entry: Entry { result.has(entry) == is_leased(self, entry) }
  claim are_disjoint(result.map(lease => lease.range))

  @blocks.filter_map(block => match block.status {
    :leased(tenant) => Entry { tenant, range: block.range }
    :reserved | :quarantined(_) => none
  })
}

// Returns the leases that aren't among these entries, lowest first.
pub fn Pool.missing_from(self, entries: [Entry]) -> List<Entry> {
  claim result == @leases().filter(lease => not entries.has(lease))

  listed = Set.of(entries)
  @leases().filter(lease => not listed.has(lease))
}

// How an entry stands with a pool. It gets the first of these that fits.
pub table Verdict | is_conflict: Bool {
  present         | false  // That tenant's lease is exactly this range.
  ignored         | false  // Each of its IDs is reserved or outside the pool.
  quarantined     | true   // It overlaps an unfinished quarantine, even that tenant's own.
  leased          | true   // It overlaps a lease.
  partial         | true   // Some of its IDs are reserved or outside the pool.
  second          | true   // That tenant holds another range.
  clash           | true   // It shares its name or an ID with another entry that got this far.
  new             | false
}

pub data Finding { entry: Entry, verdict: Verdict }

// Returns each entry with its verdict, in their order. One that repeats an earlier one is skipped.
pub fn Pool.verdicts(self, entries: [Entry], now: Moment) -> List<Finding> {
  claim result.map(finding => finding.entry) == Set.of(entries).keys()
  claim every finding in result {
    entries.has(finding.entry) and finding.verdict == verdict_for(self, entries, finding.entry, now)
  }

  claim every entry in entries {
    any finding in result { finding.entry == entry }
  }

  claim result.all_distinct(finding => finding.entry)

  index = Index.new(self, now)
  prove every entry: Entry {
    index.verdict_alone(entry) == lone_verdict_for(self, entry, now)
  } by {
    index_agrees(index, self, entry, now)
  }

  distinct = Set.of(entries).keys()
  candidates = distinct.filter(entry => index.verdict_alone(entry) is :new)
  prove every entry: Entry {
    candidates.has(entry) == (entries.has(entry) and lone_verdict_for(self, entry, now) is :new)
  }

  clashing = clashing_among(candidates)
  prove every entry in candidates {
    clashing.has(entry) == (verdict_for(self, entries, entry, now) is :clash)
  }

  distinct.map(entry => {
    alone = index.verdict_alone(entry)
    clashes = alone is :new and clashing.has(entry)
    Finding { entry, verdict: if clashes { :clash } else { alone } }
  })
}

// How many entries of an import were `new`, `present` and `ignored`.
pub data Imported { added: Size, present: Size, ignored: Size }

// Leases each `new` entry exactly its IDs. If any entry is a conflict, it leases none of them.
pub fn Pool.import_entries(edit self, entries: [Entry], now: Moment) -> Imported fails Refusal {
  spec expected_findings = (old self).verdicts(entries, now)

  claim fails == any entry in entries {
    verdict_for(old self, entries, entry, now) is not :present | :ignored | :new
  }

  claim if fails { identical(self, old self) }
  claim if expected_findings.first_where(finding => finding.verdict.is_conflict) is some(first) {
    fails :conflict(first)
  }

  claim @next_number == old @next_number
  claim if succeeds {
    every block in @blocks {
      (old @blocks).has(block) or any entry in entries {
        block == entry.lease() and verdict_for(old self, entries, entry, now) is :new
      }
    }
  }

  claim if succeeds {
    every entry in entries {
      verdict_for(old self, entries, entry, now) is :ignored or is_leased(self, entry)
    }
  }

  // It gives out only free IDs, and leaves none of the file's to be given out later.
  claim every block in @blocks {
    (old @blocks).has(block) or is_free(old self, block.range, now)
  }

  claim if succeeds {
    every entry in entries {
      is_leased(self, entry) or is_all_off_limits(self, entry.range)
    }
  }

  claim every block in old @blocks {
    @blocks.has(block) or is_reusable(block, @waiting_period, now)
  }

  claim if succeeds {
    result.added == expected_findings.count(finding => finding.verdict is :new)
      and result.present == expected_findings.count(finding => finding.verdict is :present)
      and result.ignored == expected_findings.count(finding => finding.verdict is :ignored)
  }

  findings = @verdicts(entries, now)
  if findings.first_where(finding => finding.verdict.is_conflict) is some(conflict) {
    fail :conflict(conflict)
  }

  added = findings.filter(finding => finding.verdict is :new).map(finding => finding.entry)
  prove every entry: Entry {
    added.has(entry) == (entries.has(entry) and verdict_for(self, entries, entry, now) is :new)
  }

  if not added.is_empty() { @blocks = with_leases(@bounds, @blocks_in_force(now), added) }

  // The reservations are all still there, so an ignored entry stays off limits.
  prove every id: Id {
    if is_off_limits(old self, id) { is_off_limits(self, id) }
  }

  // The proof is quicker and steadier with that said of each entry too.
  prove every entry in entries {
    if verdict_for(old self, entries, entry, now) is :ignored {
      is_all_off_limits(self, entry.range)
    }
  } by {
    // The verdict says this of the old pool, and the step above carries it over to the new one.
    prove is_all_off_limits(old self, entry.range)
  }

  Imported {
    added: added.size,
    present: findings.count(finding => finding.verdict is :present),
    ignored: findings.count(finding => finding.verdict is :ignored),
  }
}

// Adds all the leases with one sort, since inserting each would take time for every block above it.
fn with_leases(bounds: Range, blocks: [Block], added: [Entry]) -> List<Block> {
  proved require is_sound(bounds, blocks) and added.all_distinct(entry => entry)
  proved require every entry in added {
    bounds.contains(entry.range)
      and (every block in blocks { can_coexist(block, entry.lease()) })
      and every other in added { not are_rivals(entry, other) }
  }

  claim is_sound(bounds, result)
  claim every block in result {
    blocks.has(block) or any entry in added { block == entry.lease() }
  }

  claim every block in blocks { result.has(block) }
  claim every entry in added { result.has(entry.lease()) }

  var all = blocks + added.map(entry => entry.lease())
  all.sort_by_int(block => block.range.first)
  all
}

fn Entry.lease(self) -> Block { Block { range: @range, status: :leased(@tenant) } }

// A pool at one moment, arranged so that judging an entry doesn't visit every block. In each list,
// the ranges are lowest first and don't overlap.
type Index {
  holdings: Map<Tenant, Range>,
  leased: List<Range>,
  quarantined: List<Range>,
  unreserved: List<Range>,  // Each of these is as long as it can be.
}
  claim are_disjoint(@leased) and are_disjoint(@quarantined) and gaps.are_apart(@unreserved)

fn Index.new(pool: Pool, now: Moment) -> Index {
  claim describes(result, pool, now)

  var holdings = Map<Tenant, Range>()
  for lease in pool.leases() { holdings[lease.tenant] = lease.range }

  blocks = pool.blocks_in_force(now)
  Index {
    holdings,
    leased: ranges_where(blocks, status => status is :leased(_)),
    quarantined: ranges_where(blocks, status => status is :quarantined(_)),
    unreserved: gaps.find(pool.bounds, ranges_where(blocks, status => status is :reserved)),
  }
}

fn ranges_where(blocks: [Block], is_wanted: fn(Status) -> Bool) -> List<Range> {
  blocks.filter(block => is_wanted(block.status)).map(block => block.range)
}

// Returns the verdict that an entry would get if it were the only one.
fn Index.verdict_alone(self, entry: Entry) -> Verdict {
  held = @holdings.get(entry.tenant)
  if held == entry.range { return :present }
  stretch = first_overlap(@unreserved, entry.range) else return :ignored
  if first_overlap(@quarantined, entry.range) is not none { return :quarantined }
  if first_overlap(@leased, entry.range) is not none { return :leased }
  if not stretch.contains(entry.range) { return :partial }
  if held is not none { :second } else { :new }
}

fn first_overlap(ranges: [Range], range: Range) -> Range? {
  proved require are_disjoint(ranges)

  claim if result is some(found) {
    ranges.has(found) and found.overlaps(range)
  } else {
    every other in ranges { not other.overlaps(range) }
  }

  found = try ranges.get(ranges.partition_point(other => other.last < range.first))
  if found.overlaps(range) { found } else { none }
}

// Returns the entries that share a name or an ID with another.
fn clashing_among(entries: [Entry]) -> Set<Entry> {
  proved require entries.all_distinct(entry => entry)

  claim every entry in entries {
    result.has(entry) == any other in entries { are_rivals(entry, other) }
  }

  (shared_names, sharing_ids) = (repeated_names(entries), overlapping(entries))
  Set.of(entries.filter(entry => shared_names.has(entry.tenant) or sharing_ids.has(entry)))
}

fn repeated_names(entries: [Entry]) -> Set<Tenant> {
  claim every name: Tenant {
    result.has(name) == any j in 0..entries.size {
      any i in 0..j { entries[i].tenant == name and entries[j].tenant == name }
    }
  }

  var seen = Set<Tenant>(), repeated = Set<Tenant>()
  for at, entry in entries {
    invariant every name: Tenant {
      seen.has(name) == any i in 0..at { entries[i].tenant == name }
    }

    if not seen.add(entry.tenant) { repeated.add(entry.tenant) }
  }

  repeated
}

// Returns the entries that share an ID with another.
fn overlapping(take entries: List<Entry>) -> Set<Entry> {
  proved require entries.all_distinct(entry => entry)

  claim every entry in old entries { result.has(entry) == meets_another(entry, old entries) }

  entries.sort_by_int(entry => entry.range.first)

  var found = Set<Entry>()
  var past_earlier = 0  // This is the lowest ID above every entry so far.
  for at, entry in entries {
    invariant every earlier in entries[..at] { earlier.range.last < past_earlier }
    invariant past_earlier == 0
      or any earlier in entries[..at] { earlier.range.last + 1 == past_earlier }

    invariant every other: Entry {
      found.has(other) == (entries[..at].has(other) and meets_another(other, entries))
    }

    meets_next = entries.get(at + 1) is some(next) and next.range.first <= entry.range.last
    if entry.range.first < past_earlier or meets_next { found.add(entry) }
    past_earlier = max(past_earlier, entry.range.last + 1)
  }

  found
}

// The rest of this file defines the terms that the claims use, and shows that an Index fits them.

// This is README.md's list of verdicts, with no index and no sorting.
pub spec fn verdict_for(pool: Pool, entries: [Entry], entry: Entry, now: Moment) -> Verdict {
  if lone_verdict_for(pool, entry, now) is not :new { return lone_verdict_for(pool, entry, now) }
  clashes = any other in entries {
    lone_verdict_for(pool, other, now) is :new and are_rivals(entry, other)
  }

  if clashes { :clash } else { :new }
}

spec fn lone_verdict_for(pool: Pool, entry: Entry, now: Moment) -> Verdict {
  opaque

  claim result is not :clash
  claim (result is :present) == is_leased(pool, entry)
  claim if result is :ignored { is_all_off_limits(pool, entry.range) }
  claim if result is :new {
    is_free(pool, entry.range, now) and not holds_any(pool, entry.tenant)
  }

  if is_leased(pool, entry) { return :present }
  if is_all_off_limits(pool, entry.range) { return :ignored }
  if meets_quarantine(pool, entry.range, now) { return :quarantined }
  if meets_lease(pool, entry.range) { return :leased }
  if is_partly_off_limits(pool, entry.range) { return :partial }
  if holds_any(pool, entry.tenant) { return :second }
  :new
}

spec fn are_rivals(a: Entry, b: Entry) -> Bool {
  a != b and (a.tenant == b.tenant or a.range.overlaps(b.range))
}

pub spec fn is_leased(pool: Pool, entry: Entry) -> Bool {
  pool.blocks.has(Block { range: entry.range, status: :leased(entry.tenant) })
}

pub spec fn is_off_limits(pool: Pool, id: Id) -> Bool {
  not pool.bounds.has(id)
    or any block in pool.blocks { block.status is :reserved and block.range.has(id) }
}

spec fn is_all_off_limits(pool: Pool, range: Range) -> Bool {
  every id: Id {
    if range.has(id) { is_off_limits(pool, id) }
  }
}

spec fn is_partly_off_limits(pool: Pool, range: Range) -> Bool {
  any id: Id { range.has(id) and is_off_limits(pool, id) }
}

spec fn holds_any(pool: Pool, tenant: Tenant) -> Bool {
  any block in pool.blocks { block.status == :leased(tenant) }
}

spec fn meets_quarantine(pool: Pool, range: Range, now: Moment) -> Bool {
  any block in pool.blocks {
    block.status is :quarantined(_)
      and block.range.overlaps(range)
      and not is_reusable(block, pool.waiting_period, now)
  }
}

spec fn meets_lease(pool: Pool, range: Range) -> Bool {
  any block in pool.blocks { block.status is :leased(_) and block.range.overlaps(range) }
}

spec fn is_unreserved(pool: Pool, range: Range) -> Bool {
  pool.bounds.contains(range) and every block in pool.blocks {
    not (block.status is :reserved and block.range.overlaps(range))
  }
}

spec fn meets_another(entry: Entry, entries: [Entry]) -> Bool {
  any other in entries { other != entry and other.range.overlaps(entry.range) }
}

// The ranges are lowest first, and no two overlap.
spec fn are_disjoint(ranges: [Range]) -> Bool {
  every j in 0..ranges.size {
    every i in 0..j { ranges[i].last < ranges[j].first }
  }
}

spec fn describes(index: Index, pool: Pool, now: Moment) -> Bool {
  (every entry: Entry {
    (index.holdings.get(entry.tenant) == entry.range) == is_leased(pool, entry)
  })
    and (every range: Range {
      (any other in index.leased { other.overlaps(range) }) == meets_lease(pool, range)
    })
    and (every range: Range {
      (any other in index.quarantined { other.overlaps(range) })
        == meets_quarantine(pool, range, now)
    })
    and are_the_unreserved(index.unreserved, pool)
}

spec fn are_the_unreserved(stretches: [Range], pool: Pool) -> Bool {
  (every stretch in stretches { is_unreserved(pool, stretch) }) and every range: Range {
    if is_unreserved(pool, range) {
      any stretch in stretches { stretch.contains(range) }
    }
  }
}

proof fn index_agrees(index: Index, pool: Pool, entry: Entry, now: Moment) {
  require describes(index, pool, now)

  claim index.verdict_alone(entry) == lone_verdict_for(pool, entry, now)

  prove (index.holdings.get(entry.tenant) is not none) == holds_any(pool, entry.tenant) by {
    if index.holdings.get(entry.tenant) is some(range) {
      prove is_leased(pool, Entry { ..entry, range })
    }

    prove every block in pool.blocks {
      if block.status == :leased(entry.tenant) { index.holdings.get(entry.tenant) == block.range }
    } by {
      prove is_leased(pool, Entry { ..entry, range: block.range })
    }
  }

  reservations_agree(index.unreserved, pool, entry.range)
}

proof fn reservations_agree(unreserved: [Range], pool: Pool, range: Range) {
  require gaps.are_apart(unreserved), are_the_unreserved(unreserved, pool)

  claim is_all_off_limits(pool, range)
    == every stretch in unreserved { not stretch.overlaps(range) }
  claim every stretch in unreserved {
    if stretch.overlaps(range) {
      stretch.contains(range) == not is_partly_off_limits(pool, range)
    }
  }

  prove every id: Id {
    is_off_limits(pool, id) == not any stretch in unreserved { stretch.has(id) }
  } by {
    prove is_off_limits(pool, id) == not is_unreserved(pool, Range { first: id, last: id })
  }

  prove is_partly_off_limits(pool, range) == not is_unreserved(pool, range)
}
