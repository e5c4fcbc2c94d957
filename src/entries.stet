// Compares a pool with the entries of a host's subuid file, and takes them over as leases.

part of pools

// A tenant and its range, as one line of a subuid file gives them.
pub data Entry { tenant: Tenant, range: Range }

pub Entry is Shown {
  fn text(self) -> Text { "{@tenant}:{@range.first}:{@range.size()}" }
}

// Returns an entry for each lease, lowest first.
pub fn Pool.leases(self) -> List<Entry> {
  @blocks.filter_map(block => match block.status {
    :leased(tenant) => Entry { tenant, range: block.range }
    :reserved | :quarantined(_) => none
  })
}

// Returns the leases that aren't among these entries, lowest first.
pub fn Pool.missing_from(self, entries: [Entry]) -> List<Entry> {
  listed = Set.of(entries)
  @leases().filter(lease => not listed.has(lease))
}

// How an entry stands with a pool. It gets the first of these that fits.
pub table Verdict | is_conflict: Bool {
  present         | false  // That tenant's lease is exactly this range.
  ignored         | false  // Each of its IDs is reserved or outside the pool.
  quarantined     | true   // It overlaps an unfinished quarantine, even that tenant's own.
  leased          | true   // It overlaps a lease.
  partial         | true   // Some of its IDs are reserved or outside the pool.
  second          | true   // That tenant holds another range.
  clash           | true   // It shares its name or an ID with another entry that got this far.
  new             | false
}

pub data Finding { entry: Entry, verdict: Verdict }

// Returns each entry with its verdict, in their order. One that repeats an earlier one is skipped.
pub fn Pool.verdicts(self, entries: [Entry], now: Moment) -> List<Finding> {
  index = Index.new(self, now)
  distinct = Set.of(entries).keys()
  candidates = distinct.filter(entry => index.verdict_alone(entry) is :new)
  (shared_names, sharing_ids) = (repeated_names(candidates), overlapping(candidates))
  distinct.map(entry => {
    alone = index.verdict_alone(entry)
    clashes = alone is :new and (shared_names.has(entry.tenant) or sharing_ids.has(entry))
    Finding { entry, verdict: if clashes { :clash } else { alone } }
  })
}

// How many entries of an import were `new`, `present` and `ignored`.
pub data Imported { added: Size, present: Size, ignored: Size }

// Leases each `new` entry exactly its IDs. If any entry is a conflict, it leases none of them.
pub fn Pool.import_entries(edit self, entries: [Entry], now: Moment) -> Imported fails Refusal {
  findings = @verdicts(entries, now)
  if findings.first_where(finding => finding.verdict.is_conflict) is some(conflict) {
    fail :conflict(conflict)
  }

  added = findings.filter(finding => finding.verdict is :new).map(finding => finding.entry.lease())
  if not added.is_empty() {
    var blocks = @blocks_in_force(now) + added
    blocks.sort_by_int(block => block.range.first)
    @blocks = blocks
  }

  Imported {
    added: findings.count(finding => finding.verdict is :new),
    present: findings.count(finding => finding.verdict is :present),
    ignored: findings.count(finding => finding.verdict is :ignored),
  }
}

fn Entry.lease(self) -> Block { Block { range: @range, status: :leased(@tenant) } }

// A pool at one moment, arranged so that judging an entry doesn't visit every block. In each list,
// the ranges are lowest first and don't overlap.
type Index {
  holdings: Map<Tenant, Range>,
  leased: List<Range>,
  quarantined: List<Range>,
  unreserved: List<Range>,  // Each of these is as long as it can be.
}

fn Index.new(pool: Pool, now: Moment) -> Index {
  var holdings = Map<Tenant, Range>()
  for lease in pool.leases() { holdings[lease.tenant] = lease.range }

  blocks = pool.blocks_in_force(now)
  Index {
    holdings,
    leased: ranges_where(blocks, status => status is :leased(_)),
    quarantined: ranges_where(blocks, status => status is :quarantined(_)),
    unreserved: gaps.find(pool.bounds, ranges_where(blocks, status => status is :reserved)),
  }
}

fn ranges_where(blocks: [Block], is_wanted: fn(Status) -> Bool) -> List<Range> {
  blocks.filter(block => is_wanted(block.status)).map(block => block.range)
}

// Returns the verdict that an entry would get if it were the only one.
fn Index.verdict_alone(self, entry: Entry) -> Verdict {
  held = @holdings.get(entry.tenant)
  if held == entry.range { return :present }
  stretch = first_overlap(@unreserved, entry.range) else return :ignored
  if first_overlap(@quarantined, entry.range) is not none { return :quarantined }
  if first_overlap(@leased, entry.range) is not none { return :leased }
  if not stretch.contains(entry.range) { return :partial }
  if held is not none { :second } else { :new }
}

fn first_overlap(ranges: [Range], range: Range) -> Range? {
  found = try ranges.get(ranges.partition_point(other => other.last < range.first))
  if found.overlaps(range) { found } else { none }
}

fn repeated_names(entries: [Entry]) -> Set<Tenant> {
  var seen = Set<Tenant>(), repeated = Set<Tenant>()
  for entry in entries {
    if not seen.add(entry.tenant) { repeated.add(entry.tenant) }
  }

  repeated
}

// Returns the entries that share an ID with another.
fn overlapping(take entries: List<Entry>) -> Set<Entry> {
  entries.sort_by_int(entry => entry.range.first)

  var found = Set<Entry>()
  var past_earlier = 0  // This is the lowest ID above every entry so far.
  for at, entry in entries {
    meets_next = entries.get(at + 1) is some(next) and next.range.first <= entry.range.last
    if entry.range.first < past_earlier or meets_next { found.add(entry) }
    past_earlier = max(past_earlier, entry.range.last + 1)
  }

  found
}
