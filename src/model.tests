// A slow model of the spec, which keeps a separate record for every ID. A Pool and its listing are
// compared with it here, and the command in end_to_end/against_model.tests.

import ./helpers { as_lines, span }
import ./ids { Range }
import ./listing
import ./pools {
  Block, Entry, Finding, Imported, Pool, Quarantine, Refusal, Release, ReleaseNumber, Room, Verdict,
}

// The pool is 2-13, so that reservations can reach outside it on both sides.
const pool_first = 2
const pool_last = 13
const wait_hours = 2

pub type SmallId = Int where 0 <= it <= 15
pub type SmallCount = Int where 1 <= it <= 13
pub type Hours = Int where -1 <= it <= 3  // The clock may be set back.
pub type SmallReleaseNumber = Int where 0 <= it <= 4
pub type Offset = Int where -1 <= it <= 1
pub type Name = web | db | mail

// An entry of a subuid file that's drawn from few enough values to meet the others.
pub data SmallEntry { name: Name, first: SmallId, size: EntrySize }

type EntrySize = Int where 1 <= it <= 5

pub fn entry_for(small: SmallEntry) -> Entry {
  Entry { tenant: small.name.name, range: span(small.first, min(small.first + small.size - 1, 15)) }
}

pub type Step =
  | reserve(SmallId, SmallId)
  | allocate(Name, SmallCount)
  | resize(Name, SmallCount)
  | release(Name)
  | confirm(Name, SmallId, SmallReleaseNumber)
  | withdraw(Name, SmallId, SmallReleaseNumber)
  | import(List<SmallEntry>)
  | wait(Hours)

pub type Request =
  | reserve(Range)
  | allocate(Name, SmallCount)
  | resize(Name, SmallCount)
  | release(Name)
  | confirm(Name, Range, ReleaseNumber)
  | withdraw(Name, Range, ReleaseNumber)
  | import(List<Entry>)

pub type Answer =
  | done
  | range(Range)
  | numbered(Range, ReleaseNumber)
  | shrunk(kept: Range, given_up: Range, ReleaseNumber)
  | imported(Imported)
  | refused(Refusal)

// What the model remembers of a released ID. `lease` is the whole range that it was released in.
data ReleasedId { name: Name, lease: Range, at: Moment, is_confirmed: Bool, number: ReleaseNumber }
type IdState = free | reserved | held(Name) | released(ReleasedId)

pub type Model {
  pub readonly now: Moment,
  ids: List<IdState> = List.filled(16, IdState.free),
  reservations: List<Range> = [],  // as they were given
  numbers_given: Size = 0,
}

pub fn Model.new(now: Moment) -> Model { Model { now } }

fn Model.is_free(self, id: Int) -> Bool {
  match @ids[id] {
    :free => true
    :reserved | :held(_) => false
    :released(release) => release.is_confirmed and @now >= release.at + wait_hours * 1h
  }
}

fn Model.held_by(self, name: Name) -> Range? {
  own_ids = ids_in(span(0, 15)).filter(id => @ids[id] == :held(name))
  span(try own_ids.first(), try own_ids.last())
}

fn ids_in(range: Range) -> List<Int> {
  List.filled_by(range.last - range.first + 1, i => range.first + i)
}

fn lowest_run(count: Int, is_usable: fn(Int) -> Bool) -> Range? {
  for first in pool_first..=pool_last - count + 1 {
    run = span(first, first + count - 1)
    if ids_in(run).all(id => is_usable(id)) { return run }
  }

  none
}

// Returns the requests that a step stands for. A wait only moves the model's clock.
pub fn Model.begin(edit self, step: Step) -> List<Request> {
  match step {
    :reserve(a, b) => [:reserve(span(min(a, b), min(max(a, b), min(a, b) + 3)))]
    :allocate(name, count) => [:allocate(name, count)]
    :resize(name, count) => [:resize(name, count)]
    :release(name) => [:release(name)]
    :confirm(name, id, number) =>
      @guesses(name, id, number).map(((a, b, c)) => Request.confirm(a, b, c))
    :withdraw(name, id, number) =>
      @guesses(name, id, number).map(((a, b, c)) => Request.withdraw(a, b, c))
    :import(drawn) => {
      // Random entries nearly always conflict, so they're tried again without the ones that do.
      entries = drawn.map(entry_for)
      conflicts = @verdicts(entries).filter(is_conflict).map(finding => finding.entry)
      [:import(entries), :import(entries.filter(entry => not conflicts.has(entry)))]
    }
    :wait(hours) => {
      @now += hours * 1h
      []
    }
  }
}

// Names the release that an ID is in, first with a name and then with a number that may be wrong.
fn Model.guesses(
  self,
  name: Name,
  id: SmallId,
  number: SmallReleaseNumber,
) -> List<(Name, Range, ReleaseNumber)> {
  :released(release) = @ids[id] else return [(name, span(id, id), number)]
  [
    (name, release.lease, release.number),
    (release.name, release.lease, number),
    (release.name, release.lease, release.number),
  ]
}

pub fn Model.answer(edit self, request: Request) -> Answer {
  match request {
    :reserve(range) => @reserve(range)
    :allocate(name, count) => @allocate(name, count)
    :resize(name, count) => @resize(name, count)
    :import(entries) => @import_entries(entries)
    :release(name) => {
      lease = @held_by(name) else return :refused(:holds_nothing)
      @numbers_given += 1
      number = @numbers_given
      @mark(lease, :released(ReleasedId { name, lease, at: @now, is_confirmed: false, number }))
      :numbered(lease, number)
    }
    :confirm(name, range, number) | :withdraw(name, range, number) => {
      :released(release) = copy @ids[range.first] else return :refused(:not_in_quarantine)
      if release.name != name or release.lease != range { return :refused(:not_in_quarantine) }
      if release.number != number { return :refused(:wrong_number) }
      if request is :withdraw(_, _, _) { return @withdraw(release) }
      @mark(range, :released(ReleasedId { ..release, is_confirmed: true }))
      :done
    }
  }
}

fn Model.withdraw(edit self, release: ReleasedId) -> Answer {
  if @is_free(release.lease.first) { return :refused(:not_in_quarantine) }
  @numbers_given += 1
  @mark(release.lease, :released(ReleasedId {
    ..release,
    is_confirmed: false,
    number: @numbers_given,
  }))

  :numbered(release.lease, @numbers_given)
}

fn Model.reserve(edit self, range: Range) -> Answer {
  for id in ids_in(range) {
    if @tenant_block(id) is some(block) { return :refused(:in_use(block)) }
  }

  @forget_ended_quarantines()
  @mark(range, :reserved)
  @reservations.push_unique(range)
  :done
}

fn Model.allocate(edit self, name: Name, count: Int) -> Answer {
  if @held_by(name) is some(held) { return :refused(:already_holds(held)) }
  run = lowest_run(count, id => @is_free(id)) else {
    fits_later = lowest_run(count, id => @ids[id] is :free | :released(_)) is not none
    return :refused(if fits_later { :room_is_quarantined } else { :no_room })
  }

  @forget_ended_quarantines()
  @mark(run, :held(name))
  :range(run)
}

fn Model.resize(edit self, name: Name, count: Int) -> Answer {
  held = @held_by(name) else return :refused(:holds_nothing)
  last = held.first + count - 1
  if last < held.last {
    lease = span(last + 1, held.last)
    @numbers_given += 1
    number = @numbers_given
    @mark(lease, :released(ReleasedId { name, lease, at: @now, is_confirmed: false, number }))
    return :shrunk(span(held.first, last), lease, number)
  }

  var highest = held.last
  while @can_be_given(highest + 1) { highest += 1 }
  if last > highest {
    fits_later = last <= pool_last
      and ids_in(span(held.last + 1, last)).all(id => @ids[id] is :free | :released(_))
    return :refused(:cannot_grow(Room { largest_count: highest - held.first + 1, fits_later }))
  }

  if last > held.last { @forget_ended_quarantines() }
  @mark(span(held.first, last), :held(name))
  :range(span(held.first, last))
}

fn Model.import_entries(edit self, entries: [Entry]) -> Answer {
  findings = @verdicts(entries)
  if findings.first_where(is_conflict) is some(first) { return :refused(:conflict(first)) }

  var counts = Imported { added: 0, present: 0, ignored: 0 }
  for finding in findings {
    if finding.verdict is :present { counts.present += 1 }
    if finding.verdict is :ignored { counts.ignored += 1 }
    if finding.verdict is :new {
      counts.added += 1
      @forget_ended_quarantines()
      @mark(finding.entry.range, :held(name_of(finding.entry)))
    }
  }

  :imported(counts)
}

fn is_conflict(finding: Finding) -> Bool {
  finding.verdict is :quarantined | :leased | :partial | :second | :clash
}

// Returns the lines that `check` prints.
pub fn Model.differences(self, entries: [Entry]) -> List<Text> {
  findings = @verdicts(entries)
  var lines = findings
    .filter(finding => is_conflict(finding) or finding.verdict is :new)
    .map(finding => "{finding.verdict.name} {subuid_line(finding.entry)}")
  for entry in @leases() {
    if not findings.has(Finding { entry, verdict: :present }) {
      lines.push("missing {subuid_line(entry)}")
    }
  }

  lines
}

// Returns a range for `--expect` that's the name's lease, or whose ends are just beside its own.
pub fn Model.near_lease(self, name: Name, offsets: (Offset, Offset)) -> Range {
  held = @held_by(name) else span(pool_first, pool_last)
  first = held.first + offsets.0
  span(first, max(first, held.last + offsets.1))
}

// Returns the range that's held, if `--expect` stops the request. A release has no count.
pub fn Model.unexpected_lease(self, name: Name, count: Int?, expected: Range) -> Range? {
  held = try @held_by(name)
  is_retry = ids_in(held)[0] == expected.first and ids_in(held).size == count
  if ids_in(held) == ids_in(expected) or is_retry { none } else { held }
}

// Returns the position of the entry, if any, for which `--subuid` stops the request.
pub fn Model.entry_in_the_way(self, request: Request, entries: [Entry]) -> Int? {
  :confirm(_, range, _) = request else return none
  var trial = copy self
  if trial.answer(request) != :done { return none }
  entries.find_where(entry => ids_in(entry.range).any(id => ids_in(range).has(id)))
}

pub fn Model.leases(self) -> List<Entry> {
  Name.all
    .filter_map(name => Entry { tenant: name.name, range: try @held_by(name) })
    .sorted_by(entry => entry.range.first)
}

pub fn subuid_line(entry: Entry) -> Text {
  "{entry.tenant}:{entry.range.first}:{ids_in(entry.range).size}"
}

pub fn Model.verdicts(self, entries: [Entry]) -> List<Finding> {
  var distinct = List<Entry>()
  for entry in entries { distinct.push_unique(entry) }
  distinct.map(entry => {
    clashes = distinct.any(
      other => other != entry
        and @early_verdict(other) is none
        and (other.tenant == entry.tenant or ids_in(other.range).any(id => entry.range.has(id)))
    )
    Finding { entry, verdict: @early_verdict(entry) else if clashes { :clash } else { :new } }
  })
}

// These are the verdicts that don't depend on the other entries.
fn Model.early_verdict(self, entry: Entry) -> Verdict? {
  (held, wanted) = (@held_by(name_of(entry)), ids_in(entry.range))
  if held == entry.range { return :present }
  if wanted.all(id => @is_off_limits(id)) { return :ignored }
  if wanted.any(id => @ids[id] is :released(_) and not @is_free(id)) { return :quarantined }
  if wanted.any(id => @ids[id] is :held(_)) { return :leased }
  if wanted.any(id => @is_off_limits(id)) { return :partial }
  if held is not none { return :second }
  none
}

fn Model.is_off_limits(self, id: Int) -> Bool {
  @ids[id] is :reserved or id < pool_first or id > pool_last
}

fn name_of(entry: Entry) -> Name {
  Name.from_name(entry.tenant) else panic("the model's entries only use its names")
}

fn Model.mark(edit self, range: Range, state: IdState) {
  for id in ids_in(range) { @ids[id] = state }
}

// Until this happens, an ended quarantine can be confirmed again, or resumed by an earlier clock.
fn Model.forget_ended_quarantines(edit self) {
  for id in 0..16 {
    if @is_free(id) { @ids[id] = :free }
  }
}

// Returns the lease or the unfinished quarantine that an ID is in.
fn Model.tenant_block(self, id: Int) -> Block? {
  if @is_free(id) { return none }
  match @ids[id] {
    :free | :reserved => none
    :held(name) => Block { range: try @held_by(name), status: :leased(name.name) }
    :released(ReleasedId { name, lease, at, is_confirmed, number }) => Block {
      range: lease,
      status: :quarantined(Quarantine { tenant: name.name, released_at: at, is_confirmed, number }),
    }
  }
}

// Walks the IDs upward, and writes a line for each range that begins at one.
pub fn Model.listing(self) -> Text {
  var text = ""
  for id in 0..16 {
    for range in @reservations {
      if range.first == id { text += line(range, "reserved") }
    }

    if @can_be_given(id) and not @can_be_given(id - 1) {
      var last = id
      while @can_be_given(last + 1) { last += 1 }
      text += line(span(id, last), "free")
    }

    if @ids[id] is :held(name) and @held_by(name) is some(lease) and lease.first == id {
      text += line(lease, "leased {name}")
    }

    if @ids[id] is :released(release) and release.lease.first == id and not @is_free(id) {
      word = if release.is_confirmed { "confirmed" } else { "unconfirmed" }
      ends = release.at + wait_hours * 1h
      status = "quarantined {release.name} {word} wait-ends={ends} release={release.number}"
      text += line(release.lease, status)
    }
  }

  text
}

fn Model.can_be_given(self, id: Int) -> Bool { pool_first <= id <= pool_last and @is_free(id) }

fn line(range: Range, status: Str) -> Text {
  "{range.first}-{range.last} {ids_in(range).size} {status}\n"
}

fn ask(edit pool: Pool, request: Request, now: Moment) -> Answer {
  {
    match request {
      :reserve(range) => pool.reserve(range, now)
      :allocate(name, count) => return :range(pool.allocate(name.name, count, now))
      :resize(name, count) => {
        resized = pool.resize(name.name, count, now)
        release = resized.release else return :range(resized.range)
        return :shrunk(resized.range, release.range, release.number)
      }
      :import(entries) => return :imported(pool.import_entries(entries, now))
      :release(name) => return numbered(pool.release(name.name, now))
      :confirm(name, range, number) => pool.confirm(name.name, Release { range, number })
      :withdraw(name, range, number) =>
        return numbered(pool.withdraw(name.name, Release { range, number }, now))
    }
  } catch refusal {
    return :refused(refusal)
  }

  :done
}

fn numbered(release: Release) -> Answer { :numbered(release.range, release.number) }

// Random steps seldom get as far as the end of a quarantine, so they may begin with some of these.
pub const opening: List<Step> = [
  :allocate(:web, 3),
  :allocate(:db, 2),
  :release(:web),
  :wait(1),
  :release(:db),
  :confirm(:web, 2, 2),
]

type OpeningSize = Int where 0 <= it <= 6

test "a pool agrees with a record of every ID" (
  opening_size: OpeningSize,
  steps: List<Step>,
  drawn: List<SmallEntry>,
) {
  var pool = Pool.new(span(pool_first, pool_last), wait_hours * 1h)
  var model = Model.new(Moment.epoch())
  entries = drawn.map(entry_for)
  for step in opening[..opening_size] + steps {
    for request in model.begin(step) {
      expect ask(edit pool, request, model.now) == model.answer(request)
    }

    free = pool.free_ranges(model.now)
    expect free.flat_map(gap => ids_in(gap))
      == ids_in(span(pool_first, pool_last)).filter(id => model.is_free(id))
    for i in 1..free.size { expect free[i - 1].last + 1 < free[i].first }
    for name in Name.all { expect pool.range_of(name.name) == model.held_by(name) }
    expect listing.text(pool, model.now) == model.listing()
    expect pool.verdicts(entries, model.now) == model.verdicts(entries)
    expect listing.differences(pool, entries, model.now) == as_lines(model.differences(entries))
    expect pool.leases() == model.leases()
  }
}
