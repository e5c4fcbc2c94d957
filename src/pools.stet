// The allocator. A Pool hands out unbroken ranges of user IDs, and quarantines those that come
// back.
//
// It reads no file and no clock. A call whose answer depends on the time is given it as `now`.

part entries

import ./gaps
import ./ids { Count, Id, Range }

// A name has to stay one field of one line, in a listing or in /etc/subuid.
pub type Tenant = Text where is_valid_name(it), "must be a name with no spaces or colons"

fn is_valid_name(name: Str) -> Bool {
  not name.is_empty()
    and name.char_list().all(c => c != ':' and not c.is_space() and not c.is_unsafe_to_print())
}

pub type WaitingPeriod = Duration where it >= 0s, "can't be negative"

// A pool numbers its releases from 1, across all tenants, and never gives out a number twice. The
// largest Size is never given out, since the pool would then have no next number.
pub type ReleaseNumber = Size

// One release of a range, as a confirmation or a withdrawal has to name it.
pub data Release { range: Range, number: ReleaseNumber }

// A lease's range after a resize. If it shrank, `release` names the IDs that it gave up.
pub data Resized { range: Range, release: Release? }

// How far a lease could have grown, when it was refused a larger count.
pub data Room {
  largest_count: Count,
  fits_later: Bool,  // The count that was asked for would fit if every quarantine ended.
}

pub data Quarantine {
  tenant: Tenant,
  released_at: Moment,
  is_confirmed: Bool,         // The administrator has confirmed that the tenant's files are gone.
  number: ReleaseNumber = 0,  // One that was saved before releases were numbered has 0.
}

pub type Status = reserved | leased(Tenant) | quarantined(Quarantine)

// A range that isn't simply free, and the reason why.
pub data Block { range: Range, status: Status }

// Free space isn't stored. It's whatever the blocks in force leave, so a range merges with its free
// neighbors at the moment that its quarantine ends. Its block is dropped when free IDs are next
// taken.
pub type Pool {
  pub readonly bounds: Range,
  pub readonly waiting_period: WaitingPeriod,
  pub readonly blocks: List<Block>,
  pub readonly next_number: ReleaseNumber,
}
  claim is_sound(@bounds, @blocks)
  claim is_unused(@next_number, @blocks)
  claim every method {
    @bounds == old @bounds and @waiting_period == old @waiting_period
  }

  claim every method { @next_number >= old @next_number }

// Why a request was refused. A refused request leaves the pool as it was.
pub type Refusal =
  | no_room               // No gap would be large enough, even if every quarantine ended.
  | room_is_quarantined   // No gap is large enough, but one would be with the quarantined space.
  | already_holds(Range)  // The tenant has this range, and can't have a second.
  | in_use(Block)         // A reservation would overlap this lease or quarantine.
  | holds_nothing         // The tenant has no range to release or resize.
  | not_in_quarantine     // The tenant has no such range to confirm or withdraw.
  | wrong_number          // The tenant has that range in quarantine, under another release number.
  | out_of_numbers        // The pool has given out every release number.
  | conflict(Finding)     // This is the first entry of an import that's a conflict.
  | cannot_grow(Room)     // Too few of the IDs straight after the lease are free.

pub Refusal is Shown {
  fn text(self) -> Text {
    match self {
      :no_room => "no gap is large enough, and quarantined space wouldn't make it fit"
      :room_is_quarantined => "no gap is large enough, but quarantined space would make it fit"
      :already_holds(range) => "that tenant already holds {range}"
      :in_use(block) => "that overlaps {block.range}, which is leased or in quarantine"
      :holds_nothing => "that tenant holds no range"
      :not_in_quarantine => "that tenant doesn't have exactly that range in quarantine"
      :wrong_number => "that range's quarantine has another release number"
      :out_of_numbers => "the pool has run out of release numbers"
      :conflict(found) => "{found.entry} has the verdict {found.verdict}, so nothing was imported"
      :cannot_grow(Room { largest_count, fits_later: true }) =>
        "there's room for at most {largest_count}, but quarantined space would make it fit"
      :cannot_grow(Room { largest_count, fits_later: false }) =>
        "there's room for at most {largest_count}, and quarantined space wouldn't make it fit"
    }
  }
}

// Passing many reservations here is much quicker than calling `reserve` for each.
pub fn Pool.new(bounds: Range, waiting_period: WaitingPeriod, reserved: [Range] = []) -> Pool {
  claim result.bounds == bounds and result.waiting_period == waiting_period
  claim result.next_number == 1
  claim every block: Block {
    result.blocks.has(block) == (block.status is :reserved and reserved.has(block.range))
  }

  var ranges = Set.of(reserved).keys()
  ranges.sort_by_int(range => range.first)
  blocks = ranges.map(range => Block { range, status: :reserved })
  Pool { bounds, waiting_period, blocks, next_number: 1 }
}

// Rebuilds a pool from its fields, such as ones that were saved. Returns none if they break a rule.
// The blocks can't tell what `next_number` was, since a quarantine's is dropped after it ends.
pub fn Pool.restore(
  bounds: Range,
  waiting_period: WaitingPeriod,
  take blocks: List<Block>,
  next_number: ReleaseNumber,
) -> Pool? {
  claim (result is not none)
    == (is_sound(bounds, old blocks) and is_unused(next_number, old blocks))
  claim if result is some(pool) {
    pool.bounds == bounds
      and pool.waiting_period == waiting_period
      and pool.blocks == old blocks
      and pool.next_number == next_number
  }

  if next_number == 0 { return none }

  // These are the lowest IDs above every reservation so far, and above every other block so far.
  var past_reserved = 0, past_others = 0
  var holders = Set<Tenant>()
  for at, block in blocks {
    invariant every seen in blocks[..at] {
      seen.range.last < if seen.status is :reserved { past_reserved } else { past_others }
    }

    invariant past_reserved == 0 or any seen in blocks[..at] {
      seen.status is :reserved and seen.range.last + 1 == past_reserved
    }

    invariant past_others == 0 or any seen in blocks[..at] {
      seen.status is not :reserved and seen.range.last + 1 == past_others
    }

    invariant every tenant: Tenant {
      holders.has(tenant) == any seen in blocks[..at] { seen.status == :leased(tenant) }
    }

    range = block.range
    if at > 0 and range.first < blocks[at - 1].range.first { return none }
    if range.first < past_others { return none }
    if block.status is :reserved {
      past_reserved = max(past_reserved, range.last + 1)
    } else {
      if range.first < past_reserved or not bounds.contains(range) { return none }
      past_others = range.last + 1
    }

    if block.status is :leased(tenant) {
      if holders.has(tenant) { return none }
      holders.add(tenant)
    }

    if block.status is :quarantined(quarantine) and quarantine.number >= next_number { return none }
  }

  Pool { bounds, waiting_period, blocks, next_number }
}

// Keeps a range from ever being allocated. It may overlap other reservations, or leave the pool.
pub fn Pool.reserve(edit self, range: Range, now: Moment) fails Refusal {
  claim fails == any block in old @blocks { stops_reserving(old self, block, range, now) }

  // The refusal names the lowest block that's in the way.
  claim if fails {
    any named in old @blocks {
      fails :in_use(named)
        and stops_reserving(old self, named, range, now)
        and every block in old @blocks {
          if stops_reserving(old self, block, range, now) { named.range.first <= block.range.first }
        }
    }
  }

  claim if fails { identical(self, old self) }
  claim if succeeds {
    adds(old self, self, Block { range, status: :reserved }, now)
  }

  var blocks = @blocks_in_force(now)
  for block in blocks {
    if block.status is not :reserved and block.range.overlaps(range) { fail :in_use(block) }
  }

  reservation = Block { range, status: :reserved }
  if not blocks.has(reservation) { insert_in_order(edit blocks, reservation) }
  @blocks = blocks
}

// Leases the lowest unbroken range of `count` free IDs to a tenant that doesn't hold one yet.
pub fn Pool.allocate(edit self, tenant: Tenant, count: Count, now: Moment) -> Range fails Refusal {
  spec is_new = (old self).range_of(tenant) is none
  spec fits_now = any range: Range { range.size() == count and is_free(old self, range, now) }
  spec fits_later = any range: Range {
    range.size() == count and is_free_or_quarantined(old self, range)
  }

  claim succeeds == (is_new and fits_now)
  claim if (old self).range_of(tenant) is some(held) { fails :already_holds(held) }
  claim (fails :room_is_quarantined) == (is_new and not fits_now and fits_later)
  claim (fails :no_room) == (is_new and not fits_later)
  claim if fails { identical(self, old self) }
  claim if succeeds { result.size() == count and is_free(old self, result, now) }
  claim if succeeds {
    every range: Range {
      if range.size() == count and is_free(old self, range, now) { result.first <= range.first }
    }
  }

  claim if succeeds {
    adds(old self, self, Block { range: result, status: :leased(tenant) }, now)
  }

  if @range_of(tenant) is some(held) { fail :already_holds(held) }

  var blocks = @blocks_in_force(now)
  range = first_fit(@bounds, blocks, count) else {
    if first_fit(@bounds, without_quarantines(@blocks), count) is none { fail :no_room }
    fail :room_is_quarantined
  }

  insert_in_order(edit blocks, Block { range, status: :leased(tenant) })
  @blocks = blocks
  range
}

// Ends a tenant's lease, and puts its range in quarantine under the next release number.
pub fn Pool.release(edit self, tenant: Tenant, now: Moment) -> Release fails Refusal {
  spec holds = any block in old @blocks { block.status == :leased(tenant) }

  claim succeeds == (holds and old @next_number < Size.largest())
  claim (fails :holds_nothing) == not holds
  claim if fails {
    (fails :holds_nothing or fails :out_of_numbers) and identical(self, old self)
  }

  claim if succeeds {
    (old self).range_of(tenant) == result.range and @range_of(tenant) is none
  }

  claim if succeeds {
    result.number == old @next_number and @next_number == result.number + 1
  }

  claim if succeeds {
    @blocks == (old @blocks).map(block => if block.status == :leased(tenant) {
      Block {
        ..block,
        status: :quarantined(Quarantine {
          tenant,
          released_at: now,
          is_confirmed: false,
          number: result.number,
        }),
      }
    } else {
      block
    })
  }

  at = @blocks.find_where(block => block.is_leased_to(tenant)) else fail :holds_nothing
  quarantine = open_quarantine(edit @next_number, tenant, now)
  @blocks[at].status = :quarantined(quarantine)
  Release { range: @blocks[at].range, number: quarantine.number }
}

// Makes a tenant's lease exactly `count` IDs long, without moving its first. It grows only into
// free IDs. Those that it gives up may still own files, so they go into quarantine as in a release.
pub fn Pool.resize(edit self, tenant: Tenant, count: Count, now: Moment) -> Resized fails Refusal {
  claim (fails :holds_nothing) == ((old self).range_of(tenant) is none)
  claim if fails { identical(self, old self) }
  claim if (old self).range_of(tenant) is some(held) {
    succeeds == can_resize(old self, held, count, now)
      and (fails :out_of_numbers) == (fails and count < held.size())
      and (fails :cannot_grow(_)) == (fails and count > held.size())
  }

  claim if fails :cannot_grow(room) {
    (old self).range_of(tenant) is some(held) and is_room_for(room, old self, held, count, now)
  }

  claim if succeeds {
    (old self).range_of(tenant) is some(held)
      and @range_of(tenant) == result.range
      and result.range.first == held.first
      and result.range.size() == count
      and if count < held.size() {
        result.release is some(release)
          and release.range == Range { first: result.range.last + 1, last: held.last }
          and shrinks(old self, self, tenant, result.range, release, now)
      } else {
        result.release is none
          and if count == held.size() {
            identical(self, old self)
          } else {
            grows(old self, self, tenant, result.range, now)
          }
      }
  }

  at = @blocks.find_where(block => block.is_leased_to(tenant)) else fail :holds_nothing
  held = @blocks[at].range
  if count == held.size() { return Resized { range: held, release: none } }
  if count < held.size() { @shrink(at, tenant, count, now) } else { @grow(at, tenant, count, now) }
}

// Here and in `grow`, `at` is the position of the tenant's lease among the blocks.
fn Pool.shrink(edit self, at: Size, tenant: Tenant, count: Count, now: Moment) -> Resized
    fails Refusal {
  proved require at < @blocks.size and @blocks[at].status == :leased(tenant)
  proved require count < @blocks[at].range.size()

  held = @blocks[at].range
  kept = Range { first: held.first, last: held.first + count - 1 }
  given_up = Range { first: kept.last + 1, last: held.last }
  quarantine = open_quarantine(edit @next_number, tenant, now)
  @blocks[at].range = kept
  @blocks.insert(at + 1, Block { range: given_up, status: :quarantined(quarantine) })
  Resized { range: kept, release: Release { range: given_up, number: quarantine.number } }
}

fn Pool.grow(edit self, at: Size, tenant: Tenant, count: Count, now: Moment) -> Resized
    fails Refusal {
  proved require at < @blocks.size and @blocks[at].status == :leased(tenant)
  proved require count > @blocks[at].range.size()

  spec old_range = (old @blocks)[at].range

  claim succeeds == can_resize(old self, old_range, count, now)
  claim if fails { fails :cannot_grow(_) and identical(self, old self) }
  claim if fails :cannot_grow(room) { is_room_for(room, old self, old_range, count, now) }
  claim if succeeds {
    result.range.first == old_range.first
      and result.range.size() == count
      and result.release is none
  }

  claim if succeeds { grows(old self, self, tenant, result.range, now) }

  held = @blocks[at].range
  var others = @blocks_in_force(now).filter(block => not block.is_leased_to(tenant))
  prove every block: Block {
    others.has(block)
      == (@blocks.has(block)
        and block.status != :leased(tenant)
        and not is_reusable(block, @waiting_period, now))
  }

  largest_count = room_from(held.first, @bounds, others)
  prove every larger: Count {
    if extension(held, larger) is some(added) {
      is_free(self, added, now) == (larger <= largest_count)
    }
  }

  if count > largest_count {
    lasting = without_quarantines(others)
    fits_later = count <= room_from(held.first, @bounds, lasting)
    prove if extension(held, count) is some(added) {
      is_free_or_quarantined(self, added)
        == is_clear(Range { first: held.first, last: added.last }, @bounds, lasting)
    }

    fail :cannot_grow(Room { largest_count, fits_later })
  }

  range = Range { first: held.first, last: held.first + count - 1 }
  insert_in_order(edit others, Block { range, status: :leased(tenant) })
  @blocks = others
  Resized { range, release: none }
}

// Records the administrator's word that the files from one release are gone. It names the release
// by its number, so that a confirmation that's repeated late can't clear a later one.
pub fn Pool.confirm(edit self, tenant: Tenant, release: Release) fails Refusal {
  spec has_range = any block in old @blocks { is_quarantine_of(block, tenant, release.range) }

  claim succeeds == any block in old @blocks { is_named(block, tenant, release) }
  claim if fails {
    identical(self, old self)
      and if has_range { fails :wrong_number } else { fails :not_in_quarantine }
  }

  claim @next_number == old @next_number
  claim if succeeds {
    @blocks
      == (old @blocks).map(
        block => if block.range == release.range and block.status is :quarantined(quarantine) {
          Block { ..block, status: :quarantined(Quarantine { ..quarantine, is_confirmed: true }) }
        } else {
          block
        }
      )
  }

  (at, quarantine) = @find_quarantine(tenant, release)
  @blocks[at].status = :quarantined(Quarantine { ..quarantine, is_confirmed: true })
}

// Makes a quarantine unconfirmed, and gives it the next release number, so that no confirmation
// that was made before counts, even one that hasn't arrived yet. The wait ends when it would have.
pub fn Pool.withdraw(edit self, tenant: Tenant, release: Release, now: Moment) -> Release
    fails Refusal {
  spec has_range = any block in old @blocks { is_quarantine_of(block, tenant, release.range) }
  spec has_number = any block in old @blocks { is_named(block, tenant, release) }
  spec is_in_force = any block in old @blocks {
    is_named(block, tenant, release) and not is_reusable(block, old @waiting_period, now)
  }

  claim succeeds == (is_in_force and old @next_number < Size.largest())
  claim (fails :wrong_number) == (has_range and not has_number)
  claim (fails :not_in_quarantine) == (not has_range or (has_number and not is_in_force))
  claim if fails {
    identical(self, old self) and (fails :out_of_numbers) == is_in_force
  }

  claim if succeeds {
    result == Release { ..release, number: old @next_number } and @next_number == result.number + 1
  }

  claim if succeeds {
    @blocks
      == (old @blocks).map(
        block => if block.range == release.range and block.status is :quarantined(quarantine) {
          Block {
            ..block,
            status: :quarantined(Quarantine {
              ..quarantine,
              is_confirmed: false,
              number: result.number,
            }),
          }
        } else {
          block
        }
      )
  }

  (at, quarantine) = @find_quarantine(tenant, release)
  if @has_ended(quarantine, now) { fail :not_in_quarantine }
  number = take_number(edit @next_number)
  @blocks[at].status = :quarantined(Quarantine { ..quarantine, is_confirmed: false, number })
  Release { ..release, number }
}

// Returns the range that a tenant holds now.
pub fn Pool.range_of(self, tenant: Tenant) -> Range? {
  claim every range: Range {
    (result == range) == @blocks.has(Block { range, status: :leased(tenant) })
  }

  @blocks.first_where(block => block.is_leased_to(tenant))?.range
}

// Returns the reservations, the leases and the quarantines that haven't ended, lowest first.
pub fn Pool.blocks_in_force(self, now: Moment) -> List<Block> {
  claim result == @blocks.filter(block => not is_reusable(block, @waiting_period, now))
  claim is_sound(@bounds, result)

  @blocks.filter(block => match block.status {
    :reserved | :leased(_) => true
    :quarantined(quarantine) => not @has_ended(quarantine, now)
  })
}

// Returns the gaps that can be allocated from now, lowest first, each as long as it can be.
pub fn Pool.free_ranges(self, now: Moment) -> List<Range> {
  claim gaps.are_apart(result)
  claim every gap in result { is_free(self, gap, now) }
  claim every range: Range {
    if is_free(self, range, now) {
      any gap in result { gap.contains(range) }
    }
  }

  gaps.find(@bounds, @blocks_in_force(now).map(block => block.range))
}

// This subtracts the times, since adding a long period to one would be clamped, and so end early.
fn Pool.has_ended(self, quarantine: Quarantine, now: Moment) -> Bool {
  quarantine.is_confirmed and now - quarantine.released_at >= @waiting_period
}

// Returns the quarantine that a confirmation or a withdrawal names, and its block's position.
fn Pool.find_quarantine(self, tenant: Tenant, release: Release) -> (Size, Quarantine)
    fails Refusal {
  at = @blocks.find_where(block => block.range == release.range) else fail :not_in_quarantine
  :quarantined(quarantine) = @blocks[at].status else fail :not_in_quarantine
  if quarantine.tenant != tenant { fail :not_in_quarantine }
  if quarantine.number != release.number { fail :wrong_number }
  (at, quarantine)
}

fn Block.is_leased_to(self, tenant: Str) -> Bool { @status is :leased(holder) and holder == tenant }

// Begins the quarantine of IDs that a tenant gives up, under the next release number.
fn open_quarantine(edit next: ReleaseNumber, tenant: Tenant, now: Moment) -> Quarantine
    fails Refusal {
  Quarantine { tenant, released_at: now, is_confirmed: false, number: take_number(edit next) }
}

fn take_number(edit next: ReleaseNumber) -> ReleaseNumber fails Refusal {
  if next == Size.largest() { fail :out_of_numbers }
  next += 1
  next - 1
}

// Returns the blocks that would be left if every quarantine ended, confirmed or not.
fn without_quarantines(blocks: [Block]) -> List<Block> {
  blocks.filter(block => block.status is not :quarantined(_))
}

fn first_fit(bounds: Range, blocks: [Block], count: Count) -> Range? {
  proved require is_sound(bounds, blocks)

  claim if result is some(range) {
    range.size() == count and is_clear(range, bounds, blocks) and every other: Range {
      if other.size() == count and is_clear(other, bounds, blocks) { range.first <= other.first }
    }
  } else {
    every range: Range { range.size() != count or not is_clear(range, bounds, blocks) }
  }

  taken = blocks.map(block => block.range)
  gap = try gaps.find(bounds, taken).first_where(gap => gap.size() >= count)
  Range { first: gap.first, last: gap.first + count - 1 }
}

// Counts the IDs from `first`, which no block has, up to the next block or the end of the pool.
fn room_from(first: Id, bounds: Range, blocks: [Block]) -> Count {
  proved require is_sound(bounds, blocks) and is_clear(Range { first, last: first }, bounds, blocks)

  claim first + result - 1 <= bounds.last
  claim every range: Range {
    if range.first == first { is_clear(range, bounds, blocks) == (range.size() <= result) }
  }

  next = blocks.first_where(block => block.range.first > first) else return bounds.last + 1 - first
  min(next.range.first, bounds.last + 1) - first
}

fn insert_in_order(edit blocks: List<Block>, take block: Block) {
  at = blocks.partition_point(other => other.range.first <= block.range.first)
  blocks.insert(at, block)
}

// The rest of this file defines the terms that the claims use.

// The blocks are in order and don't clash, and only reservations reach outside the pool.
pub spec fn is_sound(bounds: Range, blocks: [Block]) -> Bool {
  (every block in blocks { block.status is :reserved or bounds.contains(block.range) })
    and every j in 0..blocks.size {
      every i in 0..j {
        blocks[i].range.first <= blocks[j].range.first and can_coexist(blocks[i], blocks[j])
      }
    }
}

// No quarantine has this number or a higher one, and it isn't the 0 of an unnumbered release.
spec fn is_unused(number: Int, blocks: [Block]) -> Bool {
  number >= 1 and every block in blocks {
    if block.status is :quarantined(quarantine) { quarantine.number < number }
  }
}

// Only reservations may overlap, and a tenant holds one range at a time.
spec fn can_coexist(a: Block, b: Block) -> Bool {
  (a.status is :reserved and b.status is :reserved)
    or (not a.range.overlaps(b.range) and not (a.status is :leased(_) and a.status == b.status))
}

// The block was released, its files are confirmed gone, and the whole waiting period has passed.
pub spec fn is_reusable(block: Block, waiting_period: Duration, now: Moment) -> Bool {
  block.status is :quarantined(quarantine)
    and quarantine.is_confirmed
    and now.micros() >= quarantine.released_at.micros() + waiting_period.micros()
}

pub spec fn is_free(pool: Pool, range: Range, now: Moment) -> Bool {
  pool.bounds.contains(range) and every block in pool.blocks {
    not block.range.overlaps(range) or is_reusable(block, pool.waiting_period, now)
  }
}

spec fn is_free_or_quarantined(pool: Pool, range: Range) -> Bool {
  pool.bounds.contains(range) and every block in pool.blocks {
    not block.range.overlaps(range) or block.status is :quarantined(_)
  }
}

spec fn stops_reserving(pool: Pool, block: Block, range: Range, now: Moment) -> Bool {
  block.status is not :reserved
    and block.range.overlaps(range)
    and not is_reusable(block, pool.waiting_period, now)
}

spec fn is_quarantine_of(block: Block, tenant: Tenant, range: Range) -> Bool {
  block.range == range and block.status is :quarantined(quarantine) and quarantine.tenant == tenant
}

// The tenant, the range and the number are all those of this block's quarantine.
spec fn is_named(block: Block, tenant: Tenant, release: Release) -> Bool {
  is_quarantine_of(block, tenant, release.range)
    and block.status is :quarantined(quarantine)
    and quarantine.number == release.number
}

spec fn is_clear(range: Range, bounds: Range, blocks: [Block]) -> Bool {
  bounds.contains(range) and every block in blocks { not block.range.overlaps(range) }
}

// The pool gains this block, loses none but those whose quarantine has ended, and takes no number.
spec fn adds(before: Pool, after: Pool, added: Block, now: Moment) -> Bool {
  after.next_number == before.next_number and every block: Block {
    after.blocks.has(block)
      == (block == added
        or (before.blocks.has(block) and not is_reusable(block, before.waiting_period, now)))
  }
}

spec fn can_resize(pool: Pool, held: Range, count: Int, now: Moment) -> Bool {
  if count < held.size() { return pool.next_number < Size.largest() }
  count == held.size() or (extension(held, count) is some(added) and is_free(pool, added, now))
}

// It has the largest count that would have worked, and says truly whether `count` would fit later.
spec fn is_room_for(room: Room, pool: Pool, held: Range, count: Int, now: Moment) -> Bool {
  can_resize(pool, held, room.largest_count, now)
    and (every other: Count {
      if can_resize(pool, held, other, now) { other <= room.largest_count }
    })
    and room.fits_later
      == (extension(held, count) is some(added) and is_free_or_quarantined(pool, added))
}

// These are the IDs that a larger count adds to a range, if there are that many IDs above it.
spec fn extension(held: Range, count: Int) -> Range? {
  last = held.first + count - 1
  if held.last < last <= ids.max_id { Range { first: held.last + 1, last } } else { none }
}

// The lease becomes `kept`, the rest is in quarantine under the next number, and nothing else
// changes.
spec fn shrinks(
  before: Pool,
  after: Pool,
  tenant: Tenant,
  kept: Range,
  release: Release,
  now: Moment,
) -> Bool {
  quarantine = Quarantine { tenant, released_at: now, is_confirmed: false, number: release.number }
  release.number == before.next_number
    and after.next_number == release.number + 1
    and every block: Block {
      after.blocks.has(block)
        == (block == Block { range: kept, status: :leased(tenant) }
          or block == Block { range: release.range, status: :quarantined(quarantine) }
          or (before.blocks.has(block) and block.status != :leased(tenant)))
    }
}

// The lease becomes `range`. The pool loses only quarantines that have ended, and takes no number.
spec fn grows(before: Pool, after: Pool, tenant: Tenant, range: Range, now: Moment) -> Bool {
  after.next_number == before.next_number and every block: Block {
    after.blocks.has(block)
      == (block == Block { range, status: :leased(tenant) }
        or (before.blocks.has(block)
          and block.status != :leased(tenant)
          and not is_reusable(block, before.waiting_period, now)))
  }
}
