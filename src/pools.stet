// The allocator. A Pool hands out unbroken ranges of user IDs.

import ./gaps
import ./ids { Count, Range }

// A name has to stay one field of one line, in a listing or in /etc/subuid.
pub type Tenant = Text where is_valid_name(it), "must be a name with no spaces or colons"

fn is_valid_name(name: Str) -> Bool {
  not name.is_empty()
    and name.char_list().all(c => c != ':' and not c.is_space() and not c.is_unsafe_to_print())
}

pub type Status = reserved | leased(Tenant)

// A range that isn't simply free, and the reason why.
pub data Block { range: Range, status: Status }

// Free space isn't stored. It's whatever the blocks leave, so it never has to be merged.
pub type Pool { pub readonly bounds: Range, pub readonly blocks: List<Block> }
  claim is_sound(@bounds, @blocks)
  claim every method { @bounds == old @bounds }

pub spec fn is_sound(bounds: Range, blocks: [Block]) -> Bool {
  (every block in blocks { block.status is :reserved or bounds.contains(block.range) })
    and every j in 0..blocks.size {
      every i in 0..j {
        blocks[i].range.first <= blocks[j].range.first and can_coexist(blocks[i], blocks[j])
      }
    }
}

// Only reservations may overlap, and a tenant holds one range at a time.
spec fn can_coexist(a: Block, b: Block) -> Bool {
  (a.status is :reserved and b.status is :reserved)
    or (not a.range.overlaps(b.range) and not (a.status is :leased(_) and a.status == b.status))
}

pub spec fn is_clear(range: Range, bounds: Range, blocks: [Block]) -> Bool {
  bounds.contains(range) and every block in blocks { not block.range.overlaps(range) }
}

pub spec fn has_room(bounds: Range, blocks: [Block], count: Int) -> Bool {
  any range: Range { range.size() == count and is_clear(range, bounds, blocks) }
}

spec fn adds(before: [Block], after: [Block], added: Block) -> Bool {
  every block: Block { after.has(block) == (block == added or before.has(block)) }
}

// Why a request was refused. A refused request leaves the pool as it was.
pub type Refusal = no_room | already_holds(Range) | in_use(Block)

pub fn Pool.new(bounds: Range) -> Pool {
  claim result.bounds == bounds and result.blocks.is_empty()

  Pool { bounds, blocks: [] }
}

// Keeps a range from ever being allocated. It may overlap other reservations, or leave the pool.
pub fn Pool.reserve(edit self, range: Range) fails Refusal {
  claim fails == any block in old @blocks {
    block.status is not :reserved and block.range.overlaps(range)
  }

  claim if fails { identical(self, old self) }
  claim if succeeds {
    adds(old @blocks, @blocks, Block { range, status: :reserved })
  }

  if @blocks.first_where(block => block.status is not :reserved and block.range.overlaps(range))
      is some(block) {
    fail :in_use(block)
  }

  reservation = Block { range, status: :reserved }
  if not @blocks.has(reservation) { insert_in_order(edit @blocks, reservation) }
}

// Leases the lowest unbroken range of `count` free IDs to a tenant that doesn't hold one yet.
pub fn Pool.allocate(edit self, tenant: Tenant, count: Count) -> Range fails Refusal {
  claim if succeeds {
    result.size() == count and is_clear(result, @bounds, old @blocks)
  }

  claim if succeeds {
    adds(old @blocks, @blocks, Block { range: result, status: :leased(tenant) })
  }

  claim if fails { identical(self, old self) }
  claim (fails :already_holds(_)) == any block in old @blocks { block.status == :leased(tenant) }
  claim (fails :no_room)
    == ((old self).range_of(tenant) is none and not has_room(@bounds, old @blocks, count))
  claim never fails :in_use(_)

  if @range_of(tenant) is some(held) { fail :already_holds(held) }
  range = first_fit(@bounds, @blocks, count) else fail :no_room
  insert_in_order(edit @blocks, Block { range, status: :leased(tenant) })
  range
}

// Returns the range that a tenant holds now.
pub fn Pool.range_of(self, tenant: Str) -> Range? {
  @blocks.first_where(block => block.is_leased_to(tenant))?.range
}

pub fn Block.is_leased_to(self, tenant: Str) -> Bool {
  @status is :leased(holder) and holder == tenant
}

fn first_fit(bounds: Range, blocks: [Block], count: Count) -> Range? {
  proved require is_sound(bounds, blocks)

  claim if result is some(range) {
    range.size() == count and is_clear(range, bounds, blocks)
  } else {
    not has_room(bounds, blocks, count)
  }

  gap = try gaps.find(bounds, blocks.map(block => block.range))
    .first_where(gap => gap.size() >= count)
  Range { first: gap.first, last: gap.first + count - 1 }
}

fn insert_in_order(edit blocks: List<Block>, take block: Block) {
  at = blocks.partition_point(other => other.range.first <= block.range.first)
  blocks.insert(at, block)
}
