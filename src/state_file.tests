import system { FakeDisk }
import ./helpers { span }

with Fs, Disk, FileInfo, FileControl = FakeDisk.new()

// This is for the command's tests, which often begin with a pool that's already saved.
pub fn contents_for(pool: Pool) -> Text { encode(pool) }

// This is the format from before releases were numbered, with one block of each kind.
const sample = """
  \{
    "bounds": "100-199",
    "waiting_seconds": 3600,
    "blocks": [
      \{ "range": "90-109", "status": "reserved" },
      \{ "range": "110-119", "status": \{ "leased": "web" } },
      \{ "range": "120-129", "status": \{ "quarantined":
        \{ "tenant": "db", "released_at": "1970-01-01T00:00:01.000002Z", "is_confirmed": false } } }
    ]
  }
  """

// Makes all of these allocations in one update of the file `state`.
fn allocate_each(requests: [(pools.Tenant, ids.Count)]) {
  update(
    "state",
    (edit pool, now) => for (tenant, count) in requests {
      _ = pool.allocate(tenant, count, now) catch refusal { fail CommandRefusal.library(refusal) }
    },
  )
}

test "the saved format is read" {
  pool = decode(sample)
  quarantine = pools.Quarantine {
    tenant: "db",
    released_at: Moment.epoch() + 1s + 2us,
    is_confirmed: false,
    number: 0,
  }

  expect pool.bounds == span(100, 199) and pool.waiting_period == 1h and pool.next_number == 1
  expect pool.blocks == [
    Block { range: span(90, 109), status: :reserved },
    Block { range: span(110, 119), status: :leased("web") },
    Block { range: span(120, 129), status: :quarantined(quarantine) },
  ]
}

test "the saved format has the release numbers" {
  pool =
    decode(sample.replace("false", `false, "number": 7`).replace("3600", `3600, "next_number": 9`))
  expect pool.blocks[2].status is :quarantined(quarantine) and quarantine.number == 7
  expect pool.next_number == 9
}

test "a pool reads back exactly" (
  waiting_period: pools.WaitingPeriod,
  candidates: List<Block>,
  next_number: ReleaseNumber,
) {
  var pool = Pool.new(span(0, ids.max_id), waiting_period)
  for block in candidates {
    blocks = (pool.blocks + [block]).sorted_by(each_block => each_block.range.first)
    if Pool.restore(pool.bounds, waiting_period, blocks, next_number) is some(larger) {
      pool = larger
    }
  }

  expect decode(encode(pool)) == pool
}

test "a file that's cut short is refused" {
  expect decode(sample.bytes[..each(0..sample.size)]) fails Damaged { .. }
}

test "a file that breaks a rule is refused, and left as it is" {
  (good, bad) = each(
    ("110-119", "109-119"),
    ("110-119", "119-110"),
    ("120-129", "120-200"),
    ("3600", "-1"),
    ("web", "w b"),
    ("blocks", "ranges"),
    (`"blocks":`, `"blocks": [], "blocks":`),
    (`"blocks":`, `"more_blocks": [], "blocks":`),
    (`, "is_confirmed": false`, ""),
    ("false", `false, "number": 1`),
    ("false", `false, "number": -1`),
    ("3600", `3600, "next_number": 0`),
  )
  damaged = sample.replace(good, bad)
  io.save("state", damaged)
  expect allocate_each([("mail", 1)]) fails Damaged { .. }
  expect io.read_text("state") == damaged
}

test "an update is saved, and a refused one isn't" {
  create("state", Pool.new(span(100, 199), 1h))
  allocate_each([("web", 10)])
  expect allocate_each([("db", 10), ("mail", 100)]) fails CommandRefusal.library(:no_room)

  expect load("state").blocks == [Block { range: span(100, 109), status: :leased("web") }]
}

test "a missing file isn't taken for an empty pool" {
  expect allocate_each([("web", 1)]) fails io.Error { reason: :missing, .. }
  expect not io.exists("state")
}

test "a new pool never replaces a file" {
  io.save("state", sample)
  expect create("state", Pool.new(span(0, 9), 1h)) fails io.Error { reason: :exists, .. }
  expect io.read_text("state") == sample
}
